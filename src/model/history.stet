// The scattered trio's score in any mission, for proofs. A repair takes a replica off its course,
// so this puts the trio itself through each cycle. A replay and a campaign are each proved to get
// this score, and that's how they're known to agree when there are repairs.
import /src/heap { Fault }
import /src/mission { Outcome, Score }
import /src/radiation { Burst }
import /src/sensors { Readings }
import /src/trio { MissLimit, Repair, Trio }
import /src/vote { Ballots, Verdict }
import ./prediction { Mission }

pub spec fn struck(voters: Trio, burst: Burst) -> Trio {
  opaque

  claim result.faults() == voters.faults()

  fits = voters.has_heaps_of(burst.heap_bytes) and burst.fits(burst.heap_bytes)
  if fits { voters.struck(burst) else voters } else { voters }
}

pub spec fn struck_by_all(voters: Trio, bursts: [Burst]) -> Trio {
  claim result.faults() == voters.faults()

  burst = bursts.last() else return voters
  struck(struck_by_all(voters, bursts[..bursts.size - 1]), burst)
}

pub spec fn stepped(voters: Trio, readings: Readings) -> (Trio, Ballots) {
  opaque

  voters.stepped(readings) else (voters, [none; 3])
}

pub spec fn reviewed(voters: Trio, ballots: Ballots, limit: MissLimit) -> (Trio, Repair?) {
  opaque

  is_sound = voters.has_heaps_of(voters.replicas[0].computer.heap.bytes.size)
  if is_sound { voters.reviewed(ballots, limit) else (voters, none) } else { (voters, none) }
}

// What came of a cycle, and the trio that it left.
pub spec data Entry { voters: Trio, faults: [Fault?; 3], verdict: Verdict, repair: Repair? }

// The cycle's bursts come first, then its vote, and then any repair, unless it's the last.
pub spec fn entry(flown: Mission, cycle: Int) -> Entry {
  opaque

  if cycle <= 0 {
    layouts = [flown.course(0).layout, flown.course(1).layout, flown.course(2).layout]
    voters = Trio.boot(flown.settings.slack, layouts, proof_only(flown.course(0)))
    return Entry { voters, faults: [none; 3], verdict: :correct, repair: none }
  }

  hit = struck_by_all(entry(flown, cycle - 1).voters, flown.course(0).bursts(cycle))
  (polled, ballots) = stepped(hit, flown.work().readings(cycle))
  (voters, repair) = match flown.settings.repair_after {
    some(limit) if cycle < flown.settings.cycles => reviewed(polled, ballots, limit)
    else => (polled, none)
  }

  verdict = vote.judge(ballots, flown.work().output(cycle))
  Entry { voters, faults: polled.faults(), verdict, repair }
}

pub spec fn votes(flown: Mission, verdict: Verdict, cycles: Int) -> Int {
  if cycles <= 0 { return 0 }
  votes(flown, verdict, cycles - 1) + Int(entry(flown, cycles).verdict == verdict)
}

// Counts the repairs of replicas that had one fault, or none.
pub spec fn repairs(flown: Mission, fault: Fault?, cycles: Int) -> Int {
  if cycles <= 0 { return 0 }
  is_counted = entry(flown, cycles).repair is some(repair) and repair.fault == fault
  repairs(flown, fault, cycles - 1) + Int(is_counted)
}

pub spec fn has_score(flown: Mission, cycles: Int, score: Score) -> Bool {
  score.votes.correct == votes(flown, :correct, cycles)
    and score.votes.deadlocked == votes(flown, :deadlocked, cycles)
    and score.votes.wrong == votes(flown, :wrong, cycles)
    and score.faults == entry(flown, cycles).faults
    and score.repairs.outvoted == repairs(flown, none, cycles)
    and every fault: Fault {
      score.repairs.stopped[Int(fault)] == repairs(flown, fault, cycles)
    }
}

// Whether these are the trio and its score, after some of a cycle's bursts.
pub spec fn is_at(flown: Mission, cycle: Int, bursts: [Burst], voters: Trio, score: Score) -> Bool {
  opaque

  voters == struck_by_all(entry(flown, cycle - 1).voters, bursts)
    and has_score(flown, cycle - 1, score)
}

pub proof fn burst_is_entered(
  flown: Mission,
  cycle: Int,
  bursts: [Burst],
  voters: Trio,
  score: Score,
  burst: Burst,
) {
  require is_at(flown, cycle, bursts, voters, score)
  claim is_at(flown, cycle, bursts + [burst], struck(voters, burst), score)
}

// The matching trio is never repaired, so its courses give its score.
pub spec fn has_outcome(flown: Mission, outcome: Outcome) -> Bool {
  outcome.shape == flown.course(0).storm.shape
    and has_score(flown, flown.settings.cycles, outcome.scattered)
    and flown.has_score(:matching, flown.settings.cycles, outcome.matching)
}

pub proof fn only_one_outcome(flown: Mission, a: Outcome, b: Outcome) {
  require has_outcome(flown, a), has_outcome(flown, b)
  claim a == b
}

// Once all three have stopped, each vote is a deadlock, and none of them is repaired.
pub proof fn lost_trio_stays_lost(flown: Mission, cycle: Int, later: Int) {
  spec faults = entry(flown, cycle).voters.faults()

  require 0 <= cycle <= later, every fault in faults { fault is not none }
  decreases later - cycle

  claim entry(flown, later).voters.faults() == faults and entry(flown, later).faults == faults
  claim every fault: Fault? { repairs(flown, fault, later) == repairs(flown, fault, cycle) }
  claim every verdict: Verdict {
    votes(flown, verdict, later)
      == votes(flown, verdict, cycle) + if verdict is :deadlocked { later - cycle } else { 0 }
  }

  if cycle < later { lost_trio_stays_lost(flown, cycle, later - 1) }
}
