// Until a repair, each scattered replica is on its course. This carries that through a full flight,
// for proofs, and so shows that a mission with too few misses for a repair has the outcome that its
// courses predict, as the shortcut does. It says nothing of the others, which history.stet covers.
import /src/mission { Outcome, Poll, Score }
import /src/radiation { Burst }
import /src/trio { MissLimit, Repair, Trio }
import /src/vote { Ballots }
import ./calm
import ./course
import ./prediction { Mission }

// Whether a mission has the outcome that its courses predict, unless it may have a repair.
pub spec fn has_outcome(flown: Mission, outcome: Outcome) -> Bool {
  flown.may_repair() or flown.predicts(outcome)
}

// Whether the scattered trio and its score are on course, after some of a cycle's bursts.
pub spec fn is_at(flown: Mission, cycle: Int, bursts: [Burst], voters: Trio, score: Score) -> Bool {
  if flown.may_repair() { return true }
  is_on_course(flown, cycle, bursts, voters, score) and has_few_misses(flown, cycle - 1, voters)
}

// The same, just after a cycle's vote, when the trio's counts of misses don't yet include it.
pub spec fn has_voted(
  flown: Mission,
  cycle: Int,
  ballots: Ballots,
  voters: Trio,
  score: Score,
) -> Bool {
  if flown.may_repair() { return true }
  is_on_course(flown, cycle + 1, [], voters, score)
    and has_few_misses(flown, cycle - 1, voters)
    and every index in 0..3 { ballots[index] == flown.course(index).ballot(cycle) }
}

spec fn is_on_course(
  flown: Mission,
  cycle: Int,
  bursts: [Burst],
  voters: Trio,
  score: Score,
) -> Bool {
  flown.has_score(:scattered, cycle - 1, score) and every index in 0..3 {
    voters.replicas[index].follows(flown.course(index), cycle, bursts)
  }
}

// Whether no replica has missed more votes than the model's whole trio has.
spec fn has_few_misses(flown: Mission, cycles: Int, voters: Trio) -> Bool {
  every misses in voters.misses { misses <= flown.misses(cycles) }
}

pub proof fn burst_is_followed(
  flown: Mission,
  cycle: Int,
  bursts: [Burst],
  was: Trio,
  now: Trio,
  score: Score,
  burst: Burst,
) {
  require is_at(flown, cycle, bursts, was, score), now.misses == was.misses
  require every index in 0..3 {
    was.replicas[index].can_take(burst) and now.replicas[index] == was.replicas[index].struck(burst)
  }

  claim is_at(flown, cycle, bursts + [burst], now, score)
}

pub proof fn vote_is_followed(
  flown: Mission,
  cycle: Int,
  was: Trio,
  now: Trio,
  old_score: Score,
  score: Score,
  poll: Poll,
) {
  spec right = flown.work().output(cycle)

  require 1 <= cycle <= flown.settings.cycles
  require is_at(flown, cycle, flown.course(0).bursts(cycle), was, old_score),
    now.misses == was.misses
  require every index in 0..3 {
    now.replicas[index].has_kept(
      was.replicas[index],
      flown.course(index),
      cycle,
      flown.work().readings(cycle),
      poll.ballots[index],
    )
  }

  require poll.faults == now.faults(), poll.verdict == vote.judge(poll.ballots, right)
  require score.has_counted(old_score, poll)

  claim has_voted(flown, cycle, poll.ballots, now, score)
  claim if flown.bursts() == 0 {
    every index in 0..3 { poll.ballots[index] == right and poll.faults[index] is none }
  }

  unfold flown.verdict(:scattered, cycle)
  prove every index in 0..3 {
    flown.course(index).bursts(cycle) == flown.course(0).bursts(cycle)
  } by {
    course.same_storms_strike_alike(flown.course(0), flown.course(index), cycle)
  }

  if flown.bursts() == 0 {
    calm.unstruck_replica_is_right(flown.course(0), cycle)
    calm.unstruck_replica_is_right(flown.course(1), cycle)
    calm.unstruck_replica_is_right(flown.course(2), cycle)
  }
}

// No count of misses is above the mission's total, so a review finds nobody to repair.
pub proof fn review_is_followed(
  flown: Mission,
  cycle: Int,
  ballots: Ballots,
  limit: MissLimit,
  was: Trio,
  now: Trio,
  old_score: Score,
  score: Score,
  made: Repair?,
) {
  require 1 <= cycle <= flown.settings.cycles, flown.settings.repair_after == limit
  require has_voted(flown, cycle, ballots, was, old_score)
  require flown.bursts() > 0 or vote.is_unanimous(ballots)
  require was.has_heaps_of(was.replicas[0].computer.heap.bytes.size)
  require was.reviewed(ballots, limit) == some((now, made)), score.has_added(old_score, made)
  claim is_at(flown, cycle + 1, [], now, score)

  prediction.misses_grow(flown, cycle, flown.settings.cycles)
}

// A trio that has lost all three replicas has only deadlocks to come.
pub proof fn loss_is_followed(
  flown: Mission,
  cycle: Int,
  voters: Trio,
  was: Score,
  outcome: Outcome,
) {
  spec cycles = flown.settings.cycles
  spec score = outcome.scattered

  require 0 <= cycle <= cycles, is_at(flown, cycle + 1, [], voters, was)
  require every fault in voters.faults() { fault is not none }
  require score.faults == was.faults, score.repairs == was.repairs
  require score.votes.correct == was.votes.correct, score.votes.wrong == was.votes.wrong
  require score.votes.deadlocked == was.votes.deadlocked + cycles - cycle
  require outcome.shape == flown.course(0).storm.shape
  require flown.has_score(:matching, cycles, outcome.matching)

  claim has_outcome(flown, outcome)

  if not flown.may_repair() {
    prediction.lost_trio_is_deadlocked(flown, :scattered, cycle, cycles)
  }
}
