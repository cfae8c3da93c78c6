// What a probe knows of its mission, and what follows for its outcome.
part of probe

// Matching replicas only fail together, so none is ever repaired.
pub proof fn matching_trio_ignores_repair(seed: u64, settings: Settings) {
  spec without = Settings { ..settings, repair_after: none }
  claim outcome_of(seed, settings).matching == outcome_of(seed, without).matching

  // Both have the model's score, and the model never reads the repair setting.
  prediction.repair_is_ignored(
    Mission { seed, settings },
    Mission { seed, settings: without },
    settings.cycles,
  )
}

// Without repair, a mission that's dealt N bursts has the outcome that it has at a rate of N.
pub proof fn only_dealt_bursts_matter(seed: u64, settings: Settings) {
  spec whole = Settings { ..settings, bursts: BurstRate(settings.bursts.dealt_to(seed)) }

  require settings.repair_after is none or settings.bursts.dealt_to(seed) == 0

  claim outcome_of(seed, settings) == outcome_of(seed, whole)

  prediction.rate_is_ignored(
    Mission { seed, settings },
    Mission { seed, settings: whole },
    settings.cycles,
  )
}

spec fn reference_course(flown: Mission) -> Course {
  layout = generator(flown.seed, :reference_layout)
  Course { ..flown.course(0), pools: Pools.new(1), storm: Storm.new(none, 0, layout), layout }
}

// Whether all but the scattered trio is where the mission's courses are, after some of a cycle's
// bursts.
spec fn Probe.is_at(self, flown: Mission, cycle: Int, bursts: [Burst]) -> Bool {
  cycle >= 1
    and @heap_bytes == flown.course(0).pools.heap_bytes
    and @storm.shape == flown.course(0).storm.shape
    and @outcome.shape == @storm.shape
    and @scattered.has_heaps_of(@heap_bytes)
    and @instruments == flown.work().instruments(cycle)
    and @reference.is_at(reference_course(flown), flight.start_of(cycle))
    and @matching.follows(@a(), flown.course(0), cycle, bursts)
    and is_outcome_after(@outcome, flown, cycle - 1)
}

spec fn Probe.is_before(self, flown: Mission, cycle: Int) -> Bool {
  @is_at(flown, cycle, [])
    and @storm == flown.course(0).storm_before(cycle)
    and @has_scattered_at(flown, cycle, [])
}

// The scattered trio always follows its history, and follows its courses too until a repair.
spec fn Probe.has_scattered_at(self, flown: Mission, cycle: Int, bursts: [Burst]) -> Bool {
  history.is_at(flown, cycle, bursts, @scattered, @outcome.scattered)
    and unrepaired.is_at(flown, cycle, bursts, @scattered, @outcome.scattered)
}

// What's known of an outcome after some cycles, even in a mission with repairs.
spec fn is_outcome_after(outcome: Outcome, flown: Mission, cycles: Int) -> Bool {
  flawless = Score { votes: Votes { correct: Int.of(cycles) else 0 } }
  outcome.has_votes_for(cycles)
    and flown.has_score(:matching, cycles, outcome.matching)
    and outcome.scattered.repairs.are_at_most(cycles)
    and (flown.bursts() > 0 or (outcome.scattered == flawless and outcome.matching == flawless))
}

proof fn round_is_counted(was: Outcome, now: Outcome, round: Round, flown: Mission) {
  spec course = flown.course(0)

  require 1 <= round.cycle <= flown.settings.cycles, is_outcome_after(was, flown, round.cycle - 1)
  require now.scattered.has_counted(was.scattered, round.scattered)
  require now.matching.has_counted(was.matching, round.matching)
  require round.right == flown.work().output(round.cycle)
  require round.scattered.verdict == vote.judge(round.scattered.ballots, round.right)
  require round.matching.verdict == vote.judge(round.matching.ballots, round.right)
  require every index in 0..3 {
    round.matching.ballots[index] == course.ballot(round.cycle)
      and round.matching.faults[index] == course.stopped_by(round.cycle)
  }

  require flown.bursts() > 0 or every index in 0..3 {
    round.scattered.ballots[index] == round.right and round.scattered.faults[index] is none
  }

  claim is_outcome_after(now, flown, round.cycle)
  claim if flown.bursts() == 0 { round.is_all_right() }

  unfold flown.verdict(:matching, round.cycle)
  if flown.bursts() == 0 { calm.unstruck_replica_is_right(course, round.cycle) }
}
