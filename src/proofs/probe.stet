// What a probe knows of its mission, and what follows for its outcome.
part of probe

// Matching replicas only fail together, so none is ever repaired.
pub proof fn matching_trio_ignores_repair(seed: u64, settings: Settings) {
  spec without = Settings { ..settings, repair_after: none }
  claim outcome_of(seed, settings).matching == outcome_of(seed, without).matching

  // Both have the model's score, and the model never reads the repair setting.
  prediction.repair_is_ignored(
    Mission { seed, settings },
    Mission { seed, settings: without },
    settings.cycles,
  )
}

// Without repair, a mission that's dealt N bursts has the outcome that it has at a rate of N.
pub proof fn only_dealt_bursts_matter(seed: u64, settings: Settings) {
  spec whole = Settings { ..settings, bursts: BurstRate(settings.bursts.dealt_to(seed)) }

  require settings.repair_after is none or settings.bursts.dealt_to(seed) == 0

  claim outcome_of(seed, settings) == outcome_of(seed, whole)

  prediction.rate_is_ignored(
    Mission { seed, settings },
    Mission { seed, settings: whole },
    settings.cycles,
  )
}

spec fn reference_course(flown: Mission) -> Course {
  layout = generator(flown.seed, :reference_layout)
  Course { ..flown.course(0), pools: Pools.new(1), storm: Storm.new(none, 0, layout), layout }
}

// Whether it's where the mission's courses are, after some of a cycle's bursts. A repair takes a
// scattered replica off its course.
spec fn Probe.is_at(self, flown: Mission, cycle: Int, bursts: [Burst]) -> Bool {
  cycle >= 1
    and @heap_bytes == flown.course(0).pools.heap_bytes
    and @storm.shape == flown.course(0).storm.shape
    and @outcome.shape == @storm.shape
    and @scattered.has_heaps_of(@heap_bytes)
    and @instruments == flown.work().instruments(cycle)
    and @reference.is_at(reference_course(flown), flight.start_of(cycle))
    and (flown.may_repair() or every index in 0..3 {
      @scattered.replicas[index].follows(flown.course(index), cycle, bursts)
    })
    and @matching.follows(@a(), flown.course(0), cycle, bursts)
    and has_counted(@outcome, flown, cycle - 1)
}

spec fn Probe.is_before(self, flown: Mission, cycle: Int) -> Bool {
  @is_at(flown, cycle, [])
    and @storm == flown.course(0).storm_before(cycle)
    and @has_few_misses(flown, cycle - 1)
    and @has_history(flown, cycle, [])
}

spec fn Probe.has_history(self, flown: Mission, cycle: Int, bursts: [Burst]) -> Bool {
  history.is_at(flown, cycle, bursts, @scattered, @outcome.scattered)
}

// Until there's a repair, no replica has missed more votes than the model's trio has.
spec fn Probe.has_few_misses(self, flown: Mission, cycles: Int) -> Bool {
  flown.may_repair() or every misses in @scattered.misses { misses <= flown.misses(cycles) }
}

spec fn has_counted(outcome: Outcome, flown: Mission, cycles: Int) -> Bool {
  flawless = Score { votes: Votes { correct: Int.of(cycles) else 0 } }
  outcome.has_votes_for(cycles)
    and (flown.may_repair() or flown.has_outcome(cycles, outcome))
    and flown.has_score(:matching, cycles, outcome.matching)
    and outcome.scattered.repairs.are_at_most(cycles)
    and (flown.bursts() > 0 or (outcome.scattered == flawless and outcome.matching == flawless))
}

// Whether a replica's ballot and fault in a cycle are the ones that they have to be.
spec fn is_predicted(
  flown: Mission,
  index: Int,
  cycle: Int,
  ballot: Output?,
  fault: Fault?,
) -> Bool {
  path = flown.course(index)
  ballot == path.ballot(cycle)
    and fault == path.stopped_by(cycle)
    and (flown.bursts() > 0 or (ballot == flown.work().output(cycle) and fault is none))
}

spec fn is_kept(
  replica: trio.Replica,
  flown: Mission,
  index: Int,
  cycle: Int,
  ballot: Output?,
) -> Bool {
  replica.follows(flown.course(index), cycle + 1, [])
    and is_predicted(flown, index, cycle, ballot, replica.fault)
}

proof fn course_is_kept(
  was: trio.Replica,
  now: trio.Replica,
  flown: Mission,
  index: Int,
  cycle: Int,
  ballot: Output?,
) {
  spec path = flown.course(index)

  require 1 <= cycle <= flown.settings.cycles, 0 <= index < 3
  require was.follows(path, cycle, flown.course(0).bursts(cycle))
  require now.has_kept(was, path, cycle, flown.work().readings(cycle), ballot)

  claim is_kept(now, flown, index, cycle, ballot)

  if flown.bursts() == 0 { calm.unstruck_replica_is_right(path, cycle) }
}
