// Flies a mission in full, which is to run its replicas on the bytes of their heaps. `fly` runs all
// six through every cycle, for a replay. `outcome_of` lets one stand for the matching three, and
// ends once they've all stopped.
//
// A campaign takes the shortcut in sortie.stet where it can, so a change to the flight program, the
// allocator or the sensors has to be made there too, and in model/, which both are proved to
// follow. The shortcut doesn't know of repair, so a mission that has one is always flown here.
part proofs/probe

import random
import ./burst_rate { BurstRate }
import ./flight { Computer, Output }
import ./heap { Fault }
import ./matching { Matching }
import ./mission { Event, Outcome, Poll, Round, Score, Settings, Strike, generator }
import ./model/calm
import ./model/course { Course, bursts_from, next_burst, storm_after }
import ./model/history
import ./model/prediction { Mission }
import ./model/unrepaired
import ./pools { Pools }
import ./radiation { Burst, Storm }
import ./sensors
import ./trio { MissLimit, Repair, Replica, Trio }
import ./vote { Ballots, Votes, is_unanimous }

// Flies a mission for its outcome alone, so only until that's settled, and with as few heaps as it
// can.
pub fn outcome_of(seed: u64, settings: Settings) -> Outcome {
  spec flown = Mission { seed, settings }
  claim never panics
  claim terminates
  claim unrepaired.has_outcome(flown, result)
  claim history.has_outcome(flown, result)
  claim result.has_votes_for(settings.cycles)

  // No cycle is run once every replica has stopped.
  claim before Probe.advance(probe, _, _, _, _) {
    any index in 0..3 {
      probe.scattered.replicas[index].fault is none or probe.matching_faults()[index] is none
    }
  }

  var probe = Probe.launch(seed, settings, Matching.relying_on_a())
  for cycle in 1..Int(settings.cycles) + 1 {
    // It's where the model is.
    invariant probe.is_before(flown, cycle)

    // With no winning answer there's no repair, so the rest of the votes are deadlocks.
    if probe.is_lost() {
      return probe.write_off(Int(settings.cycles) - cycle + 1, proof_only(flown))
    }

    probe.advance(cycle, settings, _ => {}, proof_only(flown))
  }

  probe.outcome
}

// Flies a mission, and passes each event to observe as it happens.
pub fn fly(seed: u64, settings: Settings, observe: fn(Event)) -> Outcome {
  spec flown = Mission { seed, settings }
  claim unrepaired.has_outcome(flown, result)
  claim history.has_outcome(flown, result)

  // Every cycle's vote is counted once.
  claim result.has_votes_for(settings.cycles)

  // If it's dealt no bursts, all six replicas give the same output in every cycle, and none stops.
  claim if flown.bursts() == 0 {
    every Probe.finish_cycle(_, _, _, _) returned finished { finished.0.is_all_right() }
  }

  claim if flown.bursts() == 0 {
    flawless = Score { votes: Votes { correct: settings.cycles } }
    result.scattered == flawless and result.matching == flawless
  }

  matching =
    Matching.with_own_heaps(settings.slack, generator(seed, :layout_a), proof_only(flown.course(0)))
  var probe = Probe.launch(seed, settings, matching)
  for cycle in 1..Int(settings.cycles) + 1 {
    // It's where the model is.
    invariant probe.is_before(flown, cycle)

    probe.advance(cycle, settings, observe, proof_only(flown))
  }

  probe.outcome
}

// Everything that a mission has in flight.
type Probe {
  scattered: Trio,
  matching: Matching,

  // The right answers come from a computer that radiation never reaches.
  reference: Computer,
  instruments: random.Rng,
  storm: Storm,
  heap_bytes: Size,
  outcome: Outcome,
}

fn Probe.a(self) -> read Replica { @scattered.replicas[0] }

fn Probe.matching_faults(self) -> [Fault?; 3] { @matching.faults(@a()) }

fn Probe.is_lost(self) -> Bool {
  @scattered.faults().all(fault => fault is not none)
    and @matching_faults().all(fault => fault is not none)
}

fn Probe.launch(seed: u64, settings: Settings, take matching: Matching) -> Probe {
  spec flown = Mission { seed, settings }
  proved require matching.own_replicas_follow(flown.course(0), 1, [])
  claim never panics
  claim result.is_before(flown, 1)

  a = generator(seed, :layout_a)
  b = generator(seed, :layout_b)
  c = generator(seed, :layout_c)
  storm = Storm.new(settings.shape, settings.bursts.dealt_to(seed), generator(seed, :storm))
  proof {
    unfold flown.course(0).storm_before(1)
    unfold flown.work().instruments(1)
    unfold history.entry(flown, 0)
    prove every index in 0..3 { flown.course(index).stopped_by(0) is none } by {
      calm.new_replica_has_healed(flown.course(index))
    }
  }

  Probe {
    scattered: Trio.boot(settings.slack, [a, b, c], proof_only(flown.course(0))),
    matching,
    reference: Computer.boot(
      1,
      generator(seed, :reference_layout),
      proof_only(reference_course(flown)),
    ),
    instruments: generator(seed, :sensors),
    outcome: Outcome { shape: storm.shape },
    storm,
    heap_bytes: flight.heap_bytes(settings.slack),
  }
}

// Takes it through one cycle, with the bursts before it and any repair after it.
fn Probe.advance(
  edit self,
  cycle: Int,
  settings: Settings,
  observe: fn(Event),
  flown: ProofOnly<Mission>,
) {
  proved require @is_before(flown, cycle)
    and settings == flown.settings
    and cycle <= settings.cycles
  claim @is_before(flown, cycle + 1)
  claim if flown.bursts() == 0 {
    every Probe.finish_cycle(_, _, _, _) returned finished { finished.0.is_all_right() }
  }

  spec course = flown.course(0)
  later_cycles = u32(settings.cycles - cycle)
  spec var bursts = List<Burst>()
  proof { unfold course.bursts(cycle) }

  while @strike(later_cycles, flown, proof_only(cycle), proof_only(bursts)) is some(burst) {
    invariant bursts + bursts_from(@storm, later_cycles, course.pools) == course.bursts(cycle)
    invariant storm_after(@storm, later_cycles, course.pools) == course.storm_before(cycle + 1)

    // The scattered trio has had just the bursts that have come so far.
    invariant @has_scattered_at(flown, cycle, bursts)
    decreases @storm.bursts_left

    spec bursts = bursts + [burst]
    observe(:strike(Strike {
      cycle,
      shape: @storm.shape,
      burst,
      scattered_exposure: @scattered.exposure(burst),
      matching_exposure: @matching.exposure(@a(), burst),
    }))
  }

  (round, made) = @finish_cycle(cycle, settings, flown)
  observe(:round(round))
  if made is some(repair) { observe(:repair(repair)) }
}

// Runs a cycle whose bursts have come, and makes any repair that's then due.
fn Probe.finish_cycle(
  edit self,
  cycle: Int,
  settings: Settings,
  flown: ProofOnly<Mission>,
) -> (Round, Repair?) {
  spec course = flown.course(0)
  proved require @is_at(flown, cycle, course.bursts(cycle))
    and @storm == course.storm_before(cycle + 1)
  proved require settings == flown.settings and cycle <= settings.cycles
  proved require @has_scattered_at(flown, cycle, course.bursts(cycle))
  claim never panics
  claim terminates
  claim @is_before(flown, cycle + 1)
  claim if flown.bursts() == 0 { result.0.is_all_right() }

  proof { unfold history.entry(flown, cycle) }

  round = @run_cycle(cycle, flown)
  repair = match settings.repair_after {
    some(limit) if cycle < settings.cycles => @review(round, limit, flown)
    else => none
  }

  (round, repair)
}

// Returns the outcome of a mission that has lost every replica, with some cycles still to come.
fn Probe.write_off(self, cycles_left: Int, flown: ProofOnly<Mission>) -> Outcome {
  spec cycles = flown.settings.cycles
  proved require 0 <= cycles_left <= cycles and @is_before(flown, cycles - cycles_left + 1)
  proved require @is_lost()
  claim never panics
  claim unrepaired.has_outcome(flown, result)
  claim result.has_votes_for(cycles)
  claim history.has_outcome(flown, result)

  proof {
    history.lost_trio_stays_lost(flown, cycles - cycles_left, cycles)
    prediction.lost_trio_is_deadlocked(flown, :matching, cycles - cycles_left, cycles)
  }

  var outcome = @outcome
  outcome.scattered.votes.count(:deadlocked, cycles_left)
  outcome.matching.votes.count(:deadlocked, cycles_left)
  proof unrepaired.loss_is_followed(
    flown,
    cycles - cycles_left,
    @scattered,
    @outcome.scattered,
    outcome,
  )
  outcome
}

// Strikes both trios with the next burst, if another comes before this cycle.
fn Probe.strike(
  edit self,
  later_cycles: u32,
  flown: ProofOnly<Mission>,
  cycle: ProofOnly<Int>,
  bursts: ProofOnly<List<Burst>>,
) -> Burst? {
  proved require @is_at(flown, cycle, bursts) and @has_scattered_at(flown, cycle, bursts)
  claim never panics
  claim (result, @storm) == next_burst(old @storm, later_cycles, flown.course(0).pools)
  claim @has_scattered_at(
    flown,
    cycle,
    if result is some(burst) { bursts + [burst] } else { bursts },
  )
  claim if result is some(burst) {
    burst.fits(burst.heap_bytes) and @is_at(flown, cycle, bursts + [burst])
  } else {
    @is_at(flown, cycle, bursts)
  }

  burst = try @storm.next_burst(later_cycles, @heap_bytes)
  @scattered.strike(burst)
  prove @scattered == history.struck(old @scattered, burst)
  proof {
    history.burst_is_entered(flown, cycle, bursts, old @scattered, @outcome.scattered, burst)
    unrepaired.burst_is_followed(
      flown,
      cycle,
      bursts,
      old @scattered,
      @scattered,
      @outcome.scattered,
      burst,
    )
  }

  @matching.strike(burst, proof_only(flown.course(0)), cycle, bursts)
  burst
}

fn Probe.run_cycle(edit self, cycle: Int, flown: ProofOnly<Mission>) -> Round {
  spec bursts = flown.course(0).bursts(cycle)
  proved require @is_at(flown, cycle, bursts) and cycle <= flown.settings.cycles
  proved require unrepaired.is_at(flown, cycle, bursts, @scattered, @outcome.scattered)
  claim never panics
  claim terminates
  claim @is_at(flown, cycle + 1, []) and @storm == old @storm
  claim result.cycle == cycle
  claim (@scattered, result.scattered.ballots)
    == history.stepped(old @scattered, flown.work().readings(cycle))
  claim result.scattered
    == poll(result.scattered.ballots, @scattered.faults(), flown.work().output(cycle))
  claim @outcome.scattered.has_counted(old @outcome.scattered, result.scattered)
  claim is_unanimous(result.matching.ballots)
  claim unrepaired.has_voted(flown, cycle, result.scattered.ballots, @scattered, @outcome.scattered)
  claim if flown.bursts() == 0 { result.is_all_right() }

  proof {
    calm.no_bursts_are_left(reference_course(flown), cycle)
    calm.unstruck_replica_is_right(reference_course(flown), cycle)
  }

  readings = sensors.read(edit @instruments)
  spec was = self
  spec calm_course = reference_course(flown)
  prove @reference.is_at(calm_course, flight.Stage {
    ..flight.start_of(cycle),
    bursts: calm_course.bursts(cycle),
  })

  right = @reference.run_cycle(readings) catch _ { panic("only radiation can cause a fault") }
  scattered = @scattered.run_cycle(readings)
  matching =
    @matching.run_cycle(readings, scattered[0], proof_only(flown.course(0)), proof_only(cycle))
  round = Round {
    cycle,
    right,
    scattered: poll(scattered, @scattered.faults(), right),
    matching: poll(matching, @matching_faults(), right),
  }

  @outcome.scattered.count(round.scattered)
  @outcome.matching.count(round.matching)
  proof {
    unrepaired.vote_is_followed(
      flown, cycle, was.scattered, @scattered, was.outcome.scattered, @outcome.scattered,
      round.scattered,
    )
    round_is_counted(was.outcome, @outcome, round, flown)
  }

  round
}

// Makes the repairs that are due after a round, and returns the scattered trio's.
fn Probe.review(edit self, round: Round, limit: MissLimit, flown: ProofOnly<Mission>) -> Repair? {
  proved require 1 <= round.cycle < flown.settings.cycles and @is_at(flown, round.cycle + 1, [])
  proved require @outcome.scattered.repairs.are_at_most(round.cycle - 1)
  proved require is_unanimous(round.matching.ballots)
  proved require flown.settings.repair_after == limit
  proved require flown.bursts() > 0 or is_unanimous(round.scattered.ballots)
  proved require unrepaired.has_voted(
    flown, round.cycle, round.scattered.ballots, @scattered, @outcome.scattered,
  )
  claim never panics
  claim terminates
  claim @is_at(flown, round.cycle + 1, []) and @storm == old @storm
  claim unrepaired.is_at(flown, round.cycle + 1, [], @scattered, @outcome.scattered)
  claim (@scattered, result) == history.reviewed(old @scattered, round.scattered.ballots, limit)
  claim @outcome.scattered.has_added(old @outcome.scattered, result)

  spec course = flown.course(0)
  @matching.review(round.matching.ballots, limit, proof_only(course), proof_only(round.cycle + 1))
  if vote.missed_by(round.scattered.ballots) == 0 {
    @matching.stop_relying_on(
      @scattered.replicas[0],
      proof_only(course),
      proof_only(round.cycle + 1),
    )
  }

  made = @scattered.review(round.scattered.ballots, limit)
  prove (old @scattered).reviewed(round.scattered.ballots, limit) == some((@scattered, made))
  if made is some(repair) { @outcome.scattered.repairs.count(repair) }
  proof unrepaired.review_is_followed(
    flown,
    round.cycle,
    round.scattered.ballots,
    limit,
    old @scattered,
    @scattered,
    old @outcome.scattered,
    @outcome.scattered,
    made,
  )
  made
}

fn poll(ballots: Ballots, faults: [Fault?; 3], right: Output) -> Poll {
  Poll { ballots, faults, verdict: vote.judge(ballots, right) }
}
