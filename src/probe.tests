import ./dice { Dice }
import ./radiation { Shape }

const stormy = Settings { cycles: 30, bursts: 4, slack: 2, shape: none }

fn record(seed: u64, settings: Settings) -> (Outcome, List<Event>) {
  var events = List<Event>()
  outcome = fly(seed, settings, event => events.push(event))
  (outcome, events)
}

fn rounds(events: [Event]) -> List<Round> {
  events.filter_map(event => if event is :round(round) { round } else { none })
}

test "with radiation off, every replica gives the right answer in every cycle" (seed: u64) {
  (outcome, events) = record(seed, Settings { ..stormy, bursts: 0 })
  expect outcome.scattered == Score { votes: Votes { correct: 30 } }
  expect outcome.matching == outcome.scattered
  for round in rounds(events) {
    expect round.scattered.ballots.all(ballot => ballot == round.right)
    expect round.matching.ballots.all(ballot => ballot == round.right)
  }
}

test "a mission replays exactly from its seed" (seed: u64) {
  expect record(seed, stormy) == record(seed, stormy)
  expect record(seed, stormy) != record(seed +% 1, stormy)
}

test "every burst strikes, and every cycle's vote is counted once" (seed: u64) {
  (outcome, events) = record(seed, stormy)
  polled = rounds(events)
  expect events.count(event => event is :strike(_)) == 4
  expect polled.map(round => round.cycle) == List.filled_by(30, index => index + 1)
  expect outcome.scattered == plain_score(polled.map(round => round.scattered))
  expect outcome.matching == plain_score(polled.map(round => round.matching))
}

fn plain_score(polls: [Poll]) -> Score {
  votes = Votes {
    correct: polls.count(one => one.verdict is :correct),
    deadlocked: polls.count(one => one.verdict is :deadlocked),
    wrong: polls.count(one => one.verdict is :wrong),
  }

  Score { votes, faults: polls[polls.size - 1].faults }
}

// Replica A has the same layout in both trios, so any difference in its readings or its bursts
// would show here.
test "the matching replicas all share the fate of scattered replica A" (seed: u64) {
  for round in rounds(record(seed, stormy).1) {
    expect round.matching.ballots == [round.scattered.ballots[0]; 3]
    expect round.matching.faults == [round.scattered.faults[0]; 3]
  }
}

test "the right answers don't depend on the radiation or the slack" (seed: u64) {
  calm = rounds(record(seed, Settings { ..stormy, bursts: 0, slack: 5 }).1)
  expect rounds(record(seed, stormy).1).map(round => round.right) == calm.map(round => round.right)
}

test "each scattered replica is sometimes the only one that's stopped" {
  var lone_losses = [0; 3]
  for seed in 0..600 {
    faults = fly(u64(seed), stormy, _ => {}).scattered.faults
    if faults.count(fault => fault is not none) != 1 { continue }
    for index, fault in faults { lone_losses[index] += Int(fault is not none) }
  }

  expect lone_losses.all(count => count >= 20)
}

test "the simulator outlasts a storm that wrecks every heap" (seed: u64, shape: Shape) {
  outcome = fly(seed, Settings { cycles: 20, bursts: 200, slack: 1, shape }, _ => {})
  expect outcome.shape == shape
  expect outcome.scattered.votes.total() == 20 and outcome.matching.votes.total() == 20
}

test "a replica is never wrong or stopped until a burst has hit its live data" (seed: u64) {
  var was_hit = [false; 3]
  for event in record(seed, Settings { ..stormy, slack: 8 }).1 {
    for index in 0..3 {
      match event {
        :strike(strike) => if strike.scattered_exposure[index] != 0 { was_hit[index] = true }
        :round(round) => expect was_hit[index] or round.scattered.ballots[index] == round.right
        :repair(_) => panic("repair is off")
      }
    }
  }
}

test "a replica that runs out of memory stops there, and the others vote on" {
  (outcome, events) = record(175_169, Settings { cycles: 200, bursts: 3, slack: 1, shape: :streak })
  for round in rounds(events) {
    fault: Fault? = if round.cycle >= 90 { :out_of_memory } else { none }
    expect round.scattered.faults == [fault, none, none] and round.matching.faults == [fault; 3]
    expect round.scattered.ballots.map(ballot => ballot is none)
      == [round.cycle >= 90, false, false]
  }

  expect outcome.scattered.votes == Votes { correct: 16, deadlocked: 184 }
  expect outcome.matching.votes == Votes { correct: 16, deadlocked: 111, wrong: 73 }
}

fn repairing(dice: Dice) -> Settings {
  dice.with_repair(Settings { cycles: 40, bursts: 8, slack: 4, shape: none }, after: (1, 3))
}

fn stormy_or_repairing(dice: Dice?) -> Settings { dice.map(repairing) else stormy }

fn repairs(events: [Event]) -> List<Repair> {
  events.filter_map(event => if event is :repair(repair) { repair } else { none })
}

// The plain version takes the repairs out of a mission's events, and puts in those that are due.
fn with_plain_repairs(events: [Event], settings: Settings) -> List<Event> {
  var expected = List<Event>(), misses = [u32(0); 3]
  for event in events {
    if event is not :repair(_) { expected.push(event) }
    :round(round) = event else continue
    for replica, (donor, other) in [(1, 2), (0, 2), (0, 1)] {
      ballots = round.scattered.ballots
      others_agree = ballots[donor] is not none and ballots[donor] == ballots[other]
      has_missed = others_agree and ballots[replica] != ballots[donor]
      misses[replica] = if has_missed { misses[replica] + 1 } else { 0 }
      if settings.repair_after == misses[replica] and round.cycle < settings.cycles {
        expected.push(:repair(Repair { replica, donor, fault: round.scattered.faults[replica] }))
        misses[replica] = 0
      }
    }
  }

  expected
}

test "each repair comes straight after the vote that calls for it, and is counted once" (
  seed: u64,
  dice: Dice,
) {
  (outcome, events) = record(seed, repairing(dice))
  expect events == with_plain_repairs(events, repairing(dice))
  made = repairs(events)
  expect outcome.scattered.repairs.outvoted == made.count(one => one.fault is none)
  for fault in Fault.all {
    expect outcome.scattered.repairs.stopped[Int(fault)] == made.count(one => one.fault == fault)
  }
}

test "no repair follows a mission's last cycle" {
  settings = Settings { cycles: 2, bursts: 4, slack: 1, shape: :wipe, repair_after: 1 }
  var last_misses = 0
  for seed in 0..100 {
    some(:round(last)) = record(u64(seed), settings).1.last() else panic("a round comes last")
    last_misses += Int(vote.missed_by(last.scattered.ballots) is not none)
  }

  expect last_misses >= 10
}

test "a repaired replica votes as its donor does, until a burst hits one of them" (
  seed: u64,
  dice: Dice,
) {
  var latest: Repair? = none
  for event in record(seed, repairing(dice)).1 {
    if event is :repair(repair) { latest = repair }
    Repair { replica, donor, .. } = latest else continue
    if event is :strike(strike)
        and [replica, donor].any(index => strike.scattered_exposure[index] != 0) {
      latest = none
    }

    if event is :round(round) {
      expect round.scattered.ballots[replica] == round.scattered.ballots[donor]
      expect round.scattered.faults[replica] == round.scattered.faults[donor]
    }
  }
}

fn bursts_of(events: [Event]) -> List<(Int, Burst)> {
  events.filter_map(event => if event is :strike(one) { (one.cycle, one.burst) } else { none })
}

test "repair leaves the bursts, the right answers and the matching trio as they were" (
  seed: u64,
  dice: Dice,
) {
  (outcome, events) = record(seed, repairing(dice))
  (unrepaired, plain_events) = record(seed, Settings { ..repairing(dice), repair_after: none })
  expect outcome.matching == unrepaired.matching
  expect bursts_of(events) == bursts_of(plain_events)
  expect rounds(events).map(round => (round.right, round.matching))
    == rounds(plain_events).map(round => (round.right, round.matching))
}

test "a mission has the same outcome when it's flown for that alone" (seed: u64, dice: Dice?) {
  settings = stormy_or_repairing(dice)
  expect outcome_of(seed, settings) == record(seed, settings).0
}

test "a mission that's dealt N bursts flies as it does at a rate of N" (
  seed: u64,
  thousandths: u16,
  dice: Dice?,
) {
  settings = stormy_or_repairing(dice)
  rate = BurstRate.units(thousandths % 4000)
  whole = BurstRate(rate.dealt_to(seed))
  expect record(seed, Settings { ..settings, bursts: rate })
    == record(seed, Settings { ..settings, bursts: whole })
}

test "each mission is struck by the bursts that it's dealt" {
  settings = Settings { ..stormy, bursts: 1.25 }
  struck = List.filled_by(8, index => bursts_of(record(u64(index + 1), settings).1).size)
  expect struck == [1, 1, 1, 2, 1, 1, 1, 2]
}
