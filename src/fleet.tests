import ./burst_rate { BurstRate }
import ./dice { Dice }
import ./radiation { Shape }

fn expect_plain_outcomes(first_seed: u64, missions: Size, settings: Settings) {
  var reported = List<(u64, Outcome)>()
  fly(first_seed, missions, settings, (seed, outcome) => reported.push((seed, outcome)))
  expect reported.sorted_by(pair => pair.0) == List.filled_by(missions, index => {
    seed = first_seed + u64(index)
    (seed, probe.fly(seed, settings, _ => {}))
  })
}

// Returns the missions that the shortcut gives up on. They land without a sortie leaving its lane.
fn seeds_flown_in_full(first_seed: u64, missions: Size, settings: Settings) -> List<u64> {
  var fleet = Fleet.new(first_seed, missions, settings), seeds = List<u64>()
  while not fleet.is_done() {
    busy = fleet.busy
    if fleet.step() is some(landing) and fleet.busy == busy { seeds.push(landing.seed) }
  }

  seeds.sorted()
}

test "each mission is reported once, with the outcome that it has in full" (
  first_seed: u32,
  missions: u8,
  dice: Dice,
) {
  settings = dice.settings(cycles: (1, 40), bursts: (0, 11), slack: (1, 6))
  expect_plain_outcomes(first_seed, missions % 20, settings)
}

test "a lane that's reused many times gives the right outcomes, for every shape" {
  expect_plain_outcomes(1, 100, Settings {
    cycles: 40,
    bursts: 4,
    slack: 2,
    shape: each(Shape.all),
  })
}

test "outcomes are right in heaps so roomy that flags are shared and estimates often doubted" {
  expect_plain_outcomes(1, 10, Settings { cycles: 40, bursts: 600, slack: 300, shape: none })
}

test "a fleet flies none of its ordinary missions in full" {
  settings = Settings { cycles: 40, bursts: 4, slack: 2, shape: none }
  expect seeds_flown_in_full(1, 20, settings).is_empty()
}

test "a storm that's too long to forecast is flown in full" {
  settings = Settings { cycles: 2, bursts: 5000, slack: 1, shape: :upset }
  expect seeds_flown_in_full(1, 2, settings) == [1, 2]
  expect_plain_outcomes(1, 2, settings)
}

test "outcomes are right in missions that are long enough to renew their flags" {
  expect_plain_outcomes(1, 8, Settings { cycles: 300, bursts: 12, slack: 4, shape: :streak })
}

// Seeds 2, 6 and 8 have from 251 to 254 vacancies, which is just within a tracker's limit.
test "a mission with too many slots to follow is flown in full" {
  settings = Settings { cycles: 200, bursts: 300, slack: 1, shape: :streak }
  expect seeds_flown_in_full(1, 9, settings) == [1, 3, 4, 5, 7, 9]
  expect_plain_outcomes(1, 9, settings)
}

// This seed was found by leaving doubted estimates as they were.
test "an outcome that turns on a doubted estimate is right" {
  expect_plain_outcomes(799, 1, Settings { cycles: 20, bursts: 1000, slack: 1000, shape: :upset })
}

// About one such mission in 10,000 has a replica that runs out of memory. In these it's A, B, C or
// several, and the missions before it put it in each lane in turn.
test "a replica that runs out of memory does so in a campaign too" {
  cases: List<(u64, u32, BurstRate, [Bool; 3])> = [
    (175_169, 200, 3, [true, false, false]),
    (9812, 100, 3, [false, true, false]),
    (9812, 100, 8, [false, false, true]),
    (7166, 100, 3, [true, true, true]),
  ]

  (seed, cycles, bursts, lost) = each(cases)
  settings = Settings { cycles, bursts, slack: 1, shape: :streak }
  expected = probe.fly(seed, settings, _ => {})
  expect expected.scattered.faults.map(fault => fault == :out_of_memory) == lost
  for lane in 0..lane_count {
    var found = List<Outcome>()
    fly(seed - u64(lane), lane_count, settings, (landed, outcome) => {
      if landed == seed { found.push(outcome) }
    })

    expect found == [expected]
  }

  expect_plain_outcomes(seed - 3, 12, settings)
}

// A sortie never makes its last cycle's allocations, and once missed that they didn't fit.
test "a replica that runs out of memory in the very last cycle loses that vote" {
  settings = Settings { cycles: 30, bursts: 6, slack: 1, shape: :streak }
  var stopped_in = 0
  _ = probe.fly(127_074, settings, event => {
    if event is :round(round) and round.scattered.faults[1] is none { stopped_in = round.cycle + 1 }
  })

  expect stopped_in == 30
  expect_plain_outcomes(127_074, 1, settings)
}

test "missions with repair have the outcomes that they have alone" {
  bursts = BurstRate(each(0, 4))
  repair_after = u32(each(1, 3))
  expect_plain_outcomes(1, 30, Settings { cycles: 30, bursts, slack: 2, shape: none, repair_after })
}

test "outcomes are right whether a repair comes, just fails to, or is never near" (
  first_seed: u32,
  dice: Dice,
) {
  settings = dice.settings(cycles: (1, 40), bursts: (0, 11), slack: (1, 6))
  expect_plain_outcomes(first_seed, 10, dice.with_repair(settings, after: (1, 10)))
}

test "missions that are dealt different numbers of bursts share a fleet" {
  bursts = BurstRate.units(each(100, 750, 2500))
  repair_after: u32? = each(none, 1)
  expect_plain_outcomes(7, 40, Settings { cycles: 30, bursts, slack: 1, shape: none, repair_after })
}

test "outcomes are right at a fractional rate that's just too high to forecast" {
  expect_plain_outcomes(1, 4, Settings { cycles: 2, bursts: 4096.5, slack: 16, shape: :upset })
}

// At a burst for every few cycles, no replica lasts long.
test "a mission of any length is over soon after its replicas are" (
  first_seed: u32,
  shorter_by: u16,
  dice: Dice,
  has_repair: Bool,
) {
  cycles = Int(u32.max_value() - shorter_by)
  plain = dice.settings(cycles: (cycles, cycles), bursts: (cycles / 2, cycles / 2), slack: (1, 3))
  settings = if has_repair { dice.with_repair(plain, after: (1, 4)) } else { plain }
  fly(first_seed, 2, settings, (_, outcome) => {
    for score in [outcome.scattered, outcome.matching] {
      expect score.votes.total() == cycles and score.faults.all(fault => fault is not none)
    }
  })
}
