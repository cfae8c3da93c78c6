import ./radiation { Shape }

fn expect_plain_outcomes(first_seed: u64, missions: Size, settings: Settings) {
  var reported = List<(u64, Outcome)>()
  fly(first_seed, missions, settings, (seed, outcome) => reported.push((seed, outcome)))
  expect reported.sorted_by(pair => pair.0) == List.filled_by(missions, index => {
    seed = first_seed + u64(index)
    (seed, mission.fly(seed, settings, _ => {}))
  })
}

test "each mission is reported once, with the outcome that it has in full" (
  first_seed: u32,
  missions: u8,
  shape: Shape?,
  cycles: u8,
  bursts: u8,
  slack: u8,
) {
  settings = Settings { cycles: 1 + cycles % 40, bursts: bursts % 12, slack: 1 + slack % 6, shape }
  expect_plain_outcomes(first_seed, missions % 20, settings)
}

test "that holds for every shape, when lanes are reused many times" {
  expect_plain_outcomes(1, 100, Settings {
    cycles: 40,
    bursts: 4,
    slack: 2,
    shape: each(Shape.all),
  })
}

test "it holds in heaps so roomy that flags are shared and estimates are often doubted" {
  expect_plain_outcomes(1, 10, Settings { cycles: 40, bursts: 600, slack: 300, shape: none })
}

test "a storm that's too long to forecast is flown in full" {
  expect_plain_outcomes(1, 2, Settings { cycles: 2, bursts: 5000, slack: 1, shape: :upset })
}

test "it holds in missions that are long enough to renew their flags" {
  expect_plain_outcomes(1, 8, Settings { cycles: 300, bursts: 12, slack: 4, shape: :streak })
}

test "a mission with too many slots to follow is flown in full" {
  expect_plain_outcomes(1, 9, Settings { cycles: 200, bursts: 300, slack: 1, shape: :streak })
}

// This seed was found by leaving doubted estimates as they were.
test "a mission whose outcome turns on a doubted estimate" {
  expect_plain_outcomes(799, 1, Settings { cycles: 20, bursts: 1000, slack: 1000, shape: :upset })
}
