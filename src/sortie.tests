import ./radiation { Shape }

fn flown_in_full(seed: u64, settings: Settings) -> Outcome {
  mission.fly(seed, settings, _ => {})
}

test "a sortie has the outcome of the mission flown in full" (
  seed: u64,
  shape: Shape?,
  cycles: u8,
  bursts: u8,
  slack: u8,
) {
  settings = Settings { cycles: 1 + cycles % 60, bursts: bursts % 16, slack: 1 + slack % 8, shape }
  outcome = fly(seed, settings) catch _ { return }
  expect outcome == flown_in_full(seed, settings)
}

test "ordinary missions don't have to be flown in full" {
  settings = Settings { cycles: 40, bursts: 6, slack: 2, shape: each(Shape.all) }
  for seed in 0..100 {
    expect fly(u64(seed), settings) == flown_in_full(u64(seed), settings)
  }
}
