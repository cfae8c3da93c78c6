import ./rigged

fn side_by_side(rngs: [random.Rng]) -> Generators {
  var generators = Generators.new()
  for lane in 0..lane_count { generators.put(lane, rngs[lane]) }
  generators
}

test "each lane is the generator that it was given, after any skips" (seed: u64, skips: List<u8>) {
  var rngs = List.filled_by(lane_count, lane => random.stream(seed, lane))
  var generators = side_by_side(rngs)
  for index, chosen in skips {
    generators.skip_where(index % 4, lane => ((chosen >> lane) & 1) != 0)
    var left: Lanes = chosen
    while left != 0 {
      lane = take_lowest(edit left)
      for _ in 0..index % 4 { _ = rngs[lane].next() }
    }
  }

  for lane in 0..lane_count {
    expect generators.get(lane).stand_in() == rngs[lane].stand_in()
  }
}

// Returns the lanes that were in doubt.
fn expect_exact_or_doubted(rngs: [random.Rng], choices: u32) -> Lanes {
  var estimator = Estimator.new(choices)
  values = estimator.peek_between(side_by_side(rngs), 7, 6 + choices)
  for lane in 0..lane_count {
    if ((estimator.doubts() >> lane) & 1) != 0 { continue }
    var drawn = copy rngs[lane], stepped = copy rngs[lane]
    expect values[lane] == 7 + drawn.below(choices)
    _ = stepped.next()
    expect drawn.stand_in() == stepped.stand_in()
  }

  estimator.doubts()
}

test "an estimate is exact or doubted, even next to a step between two values" (
  size: u32,
  value: u32,
  offsets: [i32; 8],
  scale: u8,
) {
  choices = 1 + size % 160_000
  step = u64.wrap(((i128(value % choices) << 64) + choices - 1) / choices)
  rngs = offsets.map(offset => rigged.giving(step +% u64.wrap(Int(offset) << (scale % 12))))
  _ = expect_exact_or_doubted(rngs, choices)
}

test "few estimates are doubted" {
  var doubted = 0
  for seed in 0..1000 {
    rngs = List.filled_by(lane_count, lane => random.stream(seed, lane))
    doubted += expect_exact_or_doubted(rngs, 160_000).count_ones()
  }

  expect 0 < doubted < 30
}
