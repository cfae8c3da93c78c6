import ./rigged

fn expect_plain_manifests(first_rngs: [random.Rng], ticks: Size) {
  var survey = Survey.new(), rngs = copy first_rngs
  for lane, rng in rngs { survey.start(lane, rng) }
  for tick in 0..ticks {
    survey.read(tick, 0xff)
    for lane, edit rng in rngs {
      expect survey.instruments_at(tick, lane).stand_in() == rng.stand_in()
      expect survey.manifest(tick, lane) == Manifest.read(edit rng)
    }
  }
}

test "each lane has the manifests that its generator gives alone" (seed: u64) {
  expect_plain_manifests(List.filled_by(lane_count, lane => random.stream(seed, lane)), 20)
}

// Rng.below rejects 0 unless it's choosing from a power of two, and the others are just past a
// step.
test "a lane's manifests are right wherever a draw is rejected, or is too close to call" {
  number = each(u64(0), 0x5555_5555_5555_5556, 0x3333_3333_3333_3334, 0x8000_0000_0000_0000)
  for first in 0..160 by lane_count {
    expect_plain_manifests(
      List.filled_by(lane_count, lane => rigged.giving(number, first + lane)),
      3,
    )
  }
}
