import ./manifest { Item, Manifest }
import ./rigged
import ./flight

// Returns the lanes that had no shortcut.
fn expect_plain_draws(slack: flight.Slack, first_rngs: [random.Rng], seed: u64) -> Lanes {
  pools = Pools.new(slack)
  var layouts = Layouts.new(), stocks = Stocks.new(), instruments = random.new(seed)
  var rngs = copy first_rngs, failed: Lanes = 0
  depths: [u32; class_count] = [60, 8, 6, 12]
  surplus = [-1, 0, -2, -3]
  var tops = [u32(0); class_count]
  for class, pool in pools.by_class { tops[class] = pool.first + pool.slots - depths[class] }
  for lane, rng in rngs {
    stocks.start(lane, pools)
    layouts.start(lane, rng)
    layouts.follow(lane, surplus, tops, pools)
  }

  for born in 1..=10 {
    manifests = lanes.row(_ => Manifest.read(edit instruments).bits)
    stocks.run_cycle(manifests)
    alerts = layouts.draw(manifests, stocks, pools)
    for lane, edit rng in rngs {
      if lanes.has(alerts.doubts, lane) {
        layouts.settle(lane, Manifest { bits: manifests[lane] }, stocks, pools) catch _ {
          failed |= lanes.only(lane)
        }
      }

      if lanes.has(failed, lane) { continue }
      manifest = Manifest { bits: manifests[lane] }
      var vacant =
        List.filled_by(class_count, class => Int(stocks.before[class][lane]) + surplus[class])
      for section in Section.all {
        var reached_top = false
        for index in 0..manifest.count(section.kind) {
          class = manifest.order(Item { kind: section.kind, born, index }).class
          first = pools.by_class[class].first
          expect layouts.position(section, index, lane) == first + rng.below(vacant[class])
          vacant[class] -= 1
          reached_top = reached_top or first + vacant[class] < tops[class]
        }

        if reached_top { expect ((alerts.reached_top[Int(section)] >> lane) & 1) == 1 }
      }
    }
  }

  failed
}

test "each lane draws the positions that its generator gives alone" (seed: u64, is_roomy: Bool) {
  rngs = List.filled_by(lane_count, lane => random.stream(seed, 1 + lane))
  expect expect_plain_draws(if is_roomy { 1000 } else { 2 }, rngs, seed) == 0
}

test "a draw that could be rejected has no shortcut, wherever it comes" {
  first = each(0, 8, 16, 24, 32)
  rngs = List.filled_by(lane_count, lane => rigged.giving(0, first + lane))
  expect expect_plain_draws(2, rngs, 1) == 0xff
}
