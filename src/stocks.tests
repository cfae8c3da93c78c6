import random
import ./manifest { Manifest, Order, orders_of }

test "each pool's stock is its slots less the live items, even in a lane that's reused" (
  seed: u64,
) {
  pools = Pools.new(1)
  var stocks = Stocks.new(), rng = random.new(seed), live = List.filled(lane_count, List<Order>())
  for cycle in 1..=40 {
    for lane in 0..lane_count {
      if cycle == 1 or cycle == 3 * lane {
        stocks.start(lane, pools)
        live[lane] = [control_order]
      }

      turns_due = live[lane].count(order => order.class == 1 and order.due == cycle)
      live[lane].retain(order => order.due != cycle)
      expect stocks.next_stock(lane) == Stock { vacant: vacant(pools, live[lane]), turns_due }
    }

    manifests = lanes.row(_ => Manifest.read(edit rng).bits)
    stocks.run_cycle(manifests)
    for lane, edit orders in live {
      expect stocks.before.map(counts => Int(counts[lane])) == vacant(pools, orders)
      orders.extend(orders_of(Manifest { bits: manifests[lane] }, cycle))
      expect stocks.after.map(counts => Int(counts[lane])) == vacant(pools, orders)
    }
  }
}

fn vacant(pools: Pools, live: [Order]) -> [Int; class_count] {
  var counts = [0; class_count]
  for class, pool in pools.by_class {
    counts[class] = pool.slots - live.count(order => order.class == class)
  }

  counts
}
