import ./flight { Computer }
import ./manifest { orders_of }
import ./radiation { Burst }

fn origin_of(seed: u64, pools: Pools) -> Origin {
  var layout = random.new(seed)
  control_slot = pools.by_class[1].first + u32(layout.below(pools.by_class[1].slots))
  Origin { instruments: random.stream(seed, 1), layout, control_slot }
}

test "retracing recovers the heading and the links of a real computer" (seed: u64, cycles: u8) {
  flown = u32(cycles % 24)
  pools = Pools.new(2)
  var computer = Computer.boot(2, random.new(seed)), instruments = random.stream(seed, 1)
  for _ in 0..flown { _ = computer.run_cycle(sensors.read(edit instruments)) }
  expect heading(random.stream(seed, 1), flown + 1)
    == computer.heap.load(computer.control, flight.heading_at)

  origin = origin_of(seed, pools)
  past = Past { origin, changes: [], pools }
  for index, list in [Kind.sighting, Kind.turn, Kind.packet] {
    // This follows the list's first few links.
    var holder = manifest.control_block, block = computer.control, link_at = 8 * index
    for item in live_items(seed, flown, list).first_items(4) + [holder] {
      next = computer.heap.load_link(block, link_at)
      expect past.link(holder, list, flown + 1) == (next?.offset else heap.no_block)
      (holder, block, link_at) = (item, next else break, 0)
    }
  }
}

// Returns a list's items after some cycles, newest first.
fn live_items(seed: u64, flown: Int, list: Kind) -> List<Item> {
  var instruments = random.stream(seed, 1), items = List<Item>()
  for cycle in 1..=flown {
    for order in orders_of(Manifest.read(edit instruments), cycle) {
      if order.item.kind == list and order.due > flown { items.push(order.item) }
    }
  }

  items.reversed()
}

test "retracing allows for an item whose delay was corrupted" (seed: u64, delay: u8) {
  pools = Pools.new(2)
  var computer = Computer.boot(2, random.new(seed)), instruments = random.stream(seed, 1)
  _ = computer.run_cycle(sensors.read(edit instruments))
  victim = computer.heap.load_link(computer.control, flight.sightings_at) else panic("it has some")
  at = Int(victim.offset) + flight.delay_at
  new_delay = 1 + delay % 16
  damage: radiation.Damage = :flip(u8(flight.sighting_delay) ^ new_delay)
  computer.suffer(Burst { start: at, hits: 1, stride: 1, heap_bytes: pools.heap_bytes, damage })
  for _ in 0..12 { _ = computer.run_cycle(sensors.read(edit instruments)) }

  origin = origin_of(seed, pools)
  order = Order { item: live_items(seed, 1, :sighting)[0], class: 0, due: 9 }
  changes = [Change { order, due: 1 + new_delay }]
  expect Past { origin, changes, pools }.link(manifest.control_block, :sighting, 14)
    == computer.heap.load_link(computer.control, flight.sightings_at)?.offset
}
