import random
import ./allocator { Allocator, slot_bytes }
import ./forecast { Target }
import ./manifest { Manifest, orders_of }
import ./radiation { Shape, Storm }
import ./survey { Survey }

data Block { order: Order, due: Int, slot: Slot }

fn is_struck_in(cycle: Int, number: Size, forecast: Forecast) -> Bool {
  var next = forecast.next_target(forecast.slots[number], cycle - 1)
  while next is some(target) and target.number < number { next = forecast.target_after(target) }
  next == forecast.Target { number, cycle }
}

// The plain version is the real allocator, and a list of all the live blocks, oldest first. A block
// that's hit gets a new delay, which depends on its slot.
test "a tracker finds the same items under the bursts as the allocator puts there" (
  seed: u64,
  shape: Shape,
  is_roomy: Bool,
) {
  cycles = 40
  slack = if is_roomy { 3 } else { 1 }
  pools = Pools.new(slack)
  forecast = Forecast.new(Storm.new(shape, 12, random.stream(seed, 0)), u32(cycles), pools)
  var instruments = random.stream(seed, 1), layout = random.stream(seed, 2)
  var allocator = Allocator.new(flight.slot_counts(slack), layout), live = List<Block>()

  var survey = Survey.new()
  survey.start(0, instruments)

  var tracker = Tracker.new(pools, forecast), watched = Set.of(forecast.slots)
  var vacant: [Int; class_count] = [0; class_count], manifests = List<manifest.Manifest>()
  for class, pool in pools.by_class { vacant[class] = pool.slots }

  for cycle in 1..=cycles {
    var found = List<(Size, Item)>(), expected = List<(Size, Item)>()
    for target, slot in forecast.slots {
      if not is_struck_in(cycle, target, forecast) { continue }
      for edit block in live {
        if block.slot != slot { continue }
        expected.push((target, block.order.item))
        block.due = cycle + slot % 12
      }
    }

    if not expected.is_empty() { expect tracker.next_event == cycle }
    (first_target, end) = forecast.targets_in(cycle)
    for target in first_target..end {
      if tracker.tenant_in(forecast.slots[target]) is some(order) {
        found.push((target, order.item))
      }
    }

    if tracker.next_event == cycle {
      tenants = copy tracker.tenants
      tracker.note_strikes(u32(cycle), forecast, order => {
        cycle
          + (tenants.first_where(tenant => tenant.order == order)?.slot else panic("it's a tenant"))
            % 12
      })
    }

    expect found == expected

    for block in reverse live {
      offset = pools.offset_of(block.order.class, block.slot)
      if block.due == cycle { expect allocator.free(u32(offset)) }
    }

    live.retain(block => block.due != cycle)
    for index, earlier in manifests {
      for order in orders_of(earlier, index + 1) { vacant[order.class] += Int(order.due == cycle) }
    }

    known = tracker.vacancies.size
    tracker.release(u32(cycle), vacant, pools, Logbook { survey, lane: 0, origin: 0 }, forecast)
    for vacancy in tracker.vacancies[known..] { watched.add(vacancy.position) }

    survey.read(cycle, 1)
    manifests.push(manifest.Manifest.read(edit instruments))
    for order in orders_of(manifests[cycle - 1], cycle) {
      block = allocator.allocate(slot_bytes(order.class)) else return
      live.push(Block { order, due: order.due, slot: pools.slot_at(order.class, block.offset) })

      first = pools.by_class[order.class].first
      size = vacant[order.class] + tracker.surplus[order.class]
      (position, last) = (first + u32(layout.below(size)), first + u32(size - 1))
      vacant[order.class] -= 1
      if watched.has(position) or last < tracker.tops[order.class] {
        if tracker.allocate(order, position, last, pools, forecast) { watched.add(position) }
      }
    }
  }
}

test "a pool that's fuller than the workload could make it has no shortcut" {
  pools = Pools.new(2)
  forecast = Forecast.new(Storm.new(none, 0, random.new(1)), 1, pools)
  var tracker = Tracker.new(pools, forecast)
  order = Order { item: Item { kind: :sighting, born: 1, index: 0 }, class: 0, due: 9 }
  _ = tracker.allocate(order, 0, 160, pools, forecast)
  expect tracker.allocate(order, 0, 159, pools, forecast) fails NoShortcut {}
}
