import random
import ./radiation { Shape }

test "a slot's targets are the bursts that land on it, from the current cycle on" (
  seed: u64,
  shape: Shape,
) {
  pools = Pools.new(1)
  var storm = Storm.new(shape, 12, random.new(seed))
  forecast = Forecast.new(storm, 6, pools)

  // The plain version looks at every byte of every burst.
  var expected = Map<Slot, List<(Int, Burst)>>(), last_cycles = [0; class_count]
  for cycle in 1..=6 {
    while storm.next_burst(u32(6 - cycle), pools.heap_bytes) is some(burst) {
      var struck = Set<Slot>()
      for hit in 0..burst.hits {
        class = pools.class_at(burst.address(hit))
        last_cycles[class] = cycle
        struck.add(pools.slot_at(class, burst.address(hit)))
      }

      if cycle <= 2 { continue }
      for slot in struck { expected.get_or_insert(slot, []).push((cycle, burst)) }
    }
  }

  expect forecast.last_cycles == last_cycles and forecast.last_cycle == last_cycles.max()
  for slot in 0..pools.slot_count() {
    var found = List<(Int, Burst)>(), next = forecast.next_target(u32(slot), 2)
    while next is some(target) {
      found.push((target.cycle, forecast.burst(target)))
      next = forecast.target_after(target)
    }

    expect found == (expected.get(u32(slot)) else [])
  }
}
