// All of a mission's bursts, drawn before it starts, and the slots that they'll land on.
import ./allocator { class_count }
import ./pools { Pools, Slot, size_bits }
import ./radiation { Burst, Storm }

// One slot that one burst lands on, just before a cycle. They're numbered in the order of their
// bursts.
pub data Target { number: Size, cycle: Int }

data Strike { cycle: u32, burst: u32 }

pub type Forecast {
  bursts: List<Burst> = [],

  // By target. The slots have a list to themselves, since they're searched often.
  pub readonly slots: List<Slot> = [],
  strikes: List<Strike> = [],

  // The last cycle that a burst comes before, or 0, for each pool and for the whole heap.
  pub readonly last_cycles: [Int; class_count] = [0; class_count],
  pub readonly last_cycle: Int = 0,
}

pub fn Forecast.new(new_storm: Storm, cycles: u32, pools: Pools) -> Forecast {
  var forecast = Forecast {}, storm = copy new_storm
  forecast.bursts.reserve(storm.bursts_left)
  forecast.slots.reserve(usual_targets * storm.bursts_left)
  forecast.strikes.reserve(usual_targets * storm.bursts_left)
  for cycle in 1..=Int(cycles) {
    while storm.next_burst(u32(cycles - cycle), pools.heap_bytes) is some(burst) {
      forecast.add(burst, u32(cycle), pools)
    }

    if storm.bursts_left == 0 { break }
  }

  forecast
}

// A burst has about this many targets, on average over the shapes.
const usual_targets = 4

fn Forecast.add(edit self, burst: Burst, cycle: u32, pools: Pools) {
  strike = Strike { cycle, burst: u32(@bursts.size) }
  @bursts.push(burst)
  @last_cycle = cycle

  // A burst that wraps around, or runs from one pool into the next, takes more than one pass.
  var hit = 0
  while hit < burst.hits {
    start = burst.address(hit)
    class = pools.class_at(start)
    @last_cycles[class] = cycle

    var hits = burst.hits - hit
    room = pools.end_of(class) - start
    if (hits - 1) * burst.stride >= room { hits = room.ceil_div(burst.stride) }
    hit += hits

    // A stride that's longer than a slot is a whole number of them, as both are powers of two.
    step = u32(max(burst.stride >> size_bits(class), 1))
    var slot = pools.slot_at(class, start)
    last = pools.slot_at(class, start + (hits - 1) * burst.stride)
    while slot <= last {
      @slots.push(slot)
      @strikes.push(strike)
      slot += step
    }
  }
}

pub inline fn Forecast.burst(self, target: Target) -> read Burst {
  @bursts[@strikes[target.number].burst]
}

// Returns the first time that the slot is struck after this cycle has started.
pub fn Forecast.next_target(self, slot: Slot, cycle: Int) -> Target? {
  var target = try @find(slot, 0)
  while target.cycle <= cycle { target = try @target_after(target) }
  target
}

// Returns the next time that a target's slot is struck.
pub fn Forecast.target_after(self, target: Target) -> Target? {
  @find(@slots[target.number], target.number + 1)
}

fn Forecast.find(self, slot: Slot, from: Size) -> Target? {
  number = from + (try @slots[from..].find(slot))
  Target { number, cycle: @strikes[number].cycle }
}
