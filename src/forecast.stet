// All of a mission's bursts, drawn before it starts, and the slots that they'll land on.
import ./allocator { SizeClass, class_count }
import ./pools { Pools, Slot }
import ./radiation { Burst, Storm }

// One slot that one burst lands on, just before a cycle. They're numbered in the order of their
// bursts.
pub data Target { number: Size, cycle: Int }

data Strike { cycle: u32, burst: u32 }

pub type Forecast {
  pub readonly bursts: List<Burst> = [],

  // By target. The slots have a list to themselves, since they're searched often.
  pub readonly slots: List<Slot> = [],
  strikes: List<Strike> = [],

  // The last cycle that a burst comes before, or 0, for each pool and for the whole heap.
  pub readonly last_cycles: [Int; class_count] = [0; class_count],
  pub readonly last_cycle: Int = 0,
}
  claim @slots.size == @strikes.size and 0 <= @last_cycle <= u32.max_value()
  claim every cycle in @last_cycles { 0 <= cycle <= @last_cycle }
  claim every strike in @strikes {
    strike.burst < @bursts.size and 1 <= strike.cycle <= @last_cycle
  }
  claim every later in 0..@strikes.size {
    every earlier in 0..later { @strikes[earlier].cycle <= @strikes[later].cycle }
  }

pub spec fn Forecast.has(self, target: Target) -> Bool {
  target.number < @strikes.size and target.cycle == @strikes[target.number].cycle
}

// Whether a burst lands on a slot after this cycle has started.
pub spec fn Forecast.strikes_later(self, slot: Slot, cycle: Int) -> Bool {
  any number in 0..@slots.size { @slots[number] == slot and @strikes[number].cycle > cycle }
}

// Whether its bursts and slots are those of this heap, and no pool is struck after its last cycle.
pub spec fn Forecast.is_for(self, pools: Pools) -> Bool {
  (every burst in @bursts { burst.fits(pools.heap_bytes) }) and every number in 0..@slots.size {
    class = pools.class_of(@slots[number])
    pools.has(class, @slots[number]) and @strikes[number].cycle <= @last_cycles[class]
  }
}

pub fn Forecast.new(new_storm: Storm, cycles: u32, pools: Pools) -> Forecast {
  claim never panics
  claim terminates
  claim result.is_for(pools) and result.last_cycle <= cycles
  claim if cycles >= 1 { result.bursts.size == new_storm.bursts_left }

  var forecast = Forecast {}, storm = copy new_storm
  forecast.bursts.reserve(storm.bursts_left)
  forecast.slots.reserve(usual_targets * storm.bursts_left)
  forecast.strikes.reserve(usual_targets * storm.bursts_left)
  for cycle in 1..Int(cycles) + 1 {
    invariant forecast.is_for(pools) and forecast.last_cycle < cycle
    invariant forecast.bursts.size + storm.bursts_left == new_storm.bursts_left
    invariant forecast.slots.size <= 256 * forecast.bursts.size
    invariant if cycle > cycles >= 1 { storm.bursts_left == 0 }

    while storm.next_burst(u32(cycles - cycle), pools.heap_bytes) is some(burst) {
      invariant forecast.is_for(pools) and forecast.last_cycle <= cycle
      invariant forecast.bursts.size + storm.bursts_left == new_storm.bursts_left
      invariant forecast.slots.size <= 256 * forecast.bursts.size
      decreases storm.bursts_left

      forecast.add(burst, u32(cycle), pools)
    }

    if storm.bursts_left == 0 { break }
  }

  forecast
}

// A burst has about this many targets, on average over the shapes.
const usual_targets = 4

fn Forecast.add(edit self, burst: Burst, cycle: u32, pools: Pools) {
  proved require @is_for(pools) and burst.fits(pools.heap_bytes) and cycle >= max(@last_cycle, 1)
  proved require @bursts.size < u32.max_value() and @slots.size <= 256 * @bursts.size
  spec first = old @slots.size
  claim never panics
  claim terminates
  claim @is_for(pools) and @last_cycle == cycle and @bursts == old @bursts + [burst]
  claim first <= @slots.size <= first + 256

  // Every byte that the burst hits is in one of its targets.
  claim every hit in 0..burst.hits {
    any number in first..@slots.size {
      @slots[number] == pools.slot_of(burst.address(hit))
        and @strikes[number] == Strike { cycle, burst: u32(old @bursts.size) }
    }
  }

  strike = Strike { cycle, burst: u32(@bursts.size) }
  @bursts.push(burst)
  @last_cycle = cycle

  // A burst that wraps around, or runs from one pool into the next, takes more than one pass.
  var hit: Size = 0
  while hit < burst.hits {
    invariant hit <= burst.hits and first <= @slots.size <= first + hit
    invariant @is_for(pools) and @last_cycle == cycle and @bursts == old @bursts + [burst]
    invariant every number in first..@slots.size { @strikes[number] == strike }
    invariant every done in 0..hit { @slots[first..].has(pools.slot_of(burst.address(done))) }
    decreases burst.hits - hit

    run = run_from(burst, hit, pools)
    @last_cycles[run.class] = cycle
    spec before = @slots
    for index in 0..run.slots {
      invariant @slots.size == before.size + index and @slots[..before.size] == before
      invariant every done in 0..index { @slots[before.size + done] == run.slot(done) }
      invariant @is_for(pools) and @strikes.size == @slots.size
      invariant every number in first..@slots.size { @strikes[number] == strike }

      @slots.push(run.slot(index))
      @strikes.push(strike)
    }

    hit += run.hits
  }
}

// Some hits that are all in one pool, and the evenly spaced slots that they land on.
data Run { hits: Size, class: SizeClass, first: Slot, slots: Size, step_bits: StepBits }

type StepBits = Int where 0 <= it <= 2

inline fn Run.slot(self, index: Size) -> Slot { u32.wrap(@first + (index <<% @step_bits)) }

inline fn run_from(burst: Burst, hit: Size, pools: Pools) -> Run {
  proved require burst.fits(pools.heap_bytes) and hit < burst.hits
  claim 1 <= result.slots <= result.hits <= burst.hits - hit
  claim every index in 0..result.slots { pools.has(result.class, result.slot(index)) }
  claim every later in hit..hit + result.hits {
    slot = pools.slot_of(burst.address(later))
    index = (slot - result.first) >> result.step_bits
    0 <= index < result.slots and result.slot(index) == slot
  }

  start = burst.address(hit)
  class = pools.class_at(start)
  var hits = burst.hits - hit
  room = pools.end_of(class) - start
  if (hits - 1) * burst.stride >= room { hits = room.ceil_div(burst.stride) }

  // A streak steps over whole slots, if they're smaller than its stride.
  step_bits = if burst.stride == 1 { 0 } else { max(2 - class, 0) }
  first = pools.slot_at(class, start)
  last = pools.slot_at(class, start + (hits - 1) * burst.stride)
  prove every later in hit..hit + hits {
    burst.address(later) == start + (later - hit) * burst.stride
  } by {
    cases burst.stride == 1
  }

  proof { cases class, burst.stride == 1 }
  Run { hits, class, first, slots: (Int(last - first) >> step_bits) + 1, step_bits }
}

pub inline fn Forecast.burst(self, target: Target) -> read Burst {
  @bursts[@strikes[target.number].burst]
}

// Returns the first time that the slot is struck after this cycle has started.
pub fn Forecast.next_target(self, slot: Slot, cycle: Int) -> Target? {
  claim never panics
  claim terminates
  claim (result is not none) == @strikes_later(slot, cycle)
  claim if result is some(target) {
    @has(target)
      and @slots[target.number] == slot
      and target.cycle > cycle
      and every number in 0..target.number {
        @slots[number] != slot or @strikes[number].cycle <= cycle
      }
  }

  var target = try @find(slot, 0)
  while target.cycle <= cycle {
    invariant @has(target) and @slots[target.number] == slot
    invariant every number in 0..target.number {
      @slots[number] != slot or @strikes[number].cycle <= cycle
    }

    decreases @slots.size - target.number

    target = try @target_after(target)
  }

  target
}

// Returns the next time that a target's slot is struck.
pub fn Forecast.target_after(self, target: Target) -> Target? {
  require target.number < @slots.size
  spec slot = @slots[target.number]
  claim never panics
  claim every number in target.number + 1..(result?.number else @slots.size) {
    @slots[number] != slot
  }

  claim if result is some(next) {
    @has(next)
      and @slots[next.number] == slot
      and next.number > target.number
      and next.cycle >= @strikes[target.number].cycle
  }

  @find(@slots[target.number], target.number + 1)
}

fn Forecast.find(self, slot: Slot, from: Size) -> Target? {
  number = from + (try @slots[from..].find(slot))
  Target { number, cycle: @strikes[number].cycle }
}
