// All of a mission's bursts, drawn before it starts, and the slots that they'll land on.
part proofs/forecast

import ./allocator { SizeClass, class_count }
import ./model/calm
import ./model/course { Course, bursts_from, next_burst, no_course, storm_after }
import ./model/placement
import ./model/scars { Hit, Scar, scar_of_hits }
import ./model/workload
import ./pools { Pools, Slot, size_bits }
import ./radiation { Burst, Storm, row_bytes }

// One slot that one burst lands on, just before a cycle. They're numbered in the order of their
// bursts.
pub data Target { number: Size, cycle: Int }

// The burst that lands on a target, and the cycle that it comes before.
data Cause { cycle: u32, burst: u32 }

pub type Forecast {
  pub readonly bursts: List<Burst> = [],

  // By target. The slots have a list to themselves, since they're searched often.
  pub readonly slots: List<Slot> = [],
  causes: List<Cause> = [],

  // The last cycle that a burst comes before, or 0, for each pool and for the whole heap.
  pub readonly last_cycles: [Int; class_count] = [0; class_count],
  pub readonly last_cycle: Int = 0,

  // For proofs, all about each target in one place.
  pub readonly hits: ProofOnly<List<Hit>> = proof_only([]),
}
  claim @slots.size == @causes.size and 0 <= @last_cycle <= u32.max_value()
  claim every cycle in @last_cycles { 0 <= cycle <= @last_cycle }
  claim every cause in @causes {
    cause.burst < @bursts.size and 1 <= cause.cycle <= @last_cycle
  }
  claim every later in 0..@causes.size {
    every earlier in 0..later { @causes[earlier].cycle <= @causes[later].cycle }
  }
  claim @hits.size == @causes.size and every number, cause in @causes {
    cause.burst < @bursts.size
      and @hits[number]
        == Hit { cycle: cause.cycle, slot: @slots[number], burst: @bursts[cause.burst] }
  }

pub fn Forecast.new(
  new_storm: Storm,
  cycles: u32,
  pools: Pools,
  course: ProofOnly<Course> = no_course(),
) -> Forecast {
  proved require new_storm == course.storm and cycles == course.cycles and pools == course.pools
  claim never panics
  claim terminates
  claim result.is_of(course)

  var forecast = Forecast {}, storm = copy new_storm
  forecast.bursts.reserve(storm.bursts_left)
  forecast.slots.reserve(usual_targets * storm.bursts_left)
  forecast.causes.reserve(usual_targets * storm.bursts_left)
  for cycle in 1..Int(cycles) + 1 {
    if storm.bursts_left == 0 {
      proof rest_is_calm(forecast, course, cycle, Int(cycles) + 1)
      return forecast
    }

    forecast.add_cycle(edit storm, u32(cycle), u32(cycles - cycle), pools, course)
  }

  forecast
}

// A burst has about this many targets, on average over the shapes.
const usual_targets = 4

inline fn Forecast.add_cycle(
  edit self,
  edit storm: Storm,
  cycle: u32,
  later_cycles: u32,
  pools: Pools,
  course: ProofOnly<Course>,
) {
  proved require cycle >= 1 and later_cycles == course.cycles - cycle and pools == course.pools
  proved require @is_for(pools) and @last_cycle < cycle and @has_cycles(course, cycle)
  proved require @has_room_for(storm) and storm == course.storm_before(cycle)
  claim never panics
  claim terminates
  claim @is_for(pools) and @last_cycle <= cycle and @has_cycles(course, cycle + 1)
  claim @has_room_for(storm) and storm == course.storm_before(cycle + 1)

  spec var bursts = List<Burst>()
  proof { no_hits_are_no_bursts(self, pools, cycle) }

  loop {
    invariant @is_for(pools)
      and @last_cycle <= cycle
      and @has_cycles(course, cycle)
      and @has_room_for(storm)
    invariant has_bursts(@hits, pools, cycle, bursts)
    invariant bursts + bursts_from(storm, later_cycles, pools) == course.bursts(cycle)
    invariant storm_after(storm, later_cycles, pools) == course.storm_before(cycle + 1)
    decreases storm.bursts_left

    proof unfold next_burst(storm, later_cycles, pools)
    burst = storm.next_burst(later_cycles, pools.heap_bytes) else return
    spec before = @hits
    @add(burst, cycle, pools)
    proof burst_is_added(before, @hits, pools, cycle, bursts, burst)
    prove every earlier in 1..Int(cycle) {
      has_bursts(@hits, pools, earlier, course.bursts(earlier))
    } by {
      other_cycle_is_kept(before, @hits, pools, earlier, course.bursts(earlier))
    }

    spec bursts = bursts + [burst]
  }
}

fn Forecast.add(edit self, burst: Burst, cycle: u32, pools: Pools) {
  proved require @is_for(pools) and burst.fits(pools.heap_bytes) and cycle >= max(@last_cycle, 1)
  proved require @bursts.size < u32.max_value() and @slots.size <= 256 * @bursts.size
  claim never panics
  claim terminates
  claim @is_for(pools) and @last_cycle == cycle and @bursts.size == old @bursts.size + 1
  claim @slots.size <= old @slots.size + 256
  claim are_targets(old @hits, @hits, pools, cycle, burst)

  @bursts.push(burst)
  @last_cycle = cycle
  first = run_from(burst, 0, pools)
  @add_run(first, cycle, pools)
  spec middle = @hits
  prove every hit in 0..first.hits {
    any at in old @hits.size..middle.size { middle[at].slot == pools.slot_of(byte_of(burst, hit)) }
  }

  // A burst may wrap around, or run into the next pool, but no pool is small enough for it to
  // cross.
  if first.hits == burst.hits { return }
  rest = run_from(burst, first.hits, pools)
  @add_run(rest, cycle, pools)
  prove rest.class != first.class and first.hits + rest.hits == burst.hits
  prove every hit in first.hits..burst.hits {
    any at in old @hits.size..@hits.size { @hits[at].slot == pools.slot_of(byte_of(burst, hit)) }
  }
}

// Adds targets for the latest burst.
inline fn Forecast.add_run(edit self, run: Run, cycle: u32, pools: Pools) {
  proved require 1 <= @bursts.size <= u32.max_value() and @slots.size <= 1 << 41
  proved require @is_for(pools) and @last_cycle == cycle >= 1 and run.is_in(pools)
  proved require @bursts[@bursts.size - 1].fits(pools.heap_bytes)
  spec first = old @hits.size
  spec burst = old @bursts[@bursts.size - 1]
  claim never panics
  claim @is_for(pools) and @last_cycle == cycle and @bursts == old @bursts
  claim @hits.size == first + run.slots and @hits[..first] == old @hits
  claim every at in first..@hits.size {
    @hits[at] == Hit { cycle, slot: run.slot(at - first), burst }
  }

  @last_cycles[run.class] = cycle
  for index in 0..run.slots {
    invariant @slots.size == first + index and @causes.size == @slots.size

    @slots.push(run.first + u32(index * run.step))
    @causes.push(Cause { cycle, burst: u32(@bursts.size - 1) })
  }

  @hits = proof_only(
    @hits + range_list(0, run.slots).map(index => Hit { cycle, slot: run.slot(index), burst })
  )
}

// Some hits that are all in one pool, and the evenly spaced slots that they land on.
data Run { hits: Size, class: SizeClass, first: Slot, slots: Size, step: Size }

inline fn run_from(burst: Burst, hit: Size, pools: Pools) -> Run {
  proved require burst.fits(pools.heap_bytes) and hit < burst.hits
  spec start = byte_of(burst, hit)
  spec end = start + if burst.stride == 1 { result.hits } else { 64 * result.hits }
  claim never panics
  claim result.is_in(pools) and result.slots <= result.hits <= burst.hits - hit
  claim result.class == pools.class_at(start)
  claim result.hits == burst.hits - hit
    or pools.end_of(result.class) <= end < pools.end_of(result.class) + 64
  claim every later in hit..hit + result.hits {
    index = result.index_of(burst, later, pools)
    0 <= index < result.slots and result.slot(index) == pools.slot_of(byte_of(burst, later))
  }

  at = burst.address(hit)
  prove at == start
  class = pools.class_at(at)
  room = pools.end_of(class) - at
  is_streak = burst.stride != 1
  hits = min(burst.hits - hit, if is_streak { room.ceil_div(row_bytes) } else { room })
  first = pools.slot_at(class, at)
  last = pools.slot_at(class, at + if is_streak { row_bytes * (hits - 1) } else { hits - 1 })

  // A streak hits once in each row, so it steps over whole slots if a row has several.
  slots_per_row = row_bytes >> size_bits(class)
  (slots, step) = if is_streak and slots_per_row > 1 {
    (hits, slots_per_row)
  } else {
    (Int(last - first) + 1, 1)
  }

  Run { hits, class, first, slots, step }
}

// Returns the numbers of the targets that come just before a cycle, from the first to just past the
// last.
pub fn Forecast.targets_in(self, cycle: Int) -> (Size, Size) {
  claim never panics
  claim terminates
  claim result.0 <= result.1 <= @hits.size
  claim every number, hit in @hits { (hit.cycle == cycle) == (result.0 <= number < result.1) }

  first = @causes.partition_point(cause => cause.cycle < cycle)
  (first, max(first, @causes.partition_point(cause => cause.cycle <= cycle)))
}

pub inline fn Forecast.burst(self, target: Target) -> read Burst {
  @bursts[@causes[target.number].burst]
}

// Returns the first time that the slot is struck after this cycle has started.
pub inline fn Forecast.next_target(self, slot: Slot, cycle: Int) -> Target? {
  claim never panics
  claim terminates
  claim (result is not none) == @strikes_later(slot, cycle)
  claim if result is some(target) {
    @has(target) and cycle < target.cycle <= @last_cycle and @spares(slot, cycle, target.cycle)
  }

  var target = try @find(slot, 0)
  while target.cycle <= cycle {
    decreases @slots.size - target.number

    target = try @target_after(target)
  }

  target
}

// Returns the next time that a target's slot is struck.
pub fn Forecast.target_after(self, target: Target) -> Target? {
  require target.number < @slots.size
  spec slot = @slots[target.number]
  claim never panics
  claim every number in target.number + 1..(result?.number else @slots.size) {
    @slots[number] != slot
  }

  claim if result is some(next) {
    @has(next)
      and @slots[next.number] == slot
      and next.number > target.number
      and next.cycle >= @causes[target.number].cycle
  }

  @find(@slots[target.number], target.number + 1)
}

fn Forecast.find(self, slot: Slot, from: Size) -> Target? {
  number = from + (try @slots[from..].find(slot))
  Target { number, cycle: @causes[number].cycle }
}
