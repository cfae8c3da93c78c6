// All of a mission's bursts, drawn before it starts, and the slots that they'll land on.
import ./allocator { SizeClass, class_count }
import ./model/calm
import ./model/course { Course, bursts_from, storm_after, unplanned }
import ./model/placement
import ./model/scars { Hit, Scar, scar_of_hits }
import ./model/workload
import ./pools { Pools, Slot }
import ./radiation { Burst, Storm }

// One slot that one burst lands on, just before a cycle. They're numbered in the order of their
// bursts.
pub data Target { number: Size, cycle: Int }

data Strike { cycle: u32, burst: u32 }

pub type Forecast {
  pub readonly bursts: List<Burst> = [],

  // By target. The slots have a list to themselves, since they're searched often.
  pub readonly slots: List<Slot> = [],
  strikes: List<Strike> = [],

  // The last cycle that a burst comes before, or 0, for each pool and for the whole heap.
  pub readonly last_cycles: [Int; class_count] = [0; class_count],
  pub readonly last_cycle: Int = 0,

  // For proofs, all about each target in one place.
  pub readonly hits: ProofOnly<List<Hit>> = proof_only([]),
}
  claim @slots.size == @strikes.size and 0 <= @last_cycle <= u32.max_value()
  claim every cycle in @last_cycles { 0 <= cycle <= @last_cycle }
  claim every strike in @strikes {
    strike.burst < @bursts.size and 1 <= strike.cycle <= @last_cycle
  }
  claim every later in 0..@strikes.size {
    every earlier in 0..later { @strikes[earlier].cycle <= @strikes[later].cycle }
  }
  claim @hits.size == @strikes.size and every number, strike in @strikes {
    strike.burst < @bursts.size
      and @hits[number]
        == Hit { cycle: strike.cycle, slot: @slots[number], burst: @bursts[strike.burst] }
  }

pub spec fn Forecast.has(self, target: Target) -> Bool {
  target.number < @strikes.size and target.cycle == @strikes[target.number].cycle
}

// Whether a burst lands on a slot after this cycle has started.
pub spec fn Forecast.strikes_later(self, slot: Int, cycle: Int) -> Bool {
  any hit in @hits { hit.slot == slot and hit.cycle > cycle }
}

// Whether a slot is left alone after one cycle has started, until another.
pub spec fn Forecast.spares(self, slot: Int, cycle: Int, until: Int) -> Bool {
  every hit in @hits { hit.slot != slot or not cycle < hit.cycle < until }
}

// Whether its bursts and slots are those of this heap, and no pool is struck after its last cycle.
pub spec fn Forecast.is_for(self, pools: Pools) -> Bool {
  every hit in @hits {
    hit.burst.fits(pools.heap_bytes)
      and 1 <= hit.cycle <= @last_cycle
      and (any class in 0..class_count { pools.has_slot(class, hit.slot) })
      and every class in 0..class_count {
        not pools.has_slot(class, hit.slot) or hit.cycle <= @last_cycles[class]
      }
  }
}

// Whether its targets do to every word of the heap just what a course's bursts do.
pub spec fn Forecast.is_of(self, course: Course) -> Bool {
  @is_for(course.pools) and @last_cycle <= course.cycles and @has_cycles(course, course.cycles + 1)
}

spec fn Forecast.has_cycles(self, course: Course, until: Int) -> Bool {
  every cycle in 1..until { has_bursts(@hits, course.pools, cycle, course.bursts(cycle)) }
}

spec fn has_bursts(hits: [Hit], pools: Pools, cycle: Int, bursts: [Burst]) -> Bool {
  opaque

  every address in 0..pools.heap_bytes {
    address % 4 != 0
      or scar_of_hits(hits, cycle, pools.slot_of(address), address)
        == scars.scar_of_all(bursts, address)
  }
}

pub fn Forecast.new(
  new_storm: Storm,
  cycles: u32,
  pools: Pools,
  plan: ProofOnly<Course> = unplanned(),
) -> Forecast {
  proved require new_storm == plan.storm and cycles == plan.cycles and pools == plan.pools
  claim never panics
  claim terminates
  claim result.is_of(plan)

  var forecast = Forecast {}, storm = copy new_storm
  forecast.bursts.reserve(storm.bursts_left)
  forecast.slots.reserve(usual_targets * storm.bursts_left)
  forecast.strikes.reserve(usual_targets * storm.bursts_left)
  proof unfold plan.storm_before(1)
  for cycle in 1..Int(cycles) + 1 {
    invariant forecast.is_for(pools)
      and forecast.last_cycle < cycle
      and forecast.has_cycles(plan, cycle)
    invariant forecast.has_room_for(storm) and storm == plan.storm_before(cycle)

    if storm.bursts_left == 0 {
      proof rest_is_calm(forecast, plan, cycle, Int(cycles) + 1)
      return forecast
    }

    forecast.add_cycle(edit storm, u32(cycle), u32(cycles - cycle), pools, plan)
  }

  forecast
}

// A burst has about this many targets, on average over the shapes.
const usual_targets = 4

spec fn Forecast.has_room_for(self, storm: Storm) -> Bool {
  @bursts.size + storm.bursts_left <= u32.max_value() and @slots.size <= 256 * @bursts.size
}

proof fn no_hits_are_no_bursts(forecast: Forecast, pools: Pools, cycle: Int) {
  require forecast.last_cycle < cycle
  claim has_bursts(forecast.hits, pools, cycle, [])

  prove every address in 0..pools.heap_bytes {
    scar_of_hits(forecast.hits, cycle, pools.slot_of(address), address) == Scar {}
  } by {
    scars.other_hits_are_ignored(forecast.hits, 0, cycle, pools.slot_of(address), address)
  }

  unfold has_bursts(forecast.hits, pools, cycle, [])
}

proof fn rest_is_calm(forecast: Forecast, plan: Course, cycle: Int, until: Int) {
  require 1 <= cycle, forecast.last_cycle < cycle, plan.storm_before(cycle).bursts_left == 0
  require forecast.has_cycles(plan, cycle)
  decreases until - cycle
  claim forecast.has_cycles(plan, until)

  if cycle < until {
    calm.no_bursts_are_left(plan, cycle)
    no_hits_are_no_bursts(forecast, plan.pools, cycle)
    unfold plan.storm_before(cycle + 1)
    rest_is_calm(forecast, plan, cycle + 1, until)
  }
}

inline fn Forecast.add_cycle(
  edit self,
  edit storm: Storm,
  cycle: u32,
  later_cycles: u32,
  pools: Pools,
  plan: ProofOnly<Course>,
) {
  proved require cycle >= 1 and later_cycles == plan.cycles - cycle and pools == plan.pools
  proved require @is_for(pools) and @last_cycle < cycle and @has_cycles(plan, cycle)
  proved require @has_room_for(storm) and storm == plan.storm_before(cycle)
  claim never panics
  claim terminates
  claim @is_for(pools) and @last_cycle <= cycle and @has_cycles(plan, cycle + 1)
  claim @has_room_for(storm) and storm == plan.storm_before(cycle + 1)

  spec var bursts = List<Burst>()
  proof {
    unfold plan.bursts(cycle)
    unfold plan.storm_before(cycle + 1)
    no_hits_are_no_bursts(self, pools, cycle)
  }

  loop {
    invariant @is_for(pools)
      and @last_cycle <= cycle
      and @has_cycles(plan, cycle)
      and @has_room_for(storm)
    invariant has_bursts(@hits, pools, cycle, bursts)
    invariant bursts + bursts_from(storm, later_cycles, pools) == plan.bursts(cycle)
    invariant storm_after(storm, later_cycles, pools) == plan.storm_before(cycle + 1)
    decreases storm.bursts_left

    proof unfold course.next_burst(storm, later_cycles, pools)
    burst = storm.next_burst(later_cycles, pools.heap_bytes) else return
    spec before = @hits
    @add(burst, cycle, pools)
    proof burst_is_added(before, @hits, pools, cycle, bursts, burst)
    prove every earlier in 1..Int(cycle) {
      has_bursts(@hits, pools, earlier, plan.bursts(earlier))
    } by {
      other_cycle_is_kept(before, @hits, pools, earlier, plan.bursts(earlier))
    }

    spec bursts = bursts + [burst]
  }
}

// Whether the new hits are one burst's, with one for each slot that it lands on.
spec fn are_targets(before: [Hit], after: [Hit], pools: Pools, cycle: Int, burst: Burst) -> Bool {
  before.size <= after.size
    and after[..before.size] == before
    and (every at in before.size..after.size {
      after[at].cycle == cycle
        and after[at].burst == burst
        and every other in before.size..at { after[other].slot != after[at].slot }
    })
    and every hit in 0..burst.hits {
      any at in before.size..after.size { after[at].slot == pools.slot_of(byte_of(burst, hit)) }
    }
}

// The address that a hit lands on.
spec fn byte_of(burst: Burst, hit: Int) -> Size {
  at = burst.start + if burst.stride == 1 { hit } else { 64 * hit }
  Size.of(if at < burst.heap_bytes { at } else { at - burst.heap_bytes }) else 0
}

proof fn other_cycle_is_kept(
  before: [Hit],
  after: [Hit],
  pools: Pools,
  cycle: Int,
  bursts: [Burst],
) {
  require has_bursts(before, pools, cycle, bursts),
    before.size <= after.size,
    after[..before.size] == before
  require every at in before.size..after.size { after[at].cycle != cycle }
  claim has_bursts(after, pools, cycle, bursts)

  prove every address in 0..pools.heap_bytes {
    scar_of_hits(after, cycle, pools.slot_of(address), address)
      == scar_of_hits(before, cycle, pools.slot_of(address), address)
  } by {
    scars.other_hits_are_ignored(after, before.size, cycle, pools.slot_of(address), address)
  }

  unfold has_bursts(before, pools, cycle, bursts)
  unfold has_bursts(after, pools, cycle, bursts)
}

proof fn word_gets_its_scar(
  before: [Hit],
  after: [Hit],
  pools: Pools,
  cycle: Int,
  burst: Burst,
  address: Size,
) {
  require are_targets(before, after, pools, cycle, burst), burst.fits(pools.heap_bytes)
  require address < pools.heap_bytes, address % 4 == 0

  spec slot = pools.slot_of(address)
  claim scar_of_hits(after, cycle, slot, address)
    == scar_of_hits(before, cycle, slot, address).then(scars.scar(burst, address))

  if after[before.size..].find_where(hit => hit.slot == slot) is some(index) {
    scars.one_hit_counts(after, before.size, before.size + index, address)
  } else {
    prove every at in before.size..after.size { after[at].slot != slot } by {
      prove after[before.size..][at - before.size] == after[at]
    }

    scars.other_hits_are_ignored(after, before.size, cycle, slot, address)
    prove every at in address..address + 4 { scars.hit_on(burst, at) < 0 } by {
      prove at < pools.heap_bytes and pools.slot_of(at) == slot by { cases pools.class_at(address) }
      prove byte_of(burst, scars.hit_on(burst, at)) == at
    }

    scars.missed_word_has_no_scar(burst, address)
  }
}

proof fn burst_is_added(
  before: [Hit],
  after: [Hit],
  pools: Pools,
  cycle: Int,
  bursts: [Burst],
  burst: Burst,
) {
  require has_bursts(before, pools, cycle, bursts), are_targets(before, after, pools, cycle, burst)
  require burst.fits(pools.heap_bytes)
  claim has_bursts(after, pools, cycle, bursts + [burst])

  unfold has_bursts(before, pools, cycle, bursts)
  prove every address in 0..pools.heap_bytes {
    address % 4 != 0
      or scar_of_hits(after, cycle, pools.slot_of(address), address)
        == scars.scar_of_all(bursts + [burst], address)
  } by {
    word_gets_its_scar(before, after, pools, cycle, burst, address)
  }

  unfold has_bursts(after, pools, cycle, bursts + [burst])
}

// A placed item's words get the scars of its slot's targets.
pub proof fn item_gets_its_hits(forecast: Forecast, plan: Course, id: Int, cycle: Int) {
  require forecast.is_of(plan), 1 <= cycle <= plan.cycles, id >= 0
  require plan.has_room(32 * cycle - 1), plan.is_live(id, cycle)
  claim every at in 0..plan.work.size(id) {
    at % 4 != 0
      or plan.scar(id, cycle, at)
        == scar_of_hits(forecast.hits, cycle, plan.slot(id), plan.offset(id) + at)
  } by {
    prove plan.offset(id) + at < plan.pools.heap_bytes
        and plan.pools.slot_of(plan.offset(id) + at) == plan.slot(id)
        and plan.offset(id) % 4 == 0 by {
      cases plan.work.class(id)
    }
  }

  prove not plan.work.has(32 * cycle - 1)

  placement.placed_slots_differ(plan, id, 32 * cycle - 1)
  workload.item_is_well_made(plan.work, id)
  prove has_bursts(forecast.hits, plan.pools, cycle, plan.bursts(cycle))
  unfold has_bursts(forecast.hits, plan.pools, cycle, plan.bursts(cycle))
}

pub proof fn missed_item_is_spared(forecast: Forecast, plan: Course, id: Int, cycle: Int) {
  require forecast.is_of(plan), 1 <= cycle <= plan.cycles, id >= 0, plan.has_room(32 * cycle - 1)
  require not plan.is_live(id, cycle) or forecast.spares(plan.slot(id), cycle - 1, cycle + 1)
  claim calm.is_spared(plan, id, cycle)

  if plan.is_live(id, cycle) {
    item_gets_its_hits(forecast, plan, id, cycle)
    prove every at in 0..128 {
      scar_of_hits(forecast.hits, cycle, plan.slot(id), plan.offset(id) + at) == Scar {}
    } by {
      scars.other_hits_are_ignored(forecast.hits, 0, cycle, plan.slot(id), plan.offset(id) + at)
    }
  }
}

fn Forecast.add(edit self, burst: Burst, cycle: u32, pools: Pools) {
  proved require @is_for(pools) and burst.fits(pools.heap_bytes) and cycle >= max(@last_cycle, 1)
  proved require @bursts.size < u32.max_value() and @slots.size <= 256 * @bursts.size
  claim never panics
  claim terminates
  claim @is_for(pools) and @last_cycle == cycle and @bursts.size == old @bursts.size + 1
  claim @slots.size <= old @slots.size + 256
  claim are_targets(old @hits, @hits, pools, cycle, burst)

  @bursts.push(burst)
  @last_cycle = cycle
  first = run_from(burst, 0, pools)
  @add_run(first, cycle, pools)
  spec middle = @hits
  prove every hit in 0..first.hits {
    any at in old @hits.size..middle.size { middle[at].slot == pools.slot_of(byte_of(burst, hit)) }
  } by {
    prove middle[old @hits.size + first.index_of(burst, hit, pools)].slot
      == pools.slot_of(byte_of(burst, hit))
  }

  // A burst may wrap around, or run into the next pool, but no pool is small enough for it to
  // cross.
  if first.hits == burst.hits { return }
  rest = run_from(burst, first.hits, pools)
  @add_run(rest, cycle, pools)
  prove rest.class != first.class and first.hits + rest.hits == burst.hits by { cases first.class }
  prove every hit in first.hits..burst.hits {
    any at in old @hits.size..@hits.size { @hits[at].slot == pools.slot_of(byte_of(burst, hit)) }
  } by {
    prove @hits[middle.size + rest.index_of(burst, hit, pools)].slot
      == pools.slot_of(byte_of(burst, hit))
  }
}

// Adds targets for the latest burst.
inline fn Forecast.add_run(edit self, run: Run, cycle: u32, pools: Pools) {
  proved require 1 <= @bursts.size <= u32.max_value() and @slots.size <= 1 << 41
  proved require @is_for(pools) and @last_cycle == cycle >= 1 and run.is_in(pools)
  proved require @bursts[@bursts.size - 1].fits(pools.heap_bytes)
  spec first = old @hits.size
  spec burst = old @bursts[@bursts.size - 1]
  claim never panics
  claim @is_for(pools) and @last_cycle == cycle and @bursts == old @bursts
  claim @hits.size == first + run.slots and @hits[..first] == old @hits
  claim every at in first..@hits.size {
    @hits[at] == Hit { cycle, slot: run.slot(at - first), burst }
  }

  @last_cycles[run.class] = cycle
  for index in 0..run.slots {
    invariant @slots.size == first + index and @strikes.size == @slots.size
    invariant @slots[..first] == old @slots and @strikes[..first] == old @strikes
    invariant every at in first..@slots.size {
      @slots[at] == run.slot(at - first)
        and @strikes[at] == Strike { cycle, burst: u32(@bursts.size - 1) }
    }

    @slots.push(run.first + u32(index * run.step))
    @strikes.push(Strike { cycle, burst: u32(@bursts.size - 1) })
  }

  @hits = proof_only(
    @hits + range_list(0, run.slots).map(index => Hit { cycle, slot: run.slot(index), burst })
  )
}

// Some hits that are all in one pool, and the evenly spaced slots that they land on.
data Run { hits: Size, class: SizeClass, first: Slot, slots: Size, step: Size }

spec fn Run.slot(self, index: Int) -> Int {
  @first + if @step == 1 { index } else if @step == 2 { 2 * index } else { 4 * index }
}

spec fn Run.is_in(self, pools: Pools) -> Bool {
  @step is 1 | 2 | 4
    and 1 <= @slots <= 256
    and pools.has_slot(@class, @first)
    and pools.has_slot(@class, @slot(@slots - 1))
}

spec fn Run.index_of(self, burst: Burst, hit: Int, pools: Pools) -> Int {
  distance = pools.slot_of(byte_of(burst, hit)) - @first
  if @step == 1 { distance } else if @step == 2 { distance / 2 } else { distance / 4 }
}

inline fn run_from(burst: Burst, hit: Size, pools: Pools) -> Run {
  proved require burst.fits(pools.heap_bytes) and hit < burst.hits
  spec start = byte_of(burst, hit)
  spec end = start + if burst.stride == 1 { result.hits } else { 64 * result.hits }
  claim never panics
  claim result.is_in(pools) and result.slots <= result.hits <= burst.hits - hit
  claim result.class == pools.class_at(start)
  claim result.hits == burst.hits - hit
    or pools.end_of(result.class) <= end < pools.end_of(result.class) + 64
  claim every later in hit..hit + result.hits {
    index = result.index_of(burst, later, pools)
    0 <= index < result.slots and result.slot(index) == pools.slot_of(byte_of(burst, later))
  }

  at = burst.address(hit)
  prove at == start by { cases burst.stride == 1 }
  class = pools.class_at(at)
  room = pools.end_of(class) - at
  is_streak = burst.stride != 1
  hits = min(burst.hits - hit, if is_streak { room.ceil_div(64) } else { room })
  first = pools.slot_at(class, at)
  last = pools.slot_at(class, at + if is_streak { 64 * (hits - 1) } else { hits - 1 })

  // A streak steps over whole slots, if they're smaller than its stride.
  (slots, step) = if is_streak and class < 2 {
    (hits, 4 - 2 * class)
  } else {
    (Int(last - first) + 1, 1)
  }

  prove every later in hit..hit + hits {
    byte_of(burst, later) == at + (if is_streak { 64 * (later - hit) } else { later - hit })
      and pools.class_at(byte_of(burst, later)) == class
  }

  proof { cases class, is_streak }
  Run { hits, class, first, slots, step }
}

// Returns the numbers of the targets that come just before a cycle, from the first to just past the
// last.
pub fn Forecast.targets_in(self, cycle: Int) -> (Size, Size) {
  claim never panics
  claim terminates
  claim result.0 <= result.1 <= @hits.size
  claim every number, hit in @hits { (hit.cycle == cycle) == (result.0 <= number < result.1) }

  first = @strikes.partition_point(strike => strike.cycle < cycle)
  (first, max(first, @strikes.partition_point(strike => strike.cycle <= cycle)))
}

pub inline fn Forecast.burst(self, target: Target) -> read Burst {
  @bursts[@strikes[target.number].burst]
}

// Returns the first time that the slot is struck after this cycle has started.
pub inline fn Forecast.next_target(self, slot: Slot, cycle: Int) -> Target? {
  claim never panics
  claim terminates
  claim (result is not none) == @strikes_later(slot, cycle)
  claim if result is some(target) {
    @has(target) and cycle < target.cycle <= @last_cycle and @spares(slot, cycle, target.cycle)
  }

  var target = try @find(slot, 0)
  while target.cycle <= cycle {
    invariant @has(target) and @slots[target.number] == slot
    invariant every number in 0..target.number {
      @slots[number] != slot or @strikes[number].cycle <= cycle
    }

    decreases @slots.size - target.number

    target = try @target_after(target)
  }

  target
}

// Returns the next time that a target's slot is struck.
pub fn Forecast.target_after(self, target: Target) -> Target? {
  require target.number < @slots.size
  spec slot = @slots[target.number]
  claim never panics
  claim every number in target.number + 1..(result?.number else @slots.size) {
    @slots[number] != slot
  }

  claim if result is some(next) {
    @has(next)
      and @slots[next.number] == slot
      and next.number > target.number
      and next.cycle >= @strikes[target.number].cycle
  }

  @find(@slots[target.number], target.number + 1)
}

fn Forecast.find(self, slot: Slot, from: Size) -> Target? {
  number = from + (try @slots[from..].find(slot))
  Target { number, cycle: @strikes[number].cycle }
}

pub proof fn forecast_fits_any_layout(forecast: Forecast, plan: Course, other: Course) {
  require forecast.is_of(plan), other == Course { ..plan, layout: other.layout }
  claim forecast.is_of(other)

  prove every cycle in 1..plan.cycles + 1 { other.bursts(cycle) == plan.bursts(cycle) } by {
    course.same_storms_strike_alike(plan, other, cycle)
  }
}
