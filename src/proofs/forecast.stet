// Why a forecast's targets do just what a course's bursts do.
part of forecast

pub spec fn Forecast.has(self, target: Target) -> Bool {
  target.number < @causes.size and target.cycle == @causes[target.number].cycle
}

// Whether a burst lands on a slot after this cycle has started.
pub spec fn Forecast.strikes_later(self, slot: Int, cycle: Int) -> Bool {
  any hit in @hits { hit.slot == slot and hit.cycle > cycle }
}

// Whether a slot is left alone after one cycle has started, until another.
pub spec fn Forecast.spares(self, slot: Int, cycle: Int, until: Int) -> Bool {
  every hit in @hits { hit.slot != slot or not cycle < hit.cycle < until }
}

// Whether its bursts and slots are those of this heap, and no pool is struck after its last cycle.
pub spec fn Forecast.is_for(self, pools: Pools) -> Bool {
  every hit in @hits {
    hit.burst.fits(pools.heap_bytes)
      and 1 <= hit.cycle <= @last_cycle
      and (any class in 0..class_count { pools.has_slot(class, hit.slot) })
      and every class in 0..class_count {
        not pools.has_slot(class, hit.slot) or hit.cycle <= @last_cycles[class]
      }
  }
}

// Whether its targets do to every word of the heap just what a course's bursts do.
pub spec fn Forecast.is_of(self, course: Course) -> Bool {
  @is_for(course.pools) and @last_cycle <= course.cycles and @has_cycles(course, course.cycles + 1)
}

spec fn Forecast.has_cycles(self, course: Course, until: Int) -> Bool {
  every cycle in 1..until { has_bursts(@hits, course.pools, cycle, course.bursts(cycle)) }
}

spec fn has_bursts(hits: [Hit], pools: Pools, cycle: Int, bursts: [Burst]) -> Bool {
  opaque

  every address in 0..pools.heap_bytes {
    address % 4 != 0
      or scar_of_hits(hits, cycle, pools.slot_of(address), address)
        == scars.scar_of_all(bursts, address)
  }
}

spec fn Forecast.has_room_for(self, storm: Storm) -> Bool {
  @bursts.size + storm.bursts_left <= u32.max_value() and @slots.size <= 256 * @bursts.size
}

proof fn no_hits_are_no_bursts(forecast: Forecast, pools: Pools, cycle: Int) {
  require forecast.last_cycle < cycle
  claim has_bursts(forecast.hits, pools, cycle, [])

  prove every address in 0..pools.heap_bytes {
    scar_of_hits(forecast.hits, cycle, pools.slot_of(address), address) == Scar {}
  } by {
    scars.other_hits_are_ignored(forecast.hits, 0, cycle, pools.slot_of(address), address)
  }
}

proof fn rest_is_calm(forecast: Forecast, course: Course, cycle: Int, until: Int) {
  require 1 <= cycle, forecast.last_cycle < cycle, course.storm_before(cycle).bursts_left == 0
  require forecast.has_cycles(course, cycle)
  decreases until - cycle
  claim forecast.has_cycles(course, until)

  if cycle < until {
    no_hits_are_no_bursts(forecast, course.pools, cycle)
    rest_is_calm(forecast, course, cycle + 1, until)
  }
}

// Whether the new hits are one burst's, with one for each slot that it lands on.
spec fn are_targets(before: [Hit], after: [Hit], pools: Pools, cycle: Int, burst: Burst) -> Bool {
  before.size <= after.size
    and after[..before.size] == before
    and (every at in before.size..after.size {
      after[at].cycle == cycle
        and after[at].burst == burst
        and every other in before.size..at { after[other].slot != after[at].slot }
    })
    and every hit in 0..burst.hits {
      any at in before.size..after.size { after[at].slot == pools.slot_of(byte_of(burst, hit)) }
    }
}

// The address that a hit lands on.
spec fn byte_of(burst: Burst, hit: Int) -> Size {
  at = burst.start + if burst.stride == 1 { hit } else { 64 * hit }
  Size.of(if at < burst.heap_bytes { at } else { at - burst.heap_bytes }) else 0
}

proof fn other_cycle_is_kept(
  before: [Hit],
  after: [Hit],
  pools: Pools,
  cycle: Int,
  bursts: [Burst],
) {
  require has_bursts(before, pools, cycle, bursts),
    before.size <= after.size,
    after[..before.size] == before
  require every at in before.size..after.size { after[at].cycle != cycle }
  claim has_bursts(after, pools, cycle, bursts)
}

proof fn word_gets_its_scar(
  before: [Hit],
  after: [Hit],
  pools: Pools,
  cycle: Int,
  burst: Burst,
  address: Size,
) {
  require are_targets(before, after, pools, cycle, burst), burst.fits(pools.heap_bytes)
  require address < pools.heap_bytes, address % 4 == 0

  spec slot = pools.slot_of(address)
  claim scar_of_hits(after, cycle, slot, address)
    == scar_of_hits(before, cycle, slot, address).then(scars.scar(burst, address))

  if after[before.size..].find_where(hit => hit.slot == slot) is some(index) {
    scars.one_hit_counts(after, before.size, before.size + index, address)
  } else {
    scars.other_hits_are_ignored(after, before.size, cycle, slot, address)
    prove every at in address..address + 4 { scars.hit_on(burst, at) < 0 } by {
      prove byte_of(burst, scars.hit_on(burst, at)) == at
    }

    scars.missed_word_has_no_scar(burst, address)
  }
}

proof fn burst_is_added(
  before: [Hit],
  after: [Hit],
  pools: Pools,
  cycle: Int,
  bursts: [Burst],
  burst: Burst,
) {
  require has_bursts(before, pools, cycle, bursts), are_targets(before, after, pools, cycle, burst)
  require burst.fits(pools.heap_bytes)
  claim has_bursts(after, pools, cycle, bursts + [burst])

  prove every address in 0..pools.heap_bytes {
    address % 4 != 0
      or scar_of_hits(after, cycle, pools.slot_of(address), address)
        == scars.scar_of_all(bursts + [burst], address)
  } by {
    word_gets_its_scar(before, after, pools, cycle, burst, address)
  }
}

// A placed item's words get the scars of its slot's targets.
pub proof fn item_gets_its_hits(forecast: Forecast, course: Course, id: Int, cycle: Int) {
  require forecast.is_of(course), 1 <= cycle <= course.cycles, id >= 0
  require course.has_room(32 * cycle - 1), course.is_live(id, cycle)
  claim every at in 0..course.work.size(id) {
    at % 4 != 0
      or course.scar(id, cycle, at)
        == scar_of_hits(forecast.hits, cycle, course.slot(id), course.offset(id) + at)
  } by {
    prove course.offset(id) + at < course.pools.heap_bytes
      and course.pools.slot_of(course.offset(id) + at) == course.slot(id)
      and course.offset(id) % 4 == 0
  }

  placement.placed_slots_differ(course, id, 32 * cycle - 1)
  workload.item_is_well_made(course.work, id)
  prove has_bursts(forecast.hits, course.pools, cycle, course.bursts(cycle))
}

pub proof fn missed_item_is_spared(forecast: Forecast, course: Course, id: Int, cycle: Int) {
  require forecast.is_of(course),
    1 <= cycle <= course.cycles,
    id >= 0,
    course.has_room(32 * cycle - 1)
  require not course.is_live(id, cycle) or forecast.spares(course.slot(id), cycle - 1, cycle + 1)
  claim calm.is_spared(course, id, cycle)

  if course.is_live(id, cycle) {
    item_gets_its_hits(forecast, course, id, cycle)
    prove every at in 0..128 {
      scar_of_hits(forecast.hits, cycle, course.slot(id), course.offset(id) + at) == Scar {}
    } by {
      scars.other_hits_are_ignored(forecast.hits, 0, cycle, course.slot(id), course.offset(id) + at)
    }
  }
}

spec fn Run.slot(self, index: Int) -> Int {
  @first + if @step == 1 { index } else if @step == 2 { 2 * index } else { 4 * index }
}

spec fn Run.is_in(self, pools: Pools) -> Bool {
  @step is 1 | 2 | 4
    and 1 <= @slots <= 256
    and pools.has_slot(@class, @first)
    and pools.has_slot(@class, @slot(@slots - 1))
}

spec fn Run.index_of(self, burst: Burst, hit: Int, pools: Pools) -> Int {
  distance = pools.slot_of(byte_of(burst, hit)) - @first
  if @step == 1 { distance } else if @step == 2 { distance / 2 } else { distance / 4 }
}

pub proof fn forecast_fits_any_layout(forecast: Forecast, course: Course, other: Course) {
  require forecast.is_of(course), other == Course { ..course, layout: other.layout }
  claim forecast.is_of(other)
}
