// What a sortie's replica knows of its course.
part of tracked_replica

pub spec fn is_stock(vacant: [Int; class_count], course: Course, cycle: Int) -> Bool {
  every class in 0..class_count { vacant[class] == stock(course, class, first_id(cycle)) }
}

pub spec fn Stock.is_of(self, course: Course, cycle: Int) -> Bool {
  is_stock(@vacant, course, cycle) and @turns_due == course.work.total(:due(1), cycle)
}

// Whether it has followed its course through a cycle's sweep, and some rows of its allocations.
pub spec fn TrackedReplica.is_at(
  self,
  course: Course,
  forecast: Forecast,
  cycle: Int,
  row: Int,
) -> Bool {
  opaque

  0 <= cycle <= course.cycles
    and 0 <= row <= 31
    and if @fault is some(fault) {
      course.stopped_by(cycle) == fault
    } else {
      @is_running(course, cycle)
        and @origin.is_of(course)
        and @tracker.follows(course, forecast, first_id(cycle) + row, cycle)
        and @tracker.next_event > cycle
    }
}

spec fn TrackedReplica.is_running(self, course: Course, cycle: Int) -> Bool {
  course.stopped_by(cycle - 1) is none
    and (cycle == 0 or course.sweep_trouble(cycle) is none)
    and @wounds.are_ready(course, cycle + 1)
}

// Whether it gets through a cycle's allocations, if it comes to them.
pub spec fn TrackedReplica.has_room(self, course: Course, cycle: Int) -> Bool {
  @fault is not none or course.has_room(first_id(cycle + 1))
}

// Whether it has to hear of an allocation that draws a position.
pub spec fn TrackedReplica.needs(
  self,
  forecast: Forecast,
  class: SizeClass,
  cycle: Int,
  position: Int,
) -> Bool {
  @fault is none and @tracker.needs(forecast, class, cycle, position)
}

// Whether it needs no positions that it didn't a cycle ago, but for its latest vacancies'.
pub spec fn TrackedReplica.needs_only_new(
  self,
  was: TrackedReplica,
  forecast: Forecast,
  cycle: Int,
) -> Bool {
  @fault is not none
    or (was.fault is none and @tracker.needs_only_new(was.tracker, forecast, cycle - 1, cycle))
}

proof fn replica_starts(replica: TrackedReplica, course: Course, forecast: Forecast) {
  spec pool = course.pools.by_class[1]

  require replica.tracker.is_new(course.pools, forecast),
    forecast.is_of(course),
    replica.fault is none,
    replica.wounds == Wounds.new()
  require replica.origin == Origin {
    instruments: course.work.sensors,
    layout: draws.after_below(course.layout, pool.slots),
    control_slot: u32.wrap(pool.first + draws.below(course.layout, pool.slots)),
  }

  claim replica.is_at(course, forecast, 0, 0)
    and replica.origin.is_of(course)
    and replica.origin.control_slot == position_of(course, 0)

  tracker.new_tracker_follows(replica.tracker, course, forecast)
}

proof fn earlier_hits_are_past(hurt: Wounds, course: Course, cycle: Int, hits: [Hit]) {
  require cycle >= 1, hurt.match_up(course, cycle, []), every hit in hits { hit.cycle != cycle }
  claim hurt.match_up(course, cycle, hits)

  prove every id in 0..first_id(cycle) { wounds.scar_alike(course, id, cycle, [], hits) } by {
    prove every at in 0..128 {
      scar_of_hits(hits, cycle, course.slot(id), course.offset(id) + at) == scars.Scar {}
    } by {
      scars.other_hits_are_ignored(hits, 0, cycle, course.slot(id), course.offset(id) + at)
    }
  }

  wounds.wounds_still_match(hurt, course, cycle, [], hits)
}

proof fn vacant_slot_is_struck(
  hurt: Wounds,
  tracked: Tracker,
  course: Course,
  forecast: Forecast,
  cycle: Int,
  number: Int,
) {
  require 0 <= number < forecast.hits.size,
    forecast.hits[number].cycle == cycle,
    forecast.is_of(course)

  spec before = forecast.hits[..number]
  spec after = forecast.hits[..number + 1]

  require hurt.match_up(course, cycle, before),
    tracked.follows(course, forecast, first_id(cycle) - 1, cycle - 1)
  require every tenant in tracked.tenants { tenant.slot != forecast.hits[number].slot }

  claim hurt.match_up(course, cycle, after)

  prove every id in 0..first_id(cycle) { wounds.scar_alike(course, id, cycle, before, after) } by {
    if course.is_live(id, cycle) and course.slot(id) == forecast.hits[number].slot {
      tracker.struck_item_is_a_tenant(tracked, course, forecast, first_id(cycle) - 1, cycle - 1, id)
    }
  }

  wounds.wounds_still_match(hurt, course, cycle, before, after)
}

proof fn all_hits_are_in(hurt: Wounds, course: Course, forecast: Forecast, cycle: Int, end: Int) {
  require 1 <= cycle <= course.cycles,
    forecast.is_of(course),
    course.has_room(first_id(cycle) - 1),
    0 <= end <= forecast.hits.size
  require hurt.match_up(course, cycle, forecast.hits[..end]),
    every at in end..forecast.hits.size { forecast.hits[at].cycle != cycle }
  claim hurt.match_up(course, cycle, none)

  prove every id in 0..first_id(cycle) {
    wounds.scar_alike(course, id, cycle, forecast.hits[..end], none)
  } by {
    if course.is_live(id, cycle) {
      item_gets_its_hits(forecast, course, id, cycle)
      prove every at in 0..128 {
        address = course.offset(id) + at
        scar_of_hits(forecast.hits, cycle, course.slot(id), address)
          == scar_of_hits(forecast.hits[..end], cycle, course.slot(id), address)
      } by {
        scars.other_hits_are_ignored(
          forecast.hits,
          end,
          cycle,
          course.slot(id),
          course.offset(id) + at,
        )
      }
    }
  }

  wounds.wounds_still_match(hurt, course, cycle, forecast.hits[..end], none)
}

proof fn quiet_wounds_match(hurt: Wounds, course: Course, cycle: Int) {
  require cycle >= 1, hurt.match_up(course, cycle, []), calm.is_quiet(course, cycle)
  claim hurt.match_up(course, cycle, none)

  wounds.wounds_still_match(hurt, course, cycle, [], none)
}

pub proof fn replica_rests(
  replica: TrackedReplica,
  course: Course,
  forecast: Forecast,
  cycle: Int,
) {
  require 1 <= cycle <= course.cycles,
    forecast.is_of(course),
    replica.is_at(course, forecast, cycle - 1, 31),
    replica.is_resting(cycle)
  claim replica.is_at(course, forecast, cycle, 0)
    and replica.needs_only_new(replica, forecast, cycle)
  claim not replica.has_room(course, cycle)
    or is_ballot_error(replica.steady_error(), course, cycle)

  if replica.fault is none {
    tracker.no_tenant_is_struck(replica.tracker, course, forecast, cycle)
    wounds.healed_wounds_stay_ready(replica.wounds, course, cycle)
    tracker.no_tenant_is_freed(replica.tracker, course, forecast, cycle)
  }
}

pub proof fn settled_replica_is_steady(
  replica: TrackedReplica,
  course: Course,
  forecast: Forecast,
  cycle: Int,
  later: Int,
) {
  require forecast.is_of(course),
    replica.is_at(course, forecast, cycle, 0),
    replica.is_settled(cycle, forecast)
  require 1 <= cycle <= later <= course.cycles
  decreases later
  claim replica.has_room(course, later) and replica.has_fault_of(course, later)
  claim later == cycle or is_ballot_error(replica.steady_error(), course, later)
  claim replica.fault is not none or replica.is_running(course, later)

  if later > cycle {
    settled_replica_is_steady(replica, course, forecast, cycle, later - 1)
  }

  if replica.fault is none {
    if later > cycle {
      prove every id in 0..first_id(later) { calm.is_spared(course, id, later) } by {
        missed_item_is_spared(forecast, course, id, later)
      }

      wounds.healed_wounds_stay_ready(replica.wounds, course, later)
    }

    calm.healed_replica_has_room(course, later, first_id(later + 1))
  }
}

// Whether its fault, or lack of one, is how its course stands at the end of a cycle.
pub spec fn TrackedReplica.has_fault_of(self, course: Course, cycle: Int) -> Bool {
  @fault == course.stopped_by(cycle)
}

proof fn roomy_pools_last(course: Course, cycle: Int, row: Int) {
  require cycle >= 1, 0 <= row <= 32, course.has_room(first_id(cycle))
  require every class in 0..class_count {
    course.vacant(class, first_id(cycle)).size >= most_per_cycle[class]
  }

  decreases row
  claim course.has_room(first_id(cycle) + row)

  if row > 0 {
    roomy_pools_last(course, cycle, row - 1)
    id = first_id(cycle) + row - 1
    if course.work.has(id) {
      item_has_its_place(course, cycle, kind_of(id), workload.index_of(id))
    }
  }
}

pub proof fn rows_take_slots(course: Course, class: SizeClass, cycle: Int, row: Int) {
  require cycle >= 1, 0 <= row <= 31, course.has_room(first_id(cycle) + row)
  decreases row

  spec first = first_id(cycle)
  spec taken = taken_before(course.work.manifest(cycle), class, row)
  claim course.vacant(class, first + row).size == course.vacant(class, first).size - taken
  claim stock(course, class, first + row) == stock(course, class, first) - taken

  workload.rows_add_up(course.work, class, cycle, row, cycle)
  if row > 0 {
    rows_take_slots(course, class, cycle, row - 1)
    workload.row_adds_its_item(course.work, class, cycle, row - 1)
  }
}

// How many slots an item of a cycle's manifest has to choose from.
pub proof fn item_has_its_place(course: Course, cycle: Int, kind: Kind, index: Int) {
  spec manifest = course.work.manifest(cycle)
  spec id = first_id(cycle) + first_row(kind) + index

  require cycle >= 1, kind is not :control, 0 <= index < manifest.count(kind), course.has_room(id)

  spec class = manifest.class(kind, index)
  claim course.work.has(id)
    and born(id) == cycle
    and kind_of(id) == kind
    and course.work.class(id) == class
    and list_of(class) == kind
  claim course.vacant(class, id).size
    == course.vacant(class, first_id(cycle)).size - manifest.count_in_pool(class, index)
  claim manifest.count_in_pool(class, index) <= index
    and manifest.count_in_pool(class, index) < manifest.taken(class)

  rows_take_slots(course, class, cycle, first_row(kind) + index)
  items_are_taken(course, class, cycle, first_row(kind) + index + 1)
  workload.row_adds_its_item(course.work, class, cycle, first_row(kind) + index)
}

proof fn items_are_taken(course: Course, class: SizeClass, cycle: Int, row: Int) {
  require cycle >= 1, 0 <= row <= 32
  decreases 32 - row
  claim taken_before(course.work.manifest(cycle), class, row)
    <= course.work.manifest(cycle).taken(class)

  workload.whole_cycle_is_its_manifest(course.work.manifest(cycle), class, 1)
  if row < 32 {
    items_are_taken(course, class, cycle, row + 1)
    workload.row_adds_its_item(course.work, class, cycle, row)
  }
}

// What a running replica knows of its pools, anywhere in a cycle.
pub proof fn replica_has_its_surplus(
  replica: TrackedReplica,
  course: Course,
  forecast: Forecast,
  cycle: Int,
  row: Int,
) {
  require replica.is_at(course, forecast, cycle, row), replica.fault is none
  claim course.has_room(first_id(cycle) + row)
    and replica.tracker.has_tops(course.pools)
    and replica.tracker.next_event > cycle
  claim every class in 0..class_count { -(1 << 32) < replica.tracker.surplus[class] < 1 << 32 }
  claim every vacancy in replica.tracker.vacancies { tracker.is_in_heap(vacancy, course.pools) }
  claim every class in 0..class_count {
    cycle == 0
      or course.vacant(class, first_id(cycle)).size
        == stock(course, class, first_id(cycle)) + replica.tracker.surplus[class]
  } by {
    rows_take_slots(course, class, cycle, row)
  }

  counts_are_bounded(course, first_id(cycle) + row)
}

// Whether it needn't hear of one of a cycle's allocations.
pub spec fn TrackedReplica.can_skip(
  self,
  course: Course,
  forecast: Forecast,
  cycle: Int,
  kind: Kind,
  index: Size,
) -> Bool {
  manifest = course.work.manifest(cycle)
  class = manifest.class(kind, index)
  spare = course.pools.by_class[class].first
    + stock(course, class, first_id(cycle))
    + @tracker.surplus[class]
    - @tracker.tops[class]
  index >= manifest.count(kind)
    or not is_active(forecast, class, cycle)
    or (manifest.count_in_pool(class, index) < spare
      and not @needs(
        forecast,
        class,
        cycle,
        position_of(course, first_id(cycle) + first_row(kind) + index),
      ))
}

pub proof fn rows_are_skipped(
  replica: TrackedReplica,
  course: Course,
  forecast: Forecast,
  cycle: Int,
  kind: Kind,
  from: Int,
  until: Int,
) {
  spec first = first_id(cycle) + first_row(kind)

  require cycle >= 1, kind is not :control, 0 <= from <= until <= rows(kind), forecast.is_of(course)
  require replica.is_at(course, forecast, cycle, first_row(kind) + from),
    replica.has_room(course, cycle)
  require replica.fault is not none
    or every index in from..until { replica.can_skip(course, forecast, cycle, kind, index) }

  claim replica.is_at(course, forecast, cycle, first_row(kind) + until)

  if replica.fault is none {
    replica_has_its_surplus(replica, course, forecast, cycle, first_row(kind) + from)
    prove every id in first + from..first + until {
      not course.work.has(id) or replica.tracker.can_ignore(course, forecast, id)
    } by {
      prove born(id) == cycle
        and kind_of(id) == kind
        and replica.can_skip(course, forecast, cycle, kind, id - first)
      item_has_its_place(course, cycle, kind, id - first)
    }

    tracker.rows_are_ignored(replica.tracker, course, forecast, first + from, first + until)
  }
}

// Nothing but the control block is placed before the first cycle.
pub proof fn control_block_is_alone(replica: TrackedReplica, course: Course, forecast: Forecast) {
  require replica.is_at(course, forecast, 0, 1), forecast.is_of(course), replica.fault is none
  claim replica.is_at(course, forecast, 0, 31)

  tracker.rows_are_ignored(replica.tracker, course, forecast, 1, 31)
}

// Whether nothing has changed but what allocations for one list can.
pub spec fn TrackedReplica.has_only_placed(self, was: TrackedReplica, list: Kind) -> Bool {
  @fault == was.fault
    and @wounds == was.wounds
    and @origin == was.origin
    and @tracker.surplus == was.tracker.surplus
    and @tracker.next_event <= was.tracker.next_event
    and every class in 0..class_count {
      list_of(class) == list or @tracker.tops[class] == was.tracker.tops[class]
    }
}
