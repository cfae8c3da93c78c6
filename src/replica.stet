// One replica of a sortie: where its struck slots are, and what the strikes have done.
import random
import ./allocator { SizeClass, class_count }
import ./flight { Output }
import ./forecast { Forecast, Target, item_gets_its_hits, missed_item_is_spared }
import ./heap { Fault }
import ./lanes { Generators }
import ./manifest { Kind, Manifest, Order, control_order }
import ./model/calm
import ./model/course { Course, Trouble }
import ./model/draws
import ./model/placement
import ./model/scars { Hit, scar_of_hits }
import ./model/workload { born, first_id, first_row, id_of, kind_of, list_of, rows, taken_before }
import ./pools { Pools, Position }
import ./retrace { Origin, Past, is_smooth }
import ./sensors { max_packets, max_sightings, max_turns }
import ./survey { Logbook }
import ./tally { is_ballot_error }
import ./tracker {
  Tracker, counts_are_bounded, has_surplus, is_active, last_position, position_of, stock,
  tenants_are_placed,
}
import ./wounds { Wounds, is_error }

pub type Replica {
  pub readonly tracker: Tracker,
  wounds: Wounds = Wounds.new(),
  pub readonly fault: Fault? = none,
  pub readonly origin: Origin,
}

// An undamaged replica's state, once it has freed what's due in a cycle.
pub data Stock { vacant: [Int; class_count], turns_due: Int }

pub spec fn is_stock(vacant: [Int; class_count], course: Course, cycle: Int) -> Bool {
  every class in 0..class_count { vacant[class] == stock(course, class, first_id(cycle)) }
}

pub spec fn Stock.is_of(self, course: Course, cycle: Int) -> Bool {
  is_stock(@vacant, course, cycle) and @turns_due == course.work.total(:due(1), cycle)
}

// Whether it has followed its course through a cycle's sweep, and some rows of its allocations.
pub spec fn Replica.is_at(self, course: Course, forecast: Forecast, cycle: Int, row: Int) -> Bool {
  opaque

  0 <= cycle <= course.cycles
    and 0 <= row <= 31
    and if @fault is some(fault) {
      course.stopped_by(cycle) == Trouble.fault(fault)
    } else {
      @is_running(course, cycle)
        and @origin.is_of(course)
        and @tracker.follows(course, forecast, first_id(cycle) + row, cycle)
        and @tracker.next_event > cycle
    }
}

spec fn Replica.is_running(self, course: Course, cycle: Int) -> Bool {
  course.stopped_by(cycle - 1) is none
    and (cycle == 0 or course.sweep_trouble(cycle) is none)
    and @wounds.are_ready(course, cycle + 1)
}

// Whether it gets through a cycle's allocations, if it comes to them.
pub spec fn Replica.has_room(self, course: Course, cycle: Int) -> Bool {
  @fault is not none or course.has_room(first_id(cycle + 1))
}

// Whether it has to hear of an allocation that draws a position.
pub spec fn Replica.needs(
  self,
  forecast: Forecast,
  class: SizeClass,
  cycle: Int,
  position: Int,
) -> Bool {
  @fault is none and @tracker.needs(forecast, class, cycle, position)
}

// Whether it needs no positions that it didn't a cycle ago, but for its latest vacancies'.
pub spec fn Replica.needs_only_new(self, was: Replica, forecast: Forecast, cycle: Int) -> Bool {
  @fault is not none
    or (was.fault is none and @tracker.needs_only_new(was.tracker, forecast, cycle - 1, cycle))
}

// The control block has been drawn, but the tracker is yet to hear of it.
pub inline fn Replica.new(
  tracker: Tracker,
  instruments: random.Rng,
  first_layout: random.Rng,
  pools: Pools,
  forecast: Forecast,
  plan: ProofOnly<Course>,
) -> Replica {
  proved require tracker.is_new(pools, forecast) and forecast.is_of(plan) and pools == plan.pools
  proved require instruments == plan.work.sensors and first_layout == plan.layout
  claim never panics
  claim terminates
  claim result.is_at(plan, forecast, 0, 0)
    and result.fault is none
    and result.steady_error() == wounds.no_error
  claim result.origin.is_of(plan) and result.origin.control_slot == position_of(plan, 0)

  pool = pools.by_class[control_order.class]
  var layout = copy first_layout
  control_slot = pool.first + u32(layout.below(pool.slots))
  replica = Replica { tracker, origin: Origin { instruments, layout, control_slot } }
  proof replica_starts(replica, plan, forecast)
  replica
}

proof fn replica_starts(replica: Replica, course: Course, forecast: Forecast) {
  spec pool = course.pools.by_class[1]

  require replica.tracker.is_new(course.pools, forecast),
    forecast.is_of(course),
    replica.fault is none,
    replica.wounds == Wounds.new()
  require replica.origin == Origin {
    instruments: course.work.sensors,
    layout: draws.after_below(course.layout, pool.slots),
    control_slot: u32.wrap(pool.first + draws.below(course.layout, pool.slots)),
  }

  claim replica.is_at(course, forecast, 0, 0)
    and replica.origin.is_of(course)
    and replica.origin.control_slot == position_of(course, 0)

  unfold course.vacant(1, 0)
  unfold course.rng(0)
  unfold course.stopped_by(-1)
  placement.item_is_placed(course, 0)
  tracker.new_tracker_follows(replica.tracker, course, forecast)
  wounds.new_wounds_are_ready(course)
  unfold replica.is_at(course, forecast, 0, 0)
}

pub fn Replica.is_wounded(self) -> Bool { @fault is none and not @wounds.have_healed() }

// The ballot of a replica that isn't wounded, less the right answer.
pub fn Replica.steady_error(self) -> Output? {
  if @fault is none { @wounds.lasting_error() } else { none }
}

// Whether a cycle's sweep has nothing for it to do.
pub inline fn Replica.is_resting(self, cycle: Int) -> Bool {
  @fault is not none or (@wounds.have_healed() and @tracker.next_event > cycle)
}

// Does all of a cycle but its allocations, and returns the output less the right one.
pub inline fn Replica.start_cycle(
  edit self,
  cycle: u32,
  stock: Stock,
  pools: Pools,
  logbook: Logbook,
  forecast: Forecast,
  plan: ProofOnly<Course>,
) -> Output? {
  proved require 1 <= cycle <= plan.cycles
    and @is_at(plan, forecast, cycle - 1, 31)
    and forecast.is_of(plan)
    and pools == plan.pools
  proved require stock.is_of(plan, cycle)
    and logbook.has_read(plan.work, cycle)
    and (@fault is not none or is_smooth(plan, first_id(cycle)))
  claim never panics except [Generators.get]
  claim terminates
  claim if succeeds {
    @is_at(plan, forecast, cycle, 0)
      and @needs_only_new(old self, forecast, cycle)
      and (not @has_room(plan, cycle) or is_ballot_error(result, plan, cycle))
  }

  if @is_resting(cycle) {
    proof replica_rests(self, plan, forecast, cycle)
    return @steady_error()
  }

  proof {
    unfold @is_at(plan, forecast, cycle - 1, 31)
    unfold plan.stopped_by(cycle - 1)
    unfold plan.stopped_by(cycle)
  }

  prove not plan.work.has(first_id(cycle) - 1) and plan.stopped_by(cycle - 1) is none
  if @tracker.next_event == cycle {
    suffer(edit @wounds, @tracker, cycle, @origin, pools, logbook, forecast, plan)
    proof tracker.tenants_are_placed(@tracker, plan, forecast, first_id(cycle) - 1, cycle - 1)
    prove every tenant in @tracker.tenants {
      @wounds.due_of(tenant.order, cycle) == plan.due(id_of(tenant.order.item), cycle)
    } by {
      wounds.wounds_give_due(@wounds, plan, cycle, tenant.order)
    }

    @tracker.note_strikes(cycle, forecast, order => @wounds.due_of(order, cycle), plan)
  } else {
    proof {
      tracker.no_tenant_is_struck(@tracker, plan, forecast, cycle)
      quiet_wounds_match(@wounds, plan, cycle)
    }
  }

  spec noted = @tracker
  error = if @wounds.have_healed() {
    proof wounds.healed_wounds_stay_ready(@wounds, plan, cycle)
    @wounds.lasting_error()
  } else {
    past = Past { origin: @origin, changes: @tracker.changes, pools }
    @wounds.run_cycle(cycle, stock.turns_due, logbook, past, plan) catch Fault(fault) {
      @fault = fault
      proof unfold @is_at(plan, forecast, cycle, 0)
      return none
    }
  }

  @tracker.release(cycle, stock.vacant, pools, logbook, forecast, plan)
  prove noted.vacancies == old @tracker.vacancies
    and @tracker.needs_only_new(old @tracker, forecast, cycle - 1, cycle)
  proof unfold @is_at(plan, forecast, cycle, 0)
  error
}

// Applies a cycle's bursts to the items that they land on.
fn suffer(
  edit wounds: Wounds,
  tracker: Tracker,
  cycle: u32,
  origin: Origin,
  pools: Pools,
  logbook: Logbook,
  forecast: Forecast,
  plan: ProofOnly<Course>,
) {
  spec time = first_id(cycle) - 1
  proved require 1 <= cycle <= plan.cycles
    and forecast.is_of(plan)
    and pools == plan.pools
    and origin.is_of(plan)
  proved require wounds.match_up(plan, cycle, [])
    and tracker.follows(plan, forecast, time, cycle - 1)
    and logbook.has_read(plan.work, cycle)
  claim never panics except [Generators.get]
  claim terminates
  claim wounds.match_up(plan, cycle, none)

  (first, end) = forecast.targets_in(cycle)
  proof {
    tenants_are_placed(tracker, plan, forecast, time, cycle - 1)
    earlier_hits_are_past(wounds, plan, cycle, forecast.hits[..first])
  }

  for number in first..end {
    invariant wounds.match_up(plan, cycle, forecast.hits[..number])

    slot = forecast.slots[number]
    spec hit = forecast.hits[number]
    prove hit.slot == slot
      and hit.cycle == cycle
      and forecast.hits[..number + 1] == forecast.hits[..number] + [hit]
    if tracker.tenant_in(slot) is some(order) {
      spec id = id_of(order.item)
      proof {
        placement.placed_slots_differ(plan, id, time)
        workload.item_is_well_made(plan.work, id)
      }

      offset = pools.offset_of(order.class, slot)
      prove offset == plan.offset(id) and offset + plan.work.size(id) <= pools.heap_bytes by {
        cases order.class
      }

      burst = forecast.burst(Target { number, cycle })
      wounds.strike(
        order,
        offset,
        burst,
        cycle,
        origin,
        logbook,
        proof_only(forecast.hits[..number]),
        plan,
      )
    } else {
      proof vacant_slot_is_struck(wounds, tracker, plan, forecast, cycle, number)
    }
  }

  proof all_hits_are_in(wounds, plan, forecast, cycle, end)
}

proof fn earlier_hits_are_past(hurt: Wounds, course: Course, cycle: Int, hits: [Hit]) {
  require cycle >= 1, hurt.match_up(course, cycle, []), every hit in hits { hit.cycle != cycle }
  claim hurt.match_up(course, cycle, hits)

  prove every id in 0..first_id(cycle) { wounds.scar_alike(course, id, cycle, [], hits) } by {
    prove every at in 0..128 {
      scar_of_hits(hits, cycle, course.slot(id), course.offset(id) + at) == scars.Scar {}
    } by {
      scars.other_hits_are_ignored(hits, 0, cycle, course.slot(id), course.offset(id) + at)
    }
  }

  wounds.wounds_still_match(hurt, course, cycle, [], hits)
}

proof fn vacant_slot_is_struck(
  hurt: Wounds,
  tracked: Tracker,
  course: Course,
  forecast: Forecast,
  cycle: Int,
  number: Int,
) {
  require 0 <= number < forecast.hits.size,
    forecast.hits[number].cycle == cycle,
    forecast.is_of(course)

  spec before = forecast.hits[..number]
  spec after = forecast.hits[..number + 1]

  require hurt.match_up(course, cycle, before),
    tracked.follows(course, forecast, first_id(cycle) - 1, cycle - 1)
  require every tenant in tracked.tenants { tenant.slot != forecast.hits[number].slot }

  claim hurt.match_up(course, cycle, after)

  prove after[..number] == before and not course.work.has(first_id(cycle) - 1)
  prove every id in 0..first_id(cycle) { wounds.scar_alike(course, id, cycle, before, after) } by {
    if course.is_live(id, cycle) and course.slot(id) == forecast.hits[number].slot {
      tracker.struck_item_is_a_tenant(tracked, course, forecast, first_id(cycle) - 1, cycle - 1, id)
    }
  }

  wounds.wounds_still_match(hurt, course, cycle, before, after)
}

proof fn all_hits_are_in(hurt: Wounds, course: Course, forecast: Forecast, cycle: Int, end: Int) {
  require 1 <= cycle <= course.cycles,
    forecast.is_of(course),
    course.has_room(first_id(cycle) - 1),
    0 <= end <= forecast.hits.size
  require hurt.match_up(course, cycle, forecast.hits[..end]),
    every at in end..forecast.hits.size { forecast.hits[at].cycle != cycle }
  claim hurt.match_up(course, cycle, none)

  prove every id in 0..first_id(cycle) {
    wounds.scar_alike(course, id, cycle, forecast.hits[..end], none)
  } by {
    if course.is_live(id, cycle) {
      item_gets_its_hits(forecast, course, id, cycle)
      prove every at in 0..128 {
        address = course.offset(id) + at
        scar_of_hits(forecast.hits, cycle, course.slot(id), address)
          == scar_of_hits(forecast.hits[..end], cycle, course.slot(id), address)
      } by {
        scars.other_hits_are_ignored(
          forecast.hits,
          end,
          cycle,
          course.slot(id),
          course.offset(id) + at,
        )
      }
    }
  }

  wounds.wounds_still_match(hurt, course, cycle, forecast.hits[..end], none)
}

proof fn quiet_wounds_match(hurt: Wounds, course: Course, cycle: Int) {
  require cycle >= 1, hurt.match_up(course, cycle, []), calm.is_quiet(course, cycle)
  claim hurt.match_up(course, cycle, none)

  prove every id in 0..first_id(cycle) { wounds.scar_alike(course, id, cycle, [], none) } by {
    prove calm.is_spared(course, id, cycle)
  }

  wounds.wounds_still_match(hurt, course, cycle, [], none)
}

pub proof fn replica_rests(replica: Replica, course: Course, forecast: Forecast, cycle: Int) {
  require 1 <= cycle <= course.cycles,
    forecast.is_of(course),
    replica.is_at(course, forecast, cycle - 1, 31),
    replica.is_resting(cycle)
  claim replica.is_at(course, forecast, cycle, 0)
    and replica.needs_only_new(replica, forecast, cycle)
  claim not replica.has_room(course, cycle)
    or is_ballot_error(replica.steady_error(), course, cycle)

  unfold replica.is_at(course, forecast, cycle - 1, 31)
  unfold course.stopped_by(cycle - 1)
  unfold course.stopped_by(cycle)
  if replica.fault is none {
    prove not course.work.has(first_id(cycle) - 1) and course.stopped_by(cycle - 1) is none
    tracker.no_tenant_is_struck(replica.tracker, course, forecast, cycle)
    quiet_wounds_match(replica.wounds, course, cycle)
    wounds.healed_wounds_stay_ready(replica.wounds, course, cycle)
    tracker.no_tenant_is_freed(replica.tracker, course, forecast, cycle)
  }

  unfold replica.is_at(course, forecast, cycle, 0)
}

// Whether every cycle after this one has its steady error.
pub inline fn Replica.is_settled(self, cycle: Int, forecast: Forecast) -> Bool {
  @fault is not none or (@wounds.have_healed() and cycle >= forecast.last_cycle)
}

pub proof fn settled_replica_is_steady(
  replica: Replica,
  course: Course,
  forecast: Forecast,
  cycle: Int,
  later: Int,
) {
  require forecast.is_of(course),
    replica.is_at(course, forecast, cycle, 0),
    replica.is_settled(cycle, forecast)
  require 1 <= cycle <= later <= course.cycles
  decreases later
  claim replica.has_room(course, later) and replica.has_fault_of(course, later)
  claim later == cycle or is_ballot_error(replica.steady_error(), course, later)
  claim replica.fault is not none or replica.is_running(course, later)

  unfold replica.is_at(course, forecast, cycle, 0)
  unfold course.stopped_by(later)
  if later > cycle {
    settled_replica_is_steady(replica, course, forecast, cycle, later - 1)
  }

  if replica.fault is none {
    if later > cycle {
      prove every id in 0..first_id(later) { calm.is_spared(course, id, later) } by {
        missed_item_is_spared(forecast, course, id, later)
      }

      quiet_wounds_match(replica.wounds, course, later)
      wounds.healed_wounds_stay_ready(replica.wounds, course, later)
    }

    wounds.healed_wounds_are_whole(replica.wounds, course, later + 1)
    calm.healed_replica_has_room(course, later, first_id(later + 1))
  }
}

// Whether its fault, or lack of one, is how its course stands at the end of a cycle.
pub spec fn Replica.has_fault_of(self, course: Course, cycle: Int) -> Bool {
  if @fault is some(fault) {
    course.stopped_by(cycle) == Trouble.fault(fault)
  } else {
    course.stopped_by(cycle) is none
  }
}

// Whether the most that a cycle could record wouldn't fit.
pub fn Replica.may_run_out(
  self,
  stock: Stock,
  forecast: Forecast,
  cycle: ProofOnly<Int>,
  plan: ProofOnly<Course>,
) -> Bool {
  proved require cycle >= 1 and @is_at(plan, forecast, cycle, 0) and stock.is_of(plan, cycle)
  claim never panics
  claim terminates
  claim result or (@has_room(plan, cycle) and @has_fault_of(plan, cycle))

  proof {
    unfold @is_at(plan, forecast, cycle, 0)
    unfold plan.stopped_by(cycle)
  }

  if @fault is not none { return false }
  proof counts_are_bounded(plan, first_id(cycle))
  for class in 0..class_count {
    invariant every done in 0..class {
      plan.vacant(done, first_id(cycle)).size >= most_per_cycle[done]
    }

    if stock.vacant[class] + @tracker.surplus[class] < most_per_cycle[class] { return true }
  }

  proof roomy_pools_last(plan, cycle, 32)
  false
}

const most_per_cycle = [max_sightings, max_turns, max_packets, max_packets]

proof fn roomy_pools_last(course: Course, cycle: Int, row: Int) {
  require cycle >= 1, 0 <= row <= 32, course.has_room(first_id(cycle))
  require every class in 0..class_count {
    course.vacant(class, first_id(cycle)).size >= most_per_cycle[class]
  }

  decreases row
  claim course.has_room(first_id(cycle) + row)

  if row > 0 {
    roomy_pools_last(course, cycle, row - 1)
    id = first_id(cycle) + row - 1
    if course.work.has(id) {
      item_has_its_place(course, cycle, kind_of(id), workload.index_of(id))
    }
  }
}

pub proof fn rows_take_slots(course: Course, class: SizeClass, cycle: Int, row: Int) {
  require cycle >= 1, 0 <= row <= 31, course.has_room(first_id(cycle) + row)
  decreases row

  spec first = first_id(cycle)
  spec taken = taken_before(course.work.manifest(cycle), class, row)
  claim course.vacant(class, first + row).size == course.vacant(class, first).size - taken
  claim stock(course, class, first + row) == stock(course, class, first) - taken

  workload.rows_add_up(course.work, class, cycle, row, cycle)
  prove born(first + row) == cycle
  if row > 0 {
    rows_take_slots(course, class, cycle, row - 1)
    workload.row_adds_its_item(course.work, class, cycle, row - 1)
    unfold course.vacant(class, first + row)
  }
}

// How many slots an item of a cycle's manifest has to choose from.
pub proof fn item_has_its_place(course: Course, cycle: Int, kind: Kind, index: Int) {
  spec manifest = course.work.manifest(cycle)
  spec id = first_id(cycle) + first_row(kind) + index

  require cycle >= 1, kind is not :control, 0 <= index < manifest.count(kind), course.has_room(id)

  spec class = manifest.class(kind, index)
  claim course.work.has(id)
    and born(id) == cycle
    and kind_of(id) == kind
    and course.work.class(id) == class
    and list_of(class) == kind
  claim course.vacant(class, id).size
    == course.vacant(class, first_id(cycle)).size - manifest.count_in_pool(class, index)
  claim manifest.count_in_pool(class, index) <= index
    and manifest.count_in_pool(class, index) < manifest.taken(class)

  prove born(id) == cycle and kind_of(id) == kind
  unfold course.work.class(id)
  rows_take_slots(course, class, cycle, first_row(kind) + index)
  items_are_taken(course, class, cycle, first_row(kind) + index + 1)
  workload.row_adds_its_item(course.work, class, cycle, first_row(kind) + index)
  prove manifest.count_in_pool(class, index) <= index by { cases index }
}

proof fn items_are_taken(course: Course, class: SizeClass, cycle: Int, row: Int) {
  require cycle >= 1, 0 <= row <= 32
  decreases 32 - row
  claim taken_before(course.work.manifest(cycle), class, row)
    <= course.work.manifest(cycle).taken(class)

  workload.whole_cycle_is_its_manifest(course.work.manifest(cycle), class, 1)
  if row < 32 {
    items_are_taken(course, class, cycle, row + 1)
    workload.row_adds_its_item(course.work, class, cycle, row)
  }
}

// What a running replica knows of its pools, anywhere in a cycle.
pub proof fn replica_has_its_surplus(
  replica: Replica,
  course: Course,
  forecast: Forecast,
  cycle: Int,
  row: Int,
) {
  require replica.is_at(course, forecast, cycle, row), replica.fault is none
  claim course.has_room(first_id(cycle) + row)
    and replica.tracker.has_tops(course.pools)
    and replica.tracker.next_event > cycle
  claim every class in 0..class_count { -(1 << 32) < replica.tracker.surplus[class] < 1 << 32 }
  claim every vacancy in replica.tracker.vacancies { tracker.is_in_heap(vacancy, course.pools) }
  claim every class in 0..class_count {
    cycle == 0
      or course.vacant(class, first_id(cycle)).size
        == stock(course, class, first_id(cycle)) + replica.tracker.surplus[class]
  } by {
    rows_take_slots(course, class, cycle, row)
  }

  unfold replica.is_at(course, forecast, cycle, row)
  counts_are_bounded(course, first_id(cycle) + row)
  tracker.tenants_are_placed(replica.tracker, course, forecast, first_id(cycle) + row, cycle)
}

// Whether it needn't hear of one of a cycle's allocations.
pub spec fn Replica.can_skip(
  self,
  course: Course,
  forecast: Forecast,
  cycle: Int,
  kind: Kind,
  index: Size,
) -> Bool {
  manifest = course.work.manifest(cycle)
  class = manifest.class(kind, index)
  spare = course.pools.by_class[class].first
    + stock(course, class, first_id(cycle))
    + @tracker.surplus[class]
    - @tracker.tops[class]
  index >= manifest.count(kind)
    or not is_active(forecast, class, cycle)
    or (manifest.count_in_pool(class, index) < spare
      and not @needs(
        forecast,
        class,
        cycle,
        position_of(course, first_id(cycle) + first_row(kind) + index),
      ))
}

pub proof fn rows_are_skipped(
  replica: Replica,
  course: Course,
  forecast: Forecast,
  cycle: Int,
  kind: Kind,
  from: Int,
  until: Int,
) {
  spec first = first_id(cycle) + first_row(kind)

  require cycle >= 1, kind is not :control, 0 <= from <= until <= rows(kind), forecast.is_of(course)
  require replica.is_at(course, forecast, cycle, first_row(kind) + from),
    replica.has_room(course, cycle)
  require replica.fault is not none
    or every index in from..until { replica.can_skip(course, forecast, cycle, kind, index) }

  claim replica.is_at(course, forecast, cycle, first_row(kind) + until)

  unfold replica.is_at(course, forecast, cycle, first_row(kind) + from)
  if replica.fault is none {
    replica_has_its_surplus(replica, course, forecast, cycle, first_row(kind) + from)
    prove every id in first + from..first + until {
      not course.work.has(id) or replica.tracker.can_ignore(course, forecast, id)
    } by {
      prove born(id) == cycle
        and kind_of(id) == kind
        and replica.can_skip(course, forecast, cycle, kind, id - first)
      item_has_its_place(course, cycle, kind, id - first)
    }

    tracker.rows_are_ignored(replica.tracker, course, forecast, first + from, first + until)
  }

  unfold replica.is_at(course, forecast, cycle, first_row(kind) + until)
}

// Nothing but the control block is placed before the first cycle.
pub proof fn control_block_is_alone(replica: Replica, course: Course, forecast: Forecast) {
  require replica.is_at(course, forecast, 0, 1), forecast.is_of(course), replica.fault is none
  claim replica.is_at(course, forecast, 0, 31)

  unfold replica.is_at(course, forecast, 0, 1)
  tracker.rows_are_ignored(replica.tracker, course, forecast, 1, 31)
  unfold replica.is_at(course, forecast, 0, 31)
}

// Tells the tracker of an allocation. `vacant` is how many slots an undamaged replica has before
// it. Returns the end of the list, and whether a vacancy moved from there to the position.
pub inline fn Replica.place(
  edit self,
  order: Order,
  position: Position,
  vacant: Int,
  pools: Pools,
  forecast: Forecast,
  plan: ProofOnly<Course>,
) -> (Position, Bool) {
  spec id = id_of(order.item)
  spec cycle = order.item.born
  proved require plan.work.has_order(order)
    and pools == plan.pools
    and forecast.is_of(plan)
    and @fault is none
  proved require @is_at(plan, forecast, cycle, id - first_id(cycle)) and plan.has_room(id + 1)
  proved require position == position_of(plan, id) and vacant == stock(plan, order.class, id)
  claim never panics
  claim terminates
  claim if succeeds {
    @is_at(plan, forecast, cycle, id - first_id(cycle) + 1)
      and @has_only_placed(old self, list_of(order.class))
      and pools.has_slot(order.class, position)
      and pools.has_slot(order.class, result.0)
      and @tracker.needs_less(old @tracker, pools, forecast, cycle, position, result.0, result.1)
  }

  proof {
    unfold @is_at(plan, forecast, cycle, id - first_id(cycle))
    counts_are_bounded(plan, id)
  }

  last = u32(pools.by_class[order.class].first + vacant + @tracker.surplus[order.class] - 1)
  has_moved = @tracker.allocate(order, position, last, pools, forecast, plan)
  proof unfold @is_at(plan, forecast, cycle, id - first_id(cycle) + 1)
  (last, has_moved)
}

// Whether nothing has changed but what allocations for one list can.
pub spec fn Replica.has_only_placed(self, was: Replica, list: Kind) -> Bool {
  @fault == was.fault
    and @wounds == was.wounds
    and @origin == was.origin
    and @tracker.surplus == was.tracker.surplus
    and @tracker.next_event <= was.tracker.next_event
    and every class in 0..class_count {
      list_of(class) == list or @tracker.tops[class] == was.tracker.tops[class]
    }
}
