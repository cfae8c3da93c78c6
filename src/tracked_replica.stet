// One replica of a sortie: where its struck slots are, and what the strikes have done.
part proofs/tracked_replica

import random
import ./allocator { SizeClass, class_count }
import ./flight { Output }
import ./forecast { Forecast, Target, item_gets_its_hits, missed_item_is_spared }
import ./heap { Fault }
import ./lanes { Generators }
import ./manifest { Kind, Manifest, Order, control_order }
import ./model/calm
import ./model/course { Course }
import ./model/draws
import ./model/placement
import ./model/scars { Hit, scar_of_hits }
import ./model/workload { born, first_id, first_row, id_of, kind_of, list_of, rows, taken_before }
import ./pools { Pools, Position }
import ./retrace { Origin, Past, is_smooth }
import ./sensors { max_packets, max_sightings, max_turns }
import ./survey { Logbook }
import ./tally { is_ballot_error }
import ./tracker {
  Tracker, counts_are_bounded, has_surplus, is_active, last_position, position_of, stock,
  tenants_are_placed,
}
import ./wounds { Wounds, is_error }

pub type TrackedReplica {
  pub readonly tracker: Tracker,
  wounds: Wounds = Wounds.new(),
  pub readonly fault: Fault? = none,
  pub readonly origin: Origin,
}

// An undamaged replica's state, once it has freed what's due in a cycle.
pub data Stock { vacant: [Int; class_count], turns_due: Int }

// The control block has been drawn, but the tracker is yet to hear of it.
pub inline fn TrackedReplica.new(
  tracker: Tracker,
  instruments: random.Rng,
  first_layout: random.Rng,
  pools: Pools,
  forecast: Forecast,
  course: ProofOnly<Course>,
) -> TrackedReplica {
  proved require tracker.is_new(pools, forecast)
    and forecast.is_of(course)
    and pools == course.pools
  proved require instruments == course.work.sensors and first_layout == course.layout
  claim never panics
  claim terminates
  claim result.is_at(course, forecast, 0, 0)
    and result.fault is none
    and result.steady_error() == wounds.no_error
  claim result.origin.is_of(course) and result.origin.control_slot == position_of(course, 0)

  pool = pools.by_class[control_order.class]
  var layout = copy first_layout
  control_slot = pool.first + u32(layout.below(pool.slots))
  replica = TrackedReplica { tracker, origin: Origin { instruments, layout, control_slot } }
  proof replica_starts(replica, course, forecast)
  replica
}

pub fn TrackedReplica.is_wounded(self) -> Bool { @fault is none and not @wounds.have_healed() }

// The ballot of a replica that isn't wounded, less the right answer.
pub fn TrackedReplica.steady_error(self) -> Output? {
  if @fault is none { @wounds.lasting_error() } else { none }
}

// Whether a cycle's sweep has nothing for it to do.
pub inline fn TrackedReplica.is_resting(self, cycle: Int) -> Bool {
  @fault is not none or (@wounds.have_healed() and @tracker.next_event > cycle)
}

// Does all of a cycle but its allocations, and returns the output less the right one.
pub inline fn TrackedReplica.start_cycle(
  edit self,
  cycle: u32,
  stock: Stock,
  pools: Pools,
  logbook: Logbook,
  forecast: Forecast,
  course: ProofOnly<Course>,
) -> Output? {
  proved require 1 <= cycle <= course.cycles
    and @is_at(course, forecast, cycle - 1, 31)
    and forecast.is_of(course)
    and pools == course.pools
  proved require stock.is_of(course, cycle)
    and logbook.has_read(course.work, cycle)
    and (@fault is not none or is_smooth(course, first_id(cycle)))
  claim never panics except [Generators.get]
  claim terminates
  claim if succeeds {
    @is_at(course, forecast, cycle, 0)
      and @needs_only_new(old self, forecast, cycle)
      and (not @has_room(course, cycle) or is_ballot_error(result, course, cycle))
  }

  if @is_resting(cycle) {
    proof replica_rests(self, course, forecast, cycle)
    return @steady_error()
  }

  proof {
    unfold course.stopped_by(cycle - 1)
    unfold course.stopped_by(cycle)
  }

  if @tracker.next_event == cycle {
    suffer(edit @wounds, @tracker, cycle, @origin, pools, logbook, forecast, course)
    prove every tenant in @tracker.tenants {
      @wounds.due_of(tenant.order, cycle) == course.due(id_of(tenant.order.item), cycle)
    } by {
      wounds.wounds_give_due(@wounds, course, cycle, tenant.order)
    }

    @tracker.note_strikes(cycle, forecast, order => @wounds.due_of(order, cycle), course)
  } else {
    proof {
      tracker.no_tenant_is_struck(@tracker, course, forecast, cycle)
      quiet_wounds_match(@wounds, course, cycle)
    }
  }

  error = if @wounds.have_healed() {
    proof wounds.healed_wounds_stay_ready(@wounds, course, cycle)
    @wounds.lasting_error()
  } else {
    past = Past { origin: @origin, changes: @tracker.changes, pools }
    @wounds.run_cycle(cycle, stock.turns_due, logbook, past, course) catch Fault(fault) {
      @fault = fault
      return none
    }
  }

  @tracker.release(cycle, stock.vacant, pools, logbook, forecast, course)
  error
}

// Applies a cycle's bursts to the items that they land on.
fn suffer(
  edit wounds: Wounds,
  tracker: Tracker,
  cycle: u32,
  origin: Origin,
  pools: Pools,
  logbook: Logbook,
  forecast: Forecast,
  course: ProofOnly<Course>,
) {
  spec time = first_id(cycle) - 1
  proved require 1 <= cycle <= course.cycles
    and forecast.is_of(course)
    and pools == course.pools
    and origin.is_of(course)
  proved require wounds.match_up(course, cycle, [])
    and tracker.follows(course, forecast, time, cycle - 1)
    and logbook.has_read(course.work, cycle)
  claim never panics except [Generators.get]
  claim terminates
  claim wounds.match_up(course, cycle, none)

  (first, end) = forecast.targets_in(cycle)
  proof {
    tenants_are_placed(tracker, course, forecast, time, cycle - 1)
    earlier_hits_are_past(wounds, course, cycle, forecast.hits[..first])
  }

  for number in first..end {
    invariant wounds.match_up(course, cycle, forecast.hits[..number])

    slot = forecast.slots[number]
    if tracker.tenant_in(slot) is some(order) {
      spec id = id_of(order.item)
      proof {
        placement.placed_slots_differ(course, id, time)
        workload.item_is_well_made(course.work, id)
      }

      offset = pools.offset_of(order.class, slot)
      prove offset == course.offset(id) and offset + course.work.size(id) <= pools.heap_bytes

      burst = forecast.burst(Target { number, cycle })
      wounds.strike(
        order,
        offset,
        burst,
        cycle,
        origin,
        logbook,
        proof_only(forecast.hits[..number]),
        course,
      )
    } else {
      proof vacant_slot_is_struck(wounds, tracker, course, forecast, cycle, number)
    }
  }

  proof all_hits_are_in(wounds, course, forecast, cycle, end)
}

// Whether every cycle after this one has its steady error.
pub inline fn TrackedReplica.is_settled(self, cycle: Int, forecast: Forecast) -> Bool {
  @fault is not none or (@wounds.have_healed() and cycle >= forecast.last_cycle)
}

// Whether the most that a cycle could record wouldn't fit.
pub fn TrackedReplica.may_run_out(
  self,
  stock: Stock,
  forecast: Forecast,
  cycle: ProofOnly<Int>,
  course: ProofOnly<Course>,
) -> Bool {
  proved require cycle >= 1 and @is_at(course, forecast, cycle, 0) and stock.is_of(course, cycle)
  claim never panics
  claim terminates
  claim result or (@has_room(course, cycle) and @has_fault_of(course, cycle))

  if @fault is not none { return false }
  proof counts_are_bounded(course, first_id(cycle))
  for class in 0..class_count {
    if stock.vacant[class] + @tracker.surplus[class] < most_per_cycle[class] { return true }
  }

  proof roomy_pools_last(course, cycle, 32)
  false
}

const most_per_cycle = [max_sightings, max_turns, max_packets, max_packets]

// Tells the tracker of an allocation. `vacant` is how many slots an undamaged replica has before
// it. Returns the end of the list, and whether a vacancy moved from there to the position.
pub inline fn TrackedReplica.place(
  edit self,
  order: Order,
  position: Position,
  vacant: Int,
  pools: Pools,
  forecast: Forecast,
  course: ProofOnly<Course>,
) -> (Position, Bool) {
  spec id = id_of(order.item)
  spec cycle = order.item.born
  proved require course.work.has_order(order)
    and pools == course.pools
    and forecast.is_of(course)
    and @fault is none
  proved require @is_at(course, forecast, cycle, id - first_id(cycle)) and course.has_room(id + 1)
  proved require position == position_of(course, id) and vacant == stock(course, order.class, id)
  claim never panics
  claim terminates
  claim if succeeds {
    @is_at(course, forecast, cycle, id - first_id(cycle) + 1)
      and @has_only_placed(old self, list_of(order.class))
      and pools.has_slot(order.class, position)
      and pools.has_slot(order.class, result.0)
      and @tracker.needs_less(old @tracker, pools, forecast, cycle, position, result.0, result.1)
  }

  proof { counts_are_bounded(course, id) }

  last = u32(pools.by_class[order.class].first + vacant + @tracker.surplus[order.class] - 1)
  has_moved = @tracker.allocate(order, position, last, pools, forecast, course)
  (last, has_moved)
}
