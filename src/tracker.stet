// Follows, through one replica's allocator, just the slots that a burst is yet to land on.
//
// The allocator draws a position in a pool's list of vacant slots, takes the slot that's there, and
// fills the gap with the list's last entry. A slot that's freed goes on the end. So to know which
// item a slot holds when its burst comes, it's enough to know where that one slot is in the list.
part proofs/tracker

import ./allocator { SizeClass, class_count }
import ./flight { packet_delay, sighting_delay }
import ./forecast { Forecast, missed_item_is_spared }
import ./manifest { Item, Order }
import ./model/calm
import ./model/course { Course, no_course }
import ./model/placement { is_placed }
import ./model/workload { Workload, born, first_id, id_of }
import ./pools { Pools, Position, Slot }
import ./sensors { max_turn_delay, max_turns }
import ./survey { Logbook }

// The mission has to be flown in full. Either something happened that's too rare to have a
// shortcut, or there's too much to follow for one to pay.
pub data NoShortcut {}

// A vacant slot that has left home, or whose home is above the shoreline.
pub data Vacancy { slot: Slot, position: Position }

// An item, in a slot that's next struck just before a cycle.
pub data Tenant { order: Order, due: Int, slot: Slot, struck_in: Int }

// An item whose delay was corrupted, and the cycle that will free it instead.
pub data Change { order: Order, due: Int }

pub type Tracker {
  pub readonly vacancies: List<Vacancy> = [],
  pub readonly tenants: List<Tenant> = [],
  pub readonly changes: List<Change> = [],

  // For each pool, how many more slots are vacant than in an undamaged replica.
  pub readonly surplus: [Int; class_count] = [0; class_count],

  // For each pool, the first position that's above the shoreline and all of its vacancies.
  pub readonly tops: [Position; class_count],

  // The next cycle in which a tenant is struck or freed.
  pub readonly next_event: Int = Int.max_value(),
}

// Each allocation that's recorded looks through all the vacancies. With more than this, it's
// quicker to fly the mission in full.
const max_vacancies = 256

pub fn Tracker.new(pools: Pools, forecast: Forecast) -> Tracker {
  proved require forecast.is_for(pools)
  claim never panics
  claim terminates
  claim result.is_new(pools, forecast)

  [a, b, c, d] = pools.by_class
  var tracker = Tracker { tops: [a.shoreline, b.shoreline, c.shoreline, d.shoreline] }
  for number, slot in forecast.slots {
    invariant tracker.has_started(pools, forecast, number)

    class = pools.class_of(slot)
    if slot < pools.by_class[class].shoreline { continue }
    if tracker.vacancies.any(vacancy => vacancy.slot == slot) { continue }
    tracker.vacancies.push(Vacancy { slot, position: slot })
    tracker.tops[class] = max(tracker.tops[class], slot + 1)
  }

  tracker
}

// Returns how many allocations a pool can make before it reaches its top, from an undamaged
// replica's number of vacant slots.
pub inline fn Tracker.above_top(self, class: SizeClass, vacant: Int, pools: Pools) -> Int {
  pools.by_class[class].first + vacant + @surplus[class] - @tops[class]
}

// Records that an order drew a position, while the list ended at `last`. Returns true if that moved
// a vacancy to the position. The caller may leave an allocation out, unless `last` is below the
// pool's top, or the position is a vacancy's or a target's home.
pub fn Tracker.allocate(
  edit self,
  order: Order,
  position: Position,
  last: Position,
  pools: Pools,
  forecast: Forecast,
  course: ProofOnly<Course> = no_course(),
) -> Bool {
  spec id = id_of(order.item)
  spec cycle = order.item.born
  proved require course.work.has_order(order) and pools == course.pools and forecast.is_of(course)
  proved require @follows(course, forecast, id, cycle) and course.vacant(order.class, id).size > 0
  proved require position == position_of(course, id) and last == last_position(course, id)
  claim never panics
  claim terminates
  claim if succeeds {
    @follows(course, forecast, id + 1, cycle)
      and @needs_less(old self, pools, forecast, cycle, position, last, result)
      and (old @next_event <= cycle or @next_event > cycle)
      and @next_event <= old @next_event
      and @surplus == old @surplus
      and every class in 0..class_count { class == order.class or @tops[class] == old @tops[class] }
  }

  if @vacancies.size > max_vacancies { fail NoShortcut {} }
  shoreline = pools.by_class[order.class].shoreline

  // Only items that outstay their delays could fill a pool this far.
  if last < shoreline { fail NoShortcut {} }

  search = Search.of(@vacancies, position, last, shoreline)
  slot = @slot_drawn(search, position)
  has_moved = search.moved >= 0 and position != last
  redraw(edit @vacancies, search, position, last)
  @tops[order.class] = if has_moved { max(search.top, position + 1) } else { search.top }
  if slot is some(drawn) and forecast.next_target(drawn, order.item.born) is some(target) {
    @tenants.push(Tenant { order, due: order.due, slot: drawn, struck_in: target.cycle })
    @next_event = min(@next_event, min(order.due, target.cycle))
  }

  proof draw_is_followed(old self, self, course, forecast, order, search, position, last, slot)
  has_moved
}

// Which vacancies, or -1, are at the position that was drawn and at the last. Also whether the slot
// whose home was drawn is a vacancy, and the top of those that stay where they are.
data Search { drawn: Int = -1, moved: Int = -1, is_away: Bool = false, top: Position }

// One pass finds everything, since the end of each loop is hard to predict.
inline fn Search.of(
  vacancies: [Vacancy],
  position: Position,
  last: Position,
  shoreline: Position,
) -> Search {
  claim never panics
  claim result.is_of(vacancies, position, last, shoreline)

  var drawn = -1, moved = -1, is_away = false, top = shoreline
  for index, vacancy in vacancies {
    drawn = if vacancy.position == position { index } else { drawn }
    moved = if vacancy.position == last { index } else { moved }
    is_away |= vacancy.slot == position
    stays = (vacancy.position < last) & (vacancy.position != position)
    top = max(top, if stays { vacancy.position + 1 } else { 0 })
  }

  Search { drawn, moved, is_away, top }
}

// Returns the slot that's at a position, if it could be one that's yet to be struck.
inline fn Tracker.slot_drawn(self, search: Search, position: Position) -> Slot? {
  if search.drawn >= 0 { return @vacancies[search.drawn].slot }
  if search.is_away or @tenants.any(tenant => tenant.slot == position) { none } else { position }
}

inline fn redraw(
  edit vacancies: List<Vacancy>,
  search: Search,
  position: Position,
  last: Position,
) {
  proved require search.drawn < vacancies.size and search.moved < vacancies.size
  claim never panics
  claim are_redrawn(old vacancies, vacancies, search, position, last)

  if search.moved >= 0 and position != last { vacancies[search.moved].position = position }
  if search.drawn >= 0 { _ = vacancies.swap_remove(search.drawn) }
}

// Returns the item that's in a slot, if the slot is yet to be struck.
pub inline fn Tracker.tenant_in(self, slot: Slot) -> Order? {
  @tenants.first_where(tenant => tenant.slot == slot)?.order
}

// Takes note of the bursts that came before a cycle, which has to be the next event. `due_of` says
// when an item that they hit is now due.
pub fn Tracker.note_strikes(
  edit self,
  cycle: u32,
  forecast: Forecast,
  due_of: fn(Order) -> Int,
  course: ProofOnly<Course> = no_course(),
) {
  spec time = first_id(cycle) - 1
  spec was = old self
  proved require 1 <= cycle <= course.cycles and @next_event == cycle and forecast.is_of(course)
  proved require @follows(course, forecast, time, cycle - 1)
  proved require every tenant in @tenants {
    due_of(tenant.order) == course.due(id_of(tenant.order.item), cycle)
  }

  claim never panics
  claim terminates
  claim @follows(course, forecast, time, cycle) and @needs_only_new(was, forecast, cycle - 1, cycle)
  claim @vacancies == was.vacancies

  proof noting_starts(self, course, forecast, cycle)
  for index in 0..@tenants.size {
    invariant every at in index..@tenants.size { @tenants[at] == was.tenants[at] }
    invariant have_noted(@changes, was.tenants, index, course, cycle)

    tenant = copy @tenants[index]
    spec changes = @changes
    if tenant.struck_in == cycle {
      due = due_of(tenant.order)
      if due != tenant.due {
        reschedule(edit @changes, tenant.order, due, proof_only(course.work), cycle)
      }

      struck_in = forecast.next_target(tenant.slot, cycle)?.cycle else 0
      @tenants[index] = Tenant { ..tenant, due, struck_in }
    }

    proof one_more_is_noted(changes, @changes, was.tenants, index, course, cycle)
  }

  spec noted = @tenants
  prove every i in 0..noted.size {
    every j in 0..i { noted[i].slot != noted[j].slot }
  }

  @tenants.retain(tenant => tenant.struck_in > cycle)
  proof noting_ends(was, self, noted, course, forecast, cycle)
}

fn reschedule(
  edit changes: List<Change>,
  order: Order,
  due: Int,
  work: ProofOnly<Workload>,
  cycle: u32,
) {
  proved require are_tidy(changes, work, cycle)
    and work.has_order(order)
    and 1 <= order.item.born < cycle
  claim never panics
  claim terminates
  claim are_tidy(changes, work, cycle)
    and is_rescheduled(old changes, changes, id_of(order.item), due)

  if changes.find_where(change => change.order.item == order.item) is some(index) {
    changes[index].due = due
  } else {
    changes.push(Change { order, due })
  }
}

// Frees the items that are due, and adds their slots to the end of the vacancies. It has to be
// called for the cycles that next_event names, and for those in which a changed item is due or
// would have been. `vacant` has the number of slots that an undamaged replica has vacant in each
// pool, once it has freed its own.
pub fn Tracker.release(
  edit self,
  cycle: u32,
  vacant: [Int; class_count],
  pools: Pools,
  logbook: Logbook,
  forecast: Forecast,
  course: ProofOnly<Course> = no_course(),
) {
  spec time = first_id(cycle)
  spec was = old self
  proved require cycle >= 1
    and pools == course.pools
    and forecast.is_of(course)
    and logbook.has_read(course.work, cycle)
  proved require @follows(course, forecast, time - 1, cycle)
  proved require every class in 0..class_count { vacant[class] == stock(course, class, time) }
  claim never panics
  claim terminates
  claim @follows(course, forecast, time, cycle)
    and @needs_only_new(was, forecast, cycle, cycle)
    and @next_event > cycle

  proof {
    tenants_can_leave(self, course, forecast, cycle)
    counts_are_bounded(course, time)
  }

  add_extra_frees(edit @surplus, @changes, cycle, course)
  for index, tenant in @tenants {
    invariant has_surplus(@surplus, course, time) and @has_released(was, index, course, cycle)

    if tenant.due != cycle { continue }
    class = tenant.order.class
    proof freed_slot_is_listed(course, cycle, id_of(tenant.order.item))

    // A sweep frees the newest items first, so the oldest ends up last in the list.
    last = pools.by_class[class].first + vacant[class] + @surplus[class] - 1
    position = u32(last - older_and_due(tenant.order, cycle, @changes, logbook, course))
    @vacancies.push(Vacancy { slot: tenant.slot, position })
    @tops[class] = max(@tops[class], position + 1)
  }

  @tenants.retain(tenant => tenant.due != cycle)
  @next_event = soonest_event(@tenants)
  proof releasing_ends(was, self, course, forecast, cycle)
}

inline fn soonest_event(tenants: [Tenant]) -> Int {
  claim every tenant in tenants { result <= min(tenant.due, tenant.struck_in) }
  claim result == Int.max_value()
    or any tenant in tenants { result == min(tenant.due, tenant.struck_in) }

  var soonest = Int.max_value()
  for tenant in tenants { soonest = min(soonest, min(tenant.due, tenant.struck_in)) }
  soonest
}

inline fn add_extra_frees(
  edit surplus: [Int; class_count],
  changes: [Change],
  cycle: u32,
  course: ProofOnly<Course>,
) {
  spec time = first_id(cycle)
  proved require cycle >= 1
    and are_changes(changes, course, cycle)
    and course.has_room(time - 1)
    and has_surplus(surplus, course, time - 1)
  claim never panics
  claim has_surplus(surplus, course, time)

  proof { counts_are_bounded(course, time - 1) }

  for index, change in changes {
    invariant every class in 0..class_count {
      surplus[class] == old surplus[class] + extra_frees(changes[..index], class, cycle, time)
    }

    surplus[change.order.class] += change.extra_frees(cycle)
  }

  proof placement.items_are_freed(course, cycle)
  prove every class in 0..class_count {
    course.vacant(class, time).size == stock(course, class, time) + surplus[class]
  } by {
    changes_account_for_frees(changes, course, class, cycle, time)
    placement.freed_in_order(course, class, cycle, 0)
    workload.due_items_leave(course.work, class, cycle, time)
  }
}

inline fn Change.extra_frees(self, cycle: Int) -> Int {
  Int(@due == cycle) - Int(@order.due == cycle)
}

// Counts the items in an order's pool that are older than it, and are freed in this cycle.
fn older_and_due(
  order: Order,
  cycle: u32,
  changes: [Change],
  logbook: Logbook,
  course: ProofOnly<Course>,
) -> Int {
  spec id = id_of(order.item)
  proved require course.work.has_order(order) and 1 <= order.item.born < cycle
  proved require are_changes(changes, course, cycle) and logbook.has_read(course.work, cycle)
  claim never panics
  claim terminates
  claim result == course.sum(:due(order.class), cycle, id)

  proof {
    changes_account_for_frees(changes, course, order.class, cycle, id)
    workload.pool_is_within_peak(course.work, order.class, cycle, id)
  }

  var count = if order.item.kind is :turn {
    older_turns_due(order, cycle, logbook, proof_only(course.work))
  } else {
    older_items_due(order, cycle, logbook, proof_only(course.work))
  }

  for index, change in changes {
    invariant count
      == course.work.sum(:due(order.class), cycle, id)
        + extra_frees(changes[..index], order.class, cycle, id)

    if change.order.class == order.class and change.order.item.is_older_than(order.item) {
      count += change.extra_frees(cycle)
    }
  }

  count
}

inline fn older_turns_due(
  order: Order,
  cycle: u32,
  logbook: Logbook,
  work: ProofOnly<Workload>,
) -> Int {
  spec id = id_of(order.item)
  proved require work.has_order(order)
    and order.item.kind is :turn
    and order.item.born < cycle
    and logbook.has_read(work, cycle)
  claim never panics
  claim result == work.sum(:due(1), cycle, id)

  first = max(Int(cycle) - max_turn_delay, 1)
  proof workload.none_are_due(work, 1, cycle, 0, min(first_id(first), id))
  var count = 0
  for earlier in first..max(order.item.born + 1, first) {
    invariant count == work.sum(:due(1), cycle, min(first_id(earlier), id))
      and count <= 3 * (earlier - first)

    manifest = logbook.manifest(earlier, work, proof_only(cycle))
    older = if earlier < order.item.born { max_turns } else { order.item.index }
    delay = cycle - earlier
    count += Int((older > 0) & (manifest.turn_delay(0) == delay))
      + Int((older > 1) & (manifest.turn_delay(1) == delay))
      + Int((older > 2) & (manifest.turn_delay(2) == delay))
    proof workload.rows_add_up(work, 1, earlier, min(id - first_id(earlier), 32), cycle)
  }

  count
}

// The sightings or the packets that are due were all recorded in one cycle.
inline fn older_items_due(
  order: Order,
  cycle: u32,
  logbook: Logbook,
  work: ProofOnly<Workload>,
) -> Int {
  spec id = id_of(order.item)
  proved require work.has_order(order)
    and order.item.kind is :sighting | :packet
    and logbook.has_read(work, cycle)
  claim never panics
  claim result == work.sum(:due(order.class), cycle, id)

  recorded = Int(cycle) - if order.item.kind is :sighting { sighting_delay } else { packet_delay }
  if not 1 <= recorded <= order.item.born {
    proof workload.none_are_due(work, order.class, cycle, 0, id)
    return 0
  }

  proof {
    workload.none_are_due(work, order.class, cycle, 0, first_id(recorded))
    workload.rows_add_up(work, order.class, recorded, min(id - first_id(recorded), 32), cycle)
    workload.none_are_due(work, order.class, cycle, min(id, first_id(recorded + 1)), id)
  }

  manifest = logbook.manifest(recorded, work, proof_only(cycle))
  older = if recorded == order.item.born {
    order.item.index
  } else {
    manifest.count(order.item.kind)
  }

  manifest.count_in_pool(order.class, older)
}
