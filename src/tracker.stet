// Follows, through one replica's allocator, just the slots that a burst is yet to land on.
//
// The allocator draws a position in a pool's list of vacant slots, takes the slot that's there, and
// fills the gap with the list's last entry. A slot that's freed goes on the end. So to know which
// item a slot holds when its burst comes, it's enough to know where that one slot is in the list.
import ./allocator { SizeClass, class_count }
import ./flight { packet_delay, sighting_delay }
import ./forecast { Forecast, Target }
import ./manifest { Item, Manifest, Order }
import ./pools { Pools, Position, Slot }
import ./sensors { max_turn_delay, max_turns }

// The mission has to be flown in full. Either something happened that's too rare to have a
// shortcut, or there's too much to follow for one to pay.
pub data NoShortcut {}

// A vacant slot that has left home, or whose home is above the shoreline.
pub data Vacancy { slot: Slot, position: Position }

// An item, in a slot that's next struck by the target.
pub data Tenant { order: Order, due: Int, slot: Slot, target: Target }

// An item whose delay was corrupted, and the cycle that will free it instead.
pub data Change { order: Order, due: Int }

pub type Tracker {
  pub readonly vacancies: List<Vacancy> = [],
  tenants: List<Tenant> = [],
  pub readonly changes: List<Change> = [],

  // For each pool, how many more slots are vacant than in an undamaged replica.
  pub readonly surplus: [Int; class_count] = [0; class_count],

  // For each pool, the first position that's above the shoreline and all of its vacancies.
  pub readonly tops: [Position; class_count],

  // The next cycle in which a tenant is struck or freed.
  pub readonly next_event: Int = Int.max_value(),
}

// Each allocation that's recorded looks through all the vacancies. With more than this, it's
// quicker to fly the mission in full.
const max_vacancies = 256

pub fn Tracker.new(pools: Pools, forecast: Forecast) -> Tracker {
  var tracker = Tracker { tops: [0; class_count] }
  for class, pool in pools.by_class { tracker.tops[class] = pool.shoreline }
  for slot in forecast.slots {
    class = pools.class_of(slot)
    if slot < pools.by_class[class].shoreline { continue }
    if tracker.vacancies.any(vacancy => vacancy.slot == slot) { continue }
    tracker.vacancies.push(Vacancy { slot, position: slot })
    tracker.tops[class] = max(tracker.tops[class], slot + 1)
  }

  tracker
}

// Returns how many allocations a pool can make before it reaches its top, from an undamaged
// replica's number of vacant slots.
pub inline fn Tracker.above_top(self, class: SizeClass, vacant: Int, pools: Pools) -> Int {
  pools.by_class[class].first + vacant + @surplus[class] - @tops[class]
}

// Records that an order drew a position, while the list ended at `last`. The caller may leave an
// allocation out, unless `last` is below the pool's top, or the position is a target's home or has
// been passed to `watch`.
pub fn Tracker.allocate(
  edit self,
  order: Order,
  position: Position,
  last: Position,
  pools: Pools,
  forecast: Forecast,
  watch: fn(Position),
) {
  if @vacancies.size > max_vacancies { fail NoShortcut {} }
  pool = pools.by_class[order.class]

  // Only items that outstay their delays could fill a pool this far.
  if last < pool.shoreline { fail NoShortcut {} }

  // One pass finds everything, since the end of each loop is hard to predict.
  var drawn = -1, moved = -1, is_away = false, top = pool.shoreline
  for index, vacancy in @vacancies {
    drawn = if vacancy.position == position { index } else { drawn }
    moved = if vacancy.position == last { index } else { moved }
    is_away |= vacancy.slot == position
    stays = (vacancy.position < last) & (vacancy.position != position)
    top = max(top, if stays { vacancy.position + 1 } else { 0 })
  }

  if moved >= 0 and position != last {
    @vacancies[moved].position = position
    top = max(top, position + 1)
    watch(position)
  }

  @tops[order.class] = top
  if drawn < 0 and (is_away or @tenants.any(tenant => tenant.slot == position)) { return }
  slot = if drawn >= 0 { @vacancies.swap_remove(drawn).slot } else { position }
  if forecast.next_target(slot, order.item.born) is some(target) {
    @tenants.push(Tenant { order, due: order.due, slot, target })
    @next_event = min(@next_event, min(order.due, target.cycle))
  }
}

// Passes on each burst that lands on a tenant before this cycle. `hit` returns when the item is due
// after that.
pub fn Tracker.strike<E>(
  edit self,
  cycle: Int,
  forecast: Forecast,
  hit: fn(Tenant) -> Int fails E,
) {
  var index = 0
  while index < @tenants.size {
    tenant = @tenants[index]
    if tenant.target.cycle != cycle {
      index += 1
      continue
    }

    due = hit(tenant)
    if due != tenant.due { @reschedule(tenant.order, due) }
    if forecast.target_after(tenant.target) is some(target) {
      @tenants[index] = Tenant { ..tenant, due, target }
    } else {
      _ = @tenants.swap_remove(index)
    }
  }
}

fn Tracker.reschedule(edit self, order: Order, due: Int) {
  @changes.retain(change => change.order.item != order.item)
  @changes.push(Change { order, due })
}

// Frees the items that are due. It has to be called for the cycles that next_event names, and for
// those in which a changed item is due or would have been. `vacant` has the number of slots that an
// undamaged replica has vacant in each pool, once it has freed its own.
pub fn Tracker.release(
  edit self,
  cycle: Int,
  vacant: [Int; class_count],
  pools: Pools,
  manifest_of: fn(Int) -> Manifest,
  watch: fn(Position, SizeClass),
) {
  for change in @changes { @surplus[change.order.class] += change.extra_frees(cycle) }
  while @tenants.find_where(tenant => tenant.due == cycle) is some(index) {
    Tenant { order, slot, .. } = @tenants.swap_remove(index)

    // A sweep frees the newest items first, so the oldest ends up last in the list.
    last = pools.by_class[order.class].first + vacant[order.class] + @surplus[order.class] - 1
    position = u32(last - @older_and_due(order, cycle, manifest_of))
    @vacancies.push(Vacancy { slot, position })
    @tops[order.class] = max(@tops[order.class], position + 1)
    watch(position, order.class)
  }

  @next_event = Int.max_value()
  for tenant in @tenants {
    @next_event = min(@next_event, min(tenant.due, tenant.target.cycle))
  }
}

inline fn Change.extra_frees(self, cycle: Int) -> Int {
  Int(@due == cycle) - Int(@order.due == cycle)
}

// Counts the items in an order's pool that are older than it, and are freed in this cycle.
fn Tracker.older_and_due(self, order: Order, cycle: Int, manifest_of: fn(Int) -> Manifest) -> Int {
  Item { kind, born, index } = order.item
  var count = 0
  if kind is :turn {
    for earlier in max(cycle - max_turn_delay, 1)..=born {
      manifest = manifest_of(earlier)
      for turn in 0..max_turns {
        other = Item { kind, born: earlier, index: turn }

        // A turn that's missing has no delay.
        count += Int((manifest.order(other).due == cycle) & other.is_older_than(order.item))
      }
    }
  } else {
    // The rest of the items that are due were all recorded in one cycle.
    recorded = cycle - if kind is :sighting { sighting_delay } else { packet_delay }
    if 1 <= recorded <= born {
      manifest = manifest_of(recorded)
      older = if recorded == born { index } else { manifest.count(kind) }
      count = manifest.count_in_pool(order.class, older)
    }
  }

  for change in @changes {
    if change.order.class == order.class and change.order.item.is_older_than(order.item) {
      count += change.extra_frees(cycle)
    }
  }

  count
}
