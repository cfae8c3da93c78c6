// Follows, through one replica's allocator, just the slots that a burst is yet to land on.
//
// The allocator draws a position in a pool's list of vacant slots, takes the slot that's there, and
// fills the gap with the list's last entry. A slot that's freed goes on the end. So to know which
// item a slot holds when its burst comes, it's enough to know where that one slot is in the list.
import ./allocator { SizeClass, class_count }
import ./flight { packet_delay, sighting_delay }
import ./forecast { Forecast, Target }
import ./manifest { Item, Manifest, Order }
import ./pools { Pools, Position, Slot }
import ./sensors { max_turn_delay }

// Something happened that's too rare to have a shortcut, so the mission has to be flown in full.
pub data NoShortcut {}

// A vacant slot that has left home, or whose home is above the shoreline.
data Vacancy { slot: Slot, position: Position }

// An item, in a slot that's next struck by the target.
pub data Tenant { order: Order, due: Int, slot: Slot, target: Target }

// An item whose delay was corrupted, and the cycle that will free it instead.
pub data Change { order: Order, due: Int }

pub type Tracker {
  vacancies: List<Vacancy> = [],
  tenants: List<Tenant> = [],
  pub readonly changes: List<Change> = [],

  // For each pool, how many more slots are vacant than in an undamaged replica.
  pub readonly surplus: [Int; class_count] = [0; class_count],

  // For each pool, the first position that's above the shoreline and all of its vacancies.
  pub readonly tops: [Position; class_count],
}

pub fn Tracker.new(pools: Pools, forecast: Forecast) -> Tracker {
  var tracker = Tracker { tops: [0; class_count] }
  for class, pool in pools.by_class {
    for slot in forecast.slots {
      if pool.shoreline <= slot < pool.first + pool.slots and not tracker.is_following(slot) {
        tracker.vacancies.push(Vacancy { slot, position: slot })
      }
    }

    tracker.find_top(class, pools)
  }

  tracker
}

fn Tracker.is_following(self, slot: Slot) -> Bool {
  @vacancies.any(vacancy => vacancy.slot == slot) or @tenants.any(tenant => tenant.slot == slot)
}

fn Tracker.find_top(edit self, class: SizeClass, pools: Pools) {
  pool = pools.by_class[class]
  var top = pool.shoreline
  for vacancy in @vacancies {
    if vacancy.position < pool.first + pool.slots { top = max(top, vacancy.position + 1) }
  }

  @tops[class] = top
}

// Records that an order drew a position, while the list ended at `last`. The caller may leave an
// allocation out, unless `last` is below the pool's top, or the position is a target's home or has
// been passed to `watch`.
pub fn Tracker.allocate(
  edit self,
  order: Order,
  position: Position,
  last: Position,
  pools: Pools,
  forecast: Forecast,
  watch: fn(Position),
) {
  // Only items that outstay their delays could fill a pool this far.
  if last < pools.by_class[order.class].shoreline { fail NoShortcut {} }

  var drawn: Slot? = none
  if @vacancies.find_where(vacancy => vacancy.position == position) is some(index) {
    drawn = @vacancies.swap_remove(index).slot
  } else if not @is_following(position) {
    drawn = position
  }

  for edit vacancy in @vacancies {
    if vacancy.position == last {
      vacancy.position = position
      watch(position)
    }
  }

  if drawn is some(slot) and forecast.next_target(slot) is some(target) {
    @tenants.push(Tenant { order, due: order.due, slot, target })
  }

  @find_top(order.class, pools)
}

// Returns the next cycle in which a tenant is struck or freed.
pub fn Tracker.next_event(self, forecast: Forecast) -> Int {
  var soonest = Int.max_value()
  for tenant in @tenants {
    soonest = min(soonest, min(tenant.due, forecast.strike(tenant.target).cycle))
  }

  soonest
}

// Passes on each burst that lands on a tenant before this cycle. `hit` returns when the item is due
// after that.
pub fn Tracker.strike<E>(
  edit self,
  cycle: Int,
  forecast: Forecast,
  hit: fn(Tenant) -> Int fails E,
) {
  var index = 0
  while index < @tenants.size {
    tenant = @tenants[index]
    if forecast.strike(tenant.target).cycle != cycle {
      index += 1
      continue
    }

    due = hit(tenant)
    if due != tenant.due { @reschedule(tenant.order, due) }
    if forecast.target_after(tenant.target) is some(target) {
      @tenants[index] = Tenant { ..tenant, due, target }
    } else {
      _ = @tenants.swap_remove(index)
    }
  }
}

fn Tracker.reschedule(edit self, order: Order, due: Int) {
  @changes.retain(change => change.order.item != order.item)
  @changes.push(Change { order, due })
}

// Frees the items that are due. It has to be called for the cycles that next_event names, and for
// those in which a changed item is due or would have been. `vacant` has the number of slots that an
// undamaged replica has vacant in each pool, once it has freed its own.
pub fn Tracker.release(
  edit self,
  cycle: Int,
  vacant: [Int; class_count],
  pools: Pools,
  manifest_of: fn(Int) -> Manifest,
  watch: fn(Position),
) {
  for change in @changes { @surplus[change.order.class] += change.extra_frees(cycle) }
  while @tenants.find_where(tenant => tenant.due == cycle) is some(index) {
    Tenant { order, slot, .. } = @tenants.swap_remove(index)

    // A sweep frees the newest items first, so the oldest ends up last in the list.
    last = pools.by_class[order.class].first + vacant[order.class] + @surplus[order.class] - 1
    position = u32(last - @older_and_due(order, cycle, manifest_of))
    @vacancies.push(Vacancy { slot, position })
    @tops[order.class] = max(@tops[order.class], position + 1)
    watch(position)
  }
}

inline fn Change.extra_frees(self, cycle: Int) -> Int {
  Int(@due == cycle) - Int(@order.due == cycle)
}

// Counts the items in an order's pool that are older than it, and are freed in this cycle.
fn Tracker.older_and_due(self, order: Order, cycle: Int, manifest_of: fn(Int) -> Manifest) -> Int {
  kind = order.item.kind
  (longest_delay, shortest_delay) = match kind {
    :sighting => (sighting_delay, sighting_delay)
    :turn | :control => (max_turn_delay, 1)
    :packet => (packet_delay, packet_delay)
  }

  var count = 0
  for born in max(cycle - longest_delay, 1)..=min(cycle - shortest_delay, order.item.born) {
    manifest = manifest_of(born)
    for index in 0..if born == order.item.born { order.item.index } else { manifest.count(kind) } {
      other = manifest.order(Item { kind, born, index })
      count += Int((other.class == order.class) & (other.due == cycle))
    }
  }

  for change in @changes {
    if change.order.class == order.class and change.order.item.is_older_than(order.item) {
      count += change.extra_frees(cycle)
    }
  }

  count
}
