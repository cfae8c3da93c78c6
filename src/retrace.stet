// Goes back over a mission from its start, to recover a value that's too seldom needed to keep.
part proofs/retrace

import random
import ./allocator { SizeClass, class_count }
import ./heap
import ./manifest { Item, Kind, Manifest, Order }
import ./model/course { Course, no_course, swap_removed }
import ./model/draws
import ./model/placement
import ./model/workload { Workload, born, first_id, first_row, id_of, kind_of, list_of, rows }
import ./pools { Pools, Slot }
import ./sensors
import ./tracker { Change, are_changes, changes_give_due, counts_are_bounded }

// Where a replica starts from. The layout's generator has just placed the control block.
pub data Origin { instruments: random.Rng, layout: random.Rng, control_slot: Slot }

// Returns the heading that an undamaged replica has when this cycle starts.
pub fn heading(first_instruments: random.Rng, cycle: u32) -> u32 {
  spec work = Workload { sensors: first_instruments }
  claim never panics
  claim terminates
  claim result == work.heading(cycle - 1)

  var instruments = copy first_instruments, total: u32 = 0
  proof { turns_make_the_heading(work, cycle) }

  for recorded in 1..max(Int(cycle), 1) {
    invariant instruments == work.instruments(recorded)
      and total == u32.wrap(turned(work, cycle, first_id(recorded)))

    spec first = first_id(recorded) + first_row(:turn)
    turns = sensors.read(edit instruments).turns
    proof {
      workload.readings_fit_manifest(work, recorded)
      no_turns_are_between(work, cycle, first + turns.size, first_id(recorded + 1))
    }

    for index, turn in turns {
      invariant total == u32.wrap(turned(work, cycle, first + index))

      proof workload.item_is_well_made(work, first + index)
      if recorded + turn.delay < cycle { total +%= u32.wrap(turn.rate * turn.ticks) }
    }
  }

  total
}

// All that's needed to go over a replica's allocations before some cycle.
pub data Past { origin: read Origin, changes: [Change], pools: read Pools }

// Returns what the link to the next item of a list holds when this cycle starts. The link is in
// another item, or in the control block.
pub fn Past.link(
  self,
  holder: Item,
  list: Kind,
  cycle: u32,
  course: ProofOnly<Course> = no_course(),
) -> u32 {
  spec below = if holder.kind is :control { first_id(cycle) } else { id_of(holder) }
  proved require @is_of(course, cycle) and list is not :control
  proved require holder.kind is :control
    or (holder.kind == list and holder.born < cycle and 0 <= holder.index < rows(list))
  claim never panics
  claim terminates
  claim result == course.link_to(course.older(list, cycle, below))

  var books = ListBooks.new(self, list, proof_only(cycle), course)
  var instruments = copy @origin.instruments
  proof unfold course.work.instruments(1)
  for now in 1..Int(cycle) {
    invariant books.list == list and instruments == course.work.instruments(now)
    invariant books.is_at(course, cycle, first_id(now) - 1)

    manifest = Manifest.read(edit instruments)
    proof {
      unfold course.work.manifest(now)
      unfold course.work.instruments(now + 1)
    }

    books.free(now, proof_only(cycle), course)
    books.record(:sighting, manifest, now, self, proof_only(cycle), course)
    books.record(:turn, manifest, now, self, proof_only(cycle), course)
    books.record(:packet, manifest, now, self, proof_only(cycle), course)
  }

  proof items_are_live(books.live, course, list, cycle, cycle)
  for index in reverse 0..books.live.size {
    invariant every later in index..books.live.size { id_of(books.live[later].order.item) >= below }

    next = books.live[index]
    if holder.kind is :control or next.order.item.is_older_than(holder) {
      prove not course.work.has(first_id(cycle) - 1)
      proof placement.placed_slots_differ(course, id_of(next.order.item), first_id(cycle) - 1)
      prove course.older(list, cycle, below) == id_of(next.order.item)
      prove @pools.has_slot(next.order.class, next.slot)
      offset = @pools.offset_of(next.order.class, next.slot)
      prove offset == course.offset(id_of(next.order.item)) by { cases next.order.class }
      return u32(offset)
    }
  }

  prove course.older(list, cycle, below) == 0
  heap.no_block
}

data Placed { order: Order, due: Int, slot: Slot }

// One list's part of an allocator's books. No two lists share a pool.
type ListBooks {
  list: Kind,
  layout: random.Rng,
  vacant: [VacantList; class_count],
  live: List<Placed> = [],
}

fn ListBooks.new(
  past: Past,
  list: Kind,
  cycle: ProofOnly<Int>,
  course: ProofOnly<Course>,
) -> ListBooks {
  proved require past.is_of(course, cycle) and list is not :control
  claim never panics
  claim result.list == list and result.is_at(course, cycle, first_id(1) - 1)

  pools = past.pools.by_class
  var vacant = [
    VacantList.new(pools[0]),
    VacantList.new(pools[1]),
    VacantList.new(pools[2]),
    VacantList.new(pools[3]),
  ]
  prove every class in 0..class_count { vacant[class].holds(course.vacant(class, 0)) }

  proof {
    placement.item_is_placed(course, 0)
    placement.empty_rows_do_nothing(course, 1, first_id(1) - 1)
  }

  _ = vacant[1].remove(past.origin.control_slot - pools[1].first, proof_only(course.vacant(1, 0)))
  ListBooks { list, layout: past.origin.layout, vacant }
}

fn ListBooks.free(edit self, now: Int, cycle: ProofOnly<Int>, course: ProofOnly<Course>) {
  spec time = first_id(now)
  proved require 1 <= now < cycle and @is_at(course, cycle, time - 1) and course.has_room(time)
  claim never panics
  claim terminates
  claim @list == old @list and @is_at(course, cycle, time)

  spec var below = time
  proof {
    items_are_live(@live, course, @list, cycle, now)
    placement.items_are_freed(course, now)
    counts_are_bounded(course, time)
  }

  prove every class in 0..class_count { course.freed(class, now, time).is_empty() }

  for index in reverse 0..@live.size {
    invariant below == if index < @live.size { id_of(@live[index].order.item) } else { time }

    (class, slot) = (@live[index].order.class, @live[index].slot)
    spec id = id_of(@live[index].order.item)
    proof {
      none_are_freed(self, course, now, id + 1, below)
      placement.freed_in_order(course, class, now, id)
      placement.freed_in_order(course, class, now, 0)
    }

    if @live[index].due == now {
      @vacant[class].push(
        slot,
        proof_only(course.vacant(class, time - 1) + course.freed(class, now, id + 1)),
      )
    }

    prove every pool in 0..class_count {
      list_of(pool) != @list
        or @vacant[pool].holds(course.vacant(pool, time - 1) + course.freed(pool, now, id))
    }

    spec below = id
  }

  proof none_are_freed(self, course, now, 0, below)
  @live.retain(placed => placed.due != now)
}

// Makes a cycle's draws for one kind of item.
fn ListBooks.record(
  edit self,
  kind: Kind,
  manifest: Manifest,
  now: Int,
  past: Past,
  cycle: ProofOnly<Int>,
  course: ProofOnly<Course>,
) {
  spec first = first_id(now) + first_row(kind)
  proved require kind is not :control
    and 1 <= now < cycle <= u32.max_value()
    and past.is_of(course, cycle)
  proved require manifest == course.work.manifest(now) and @is_at(course, cycle, first)
  claim never panics
  claim terminates
  claim @list == old @list and @is_at(course, cycle, first + rows(kind))

  for index in 0..manifest.count(kind) {
    invariant @list == old @list and @is_at(course, cycle, first + index)

    item = Item { kind, born: now, index }
    prove born(first + index) == now
      and kind_of(first + index) == kind
      and course.work.has(first + index)
    if kind == @list {
      proof unfold course.work.class(first + index)
      @place(manifest.order(item), past.changes, cycle, course)
    } else {
      @skip(proof_only(first + index), cycle, course)
    }
  }

  proof placement.empty_rows_do_nothing(course, first + manifest.count(kind), first + rows(kind))
}

inline fn ListBooks.skip(
  edit self,
  id: ProofOnly<Int>,
  cycle: ProofOnly<Int>,
  course: ProofOnly<Course>,
) {
  proved require id >= 1
    and course.work.has(id)
    and kind_of(id) != @list
    and @is_at(course, cycle, id)
  proved require course.has_room(id + 1) and is_smooth(course, id + 1)
  claim never panics
  claim @list == old @list and @is_at(course, cycle, id + 1)

  prove born(id + 1) == born(id)
  _ = @layout.next()
}

fn ListBooks.place(
  edit self,
  order: Order,
  changes: [Change],
  cycle: ProofOnly<Int>,
  course: ProofOnly<Course>,
) {
  spec id = id_of(order.item)
  proved require course.work.has_order(order)
    and order.item.kind == @list
    and 1 <= order.item.born < cycle
  proved require @is_at(course, cycle, id)
    and course.has_room(id + 1)
    and are_changes(changes, course, cycle)
  claim never panics
  claim terminates
  claim @list == old @list and @is_at(course, cycle, id + 1)

  proof {
    placement.item_is_placed(course, id)
    placement.due_follows_life(course, id, cycle)
    changes_give_due(changes, course, cycle, order)
  }

  prove born(id + 1) == born(id)
  drawn = @layout.below(@vacant[order.class].size)
  slot = @vacant[order.class].remove(u32(drawn), proof_only(course.vacant(order.class, id)))
  due = changes.first_where(change => change.order.item == order.item)?.due else order.due
  @live.push(Placed { order, due, slot })
}

// A pool's list of vacant slots. Only those that have left home take any memory.
type VacantList { first: Slot, size: u32, moved: Map<u32, Slot> = Map() }

fn VacantList.new(pool: pools.Pool) -> VacantList {
  VacantList { first: pool.first, size: pool.slots }
}

inline fn VacantList.at(self, index: u32) -> Slot { @moved.get(index) else @first +% index }

fn VacantList.remove(edit self, index: u32, slots: ProofOnly<[Int]>) -> Slot {
  proved require @holds(slots) and index < @size
  claim never panics
  claim result == slots[index] and @holds(swap_removed(slots, index))

  @size -= 1
  filler = @at(@size)
  replace(edit @moved.get_or_insert(index, @first +% index), filler)
}

fn VacantList.push(edit self, slot: Slot, slots: ProofOnly<[Int]>) {
  proved require @holds(slots) and @size < u32.max_value()
  claim never panics
  claim @holds(slots + [Int(slot)])

  @moved[@size] = slot
  @size += 1
}
