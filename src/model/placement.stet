// Facts about where a course puts its items, and when it frees them.
import /src/allocator { SizeClass }
import /src/flight
import ./course { Course, swap_removed }
import ./draws
import ./workload { Measure, born, first_id, kind_of }

// An item's due cycle only changes while it's live, and the cycle that frees it is its last one.
pub proof fn due_follows_life(course: Course, id: Int, cycle: Int) {
  require course.work.has(id), id != 0
  claim course.due(id, cycle) > born(id)
  claim if course.is_live(id, cycle) {
    course.due(id, cycle) == cycle + max(Int(course.struck(id, cycle, flight.delay_at)), 1) - 1
  } else {
    course.due(id, cycle) == course.due(id, cycle - 1)
  }

  claim course.is_due(id, cycle)
    == (course.is_live(id, cycle) and course.struck(id, cycle, flight.delay_at) <= 1)
  claim if born(id) < cycle {
    course.is_live(id, cycle + 1) == (course.is_live(id, cycle) and not course.is_due(id, cycle))
  }

  claim if born(id) >= cycle { course.due(id, cycle) == course.work.due(id) }
}

pub proof fn items_live_until_due(course: Course, cycle: Int) {
  require cycle >= 1
  claim every id in 0..first_id(cycle) {
    course.is_live(id, cycle + 1) == (course.is_live(id, cycle) and not course.is_due(id, cycle))
      and (course.is_live(id, cycle) or not course.is_due(id, cycle))
  }

  claim every id in first_id(cycle)..first_id(cycle + 1) {
    course.is_live(id, cycle + 1) == course.work.has(id)
  }
}

// What's due now, or was, is still known to be from a later cycle.
pub proof fn past_is_settled(course: Course, id: Int, cycle: Int, later: Int) {
  require course.work.has(id), id != 0, born(id) < cycle <= later
  decreases later - cycle
  claim course.is_due(id, cycle) == (course.due(id, later) == cycle)
  claim course.is_live(id, cycle) == (course.due(id, later) >= cycle)

  if cycle < later { past_is_settled(course, id, cycle, later - 1) }
}

// Whether a pool's list has just the slots that no item holds. The items below `from` are those
// that are live in this cycle, and the rest are those that are live in the next.
spec fn is_tidy(
  course: Course,
  class: SizeClass,
  list: [Int],
  cycle: Int,
  from: Int,
  time: Int,
) -> Bool {
  (every slot in list { course.pools.has_slot(class, slot) })
    and (every i in 0..list.size {
      every j in 0..i { list[i] != list[j] }
    })
    and every id in 0..time {
      not holds(course, class, id, cycle, from)
        or (course.pools.has_slot(class, course.slot(id))
          and (every slot in list { slot != course.slot(id) })
          and every other in 0..id {
            not holds(course, class, other, cycle, from) or course.slot(other) != course.slot(id)
          })
    }
}

spec fn holds(course: Course, class: SizeClass, id: Int, cycle: Int, from: Int) -> Bool {
  course.work.class(id) == class
    and if id < from { course.is_live(id, cycle) } else { course.is_live(id, cycle + 1) }
}

proof fn freeing_is_tidy(course: Course, class: SizeClass, cycle: Int, from: Int) {
  require cycle >= 1, 0 <= from <= first_id(cycle)

  spec before = course.vacant(class, first_id(cycle) - 1)

  require is_tidy(course, class, before, cycle - 1, 0, first_id(cycle) - 1)
  decreases first_id(cycle) - from

  claim is_tidy(
    course,
    class,
    before + course.freed(class, cycle, from),
    cycle,
    from,
    first_id(cycle),
  )

  if from < first_id(cycle) { freeing_is_tidy(course, class, cycle, from + 1) }
}

proof fn list_is_tidy(course: Course, class: SizeClass, time: Int) {
  require time >= 0, course.has_room(time)
  decreases time
  claim is_tidy(course, class, course.vacant(class, time), born(time), 0, time)

  if time > 0 {
    id = time - 1
    list_is_tidy(course, class, id)
    if time % 32 == 0 { freeing_is_tidy(course, class, born(time), 0) }
  }
}

// Whether an item has its slot at this time.
pub spec fn is_placed(course: Course, id: Int, time: Int) -> Bool {
  0 <= id < time and course.is_live(id, born(time) + 1)
}

pub proof fn vacant_slots_differ(course: Course, class: SizeClass, time: Int, index: Int) {
  spec list = course.vacant(class, time)

  require time >= 0, course.has_room(time), 0 <= index < list.size

  claim course.pools.has_slot(class, list[index])
  claim every other in 0..list.size { other == index or list[other] != list[index] }
  claim every id in 0..time {
    not is_placed(course, id, time) or course.slot(id) != list[index]
  } by {
    list_is_tidy(course, course.work.class(id), time)
  }
}

// No two items ever share a slot, or a byte.
pub proof fn placed_slots_differ(course: Course, id: Int, time: Int) {
  require course.has_room(time), is_placed(course, id, time)
  claim course.pools.has_slot(course.work.class(id), course.slot(id))
  claim course.offset(id) == course.address(course.work.class(id), course.slot(id))
  claim every other in 0..time {
    other == id
      or not is_placed(course, other, time)
      or (course.slot(other) != course.slot(id) and course.offset(other) != course.offset(id))
  } by {
    list_is_tidy(course, course.work.class(other), time)
  }

  list_is_tidy(course, course.work.class(id), time)
}

// An item that's freed goes on the end of the list, after the newer ones.
pub proof fn freed_in_order(course: Course, class: SizeClass, cycle: Int, from: Int) {
  require 0 <= from <= first_id(cycle)
  decreases first_id(cycle) - from

  spec freed = course.freed(class, cycle, from)
  claim freed.size == course.swept(:due(class), cycle, from)
  claim every id in from..first_id(cycle) {
    not course.is_due(id, cycle)
      or course.work.class(id) != class
      or freed.get(course.swept(:due(class), cycle, id + 1)) == course.slot(id)
  }

  if from < first_id(cycle) { freed_in_order(course, class, cycle, from + 1) }
}

pub proof fn none_are_freed(course: Course, class: SizeClass, cycle: Int, from: Int, below: Int) {
  require 0 <= from <= below <= first_id(cycle)
  require every id in from..below {
    not course.is_due(id, cycle) or course.work.class(id) != class
  }

  decreases below - from
  claim course.freed(class, cycle, from) == course.freed(class, cycle, below)

  if from < below { none_are_freed(course, class, cycle, from + 1, below) }
}

pub proof fn sums_grow(course: Course, measure: Measure, cycle: Int, from: Int, below: Int) {
  require from <= below
  decreases below - from
  claim course.sum(measure, cycle, from) <= course.sum(measure, cycle, below)

  if from < below { sums_grow(course, measure, cycle, from, below - 1) }
}

proof fn due_items_leave(course: Course, class: SizeClass, cycle: Int, below: Int) {
  require cycle >= 1, below <= first_id(cycle)
  decreases below
  claim course.sum(:live(class), cycle, below)
    == course.sum(:live(class), cycle + 1, below) + course.sum(:due(class), cycle, below)

  if below > 0 { due_items_leave(course, class, cycle, below - 1) }
}

// Every slot is either vacant or holds an item.
pub proof fn slots_are_counted(course: Course, class: SizeClass, time: Int) {
  require time >= 0, course.has_room(time)
  decreases time
  claim course.vacant(class, time).size + course.sum(:live(class), born(time) + 1, time)
    == course.pools.by_class[class].slots

  if time > 0 {
    id = time - 1
    slots_are_counted(course, class, id)
    if time % 32 == 0 {
      freed_in_order(course, class, born(time), 0)
      due_items_leave(course, class, born(time), time)
    } else if course.work.has(id) and id != 0 {
      due_follows_life(course, id, born(id))
    }
  }
}

// Rows that have no item take no draw.
pub proof fn empty_rows_do_nothing(course: Course, from: Int, time: Int) {
  require 0 <= from <= time,
    born(from) == born(time),
    every id in from..time { not course.work.has(id) }
  decreases time - from
  claim course.rng(time) == course.rng(from)
  claim every class in 0..4 { course.vacant(class, time) == course.vacant(class, from) }

  if from < time { empty_rows_do_nothing(course, from, time - 1) }
}

// What placing one item does.
pub proof fn item_is_placed(course: Course, id: Int) {
  spec class = course.work.class(id)
  spec list = course.vacant(class, id)

  require course.work.has(id), list.size > 0

  claim course.slot(id) == list[course.draw(id)]
  claim course.rng(id + 1) == draws.after_below(course.rng(id), list.size)
  claim course.vacant(class, id + 1) == swap_removed(list, course.draw(id))
  claim every other in 0..4 {
    other == class or course.vacant(other, id + 1) == course.vacant(other, id)
  }
}

// What a cycle's frees do.
pub proof fn items_are_freed(course: Course, cycle: Int) {
  require cycle >= 1

  spec time = first_id(cycle)
  claim not course.work.has(time - 1) and course.rng(time) == course.rng(time - 1)
  claim every class in 0..4 {
    course.vacant(class, time) == course.vacant(class, time - 1) + course.freed(class, cycle, 0)
  }
}
