// Why going back over a mission gives what its course has.
part of retrace

pub spec fn Origin.is_of(self, course: Course) -> Bool {
  @instruments == course.work.sensors
    and @layout == course.rng(1)
    and @control_slot == course.slot(0)
}

// Whether each draw after the control block's has used just one number.
pub spec fn is_smooth(course: Course, time: Int) -> Bool {
  every id in 1..time {
    not course.work.has(id) or course.rng(id + 1) == draws.stepped(course.rng(id))
  }
}

// Adds up the angles of the turns below an id that were due before a cycle.
spec fn turned(work: Workload, cycle: Int, below: Int) -> Int {
  if below <= 0 { return 0 }
  id = below - 1
  turned(work, cycle, id) + if is_made(work, cycle, id) { Int(work.word(id, 12)) } else { 0 }
}

spec fn is_made(work: Workload, cycle: Int, id: Int) -> Bool {
  kind_of(id) is :turn and work.has(id) and work.due(id) < cycle
}

proof fn no_turns_are_between(work: Workload, cycle: Int, from: Int, below: Int) {
  require from <= below, every id in from..below { not is_made(work, cycle, id) }
  decreases below - from
  claim turned(work, cycle, below) == turned(work, cycle, from)

  if from < below { no_turns_are_between(work, cycle, from, below - 1) }
}

proof fn due_turns_are_made(work: Workload, cycle: Int, below: Int) {
  decreases below
  claim turned(work, cycle + 1, below)
    == turned(work, cycle, below) + work.sum(:value(:turn), cycle, below)

  if below > 0 { due_turns_are_made(work, cycle, below - 1) }
}

proof fn turns_make_the_heading(work: Workload, cycle: Int) {
  decreases cycle
  claim work.heading(cycle - 1) == u32.wrap(turned(work, cycle, first_id(max(cycle, 1))))

  if cycle > 1 {
    turns_make_the_heading(work, cycle - 1)
    due_turns_are_made(work, cycle - 1, first_id(cycle - 1))

    no_turns_are_between(work, cycle, first_id(cycle - 1), first_id(cycle))
  }
}

pub spec fn Past.is_of(self, course: Course, cycle: Int) -> Bool {
  cycle >= 1
    and @origin.is_of(course)
    and @pools == course.pools
    and are_changes(@changes, course, cycle)
    and course.has_room(first_id(cycle) - 1)
    and is_smooth(course, first_id(cycle))
}

spec fn ListBooks.is_at(self, course: Course, cycle: Int, time: Int) -> Bool {
  @list is not :control
    and @layout == course.rng(time)
    and are_placed(@live, course, @list, cycle, time)
    and every class in 0..class_count {
      list_of(class) != @list or @vacant[class].holds(course.vacant(class, time))
    }
}

// Whether these are a list's items at some time, oldest first, with their dues as a later cycle
// knows them.
spec fn are_placed(live: [Placed], course: Course, list: Kind, cycle: Int, time: Int) -> Bool {
  (every placed in live {
    id = id_of(placed.order.item)
    course.work.has_order(placed.order)
      and placed.order.item.kind == list
      and 0 < id < time
      and placed.slot == course.slot(id)
      and placed.due == course.due(id, cycle)
      and placed.due > born(time)
  })
    and (every i in 0..live.size {
      every j in 0..i { id_of(live[j].order.item) < id_of(live[i].order.item) }
    })
    and every id in 1..time {
      kind_of(id) != list
        or not course.work.has(id)
        or course.due(id, cycle) <= born(time)
        or any placed in live { id_of(placed.order.item) == id }
    }
}

proof fn items_are_live(live: [Placed], course: Course, list: Kind, cycle: Int, now: Int) {
  require 1 <= now <= cycle, are_placed(live, course, list, cycle, first_id(now) - 1)
  claim every placed in live {
    id = id_of(placed.order.item)
    course.is_live(id, now) and course.is_due(id, now) == (placed.due == now)
  } by {
    placement.past_is_settled(course, id_of(placed.order.item), now, cycle)
  }

  claim every id in 1..first_id(now) {
    kind_of(id) != list
      or not (course.is_live(id, now) or course.is_due(id, now))
      or any placed in live { id_of(placed.order.item) == id }
  } by {
    placement.past_is_settled(course, id, now, cycle)
  }
}

spec fn ListBooks.has_freed(self, course: Course, now: Int, from: Int) -> Bool {
  every class in 0..class_count {
    list_of(class) != @list
      or @vacant[class].holds(
        course.vacant(class, first_id(now) - 1) + course.freed(class, now, from)
      )
  }
}

proof fn none_are_freed(books: ListBooks, course: Course, now: Int, from: Int, below: Int) {
  require 0 <= from <= below <= first_id(now), books.has_freed(course, now, below)
  require every id in from..below { kind_of(id) != books.list or not course.is_due(id, now) }
  claim books.has_freed(course, now, from)

  prove every class in 0..class_count {
    list_of(class) != books.list
      or course.freed(class, now, from) == course.freed(class, now, below)
  } by {
    placement.none_are_freed(course, class, now, from, below)
  }
}

spec fn VacantList.holds(self, slots: [Int]) -> Bool {
  @size == slots.size and every index in 0..@size { @at(index) == slots[index] }
}
