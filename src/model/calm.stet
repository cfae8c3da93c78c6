// Why a replica does just what the workload says, wherever no burst has changed its items.
import /src/allocator { SizeClass }
import /src/flight { Output, watchdog_steps }
import /src/manifest { Kind }
import ./course { Course }
import ./placement
import ./scars { Scar }
import ./workload { born, first_id, kind_of }

// Whether an item is just as the workload would have it, before a cycle's bursts.
pub spec fn is_intact(course: Course, id: Int, cycle: Int) -> Bool {
  opaque

  course.is_live(id, cycle) == course.work.is_live(id, cycle)
    and (id == 0 or not course.is_live(id, cycle) or every at in 8..course.work.size(id) {
      at % 4 != 0 or course.stored(id, cycle, at) == course.work.stored(id, cycle, at)
    })
}

// Whether those bursts leave it alone.
pub spec fn is_spared(course: Course, id: Int, cycle: Int) -> Bool {
  not course.is_live(id, cycle)
    or every at in 0..course.work.size(id) { at % 4 != 0 or course.scar(id, cycle, at) == Scar {} }
}

pub spec fn is_whole(course: Course, id: Int, cycle: Int) -> Bool {
  is_intact(course, id, cycle) and is_spared(course, id, cycle)
}

pub proof fn whole_item_does_its_work(course: Course, id: Int, cycle: Int) {
  spec work = course.work

  require id > 0, born(id) < cycle, is_whole(course, id, cycle)

  claim course.is_live(id, cycle) == work.is_live(id, cycle)
  claim course.is_due(id, cycle) == work.is_due(id, cycle)
  claim if course.is_live(id, cycle) {
    course.due(id, cycle) == work.due(id)
      and course.struck(id, cycle, 12) == work.word(id, 12)
      and every at in 12..work.size(id) {
        at % 4 != 0 or course.struck(id, cycle, at) == work.word(id, at)
      }
  }

  claim is_intact(course, id, cycle + 1)

  if work.has(id) {
    placement.due_follows_life(course, id, cycle)
    if course.is_live(id, cycle) {
      prove every at in 8..work.size(id) {
        at % 4 != 0 or course.struck(id, cycle, at) == work.stored(id, cycle, at)
      }
    }
  }
}

pub proof fn spared_item_keeps_its_due(course: Course, id: Int, cycle: Int) {
  require course.work.has(id), is_spared(course, id, cycle)
  claim course.due(id, cycle) == course.due(id, cycle - 1)

  if id != 0 {
    if course.is_live(id, cycle) {
      prove course.struck(id, cycle, 8) == course.stored(id, cycle, 8)
    }
  }
}

pub proof fn new_item_is_intact(course: Course, id: Int, cycle: Int) {
  require id == 0 or born(id) + 1 >= cycle
  claim is_intact(course, id, cycle)
}

pub proof fn same_samples(course: Course, id: Int, cycle: Int, checksum: u32, count: Int) {
  spec samples = course.work.samples(id)

  require 0 <= count <= samples.size
  require every index in 0..count { course.struck(id, cycle, 16 + 4 * index) == samples[index] }
  decreases count

  claim course.add_samples(checksum, id, cycle, count)
    == workload.add_samples(checksum, samples[..count])

  if count > 0 { same_samples(course, id, cycle, checksum, count - 1) }
}

// Whether a sweep has the same totals as the workload's from one id up to another.
pub spec fn adds_the_same(course: Course, list: Kind, cycle: Int, from: Int, below: Int) -> Bool {
  work = course.work
  course.sum(:value(list), cycle, below) - course.sum(:value(list), cycle, from)
      == work.sum(:value(list), cycle, below) - work.sum(:value(list), cycle, from)
    and course.sum(:steps(list), cycle, below) - course.sum(:steps(list), cycle, from)
      == work.sum(:steps(list), cycle, below) - work.sum(:steps(list), cycle, from)
}

proof fn whole_item_adds_the_same(course: Course, list: Kind, cycle: Int, id: Int) {
  spec work = course.work

  require list is not :control,
    0 <= id < first_id(cycle),
    kind_of(id) != list or is_whole(course, id, cycle)

  claim course.amount(:value(list), cycle, id) == work.amount(:value(list), cycle, id)
  claim course.amount(:steps(list), cycle, id) == work.amount(:steps(list), cycle, id)
  claim if list is :packet and course.checksum(cycle, id + 1) == work.checksum(cycle, id + 1) {
    course.checksum(cycle, id) == work.checksum(cycle, id)
  }

  claim if kind_of(id) == list
      and course.is_live(id, cycle)
      and course.steps(list, cycle, id) <= watchdog_steps {
    course.item_trouble(id, cycle) is none
  }

  if kind_of(id) == list {
    whole_item_does_its_work(course, id, cycle)
    if course.is_live(id, cycle) {
      workload.item_is_well_made(work, id)
      unfold course.item_trouble(id, cycle)
      prove course.scar(id, cycle, 0) == Scar {} and course.scar(id, cycle, 4) == Scar {}
      if list is :packet {
        same_samples(course, id, cycle, work.checksum(cycle, id + 1), work.samples(id).size)
      }
    }
  }
}

// A stretch of a list that no burst has touched adds what the workload does, and causes no trouble.
pub proof fn whole_stretch(course: Course, list: Kind, cycle: Int, from: Int, below: Int) {
  spec work = course.work

  require list is not :control, 0 <= from <= below <= first_id(cycle)
  require every id in from..below { kind_of(id) != list or is_whole(course, id, cycle) }
  decreases below - from

  claim adds_the_same(course, list, cycle, from, below)
  claim if list is :packet and course.checksum(cycle, below) == work.checksum(cycle, below) {
    course.checksum(cycle, from) == work.checksum(cycle, from)
  }

  claim if course.steps(list, cycle, from) <= watchdog_steps {
    course.trouble_below(list, cycle, below) == course.trouble_below(list, cycle, from)
  }

  if from < below {
    whole_stretch(course, list, cycle, from + 1, below)
    whole_item_adds_the_same(course, list, cycle, from)
  }
}

// A stretch of a list that has no live items adds nothing.
pub proof fn empty_stretch(course: Course, list: Kind, cycle: Int, from: Int, below: Int) {
  require list is not :control, cycle >= 1, 0 <= from <= below <= first_id(cycle)
  require every id in from..below { kind_of(id) != list or not course.is_live(id, cycle) }
  decreases below - from
  claim course.sum(:value(list), cycle, from) == course.sum(:value(list), cycle, below)
  claim course.sum(:steps(list), cycle, from) == course.sum(:steps(list), cycle, below)
  claim list is not :packet or course.checksum(cycle, from) == course.checksum(cycle, below)
  claim course.trouble_below(list, cycle, below) == course.trouble_below(list, cycle, from)

  if from < below {
    empty_stretch(course, list, cycle, from + 1, below)
    if course.work.has(from) and from != 0 { placement.due_follows_life(course, from, cycle) }
  }
}

// A stretch that has no packet that's due leaves both checksums as they were.
pub proof fn silent_stretch(course: Course, cycle: Int, from: Int, below: Int) {
  require 0 <= from <= below <= first_id(cycle)
  require every id in from..below {
    kind_of(id) is not :packet or not (course.is_due(id, cycle) or course.work.is_due(id, cycle))
  }

  decreases below - from
  claim course.checksum(cycle, from) == course.checksum(cycle, below)
  claim course.work.checksum(cycle, from) == course.work.checksum(cycle, below)

  if from < below { silent_stretch(course, cycle, from + 1, below) }
}

pub spec fn has_healed(course: Course, cycle: Int) -> Bool {
  every id in 0..first_id(cycle) { is_intact(course, id, cycle) }
}

pub spec fn is_quiet(course: Course, cycle: Int) -> Bool {
  every id in 0..first_id(cycle) { is_spared(course, id, cycle) }
}

// How far off the heading is when a cycle ends.
pub spec fn heading_error(course: Course, cycle: Int) -> u32 {
  course.heading(cycle) -% course.work.heading(cycle)
}

// A replica whose items are all whole gives the right answer, but for any lasting error in its
// heading.
pub proof fn quiet_cycle(course: Course, cycle: Int) {
  spec work = course.work

  require cycle >= 1, has_healed(course, cycle), is_quiet(course, cycle)

  claim course.sweep_trouble(cycle) is none and has_healed(course, cycle + 1)
  claim heading_error(course, cycle) == heading_error(course, cycle - 1)
  claim course.output(cycle) == Output { ..work.output(cycle), heading: course.heading(cycle) }

  workload.watchdog_never_fires(work, cycle)
  whole_stretch(course, :sighting, cycle, 0, first_id(cycle))
  whole_stretch(course, :turn, cycle, 0, first_id(cycle))
  whole_stretch(course, :packet, cycle, 0, first_id(cycle))
  prove every at in 0..28 { at % 4 != 0 or course.scar(0, cycle, at) == Scar {} }

  // So the heads of all three lists are intact.
  prove course.head_trouble(:sighting, cycle) is none
  prove course.head_trouble(:turn, cycle) is none
  prove course.head_trouble(:packet, cycle) is none
  prove course.scar(0, cycle, 24) == Scar {}
  prove every id in 0..first_id(cycle + 1) { is_intact(course, id, cycle + 1) } by {
    if id != 0 and born(id) < cycle { whole_item_does_its_work(course, id, cycle) }
  }
}

pub proof fn same_items_are_live(course: Course, class: SizeClass, cycle: Int, below: Int) {
  require has_healed(course, cycle), below <= first_id(cycle)
  decreases below
  claim course.sum(:live(class), cycle, below) == course.work.sum(:live(class), cycle, below)

  if below > 0 {
    same_items_are_live(course, class, cycle, below - 1)
    unfold is_intact(course, below - 1, cycle)
  }
}

// A replica that will have healed by the next cycle has room for this one's items.
pub proof fn healed_replica_has_room(course: Course, cycle: Int, time: Int) {
  require cycle >= 0, has_healed(course, cycle + 1), course.has_room(first_id(cycle))
  require first_id(cycle) <= time <= first_id(cycle + 1)
  decreases time
  claim course.has_room(time)

  if time > first_id(cycle) {
    id = time - 1
    healed_replica_has_room(course, cycle, id)
    if course.work.has(id) {
      class = course.work.class(id)
      workload.item_is_well_made(course.work, id)
      placement.slots_are_counted(course, class, id)
      same_items_are_live(course, class, cycle + 1, id)
      workload.pool_is_within_peak(course.work, class, cycle + 1, time)
    }
  }
}

pub proof fn new_replica_has_healed(course: Course) {
  claim has_healed(course, 1) and course.has_room(first_id(1))
  claim course.stopped_by(0) is none and heading_error(course, 0) == 0
}

// With radiation off, a replica never stops, and always gives the right answer, whatever its layout
// and its slack.
pub proof fn unstruck_replica_is_right(course: Course, cycle: Int) {
  require course.storm.bursts_left == 0, cycle >= 0
  decreases cycle
  claim course.stopped_by(cycle) is none
  claim cycle == 0
    or (course.trouble(cycle) is none and course.output(cycle) == course.work.output(cycle))
  claim has_healed(course, cycle + 1)
    and course.has_room(first_id(cycle + 1))
    and heading_error(course, cycle) == 0

  if cycle == 0 {
    // The induction starts from a heap that has just its control block.
    new_replica_has_healed(course)
  } else {
    unstruck_replica_is_right(course, cycle - 1)
    quiet_cycle(course, cycle)
    healed_replica_has_room(course, cycle, first_id(cycle + 1))
  }
}

pub proof fn no_bursts_are_left(course: Course, cycle: Int) {
  require course.storm_before(cycle).bursts_left == 0
  claim course.bursts(cycle).is_empty()
}
