// What the wounds know of their course's heap.
part of wounds

// Whether an error is an output less the right one.
pub spec fn is_error(error: Output, actual: Output, right: Output) -> Bool {
  is_fix_error(error.fix, actual.fix, right.fix)
    and error.heading == actual.heading -% right.heading
    and error.checksum == actual.checksum -% right.checksum
}

pub spec fn is_fix_error(error: u32?, actual: u32?, right: u32?) -> Bool {
  if actual == right { return error == 0 }
  right is some(right_fix)
    and if actual is some(fix) { error == fix -% right_fix } else { error is none }
}

// What a cycle's bursts have done to a word: either these hits, or all of them.
spec fn scar_so_far(course: Course, id: Int, cycle: Int, at: Int, hits: [Hit]?) -> Scar {
  if hits is some(some_hits) {
    scar_of_hits(some_hits, cycle, course.slot(id), course.offset(id) + at)
  } else {
    course.scar(id, cycle, at)
  }
}

spec fn Wound.id(self) -> Int { id_of(@order.item) }

spec fn Wound.link_scar(self, word: Int) -> Scar {
  Scar { wiped: @wiped.get(word) else 0, flips: @damaged.get(word) else 0 }
}

spec fn Wound.is_item(self, work: Workload, cycle: Int) -> Bool {
  work.has_order(@order) and 1 <= @order.item.born < cycle
}

// Whether it has just what its block holds.
spec fn Wound.matches(self, course: Course, cycle: Int, hits: [Hit]?) -> Bool {
  opaque

  id = @id()
  links_end = if id == 0 { heading_at } else { 8 }
  @size == course.work.size(id)
    and @is_freed == not course.is_live(id, cycle)
    and (if id == 0 {
      @intact[heading_word] == course.heading(cycle - 1)
    } else {
      every at in 12..@size { at % 4 != 0 or @intact[at / 4] == course.work.word(id, at) }
    })
    and (@is_freed or every at in 0..@size {
      scar = scar_so_far(course, id, cycle, at, hits)
      at % 4 != 0
        or if at < links_end {
          @link_scar(at / 4) == scar
        } else {
          @damaged[at / 4] == scar.on(
            if id == 0 { course.heading(cycle - 1) } else { course.stored(id, cycle, at) }
          )
        }
    })
}

spec fn is_unharmed(course: Course, id: Int, cycle: Int, hits: [Hit]?) -> Bool {
  calm.is_intact(course, id, cycle)
    and (not course.is_live(id, cycle) or every at in 0..course.work.size(id) {
      at % 4 != 0 or scar_so_far(course, id, cycle, at, hits) == Scar {}
    })
}

spec fn Wounds.has(self, id: Int) -> Bool {
  any wound in @blocks { wound.id() == id }
}

spec fn are_in_order(blocks: [Wound]) -> Bool {
  every i in 0..blocks.size {
    every j in 0..i { blocks[j].id() > blocks[i].id() }
  }
}

// Whether they have every block that's not as the workload would have it, after some of a cycle's
// hits, or all of them.
pub spec fn Wounds.match_up(self, course: Course, cycle: Int, hits: [Hit]?) -> Bool {
  @heading_error == calm.heading_error(course, cycle - 1)
    and are_sighted(@sighted, course.work)
    and (if @control is some(wound) {
      wound.order == manifest.control_order and wound.matches(course, cycle, hits)
    } else {
      is_unharmed(course, 0, cycle, hits)
    })
    and (every wound in @blocks {
      wound.is_item(course.work, cycle) and wound.matches(course, cycle, hits)
    })
    and are_in_order(@blocks)
    and every id in 1..first_id(cycle) { @has(id) or is_unharmed(course, id, cycle, hits) }
}

// Whether they match up before a cycle's bursts.
pub spec fn Wounds.are_ready(self, course: Course, cycle: Int) -> Bool {
  @control is none and @match_up(course, cycle, [])
}

// Healed wounds only have to keep their lasting error.
pub proof fn healed_wounds_stay_ready(wounds: Wounds, course: Course, cycle: Int) {
  require cycle >= 1, wounds.have_healed(), wounds.match_up(course, cycle, none)
  claim calm.has_healed(course, cycle)
    and calm.has_healed(course, cycle + 1)
    and wounds.are_ready(course, cycle + 1)
  claim course.sweep_trouble(cycle) is none
    and is_error(wounds.lasting_error(), course.output(cycle), course.work.output(cycle))

  prove every id in 0..first_id(cycle) {
    calm.is_intact(course, id, cycle) and calm.is_spared(course, id, cycle)
  } by {
    prove is_unharmed(course, id, cycle, none)
  }

  calm.quiet_cycle(course, cycle)
}

// Whether two sets of hits leave an item with the same scars.
pub spec fn scar_alike(course: Course, id: Int, cycle: Int, hits: [Hit]?, others: [Hit]?) -> Bool {
  not course.is_live(id, cycle) or every at in 0..course.work.size(id) {
    at % 4 != 0
      or scar_so_far(course, id, cycle, at, hits) == scar_so_far(course, id, cycle, at, others)
  }
}

proof fn wound_still_matches(
  wound: Wound,
  course: Course,
  cycle: Int,
  hits: [Hit]?,
  others: [Hit]?,
) {
  require wound.matches(course, cycle, hits), scar_alike(course, wound.id(), cycle, hits, others)
  claim wound.matches(course, cycle, others)
}

pub proof fn wounds_still_match(
  wounds: Wounds,
  course: Course,
  cycle: Int,
  hits: [Hit]?,
  others: [Hit]?,
) {
  require cycle >= 1, wounds.match_up(course, cycle, hits)
  require every id in 0..first_id(cycle) { scar_alike(course, id, cycle, hits, others) }
  claim wounds.match_up(course, cycle, others)

  prove scar_alike(course, 0, cycle, hits, others)

  if wounds.control is some(wound) { wound_still_matches(wound, course, cycle, hits, others) }
  prove every wound in wounds.blocks { wound.matches(course, cycle, others) }
}

// An item that's unharmed so far is as the workload made it.
proof fn new_wound_matches(wound: Wound, course: Course, cycle: Int, hits: [Hit]?) {
  spec id = wound.id()

  require is_unharmed(course, id, cycle, hits),
    course.is_live(id, cycle),
    wound.size == course.work.size(id)
  require wound
    == Wound { order: wound.order, size: wound.size, intact: wound.intact, damaged: wound.intact }
  require every at in 0..wound.size {
    at % 4 != 0
      or wound.intact[at / 4]
        == if id == 0 {
          if at == heading_at { course.heading(cycle - 1) } else { 0 }
        } else {
          if at < 8 { 0 } else { course.work.stored(id, cycle, at) }
        }
  }

  claim wound.matches(course, cycle, hits)

  prove id != 0 or wound.intact[heading_at / 4] == course.heading(cycle - 1)

  prove every at in 0..wound.size {
    word = if id == 0 { course.heading(cycle - 1) } else { course.stored(id, cycle, at) }
    scar = scar_so_far(course, id, cycle, at, hits)
    at % 4 != 0
      or (scar == Scar {}
        and scar.on(word) == word
        and (id == 0 or at < 8 or word == course.work.stored(id, cycle, at)))
  }
}

proof fn unscarred_link_holds(target: u32) { claim link_trouble(target, Scar {}, Scar {}) is none }

// Whether a burst has been applied to its first few words.
spec fn Wound.is_struck(self, was: Wound, offset: Int, burst: Burst, words: Int) -> Bool {
  self == Wound { ..was, damaged: @damaged, wiped: @wiped } and every word in 0..image_words {
    scar = if word < words { scars.scar(burst, offset + 4 * word) } else { Scar {} }
    @damaged[word] == scar.on(was.damaged[word])
      and (word >= link_words or @wiped[word] == (was.wiped[word] | scar.wiped))
  }
}

proof fn struck_wound_matches(
  was: Wound,
  now: Wound,
  course: Course,
  cycle: Int,
  hits: [Hit],
  burst: Burst,
) {
  spec id = was.id()
  spec more = hits + [Hit { cycle, slot: course.slot(id), burst }]

  require was.matches(course, cycle, hits),
    now.is_struck(was, course.offset(id), burst, was.size / 4)

  claim now.matches(course, cycle, more)

  prove every at in 0..was.size {
    (earlier, latest) =
      (scar_so_far(course, id, cycle, at, hits), scars.scar(burst, course.offset(id) + at))
    word = if id == 0 { course.heading(cycle - 1) } else { course.stored(id, cycle, at) }
    at % 4 != 0
      or (scar_so_far(course, id, cycle, at, more) == earlier.then(latest)
        and earlier.then(latest).on(word) == latest.on(earlier.on(word))
        and now.damaged[at / 4] == latest.on(was.damaged[at / 4])
        and (at >= heading_at or now.link_scar(at / 4) == was.link_scar(at / 4).then(latest)))
  }
}

proof fn one_wound_is_struck(
  was: Wounds,
  now: Wounds,
  index: Int,
  course: Course,
  cycle: Int,
  hits: [Hit],
  id: Int,
  burst: Burst,
) {
  spec more = hits + [Hit { cycle, slot: course.slot(id), burst }]

  require cycle >= 1,
    id >= 0,
    was.match_up(course, cycle, hits),
    course.is_live(id, cycle),
    course.has_room(first_id(cycle) - 1)
  require now == Wounds { ..was, control: now.control, blocks: now.blocks },
    now.blocks.size == was.blocks.size
  require every at in 0..was.blocks.size {
    (id != 0 and at == index) or now.blocks[at] == was.blocks[at]
  }

  require if id == 0 {
    was.control is some(before)
      and now.control is some(after)
      and after.is_struck(before, course.offset(id), burst, before.size / 4)
  } else {
    now.control == was.control
      and 0 <= index < was.blocks.size
      and was.blocks[index].id() == id
      and now.blocks[index].is_struck(
        was.blocks[index],
        course.offset(id),
        burst,
        was.blocks[index].size / 4,
      )
  }

  claim now.match_up(course, cycle, more)

  prove not course.work.has(first_id(cycle) - 1) and more[..more.size - 1] == hits
  placement.placed_slots_differ(course, id, first_id(cycle) - 1)
  prove every other in 0..first_id(cycle) {
    other == id or scar_alike(course, other, cycle, hits, more)
  }

  if was.control is some(before) and now.control is some(after) {
    if id == 0 {
      struck_wound_matches(before, after, course, cycle, hits, burst)
    } else {
      wound_still_matches(before, course, cycle, hits, more)
    }
  } else {
    prove scar_alike(course, 0, cycle, hits, more)
  }

  prove every at, wound in now.blocks {
    wound.order == was.blocks[at].order and wound.matches(course, cycle, more)
  } by {
    if id != 0 and at == index {
      struck_wound_matches(was.blocks[at], wound, course, cycle, hits, burst)
    }
  }

  prove every at, wound in was.blocks { now.blocks[at].id() == wound.id() }
  prove every other in 1..first_id(cycle) {
    now.has(other) or is_unharmed(course, other, cycle, more)
  } by {
    prove is_unharmed(course, other, cycle, hits) and scar_alike(course, other, cycle, hits, more)
  }
}

pub proof fn wounds_give_due(wounds: Wounds, course: Course, cycle: u32, order: Order) {
  spec id = id_of(order.item)

  require wounds.match_up(course, cycle, none),
    course.work.has_order(order),
    course.is_live(id, cycle)

  claim wounds.due_of(order, cycle) == course.due(id, cycle)

  if wounds.blocks.first_where(wound => wound.order.item == order.item) is some(wound) {
    wound_has_its_words(wound, course, cycle)
  } else if id != 0 {
    calm.whole_item_does_its_work(course, id, cycle)
  }
}

proof fn heads_match(wounds: Wounds, course: Course, cycle: Int) {
  require cycle >= 1, wounds.match_up(course, cycle, none)
  claim every at in 0..heading_at {
    at % 4 != 0
      or course.scar(0, cycle, at)
        == if wounds.control is some(wound) { wound.link_scar(at / 4) } else { Scar {} }
  }

  claim if wounds.control is some(wound) {
    wound.intact[heading_word] == course.heading(cycle - 1)
      and wound.damaged[heading_word]
        == course.scar(0, cycle, heading_at).on(course.heading(cycle - 1))
  } else {
    course.scar(0, cycle, heading_at) == Scar {}
  }

  if wounds.control is some(wound) { unfold wound.matches(course, cycle, none) }
}

proof fn wound_has_its_words(wound: Wound, course: Course, cycle: Int) {
  spec id = wound.id()
  spec work = course.work

  require wound.is_item(work, cycle), wound.matches(course, cycle, none)

  claim wound.size == work.size(id)
    and wound.is_freed == not course.is_live(id, cycle)
    and wound.intact[3] == work.word(id, 12)
  claim course.is_due(id, cycle) == (wound.is_due() and not wound.is_freed)
  claim kind_of(id) is not :packet
    or every index, sample in work.samples(id) { wound.intact[first_sample + index] == sample }
  claim wound.is_freed
    or (wound.link_scar(0) == course.scar(id, cycle, 0)
      and wound.link_scar(1) == course.scar(id, cycle, 4)
      and wound.damaged[2] == course.struck(id, cycle, 8)
      and wound.damaged[3] == course.struck(id, cycle, 12)
      and (kind_of(id) is not :turn or wound.damaged[4] == course.struck(id, cycle, 16))
      and every at in 8..wound.size {
        at % 4 != 0 or wound.damaged[at / 4] == course.struck(id, cycle, at)
      })

  unfold wound.matches(course, cycle, none)
  workload.item_is_well_made(work, id)
  placement.due_follows_life(course, id, cycle)
  if kind_of(id) is :packet {
    prove every index, sample in work.samples(id) {
      wound.intact[first_sample + index] == sample
    } by {
      prove work.word(id, 16 + 4 * index) == sample
    }
  }
}

// Whether they have all the packets that are due, or else leave the checksum as it should be.
spec fn Wounds.can_send(self, work: Workload, cycle: Int, sends_all: Bool) -> Bool {
  if sends_all {
    every id in 0..first_id(cycle) {
      kind_of(id) is not :packet or not work.is_due(id, cycle) or @has(id)
    }
  } else {
    every wound in @blocks { not wound.affects_checksum(cycle) }
  }
}

// The steps that an undamaged replica has taken, once it has swept a list down to an id.
spec fn right_steps(work: Workload, list: Kind, cycle: Int, from: Int) -> Int {
  work.total(:steps(list), cycle)
    - work.sum(:steps(list), cycle, from)
    + (if list is :turn | :packet { work.total(:steps(:sighting), cycle) } else { 0 })
    + if list is :packet { work.total(:steps(:turn), cycle) } else { 0 }
}

spec fn has_spare_steps(course: Course, list: Kind, cycle: Int, from: Int, spare: Int) -> Bool {
  0 <= spare
    and course.steps(list, cycle, from) + spare
      <= right_steps(course.work, list, cycle, from) + course.work.spare_steps(cycle)
}

proof fn steps_are_counted(course: Course, list: Kind, cycle: Int, id: Int) {
  require cycle >= 1, list is not :control, 0 <= id <= first_id(cycle)
  claim right_steps(course.work, list, cycle, id) + course.work.spare_steps(cycle) <= watchdog_steps
  claim id == first_id(cycle) or course.steps(list, cycle, id + 1) >= 0

  workload.watchdog_never_fires(course.work, cycle)
}

// Whether a sweep has come down to an id without trouble, and this is its difference so far.
spec fn Share.is_of(
  self,
  course: Course,
  list: Kind,
  cycle: Int,
  from: Int,
  sends_all: Bool,
  spare: Int,
) -> Bool {
  work = course.work
  has_spare_steps(course, list, cycle, from, spare)
    and course.trouble_below(list, cycle, first_id(cycle))
      == course.trouble_below(list, cycle, from)
    and @value == u32.wrap(
      course.swept(:value(list), cycle, from)
        - work.total(:value(list), cycle)
        + work.sum(:value(list), cycle, from)
    )
    and (list is not :sighting
      or @count == u32.wrap(
        course.swept(:steps(list), cycle, from)
          - work.total(:steps(list), cycle)
          + work.sum(:steps(list), cycle, from)
      ))
    and (list is not :packet
      or if sends_all {
        @checksum == course.checksum(cycle, from) and @right_checksum == work.checksum(cycle, from)
      } else {
        @checksum == @right_checksum and course.checksum(cycle, from) == work.checksum(cycle, from)
      })
}

// The items between two wounds make no difference.
proof fn gap_is_swept(
  wounds: Wounds,
  share: Share,
  course: Course,
  list: Kind,
  cycle: Int,
  from: Int,
  below: Int,
  sends_all: Bool,
  spare: Int,
) {
  require cycle >= 1, list is not :control, 0 <= from <= below <= first_id(cycle)
  require wounds.match_up(course, cycle, none), wounds.can_send(course.work, cycle, sends_all)
  require every wound in wounds.blocks {
    not from <= wound.id() < below or wound.order.item.kind != list
  }

  require share.is_of(course, list, cycle, below, sends_all, spare)
  claim share.is_of(course, list, cycle, from, sends_all, spare)

  prove every id in from..below {
    kind_of(id) != list or (not wounds.has(id) and calm.is_whole(course, id, cycle))
  }

  calm.whole_stretch(course, list, cycle, from, below)
  steps_are_counted(course, list, cycle, from)
  if list is :packet and sends_all {
    prove every id in from..below {
      kind_of(id) is not :packet or not (course.is_due(id, cycle) or course.work.is_due(id, cycle))
    } by {
      calm.whole_item_does_its_work(course, id, cycle)
    }

    calm.silent_stretch(course, cycle, from, below)
  }
}

proof fn item_is_swept(
  was: Share,
  now: Share,
  course: Course,
  cycle: Int,
  id: Int,
  sends_all: Bool,
  old_spare: Int,
  spare: Int,
) {
  spec work = course.work
  spec list = kind_of(id)

  require 0 < id < first_id(cycle), was.is_of(course, list, cycle, id + 1, sends_all, old_spare)
  require not course.is_live(id, cycle) or course.item_trouble(id, cycle) is none
  require spare == old_spare - course.amount(:steps(list), cycle, id), spare >= 0
  require now.value == u32.wrap(
    was.value + course.amount(:value(list), cycle, id) - work.amount(:value(list), cycle, id)
  )
  require now.count
    == u32.wrap(was.count + Int(course.is_live(id, cycle)) - Int(work.is_live(id, cycle)))
  require list is not :packet
    or (now.checksum
        == (if course.is_due(id, cycle) {
          course.add_samples(was.checksum, id, cycle, course.struck(id, cycle, 12))
        } else {
          was.checksum
        })
      and now.right_checksum
        == (if work.is_due(id, cycle) {
          workload.add_samples(was.right_checksum, work.samples(id))
        } else {
          was.right_checksum
        })
      and (sends_all or not (course.is_due(id, cycle) or work.is_due(id, cycle))))

  claim now.is_of(course, list, cycle, id, sends_all, spare)
}

proof fn seal_is_tested(target: u32, flips: u32, seal_flips: u32, wiped: u32, seal_wiped: u32) {
  spec is_intact =
    ((target & ~wiped) ^ flips) == target and ((~target & ~seal_wiped) ^ seal_flips) == ~target
  claim wiped != 0 or seal_wiped != 0 or is_intact == (flips == 0 and seal_flips == 0) by bits
  claim flips != 0
    or seal_flips != 0
    or (is_intact == ((target & wiped) == 0 and (~target & seal_wiped) == 0)
      and (not is_intact or (wiped & seal_wiped) == 0)) by bits
}

proof fn cycle_ends(was: Wounds, now: Wounds, aged: [Wound], course: Course, cycle: Int) {
  require cycle >= 1, was.match_up(course, cycle, none), aged.size == was.blocks.size
  require every at, wound in aged {
    wound.order == was.blocks[at].order and wound.matches(course, cycle + 1, [])
  }

  require now.control is none,
    now.sighted == was.sighted,
    now.heading_error == calm.heading_error(course, cycle)
  require are_in_order(now.blocks),
    every wound in now.blocks {
      any other in aged { other == wound }
    }

  require every wound in aged {
    (wound.is_freed and cycle >= wound.order.due) or any other in now.blocks { other == wound }
  }

  claim now.are_ready(course, cycle + 1)

  prove every id in 1..first_id(cycle + 1) {
    now.has(id) or calm.is_intact(course, id, cycle + 1)
  } by {
    if born(id) >= cycle {
      calm.new_item_is_intact(course, id, cycle + 1)
    } else if not was.has(id) {
      calm.whole_item_does_its_work(course, id, cycle)
    }
  }
}

spec fn sum_of_bearings(instruments: random.Rng, count: Int) -> Int {
  if count <= 0 {
    0
  } else {
    sum_of_bearings(instruments, count - 1) + outline.bearing(instruments, count - 1)
  }
}

spec fn Sighted.is_of(self, instruments: random.Rng) -> Bool {
  @count == outline.sightings(instruments)
    and @sum == u32.wrap(sum_of_bearings(instruments, @count))
}

spec fn are_sighted(sighted: [Sighted; sighting_delay], work: Workload) -> Bool {
  every entry in sighted { entry.born == 0 or entry.is_of(work.instruments(entry.born)) }
}

proof fn old_sightings_are_gone(work: Workload, cycle: Int, below: Int) {
  require below <= first_id(max(cycle - sighting_delay, 1))
  decreases below
  claim work.sum(:value(:sighting), cycle, below) == 0
    and work.sum(:steps(:sighting), cycle, below) == 0

  if below > 0 { old_sightings_are_gone(work, cycle, below - 1) }
}

proof fn sightings_add_up(work: Workload, cycle: Int, recorded: Int, row: Int) {
  spec first = first_id(recorded)
  spec count = min(row, outline.sightings(work.instruments(recorded)))

  require max(cycle - sighting_delay, 1) <= recorded < cycle, 0 <= row <= 32
  decreases row

  claim work.sum(:value(:sighting), cycle, first + row)
    == work.sum(:value(:sighting), cycle, first)
      + sum_of_bearings(work.instruments(recorded), count)
  claim work.sum(:steps(:sighting), cycle, first + row)
    == work.sum(:steps(:sighting), cycle, first) + count

  workload.readings_fit_manifest(work, recorded)
  if row > 0 {
    sightings_add_up(work, cycle, recorded, row - 1)
    if work.has(first + row - 1) { workload.item_is_well_made(work, first + row - 1) }
  }
}
