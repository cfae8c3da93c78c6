// What a computer's heap holds at each stage of a cycle, if it's following its course.
part of flight

// How far a cycle has got.
pub spec data Stage {
  cycle: Int = 1,

  // The bursts that have come before it so far.
  bursts: List<Burst> = [],

  // The earlier lists have been swept, and so have this one's items from this id up.
  list: Kind = :control,
  swept: Int = 0,
  has_steered: Bool = false,

  // The allocator's time, and how many bytes of its latest item have been written.
  time: Int = 31,
  filled: Int = 128,
}

pub spec fn start_of(cycle: Int) -> Stage { Stage { cycle, time: first_id(cycle) - 1 } }

pub spec fn Computer.is_at(self, course: Course, stage: Stage) -> Bool {
  @course == course and @stage == stage and @is_on_course()
}

spec fn Computer.is_on_course(self) -> Bool {
  @control == @course.block(0) and holds(@heap, @course, @stage)
}

spec fn holds(memory: Heap, course: Course, stage: Stage) -> Bool {
  stage.cycle >= 1
    and first_id(stage.cycle) - 1 <= stage.time < first_id(stage.cycle + 1)
    and course.has_room(stage.time)
    and has_books(memory, course, stage)
    and has_words(memory, course, stage)
}

spec fn has_books(memory: Heap, course: Course, stage: Stage) -> Bool {
  memory.rng() == course.rng(stage.time) and every class in 0..class_count {
    lists_slots(memory.vacant(class), course, class, stage.vacant(course, class))
  }
}

spec fn lists_slots(offsets: [u32], course: Course, class: SizeClass, slots: [Int]) -> Bool {
  offsets.size == slots.size
    and every i in 0..slots.size { offsets[i] == course.address(class, slots[i]) }
}

spec fn has_words(memory: Heap, course: Course, stage: Stage) -> Bool {
  opaque

  every id in 0..stage.time {
    every at in 0..128 {
      not stage.has_word(course, id, at) or holds_word(memory, course, stage, id, at)
    }
  }
}

// If the word is a link's offset, the heap's ledger has it too, as it was before any burst.
spec fn holds_word(memory: Heap, course: Course, stage: Stage, id: Int, at: Int) -> Bool {
  memory.word(course.block(id), at) == stage.word(course, id, at)
    and (not is_offset(id, at)
      or memory.written_offset(course.block(id), at) == stage.written_word(course, id, at))
}

spec fn is_offset(id: Int, at: Int) -> Bool { has_link_at(id == 0, at) }

spec fn Stage.has_word(self, course: Course, id: Int, at: Int) -> Bool {
  @has(course, id) and 0 <= at < course.work.size(id) and at % 4 == 0
}

spec fn Stage.has(self, course: Course, id: Int) -> Bool {
  0 <= id < @time
    and if @is_done(id) { course.is_live(id, @cycle + 1) } else { course.is_live(id, @cycle) }
}

spec fn Stage.is_done(self, id: Int) -> Bool { id != 0 and id >= @edge(kind_of(id)) }

// The id that a list has been swept down to.
spec fn Stage.edge(self, list: Kind) -> Int {
  if Int(list) < Int(@list) { 0 } else if list == @list { @swept } else { first_id(@cycle) }
}

spec fn Stage.vacant(self, course: Course, class: SizeClass) -> [Int] {
  if @time >= first_id(@cycle) { return course.vacant(class, @time) }
  course.vacant(class, @time) + course.freed(class, @cycle, @edge(workload.list_of(class)))
}

// The item that a link leads to, if its holder has been swept.
spec fn Stage.next(self, course: Course, list: Kind, id: Int) -> Int {
  survivor = course.older(list, @cycle + 1, id)
  if survivor >= @edge(list) { survivor } else { course.older(list, @cycle, @edge(list)) }
}

spec fn link_half(offset: u32, at: Int) -> u32 {
  if at % 8 == 0 { offset } else { ~offset }
}

spec fn list_at(at: Int) -> Kind {
  if at < 8 { :sighting } else if at < 16 { :turn } else { :packet }
}

spec fn Stage.word(self, course: Course, id: Int, at: Int) -> u32 {
  opaque

  is_past = if id != 0 {
    @is_done(id)
  } else if at == heading_at {
    @has_steered
  } else {
    Int(list_at(at)) <= Int(@list)
  }

  written = @written_word(course, id, at)
  if is_past {
    written
  } else {
    scars.scar_of_all(@bursts, course.offset(id) + at).on(written)
  }
}

// What the flight program last stored in a word.
spec fn Stage.written_word(self, course: Course, id: Int, at: Int) -> u32 {
  if id == 0 and at == heading_at {
    return course.heading(if @has_steered { @cycle } else { @cycle - 1 })
  }

  if id == 0 {
    return link_half(course.link_to(@next(course, list_at(at), @time)), at)
  }

  if not @is_done(id) {
    if at >= 8 { return course.stored(id, @cycle, at) }
    return link_half(course.link_to(course.older(kind_of(id), @cycle, id)), at)
  }

  if at < 8 {
    return link_half(course.link_to(@next(course, kind_of(id), id)), at)
  }

  if id == @time - 1 and at >= @filled { 0 } else { course.stored(id, @cycle + 1, at) }
}

// Whether two stages have the same words, and so the same items.
spec fn Stage.has_words_of(self, other: Stage, course: Course) -> Bool {
  every id in 0..max(@time, other.time) {
    @has(course, id) == other.has(course, id) and every at in 0..128 {
      not @has_word(course, id, at) or @has_word_of(other, course, id, at)
    }
  }
}

spec fn Stage.has_word_of(self, other: Stage, course: Course, id: Int, at: Int) -> Bool {
  @word(course, id, at) == other.word(course, id, at)
    and (not is_offset(id, at)
      or @written_word(course, id, at) == other.written_word(course, id, at))
}

proof fn same_words_are_held(memory: Heap, course: Course, stage: Stage, next: Stage) {
  require has_words(memory, course, stage), next.has_words_of(stage, course)
  claim has_words(memory, course, next)
}

proof fn word_is_held(memory: Heap, course: Course, stage: Stage, id: Int, at: Int) {
  require has_words(memory, course, stage), stage.has_word(course, id, at)
  claim holds_word(memory, course, stage, id, at)
}

proof fn new_heap_is_on_course(empty: Heap, memory: Heap, control: Block, course: Course) {
  require empty.rng() == course.layout
  require every class in 0..class_count {
    lists_slots(empty.vacant(class), course, class, course.vacant(class, 0))
  }

  require memory.has_allocated(empty, control), control.size == control_bytes
  require memory.word(control, heading_at) == 0
  require memory.has_link(control, 0, none),
    memory.has_link(control, 8, none),
    memory.has_link(control, 16, none)
  claim control == course.block(0) and holds(memory, course, start_of(1))

  stage = start_of(1)
  allocation_follows_course(empty, memory, control, course, 0)
  placement.empty_rows_do_nothing(course, 1, 31)

  prove every at in 0..28 {
    at % 4 != 0 or memory.word(control, at) == stage.word(course, 0, at)
  } by {
    unfold stage.word(course, 0, at)
  }
}

proof fn allocation_follows_course(
  before: Heap,
  after: Heap,
  block: Block,
  course: Course,
  id: Int,
) {
  require course.work.has(id), course.has_room(id + 1), before.rng() == course.rng(id)
  require every class in 0..class_count {
    lists_slots(before.vacant(class), course, class, course.vacant(class, id))
  }

  require after.has_allocated(before, block), block.size == course.work.size(id)
  claim block == course.block(id) and after.rng() == course.rng(id + 1)
  claim every class in 0..class_count {
    lists_slots(after.vacant(class), course, class, course.vacant(class, id + 1))
  }

  workload.item_is_well_made(course.work, id)
}

proof fn burst_scars_the_words(
  before: Heap,
  after: Heap,
  course: Course,
  stage: Stage,
  burst: Burst,
) {
  require holds(before, course, stage),
    stage == Stage { ..start_of(stage.cycle), bursts: stage.bursts }
  require after.has_books_of(before), after.has_ledger_of(before), burst.has_struck(before, after)

  spec next = Stage { ..stage, bursts: stage.bursts + [burst] }
  claim holds(after, course, next)

  prove every id in 0..stage.time {
    every at in 0..128 {
      not next.has_word(course, id, at) or holds_word(after, course, next, id, at)
    }
  } by {
    word_is_held(before, course, stage, id, at)
    scars.scars_combine(
      scars.scar_of_all(stage.bursts, course.offset(id) + at),
      scars.scar(burst, course.offset(id) + at),
      stage.written_word(course, id, at),
    )
  }
}

spec fn Chain.list(self) -> Kind {
  match self {
    :sightings => :sighting
    :turns => :turn
    :packets => :packet
  }
}

// Whether all of its bursts have come, and it hasn't begun to record.
spec fn Stage.is_sweeping(self, course: Course) -> Bool {
  @cycle >= 1
    and @bursts == course.bursts(@cycle)
    and @time == first_id(@cycle) - 1
    and @filled == 128
    and 0 <= @swept <= first_id(@cycle)
}

// Whether it's time to sweep a list.
spec fn Computer.is_ready(self, chain: Chain, watchdog: Watchdog) -> Bool {
  (list, cycle) = (chain.list(), @stage.cycle)
  @is_on_course()
    and @stage.is_sweeping(@course)
    and Int(@stage.list) + 1 == Int(list)
    and @stage.swept == 0
    and watchdog.steps_left == watchdog_steps - @course.steps(list, cycle, first_id(cycle))
}

spec fn Computer.has_swept(self, was: Computer, chain: Chain, watchdog: Watchdog) -> Bool {
  @is_at(was.course, Stage { ..was.stage, list: chain.list(), has_steered: @stage.has_steered })
    and watchdog.steps_left == watchdog_steps - @course.steps(chain.list(), @stage.cycle, 0)
}

// The block that a link leads to.
spec fn target(course: Course, id: Int) -> Block? {
  if id == 0 { none } else { course.block(id) }
}

// Whether a sweep's cursor is at the next live item, and has the last survivor's link.
spec fn Cursor.is_in(self, course: Course, stage: Stage) -> Bool {
  (list, holder) = (stage.list, @holder_id.value)
  stage.is_sweeping(course)
    and list is not :control
    and @next == target(course, course.older(list, stage.cycle, stage.swept))
    and @holder == course.block(holder)
    and @link_at == (if holder == 0 { head_at(list) } else { next_at })
    and (holder == 0
      or (kind_of(holder) == list
        and stage.swept <= holder < stage.time
        and course.is_live(holder, stage.cycle + 1)))
    and every id in stage.swept..(if holder == 0 { stage.time } else { holder }) {
      kind_of(id) != list or not course.is_live(id, stage.cycle + 1)
    }
}

spec data Id { value: Int }

// What loading a link that may have been scarred does.
proof fn link_is_judged(memory: Heap, course: Course, stage: Stage, id: Int, at: Int, next: Int) {
  require holds(memory, course, stage), stage.is_sweeping(course), stage.has(course, id)
  require next == 0 or stage.has(course, next)
  require if id == 0 {
    at is 0 | 8 | 16
      and Int(list_at(at)) > Int(stage.list)
      and next == course.older(list_at(at), stage.cycle, first_id(stage.cycle))
  } else {
    at == 0 and not stage.is_done(id) and next == course.older(kind_of(id), stage.cycle, id)
  }

  spec block = course.block(id)
  spec trouble = link_trouble(
    course.link_to(next),
    course.scar(id, stage.cycle, at),
    course.scar(id, stage.cycle, at + 4),
  )
  claim next == 0 or memory.word(course.block(next), 0) is not none
  claim if trouble is none { memory.has_link(block, at, target(course, next)) }
  claim if trouble is some(fault) { fault is :bad_link and memory.has_broken_link(block, at) }

  word_is_held(memory, course, stage, id, at)
  word_is_held(memory, course, stage, id, at + 4)
  if next != 0 { word_is_held(memory, course, stage, next, 0) }
  prove stage.written_word(course, id, at) == course.link_to(next)
  prove stage.written_word(course, id, at + 4) == ~course.link_to(next)
}

proof fn sweep_starts(memory: Heap, course: Course, stage: Stage, list: Kind) {
  require holds(memory, course, stage), stage.is_sweeping(course), stage.swept == 0
  require Int(stage.list) + 1 == Int(list), course.head_trouble(list, stage.cycle) is none

  spec next = Stage { ..stage, list, swept: first_id(stage.cycle) }
  claim holds(memory, course, next)

  prove every kind: Kind { kind is :control or next.edge(kind) == stage.edge(kind) }

  same_words_are_held(memory, course, stage, next)
}

// Passing over ids that aren't live changes nothing.
proof fn sweep_skips(memory: Heap, course: Course, stage: Stage, swept: Int) {
  require holds(memory, course, stage), stage.is_sweeping(course), stage.list is not :control
  require course.older(stage.list, stage.cycle, stage.swept) < max(swept, 1),
    0 <= swept <= stage.swept

  spec next = Stage { ..stage, swept }
  claim holds(memory, course, next)

  placement.items_live_until_due(course, stage.cycle)

  same_words_are_held(memory, course, stage, next)
  prove every class in 0..class_count {
    next.vacant(course, class) == stage.vacant(course, class)
  } by {
    if workload.list_of(class) == stage.list {
      placement.none_are_freed(course, class, stage.cycle, swept, stage.swept)
    }
  }
}

// Whether a block has an item's words, as this cycle's bursts left them.
spec fn holds_item(memory: Heap, block: Block, course: Course, id: Int, cycle: Int) -> Bool {
  block.size == course.work.size(id) and every at in delay_at..block.size {
    at % 4 != 0 or memory.word(block, at) == course.struck(id, cycle, at)
  }
}

proof fn next_item_is_held(memory: Heap, course: Course, stage: Stage, id: Int) {
  require holds(memory, course, stage),
    stage.is_sweeping(course),
    stage.has(course, id),
    id > 0,
    not stage.is_done(id)
  claim holds_item(memory, course.block(id), course, id, stage.cycle)

  prove every at in delay_at..course.work.size(id) {
    at % 4 != 0 or memory.word(course.block(id), at) == course.struck(id, stage.cycle, at)
  } by {
    word_is_held(memory, course, stage, id, at)
  }
}

// Whether a sweep has reached an item, and will have no trouble with its link.
spec fn Stage.has_reached(self, course: Course, id: Int) -> Bool {
  @is_sweeping(course)
    and id > 0
    and @swept == id + 1
    and kind_of(id) == @list
    and course.is_live(id, @cycle)
    and own_link_trouble(course, id, @cycle) is none
}

spec fn own_link_trouble(course: Course, id: Int, cycle: Int) -> Fault? {
  link_trouble(
    course.link_to(course.older(kind_of(id), cycle, id)),
    course.scar(id, cycle, 0),
    course.scar(id, cycle, 4),
  )
}

proof fn postponing_changes_one_word(course: Course, stage: Stage, item: Int, id: Int, at: Int) {
  require stage.has_reached(course, item), not course.is_due(item, stage.cycle)

  spec next = Stage { ..stage, swept: item }

  require next.has_word(course, id, at)

  claim stage.has_word(course, id, at)
  claim if is_offset(id, at) {
    next.written_word(course, id, at) == stage.written_word(course, id, at)
  }

  claim next.word(course, id, at)
    == if id == item and at == delay_at {
      course.struck(item, stage.cycle, at) -% 1
    } else {
      stage.word(course, id, at)
    }

  placement.items_live_until_due(course, stage.cycle)
  prove course.older(stage.list, stage.cycle, item + 1) == item
    and course.is_live(item, stage.cycle + 1)
  if id == item {
    prove next.next(course, stage.list, id) == course.older(stage.list, stage.cycle, id)
    prove at == 0 or at == 4 or at >= 8
  }
}

proof fn postponing_follows_course(
  before: Heap,
  after: Heap,
  course: Course,
  stage: Stage,
  item: Int,
) {
  require holds(before, course, stage),
    stage.has_reached(course, item),
    not course.is_due(item, stage.cycle)
  require after.has_books_of(before)
  require after.has_stored(
    before,
    course.block(item),
    delay_at,
    course.struck(item, stage.cycle, delay_at) -% 1,
  )

  spec next = Stage { ..stage, swept: item }
  claim holds(after, course, next)

  placement.items_live_until_due(course, stage.cycle)
  placement.placed_slots_differ(course, item, stage.time)
  prove every id in 0..stage.time {
    every at in 0..128 {
      not next.has_word(course, id, at) or holds_word(after, course, next, id, at)
    }
  } by {
    postponing_changes_one_word(course, stage, item, id, at)
    word_is_held(before, course, stage, id, at)
    prove placement.is_placed(course, id, stage.time)
  }

  unfold has_words(after, course, next)
}

proof fn unlinking_changes_one_link(
  course: Course,
  stage: Stage,
  cursor: Cursor,
  item: Int,
  id: Int,
  at: Int,
) {
  require stage.has_reached(course, item),
    course.is_due(item, stage.cycle),
    cursor.is_in(course, stage)

  spec next = Stage { ..stage, swept: item }

  require next.has_word(course, id, at)

  claim stage.has_word(course, id, at) and id != item
  claim if id == cursor.holder_id.value and cursor.link_at <= at < cursor.link_at + 8 {
    half = link_half(course.link_to(course.older(stage.list, stage.cycle, item)), at)
    next.word(course, id, at) == half and next.written_word(course, id, at) == half
  } else {
    next.has_word_of(stage, course, id, at)
  }

  placement.items_live_until_due(course, stage.cycle)
}

proof fn unlinking_follows_course(
  before: Heap,
  linked: Heap,
  after: Heap,
  course: Course,
  stage: Stage,
  cursor: Cursor,
  item: Int,
) {
  require holds(before, course, stage),
    stage.has_reached(course, item),
    course.is_due(item, stage.cycle)
  require cursor.is_in(course, stage), linked.has_books_of(before)
  require linked.has_linked(
    before,
    cursor.holder,
    cursor.link_at,
    target(course, course.older(stage.list, stage.cycle, item)),
  )
  require after.has_freed(linked, course.block(item))

  spec next = Stage { ..stage, swept: item }
  claim holds(after, course, next)

  placement.items_live_until_due(course, stage.cycle)
  placement.placed_slots_differ(course, item, stage.time)
  placement.placed_slots_differ(course, cursor.holder_id.value, stage.time)
  prove every id in 0..stage.time {
    every at in 0..128 {
      not next.has_word(course, id, at) or holds_word(after, course, next, id, at)
    }
  } by {
    unlinking_changes_one_link(course, stage, cursor, item, id, at)
    word_is_held(before, course, stage, id, at)
    prove placement.is_placed(course, id, stage.time)
    prove course.block(id) != course.block(item)
      and (course.block(id) == cursor.holder) == (id == cursor.holder_id.value)
  }

  unfold has_words(after, course, next)
  workload.item_is_well_made(course.work, item)
  prove every class in 0..class_count {
    next.vacant(course, class)
      == stage.vacant(course, class)
        + if class == course.work.class(item) { [course.slot(item)] } else { [] }
  } by {
    unfold course.freed(class, stage.cycle, item)
  }
}

// What a sweep needs to know to pass an item.
proof fn item_can_be_passed(memory: Heap, course: Course, stage: Stage, cursor: Cursor, item: Int) {
  require holds(memory, course, stage),
    cursor.is_in(course, stage),
    stage.swept == item + 1,
    item > 0
  require kind_of(item) == stage.list, course.is_live(item, stage.cycle)

  spec block = course.block(item)
  spec next = course.older(stage.list, stage.cycle, item)
  spec trouble = own_link_trouble(course, item, stage.cycle)
  claim next == 0 or memory.word(course.block(next), 0) is not none
  claim if trouble is none { memory.has_link(block, 0, target(course, next)) }
  claim if trouble is some(fault) { fault is :bad_link and memory.has_broken_link(block, 0) }

  claim memory.word(block, 0) is not none and memory.word(block, delay_at) is not none
  claim memory.word(cursor.holder, cursor.link_at) is not none and cursor.holder != block
  claim course.is_live(item, stage.cycle + 1) == not course.is_due(item, stage.cycle)

  placement.items_live_until_due(course, stage.cycle)
  link_is_judged(memory, course, stage, item, 0, next)
  word_is_held(memory, course, stage, cursor.holder_id.value, cursor.link_at)
  placement.placed_slots_differ(course, item, stage.time)
}

// What a sweep has added up, once it's down to an id.
spec fn swept_total(course: Course, list: Kind, cycle: Int, start: u32, from: Int) -> u32 {
  if list is :packet {
    course.checksum(cycle, from)
  } else {
    u32.wrap(start + course.swept(:value(list), cycle, from))
  }
}

// The trouble that an item causes before its link is read, with this many steps left after its own.
spec fn visit_trouble(course: Course, id: Int, cycle: Int, steps_left: Int) -> Fault? {
  if not course.is_due(id, cycle) { return none }
  (first, second) = (course.struck(id, cycle, 12), course.struck(id, cycle, 16))
  if kind_of(id) is :turn and workload.ticks(first, second) > steps_left { return :watchdog }
  if kind_of(id) is :packet and samples_at + 4 * first > course.work.size(id) {
    :overrun
  } else {
    none
  }
}

proof fn trouble_comes_in_order(course: Course, list: Kind, cycle: Int, swept: Int) {
  spec id = course.older(list, cycle, swept)

  require list is not :control, cycle >= 1, 0 <= swept <= first_id(cycle), id > 0

  spec left = watchdog_steps - course.steps(list, cycle, swept)

  require left >= 0

  claim course.trouble_below(list, cycle, swept)
    == if left == 0 {
      some(Fault.watchdog)
    } else if visit_trouble(course, id, cycle, left - 1) is some(fault) {
      some(fault)
    } else {
      own_link_trouble(course, id, cycle) else course.trouble_below(list, cycle, id)
    }

  claim course.steps(list, cycle, id)
    == course.steps(list, cycle, swept) + course.amount(:steps(list), cycle, id)
  claim course.sum(:value(list), cycle, swept) == course.sum(:value(list), cycle, id + 1)
  claim list is not :packet or course.checksum(cycle, swept) == course.checksum(cycle, id + 1)
  claim course.is_due(id, cycle) == (course.struck(id, cycle, delay_at) <= 1)

  calm.empty_stretch(course, list, cycle, id + 1, swept)
  placement.due_follows_life(course, id, cycle)
}

proof fn steering_follows_course(before: Heap, after: Heap, course: Course, stage: Stage) {
  require holds(before, course, stage), after.has_books_of(before)
  require after.has_stored(before, course.block(0), heading_at, course.heading(stage.cycle))

  spec next = Stage { ..stage, has_steered: true }
  claim holds(after, course, next)

  prove every id in 0..stage.time {
    every at in 0..128 {
      not next.has_word(course, id, at) or holds_word(after, course, next, id, at)
    }
  } by {
    word_is_held(before, course, stage, id, at)
  }
}

// The stage at which every list has been swept, and the items below an id have been recorded.
spec fn recording(course: Course, cycle: Int, time: Int) -> Stage {
  Stage { cycle, bursts: course.bursts(cycle), list: :packet, has_steered: true, time }
}

// A word, at any such stage.
proof fn recorded_word(course: Course, stage: Stage, id: Int, at: Int) {
  require stage == Stage { ..recording(course, stage.cycle, stage.time), filled: stage.filled }
  require 0 <= id, 0 <= at, id > 0 or at <= heading_at
  claim stage.word(course, id, at) == stage.written_word(course, id, at)
  claim stage.word(course, id, at)
    == if id == 0 and at == heading_at {
      course.heading(stage.cycle)
    } else if id == 0 {
      link_half(course.link_to(course.older(list_at(at), stage.cycle + 1, stage.time)), at)
    } else if at < 8 {
      link_half(course.link_to(course.older(kind_of(id), stage.cycle + 1, id)), at)
    } else if id == stage.time - 1 and at >= stage.filled {
      0
    } else {
      course.stored(id, stage.cycle + 1, at)
    }
}

// Whether it has written the last item in full, and the next to be recorded is this one.
spec fn Stage.is_before(self, course: Course, id: Int) -> Bool {
  self == Stage { ..recording(course, @cycle, @time), filled: @filled }
    and (not course.work.has(@time - 1) or @filled >= course.work.size(@time - 1) or @filled == 128)
    and @time <= id
    and born(id) == @cycle
    and every row in @time..id { not course.work.has(row) }
}

spec fn Computer.is_before(self, course: Course, id: Int) -> Bool {
  @course == course and @is_on_course() and @stage.is_before(course, id)
}

spec fn Computer.can_record(self, id: Int, list: Kind) -> Bool {
  @is_before(@course, id) and @course.work.has(id) and kind_of(id) == list
}

proof fn recording_skips(memory: Heap, course: Course, stage: Stage, time: Int) {
  require holds(memory, course, stage), stage.is_before(course, time)

  spec next = recording(course, stage.cycle, time)
  claim holds(memory, course, next)

  same_words_are_held(memory, course, stage, next)
  placement.items_are_freed(course, stage.cycle)
  placement.empty_rows_do_nothing(course, max(stage.time, first_id(stage.cycle)), time)
}

proof fn head_is_held(memory: Heap, course: Course, cycle: Int, id: Int) {
  spec stage = recording(course, cycle, id)

  require holds(memory, course, stage), id > 0

  spec newest = course.older(kind_of(id), cycle + 1, id)
  claim memory.has_link(course.block(0), head_at(kind_of(id)), target(course, newest))
  claim newest == 0 or memory.word(course.block(newest), 0) is not none

  at = head_at(kind_of(id))
  word_is_held(memory, course, stage, 0, at)
  word_is_held(memory, course, stage, 0, at + 4)
  recorded_word(course, stage, 0, at)
  recorded_word(course, stage, 0, at + 4)
  if newest != 0 { word_is_held(memory, course, stage, newest, 0) }
}

// Whether a new block has its link and its delay, and is at the front of its list.
spec fn has_pushed(before: Heap, after: Heap, course: Course, cycle: Int, id: Int) -> Bool {
  (block, head) = (course.block(id), head_at(kind_of(id)))
  before.word(block, 0) is none
    and after.has_link(course.block(0), head, block)
    and after.has_link(block, next_at, target(course, course.older(kind_of(id), cycle + 1, id)))
    and after.word(block, delay_at) == course.work.stored(id, cycle + 1, delay_at)
    and (every at in 12..block.size { at % 4 != 0 or after.word(block, at) == 0 })
    and every other: Block {
      every at: Int {
        other == block
          or (other == course.block(0) and head <= at < head + 8)
          or after.has_word_of(before, other, at)
      }
    }
}

proof fn pushing_follows_course(before: Heap, after: Heap, course: Course, cycle: Int, item: Int) {
  spec stage = recording(course, cycle, item)

  require holds(before, course, stage), course.work.has(item), born(item) == cycle
  require has_pushed(before, after, course, cycle, item)

  spec next = Stage { ..stage, time: item + 1, filled: 12 }
  claim has_words(after, course, next)

  placement.due_follows_life(course, item, cycle)
  prove course.is_live(item, cycle + 1) by { workload.item_is_well_made(course.work, item) }
  prove every list: Kind {
    course.older(list, cycle + 1, item + 1)
      == if list == kind_of(item) { item } else { course.older(list, cycle + 1, item) }
  }

  prove every id in 0..item + 1 {
    every at in 0..128 {
      not next.has_word(course, id, at) or holds_word(after, course, next, id, at)
    }
  } by {
    recorded_word(course, next, id, at)
    if id != item {
      recorded_word(course, stage, id, at)
      word_is_held(before, course, stage, id, at)
      word_is_held(before, course, stage, id, 0)
    }
  }
}

// Whether it has recorded an item, up to one of its words.
spec fn Computer.is_filling(self, course: Course, id: Int, at: Int) -> Bool {
  course.work.has(id)
    and id > 0
    and @is_at(course, Stage { ..recording(course, born(id), id + 1), filled: at })
}

proof fn next_word_is_held(computer: Computer, id: Int, at: Int) {
  require computer.is_filling(computer.course, id, at),
    0 <= at < computer.course.work.size(id),
    at % 4 == 0
  claim computer.heap.word(computer.course.block(id), at) is not none

  word_is_held(computer.heap, computer.course, computer.stage, id, at)
}

proof fn filling_follows_course(
  before: Heap,
  after: Heap,
  course: Course,
  stage: Stage,
  item: Int,
) {
  require holds(before, course, stage),
    course.work.has(item),
    item > 0,
    stage.filled >= 12,
    stage.filled % 4 == 0
  require stage == Stage { ..recording(course, born(item), item + 1), filled: stage.filled }
  require after.has_books_of(before)
  require after.has_stored(
    before,
    course.block(item),
    stage.filled,
    course.work.word(item, stage.filled),
  )

  spec next = Stage { ..stage, filled: stage.filled + 4 }
  claim holds(after, course, next)

  placement.items_live_until_due(course, stage.cycle)
  placement.placed_slots_differ(course, item, stage.time)
  prove every id in 0..stage.time {
    every at in 0..128 {
      not next.has_word(course, id, at) or holds_word(after, course, next, id, at)
    }
  } by {
    recorded_word(course, stage, id, at)
    word_is_held(before, course, stage, id, at)
  }
}

proof fn cycle_ends(memory: Heap, course: Course, stage: Stage) {
  spec next = start_of(stage.cycle + 1)

  require holds(memory, course, stage), stage.is_before(course, next.time)

  claim holds(memory, course, next) and course.has_room(first_id(stage.cycle + 1))

  last = recording(course, stage.cycle, next.time)
  recording_skips(memory, course, stage, next.time)
  placement.items_are_freed(course, next.cycle)

  prove every id in 0..next.time {
    every at in 0..128 {
      not next.has_word(course, id, at) or next.has_word_of(last, course, id, at)
    }
  } by {
    recorded_word(course, last, id, at)
    unfold next.word(course, id, at)
    prove not next.is_done(id) and next.word(course, id, at) == next.written_word(course, id, at)
  }

  same_words_are_held(memory, course, last, next)
}
