// The flight program. In each cycle it averages recent star sightings, makes the turns that have
// come due, and sends older science packets home.
//
// Between cycles, all that it knows is in its heap: a control block, and three linked lists that
// hang from it. It trusts what it reads there, as a real program would.
part proofs/flight

import random
import ./allocator { Block, BlockSize, SizeClass, SlotCount, class_count, class_of }
import ./heap { Fault, Heap, Twins, word_bytes }
import ./manifest { Kind }
import ./model/calm
import ./model/course { Course, head_at, link_trouble, no_course }
import ./model/placement
import ./model/scars
import ./model/workload { born, first_id, kind_of }
import ./radiation { Burst, min_heap_bytes }
import ./sensors { Readings, max_packets, max_sightings, max_turn_delay, max_turn_ticks, max_turns }
import ./transplant

// What the replicas vote on. There's no fix until a star has been sighted.
pub data Output { fix: u32?, heading: u32, checksum: u32 }

// The heap has this many times the slots that the workload could ever need at once.
pub type Slack = Int where 1 <= it <= 1000

// How many cycles a sighting is used for, and a packet waits.
pub const sighting_delay = 8
pub const packet_delay = 4

const peak_sightings = max_sightings * sighting_delay
pub const peak_turns = max_turns * max_turn_delay
const peak_packets = max_packets * packet_delay

// The most that a healthy cycle can do is to visit every item, and make every turn at its longest.
pub const watchdog_steps = peak_sightings + peak_packets + peak_turns * (1 + max_turn_ticks)

// The control block has the head of each list, and the probe's heading.
pub const sightings_at = 0
pub const turns_at = 8
pub const packets_at = 16
pub const heading_at = 24
pub const control_bytes = 28

table Chain | head_at: Size {
  sightings | sightings_at
  turns     | turns_at
  packets   | packets_at
}

// Every item of a list begins with a link to the next, and the cycles left until it's due.
pub const next_at = 0
pub const delay_at = 8

// A sighting goes on with its bearing.
pub const bearing_at = 12
pub const sighting_bytes = 16

// A turn goes on with its whole angle, and how much of it to turn in each tick.
pub const angle_at = 12
pub const rate_at = 16
pub const turn_bytes = 20

// A packet goes on with the number of its samples, and then the samples.
pub const sample_count_at = 12
pub const samples_at = 16

// Whether a link starts here in the control block, or in an item. A flight is proved to keep its
// links in just these places.
pub spec fn has_link_at(is_control: Bool, at: Int) -> Bool {
  if is_control { at == sightings_at or at == turns_at or at == packets_at } else { at == next_at }
}

// The control block's own place is kept in a register, which radiation doesn't reach.
pub type Computer {
  pub readonly heap: Heap,
  pub readonly control: Block,

  // For proofs, the course that it's meant to follow, and how far along that it is.
  pub readonly course: ProofOnly<Course>,
  pub readonly stage: ProofOnly<Stage> = proof_only(Stage {}),
}
  claim @heap.contains(@control)

  // No list leads to the control block, so it's never freed.
  claim @heap.is_live(@control) and @heap.has_no_link_to(@control)

// The control block is in the turns' size class, and any packet may be in either of the last two.
pub fn slot_counts(slack: Slack) -> [SlotCount; class_count] {
  [slack * peak_sightings, slack * (peak_turns + 1), slack * peak_packets, slack * peak_packets]
}

pub fn heap_bytes(slack: Slack) -> Size { allocator.extent_for(slot_counts(slack)) }

// For proofs, its course is `base` with this layout.
pub fn Computer.boot(
  slack: Slack,
  layout: random.Rng,
  base: ProofOnly<Course> = no_course(),
) -> Computer {
  spec course = Course { ..base, layout }
  claim never panics
  claim result.heap.bytes.size == heap_bytes(slack)
  claim if course.pools.is_for(slack) { result.is_at(course, start_of(1)) }

  var memory = Heap.new(slot_counts(slack), layout)
  spec empty = memory
  control = new_control_block(edit memory) catch _ { panic("an empty heap has room for it") }
  proof if course.pools.is_for(slack) {
    prove every class in 0..class_count {
      lists_slots(empty.vacant(class), course, class, course.vacant(class, 0))
    } by {
      unfold course.vacant(class, 0)
      cases class
    }

    new_heap_is_on_course(empty, memory, control, course)
  }

  Computer { heap: memory, control, course: proof_only(course) }
}

fn new_control_block(edit memory: Heap) -> Block {
  control = memory.allocate(control_bytes)
  memory.store_link(control, sightings_at, none)
  memory.store_link(control, turns_at, none)
  memory.store_link(control, packets_at, none)
  control
}

pub fn Computer.suffer(edit self, burst: Burst) {
  proved require burst.fits(@heap.bytes.size) and @heap.bytes.size >= min_heap_bytes
  spec stage = old @stage
  spec is_ready =
    (old self).is_at(old @course, Stage { ..start_of(stage.cycle), bursts: stage.bursts })
  claim never panics
  claim @heap.bytes.size == old @heap.bytes.size
  claim if is_ready {
    @is_at(old @course, Stage { ..stage, bursts: stage.bursts + [burst] })
  }

  burst.strike(edit @heap)
  @stage = proof_only(Stage { ..stage, bursts: stage.bursts + [burst] })
  proof if is_ready {
    burst_scars_the_words(old @heap, @heap, @course, stage, burst)
  }
}

// Replaces all that it knows with what the donor does, in new blocks that it places itself.
pub fn Computer.restore(edit self, donor: Computer) {
  proved require @heap.bytes.size == donor.heap.bytes.size
  claim never panics
  claim terminates
  claim @heap.bytes.size == old @heap.bytes.size and @is_copy_of(donor)

  twins = transplant.copy_all(edit @heap, donor.heap, donor.control)
  @control = twins[donor.control]
}

// Whether it has just the donor's data, wherever its blocks are.
pub spec fn Computer.is_copy_of(self, donor: Computer) -> Bool {
  any twins: Twins {
    transplant.is_copy(@heap, donor.heap, donor.control, twins)
      and twins.get(donor.control) == @control
  }
}

// Runs one control cycle. After a Fault, the heap may be half changed.
pub fn Computer.run_cycle(edit self, readings: Readings) -> Output {
  spec course = old @course
  spec cycle = old @stage.cycle
  spec is_ready = (old self).is_at(course, Stage {
    ..start_of(cycle),
    bursts: course.bursts(cycle),
  }) and readings == course.work.readings(cycle)

  claim never panics
  claim terminates
  claim @heap.bytes.size == old @heap.bytes.size

  // It gives the output that its course does, or has the same fault.
  claim if is_ready and course.trouble(cycle) is none {
    succeeds and result == course.output(cycle) and @is_at(course, start_of(cycle + 1))
  }

  claim if is_ready and course.trouble(cycle) is some(fault) { fails fault }

  var watchdog = Watchdog { steps_left: watchdog_steps }
  fix = @navigate(edit watchdog)
  heading = @steer(edit watchdog)
  (checksum, _) = @sweep(:packets, 0, edit watchdog)
  prove if is_ready {
    course.sweep_trouble(cycle) is none
      and @is_at(course, recording(course, cycle, first_id(cycle) - 1))
  }

  @record(readings)
  Output { fix, heading, checksum }
}

type Watchdog { steps_left: Size }

inline fn Watchdog.step(edit self) {
  if @steps_left == 0 { fail Fault.watchdog }
  @steps_left -= 1
}

// Returns the mean bearing of the recent sightings.
fn Computer.navigate(edit self, edit watchdog: Watchdog) -> u32? {
  spec course = old @course
  spec cycle = old @stage.cycle
  spec is_ready = (old self).is_ready(:sightings, old watchdog)
  claim @heap.bytes.size == old @heap.bytes.size and @stage.has_steered == old @stage.has_steered
  claim if is_ready and course.list_trouble(:sighting, cycle) is some(fault) { fails fault }
  claim if is_ready and course.list_trouble(:sighting, cycle) is none {
    succeeds and result == course.output(cycle).fix and @has_swept(old self, :sightings, watchdog)
  }

  (sum, count) = @sweep(:sightings, 0, edit watchdog)
  if count == 0 { none } else { sum / count }
}

// Makes the turns that are due, and returns the new heading, which wraps around at a full circle.
fn Computer.steer(edit self, edit watchdog: Watchdog) -> u32 {
  spec course = old @course
  spec cycle = old @stage.cycle
  spec is_ready = (old self).is_ready(:turns, old watchdog) and not old @stage.has_steered
  claim @heap.bytes.size == old @heap.bytes.size
  claim if is_ready and course.list_trouble(:turn, cycle) is some(fault) { fails fault }
  claim if is_ready and course.list_trouble(:turn, cycle) is none {
    succeeds
      and result == course.heading(cycle)
      and @has_swept(old self, :turns, watchdog)
      and @stage.has_steered
  }

  proof if is_ready {
    word_is_held(@heap, course, @stage, 0, heading_at)
    unfold @stage.word(course, 0, heading_at)
  }

  (heading, _) = @sweep(:turns, @heap.load(@control, heading_at), edit watchdog)
  spec swept = self
  @heap.store(@control, heading_at, heading)
  @stage = proof_only(Stage { ..@stage, has_steered: true })
  proof if is_ready {
    steering_follows_course(swept.heap, @heap, course, swept.stage)
  }

  heading
}

// If the angle or the rate is corrupted, this can step over its goal and go round forever.
fn slew(from: u32, angle: u32, rate: u32, edit watchdog: Watchdog) -> u32 {
  spec ticks = workload.ticks(angle, rate)
  spec steps = old watchdog.steps_left
  claim watchdog.steps_left <= steps
  claim if ticks <= steps <= watchdog_steps {
    succeeds and result == from +% angle and watchdog.steps_left == steps - ticks
  }

  claim if steps < ticks { fails :watchdog }

  var heading = from
  while heading != from +% angle {
    spec taken = steps - watchdog.steps_left

    invariant taken >= 0 and heading == u32.wrap(from + rate * taken)
    invariant taken <= ticks or steps > watchdog_steps
    decreases watchdog.steps_left

    watchdog.step()
    heading +%= rate
  }

  proof workload.ticks_are_fewest(angle, rate, steps - watchdog.steps_left)
  heading
}

// Fails if the turn would trip the watchdog even in a cycle that did nothing else.
pub fn ticks_to_turn(angle: u32, rate: u32) -> Int {
  spec ticks = workload.ticks(angle, rate)
  claim never panics
  claim terminates
  claim if ticks <= watchdog_steps { succeeds and result == ticks } else { fails :watchdog }

  var watchdog = Watchdog { steps_left: watchdog_steps }
  _ = slew(0, angle, rate, edit watchdog)
  watchdog_steps - watchdog.steps_left
}

pub inline fn add_to_checksum(checksum: u32, sample: u32) -> u32 { (checksum *% 31) +% sample }

// Adds a packet's samples to a checksum.
inline fn Computer.send(self, packet: Block, start: u32, id: ProofOnly<Id>) -> u32 {
  spec cycle = @stage.cycle
  spec count = @course.struck(id.value, cycle, sample_count_at)
  spec is_ready = holds_item(@heap, packet, @course, id.value, cycle)
  claim if is_ready and samples_at + 4 * count > packet.size { fails :overrun }
  claim if is_ready and samples_at + 4 * count <= packet.size {
    succeeds and result == @course.add_samples(start, id.value, cycle, count)
  }

  var checksum = start
  for index in 0..Int(@heap.load(packet, sample_count_at)) {
    invariant if is_ready {
      checksum == @course.add_samples(start, id.value, cycle, index)
        and samples_at + 4 * index <= packet.size
    }

    checksum = add_to_checksum(checksum, @heap.load(packet, samples_at + index * word_bytes))
  }

  checksum
}

// Adds an item to its list's total. A sighting counts in every cycle, but a turn is only made, and
// a packet sent, when it's due.
inline fn Computer.visit(
  self,
  chain: Chain,
  item: Block,
  is_due: Bool,
  total: u32,
  edit watchdog: Watchdog,
  id: ProofOnly<Id>,
) -> u32 {
  spec cycle = @stage.cycle
  spec list = chain.list()
  spec trouble = visit_trouble(@course, id.value, cycle, old watchdog.steps_left)
  spec is_ready = holds_item(@heap, item, @course, id.value, cycle)
    and kind_of(id.value) == list
    and @course.is_live(id.value, cycle)
    and is_due == @course.is_due(id.value, cycle)
    and old watchdog.steps_left <= watchdog_steps
  claim watchdog.steps_left <= old watchdog.steps_left
  claim if is_ready and trouble is some(fault) { fails fault }
  claim if is_ready and trouble is none {
    succeeds
      and watchdog.steps_left
        == old watchdog.steps_left + 1 - @course.amount(:steps(list), cycle, id.value)
      and result
        == if list is :packet and is_due {
          @course.add_samples(
            total,
            id.value,
            cycle,
            @course.struck(id.value, cycle, sample_count_at),
          )
        } else {
          u32.wrap(total + @course.amount(:value(list), cycle, id.value))
        }
  }

  match chain {
    :sightings => total +% @heap.load(item, bearing_at)
    :turns if is_due =>
      slew(total, @heap.load(item, angle_at), @heap.load(item, rate_at), edit watchdog)
    :packets if is_due => @send(item, total, id)
    else => total
  }
}

// Where a sweep has got to. The link to its next item is at link_at in holder.
data Cursor { holder: Block, link_at: Size, next: Block?, holder_id: ProofOnly<Id> }

spec fn Computer.may_have_item(self, block: Block) -> Bool {
  @heap.contains(block) and block.offset != @control.offset
}

// Visits each item of a list, newest first, and returns their total and their number. Those that
// are due are freed, and the rest come a cycle closer.
inline fn Computer.sweep(
  edit self,
  chain: Chain,
  start: u32,
  edit watchdog: Watchdog,
) -> (u32, u32) {
  spec course = old @course
  spec cycle = old @stage.cycle
  spec list = chain.list()
  spec is_ready = (old self).is_ready(chain, old watchdog) and (list is not :packet or start == 0)
  claim @heap.bytes.size == old @heap.bytes.size and @stage.has_steered == old @stage.has_steered
  claim if is_ready and course.list_trouble(list, cycle) is some(fault) { fails fault }
  claim if is_ready and course.list_trouble(list, cycle) is none {
    succeeds
      and result.0 == swept_total(course, list, cycle, start, 0)
      and (list is not :sighting or result.1 == course.total(:steps(list), cycle))
      and @has_swept(old self, chain, watchdog)
  }

  claim if is_ready and succeeds { course.list_trouble(list, cycle) is none }

  var cursor = @first(chain), total = start, count: u32 = 0
  while cursor.next is some(item) {
    invariant if cursor.next is some(block) { @may_have_item(block) }
    invariant @heap.bytes.size == old @heap.bytes.size
      and @stage.has_steered == old @stage.has_steered
    invariant if is_ready {
      @is_at(course, Stage { ..old @stage, list, swept: @stage.swept })
        and cursor.is_in(course, @stage)
        and course.list_trouble(list, cycle) == course.trouble_below(list, cycle, @stage.swept)
        and total == swept_total(course, list, cycle, start, @stage.swept)
        and watchdog.steps_left == watchdog_steps - course.steps(list, cycle, @stage.swept)
        and watchdog.steps_left <= watchdog_steps
        and (list is not :sighting or count == course.steps(list, cycle, @stage.swept))
    }

    decreases watchdog.steps_left

    id: ProofOnly<Id> = proof_only(Id { value: course.older(list, cycle, @stage.swept) })
    proof if is_ready {
      trouble_comes_in_order(course, list, cycle, @stage.swept)
      next_item_is_held(@heap, course, @stage, id.value)
    }

    watchdog.step()
    delay = @heap.load(item, delay_at)
    total = @visit(chain, item, delay <= 1, total, edit watchdog, id)
    @pass(item, delay, edit cursor, id)
    count +%= 1
  }

  proof if is_ready {
    calm.empty_stretch(course, list, cycle, 0, @stage.swept)
    sweep_skips(@heap, course, @stage, 0)
  }

  @stage = proof_only(Stage { ..@stage, swept: 0 })
  (total, count)
}

inline fn Computer.first(edit self, chain: Chain) -> Cursor {
  spec stage = old @stage
  spec list = chain.list()
  spec trouble = old @course.head_trouble(list, stage.cycle)
  spec is_ready = (old self).is_on_course()
    and stage.is_sweeping(old @course)
    and stage.swept == 0
    and Int(stage.list) + 1 == Int(list)
  claim @heap == old @heap and @stage.has_steered == stage.has_steered
  claim if succeeds and result.next is some(block) { @may_have_item(block) }
  claim if is_ready and trouble is some(fault) { fails fault }
  claim if is_ready and trouble is none {
    succeeds
      and @is_at(old @course, Stage { ..stage, list, swept: first_id(stage.cycle) })
      and result.is_in(@course, @stage)
  }

  proof if is_ready {
    link_is_judged(
      @heap,
      @course,
      stage,
      0,
      chain.head_at,
      @course.older(list, stage.cycle, first_id(stage.cycle)),
    )
    if trouble is none { sweep_starts(@heap, @course, stage, list) }
  }

  next = @heap.load_link(@control, chain.head_at)
  @stage = proof_only(Stage { ..stage, list, swept: first_id(stage.cycle) })
  Cursor { holder: @control, link_at: chain.head_at, next, holder_id: proof_only(Id { value: 0 }) }
}

// Frees the cursor's item if it's due, and otherwise brings it a cycle closer. Then moves on.
inline fn Computer.pass(
  edit self,
  item: Block,
  delay: u32,
  edit cursor: Cursor,
  id: ProofOnly<Id>,
) {
  spec course = old @course
  spec stage = old @stage
  spec reached = Stage { ..stage, swept: id.value + 1 }
  spec trouble = own_link_trouble(course, id.value, stage.cycle)
  spec is_ready = (old self).is_on_course()
    and (old cursor).is_in(course, stage)
    and 0 < id.value
    and id.value == course.older(stage.list, stage.cycle, stage.swept)
    and item == course.block(id.value)
    and delay == course.struck(id.value, stage.cycle, delay_at)
  proved require @may_have_item(item)
  claim @heap.bytes.size == old @heap.bytes.size and @stage.has_steered == stage.has_steered
  claim if succeeds and cursor.next is some(block) { @may_have_item(block) }
  claim if is_ready and trouble is some(fault) { fails fault }
  claim if is_ready and trouble is none {
    succeeds and @is_at(course, Stage { ..stage, swept: id.value }) and cursor.is_in(course, @stage)
  }

  proof if is_ready {
    placement.due_follows_life(course, id.value, stage.cycle)
    placement.items_live_until_due(course, stage.cycle)
    sweep_skips(@heap, course, stage, id.value + 1)
    prove cursor.is_in(course, reached)
    item_can_be_passed(@heap, course, reached, cursor, id.value)
  }

  next = @heap.load_link(item, next_at)
  if delay <= 1 {
    @heap.store_link(cursor.holder, cursor.link_at, next)
    spec linked = @heap
    @heap.free(item)
    proof if is_ready and trouble is none {
      unlinking_follows_course(old @heap, linked, @heap, course, reached, cursor, id.value)
    }

    cursor.next = next
  } else {
    @heap.store(item, delay_at, delay - 1)
    proof if is_ready and trouble is none {
      postponing_follows_course(old @heap, @heap, course, reached, id.value)
    }

    cursor = Cursor { holder: item, link_at: next_at, next, holder_id: id }
  }

  @stage = proof_only(Stage { ..stage, swept: id.value })
}

fn Computer.record(edit self, readings: Readings) {
  spec course = old @course
  spec cycle = old @stage.cycle
  spec first = first_id(cycle)
  spec is_ready = (old self).is_at(course, recording(course, cycle, first - 1))
    and readings == course.work.readings(cycle)
  claim @heap.bytes.size == old @heap.bytes.size
  claim if is_ready and not course.has_room(first + 32) { fails :out_of_memory }
  claim if is_ready and course.has_room(first + 32) {
    succeeds and @is_at(course, start_of(cycle + 1))
  }

  proof workload.readings_fit_manifest(course.work, cycle)
  for index, bearing in readings.sightings {
    invariant if is_ready { @is_before(course, first + index) }

    @record_sighting(bearing, proof_only(Id { value: first + index }))
  }

  for index, order in readings.turns {
    invariant if is_ready { @is_before(course, first + 20 + index) }

    @record_turn(order, proof_only(Id { value: first + 20 + index }))
  }

  for index, samples in readings.packets {
    invariant if is_ready { @is_before(course, first + 23 + index) }

    @record_packet(samples, proof_only(Id { value: first + 23 + index }))
  }

  proof if is_ready { cycle_ends(@heap, course, @stage) }
  @stage = proof_only(start_of(cycle + 1))
}

inline fn Computer.record_sighting(edit self, bearing: u16, id: ProofOnly<Id>) {
  spec course = old @course
  spec is_ready = (old self).can_record(id.value, :sighting)
    and course.work.readings(born(id.value)).sightings.get(workload.index_of(id.value)) == bearing
  claim @heap.bytes.size == old @heap.bytes.size
  claim if is_ready and not course.has_room(id.value + 1) { fails :out_of_memory }
  claim if is_ready and course.has_room(id.value + 1) {
    succeeds and @is_before(course, id.value + 1)
  }

  sighting = @push(:sightings, sighting_bytes, sighting_delay, id)
  @fill(sighting, bearing_at, bearing, id)
}

inline fn Computer.record_turn(edit self, order: sensors.Turn, id: ProofOnly<Id>) {
  spec course = old @course
  spec is_ready = (old self).can_record(id.value, :turn)
    and course.work.readings(born(id.value)).turns.get(workload.index_of(id.value)) == order
  claim @heap.bytes.size == old @heap.bytes.size
  claim if is_ready and not course.has_room(id.value + 1) { fails :out_of_memory }
  claim if is_ready and course.has_room(id.value + 1) {
    succeeds and @is_before(course, id.value + 1)
  }

  proof if is_ready { workload.item_is_well_made(course.work, id.value) }
  turn = @push(:turns, turn_bytes, u32(order.delay), id)
  @fill(turn, angle_at, u32.wrap(order.rate * order.ticks), id)
  @fill(turn, rate_at, u32.wrap(order.rate), id)
}

inline fn Computer.record_packet(edit self, samples: sensors.Packet, id: ProofOnly<Id>) {
  spec course = old @course
  spec is_ready = (old self).can_record(id.value, :packet)
    and course.work.readings(born(id.value)).packets.get(workload.index_of(id.value)) == samples
  claim @heap.bytes.size == old @heap.bytes.size
  claim if is_ready and not course.has_room(id.value + 1) { fails :out_of_memory }
  claim if is_ready and course.has_room(id.value + 1) {
    succeeds and @is_before(course, id.value + 1)
  }

  proof if is_ready { workload.item_is_well_made(course.work, id.value) }
  packet = @push(:packets, samples_at + samples.size * word_bytes, packet_delay, id)
  @fill(packet, sample_count_at, u32(samples.size), id)
  for index, sample in samples {
    invariant @heap.bytes.size == old @heap.bytes.size
    invariant if is_ready {
      @is_filling(course, id.value, samples_at + index * word_bytes)
    }

    @fill(packet, samples_at + index * word_bytes, sample, id)
  }
}

// Allocates an item, and puts it at the front of a list.
inline fn Computer.push(
  edit self,
  chain: Chain,
  size: BlockSize,
  delay: u32,
  id: ProofOnly<Id>,
) -> Block {
  spec course = old @course
  spec cycle = born(id.value)
  spec is_ready = (old self).can_record(id.value, chain.list())
    and size == course.work.size(id.value)
    and delay == course.work.due(id.value) - cycle
  claim @heap.bytes.size == old @heap.bytes.size
  claim if succeeds { result.size == size and @heap.contains(result) }
  claim if is_ready and not course.has_room(id.value + 1) { fails :out_of_memory }
  claim if is_ready and course.has_room(id.value + 1) {
    succeeds and result == course.block(id.value) and @is_filling(course, id.value, 12)
  }

  proof if is_ready {
    recording_skips(@heap, course, @stage, id.value)
    head_is_held(@heap, course, cycle, id.value)
    workload.item_is_well_made(course.work, id.value)
    placement.slots_are_counted(course, class_of(size), id.value)
    prove course.has_room(id.value + 1) == (@heap.vacant(class_of(size)).size > 0)
  }

  item = @heap.allocate(size)
  proof if is_ready {
    allocation_follows_course(old @heap, @heap, item, course, id.value)
  }

  @heap.store_link(item, next_at, @heap.load_link(@control, chain.head_at))
  @heap.store(item, delay_at, delay)
  @heap.store_link(@control, chain.head_at, item)
  proof if is_ready {
    pushing_follows_course(old @heap, @heap, course, cycle, id.value)
  }

  @stage = proof_only(Stage { ..recording(course, cycle, id.value + 1), filled: 12 })
  item
}

// Writes the next word of the item that was just pushed.
inline fn Computer.fill(edit self, item: Block, at: Size, word: u32, id: ProofOnly<Id>) {
  spec course = old @course
  spec is_ready = (old self).is_filling(course, id.value, at)
    and item == course.block(id.value)
    and 12 <= at < item.size
    and at % 4 == 0
    and word == course.work.word(id.value, at)
  claim @heap.bytes.size == old @heap.bytes.size
  claim if is_ready { succeeds and @is_filling(course, id.value, at + 4) }

  proof if is_ready { next_word_is_held(self, id.value, at) }
  @heap.store(item, at, word)
  proof if is_ready {
    filling_follows_course(old @heap, @heap, course, @stage, id.value)
  }

  @stage = proof_only(Stage { ..@stage, filled: at + 4 })
}
