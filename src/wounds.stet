// Works out what the flight program does with a damaged heap, from just the blocks that were hit.
// The rest of the heap gives what it gives in every other replica, so the output is kept as a
// difference from the right one.
part proofs/wounds

import random
import ./allocator { BlockSize, max_block_bytes }
import ./flight { Output, delay_at, heading_at, packet_delay, sighting_delay, watchdog_steps }
import ./heap { Fault, word_bytes }
import ./lanes { Generators }
import ./manifest { Item, Kind, Order }
import ./model/calm
import ./model/course { Course, head_at, link_trouble, no_course }
import ./model/outline
import ./model/placement
import ./model/scars { Hit, Scar, scar_of_hits }
import ./model/workload { Workload, born, first_id, id_of, kind_of }
import ./radiation { Burst }
import ./retrace { Origin, Past }
import ./sensors { Readings, max_turn_ticks }
import ./survey { Logbook }
import ./tracker { NoShortcut }

// The difference between a right answer and itself.
pub const no_error = Output { fix: 0, heading: 0, checksum: 0 }

const image_words = max_block_bytes / word_bytes
const heading_word = heading_at / word_bytes

// A block starts with its links. The control block has the most, and they end at its heading.
const link_words = heading_at / word_bytes

type Image = [u32; image_words]

// A block that was hit. Its links aren't known, so they start as zeros and collect the flipped
// bits.
data Wound {
  order: Order,
  size: BlockSize,
  intact: Image,
  damaged: Image,

  // The bits of its links that were zeroed.
  wiped: [u32; link_words] = [0; link_words],

  // A block that's freed early is still missed, until it would have been due.
  is_freed: Bool = false,
}

// The sum and the number of the bearings that a cycle recorded.
data Sighted { born: Int = 0, sum: u32 = 0, count: u8 = 0 }

pub type Wounds {
  control: Wound? = none,

  // From the newest to the oldest, as a cycle comes to them.
  blocks: List<Wound> = [],
  heading_error: u32 = 0,
  sighted: [Sighted; sighting_delay] = [Sighted {}; sighting_delay],
}

pub fn Wounds.new() -> Wounds { Wounds {} }

// Once they've healed, every cycle's error is the lasting one, until the next strike.
pub fn Wounds.have_healed(self) -> Bool { @blocks.is_empty() and @control is none }

pub fn Wounds.lasting_error(self) -> Output { Output { ..no_error, heading: @heading_error } }

// Applies a burst to a live item's block, which is at an offset.
pub fn Wounds.strike(
  edit self,
  order: Order,
  offset: Size,
  burst: Burst,
  cycle: u32,
  origin: Origin,
  logbook: Logbook,
  hits: ProofOnly<[Hit]>,
  course: ProofOnly<Course>,
) {
  spec id = id_of(order.item)
  spec hit = Hit { cycle, slot: course.slot(id), burst }
  proved require cycle >= 1
    and @match_up(course, cycle, hits)
    and course.work.has_order(order)
    and course.is_live(id, cycle)
  proved require offset == course.offset(id)
    and burst.fits(burst.heap_bytes)
    and offset + course.work.size(id) <= burst.heap_bytes
  proved require course.has_room(first_id(cycle) - 1)
    and origin.is_of(course)
    and logbook.has_read(course.work, cycle)
  claim never panics except [Generators.get]
  claim terminates
  claim @match_up(course, cycle, hits + [hit])

  if order.item.kind is :control {
    if @control is none {
      added = control_wound(retrace.heading(origin.instruments, cycle) +% @heading_error)
      proof new_wound_matches(added, course, cycle, hits)
      @control = added
    }

    spec was = self
    edit wound = @control else return
    wound.strike(offset, burst)
    proof one_wound_is_struck(was, self, 0, course, cycle, hits, id, burst)
  } else {
    var readings: Readings? = none
    index = @find_or_add(order, cycle, logbook, edit readings, proof_only(hits), course)
    spec was = self
    @blocks[index].strike(offset, burst)
    proof one_wound_is_struck(was, self, index, course, cycle, hits, id, burst)
  }
}

fn Wound.strike(edit self, offset: Size, burst: Burst) {
  proved require burst.fits(burst.heap_bytes) and offset + @size <= burst.heap_bytes
  claim never panics
  claim terminates
  claim @is_struck(old self, offset, burst, @size / word_bytes)

  for word in 0..@size / word_bytes {
    invariant @is_struck(old self, offset, burst, word)

    (wiped, flips) = word_damage(burst, offset + word * word_bytes)
    @damaged[word] = (@damaged[word] & ~wiped) ^ flips
    if word < link_words { @wiped[word] |= wiped }
  }
}

// Returns the bits of a word that a burst zeroes, and those that it flips.
inline fn word_damage(burst: Burst, address: Size) -> (u32, u32) {
  proved require burst.fits(burst.heap_bytes) and address + word_bytes <= burst.heap_bytes
  claim never panics
  claim Scar { wiped: result.0, flips: result.1 } == scars.scar(burst, address)

  (a, b) = (byte_damage(burst, address), byte_damage(burst, address + 1))
  (c, d) = (byte_damage(burst, address + 2), byte_damage(burst, address + 3))
  (
    u32(a.0) | (u32(b.0) << 8) | (u32(c.0) << 16) | (u32(d.0) << 24),
    u32(a.1) | (u32(b.1) << 8) | (u32(c.1) << 16) | (u32(d.1) << 24),
  )
}

inline fn byte_damage(burst: Burst, address: Size) -> (u8, u8) {
  proved require burst.fits(burst.heap_bytes) and address < burst.heap_bytes
  claim never panics
  claim result == (scars.wiped_bits(burst, address), scars.flipped_bits(burst, address))

  hit = burst.hit_at(address) else return (0, 0)
  (if burst.damage is :zero { 0xff } else { 0 }, burst.damaged(hit, 0))
}

// Returns the cycle that will now free a live item.
pub fn Wounds.due_of(self, order: Order, cycle: u32) -> Int {
  claim never panics
  claim terminates

  wound = @blocks.first_where(wound => wound.order.item == order.item) else return order.due
  Int(cycle) + max(Int(wound.damaged[delay_at / word_bytes]), 1) - 1
}

// `readings` keeps those of the item's cycle, once they've been needed.
fn Wounds.find_or_add(
  edit self,
  order: Order,
  cycle: u32,
  logbook: Logbook,
  edit readings: Readings?,
  hits: ProofOnly<[Hit]?>,
  course: ProofOnly<Course>,
) -> Size {
  spec id = id_of(order.item)
  proved require @match_up(course, cycle, hits) and course.work.has_order(order) and id != 0
  proved require readings is none or readings == course.work.readings(order.item.born)
  proved require (course.is_live(id, cycle) or course.work.is_live(id, cycle))
    and logbook.has_read(course.work, cycle)
  claim never panics except [Generators.get]
  claim terminates
  claim @match_up(course, cycle, hits) and result < @blocks.size and @blocks[result].id() == id
  claim every wound in old @blocks { @has(wound.id()) }
  claim readings is none or readings == course.work.readings(order.item.born)

  index =
    @blocks.find_where(wound => not order.item.is_older_than(wound.order.item)) else @blocks.size
  if index < @blocks.size and @blocks[index].order.item == order.item { return index }
  prove (every at in 0..index { @blocks[at].id() > id })
    and every at in index..@blocks.size { @blocks[at].id() < id }
  prove is_unharmed(course, id, cycle, hits)

  if readings is none {
    var instruments =
      logbook.instruments(order.item.born, proof_only(course.work), proof_only(cycle))
    readings = sensors.read(edit instruments)
  }

  wound =
    item_wound(order, readings else panic("they've been read"), cycle, proof_only(course.work))
  proof new_wound_matches(wound, course, cycle, hits)
  @blocks.insert(index, wound)

  index
}

fn control_wound(heading: u32) -> Wound {
  var image: Image = [0; image_words]
  image[heading_word] = heading
  Wound { order: manifest.control_order, size: flight.control_bytes, intact: image, damaged: image }
}

// Returns an item's block as it is when this cycle starts.
fn item_wound(order: Order, readings: Readings, cycle: u32, work: ProofOnly<Workload>) -> Wound {
  spec id = id_of(order.item)
  proved require work.has_order(order)
    and id != 0
    and readings == work.readings(order.item.born)
    and work.is_live(id, cycle)
  claim never panics
  claim terminates
  claim result == Wound { order, size: result.size, intact: result.intact, damaged: result.intact }
  claim result.size == work.size(id) and result.intact[0] == 0 and result.intact[1] == 0
  claim every at in delay_at..work.size(id) {
    at % 4 != 0 or result.intact[at / 4] == work.stored(id, cycle, at)
  }

  proof workload.item_is_well_made(work, id)
  var image: Image = [0; image_words]
  image[delay_at / word_bytes] = u32(order.due - cycle + 1)
  size = match order.item.kind {
    :control => panic("the control block isn't made from a reading")
    :sighting => {
      image[flight.bearing_at / word_bytes] = readings.sightings[order.item.index]
      flight.sighting_bytes
    }
    :turn => {
      turn = readings.turns[order.item.index]
      image[flight.angle_at / word_bytes] = u32.wrap(turn.rate * turn.ticks)
      image[flight.rate_at / word_bytes] = u32.wrap(turn.rate)
      flight.turn_bytes
    }
    :packet => {
      samples = readings.packets[order.item.index]
      image[flight.sample_count_at / word_bytes] = u32(samples.size)
      for index, sample in samples { image[first_sample + index] = sample }

      flight.samples_at + samples.size * word_bytes
    }
  }

  Wound { order, size, intact: image, damaged: image }
}

const first_sample = flight.samples_at / word_bytes

// Returns a cycle's output less the right one, or fails with the Fault that the flight program has.
// It has to be called for every cycle from a strike until the wounds have healed. `turns_due` is an
// undamaged replica's.
pub fn Wounds.run_cycle(
  edit self,
  cycle: u32,
  turns_due: Int,
  logbook: Logbook,
  past: Past,
  course: ProofOnly<Course>,
) -> Output {
  proved require @match_up(course, cycle, none)
    and past.is_of(course, cycle)
    and logbook.has_read(course.work, cycle)
  proved require turns_due == course.work.total(:due(1), cycle)
  claim never panics except [Generators.get]
  claim terminates
  claim if fails Fault(fault) { course.sweep_trouble(cycle) == fault }
  claim if succeeds {
    course.sweep_trouble(cycle) is none
      and is_error(result, course.output(cycle), course.work.output(cycle))
      and @are_ready(course, cycle + 1)
  }

  sends_all = @blocks.any(wound => wound.affects_checksum(cycle))
  if sends_all { @add_due_packets(cycle, logbook, course) }

  proof workload.watchdog_never_fires(course.work, cycle)
  var spare_steps = (flight.peak_turns - turns_due) * max_turn_ticks
  sightings = @sweep(:sighting, edit spare_steps, cycle, past, proof_only(sends_all), course)
  turns = @sweep(:turn, edit spare_steps, cycle, past, proof_only(sends_all), course)
  packets = @sweep(:packet, edit spare_steps, cycle, past, proof_only(sends_all), course)
  fix = fix_error(edit @sighted, sightings, cycle, logbook, course)
  @end_cycle(cycle, turns.value, course)
  Output { fix, heading: @heading_error, checksum: packets.checksum -% packets.right_checksum }
}

// What the wounded blocks of a list add to its sum and its length, and their checksums.
data Share { value: u32 = 0, count: u32 = 0, checksum: u32 = 0, right_checksum: u32 = 0 }

inline fn Wounds.sweep(
  self,
  list: Kind,
  edit spare_steps: Int,
  cycle: u32,
  past: Past,
  sends_all: ProofOnly<Bool>,
  course: ProofOnly<Course>,
) -> Share {
  proved require list is not :control
    and @match_up(course, cycle, none)
    and past.is_of(course, cycle)
  proved require @can_send(course.work, cycle, sends_all)
    and has_spare_steps(course, list, cycle, first_id(cycle), spare_steps)
  claim never panics
  claim terminates
  claim if fails Fault(fault) { course.list_trouble(list, cycle) == fault }
  claim if succeeds {
    course.list_trouble(list, cycle) is none
      and result.is_of(course, list, cycle, 0, sends_all, spare_steps)
  }

  proof heads_match(self, course, cycle)
  if @control is some(wound) {
    at = if list is :sighting {
      flight.sightings_at
    } else if list is :turn {
      flight.turns_at
    } else {
      flight.packets_at
    }

    wound.follow_link(at / word_bytes, list, cycle, past, course)
  }

  proof if @control is none {
    unscarred_link_holds(course.link_to(course.older(list, cycle, first_id(cycle))))
  }

  prove course.head_trouble(list, cycle) is none
  var share = Share {}
  spec var below = first_id(cycle)
  for index, wound in @blocks {
    invariant below == if index > 0 { @blocks[index - 1].id() } else { first_id(cycle) }
    invariant share.is_of(course, list, cycle, below, sends_all, spare_steps)

    proof gap_is_swept(
      self,
      share,
      course,
      list,
      cycle,
      wound.id() + 1,
      below,
      sends_all,
      spare_steps,
    )
    if wound.order.item.kind == list {
      share.add(wound, edit spare_steps, cycle, past, sends_all, course)
    } else {
      proof gap_is_swept(
        self,
        share,
        course,
        list,
        cycle,
        wound.id(),
        wound.id() + 1,
        sends_all,
        spare_steps,
      )
    }

    spec below = wound.id()
  }

  proof gap_is_swept(self, share, course, list, cycle, 0, below, sends_all, spare_steps)
  share
}

inline fn Share.add(
  edit self,
  wound: Wound,
  edit spare_steps: Int,
  cycle: u32,
  past: Past,
  sends_all: ProofOnly<Bool>,
  course: ProofOnly<Course>,
) {
  spec id = wound.id()
  spec kind = wound.order.item.kind
  proved require wound.is_item(course.work, cycle)
    and wound.matches(course, cycle, none)
    and past.is_of(course, cycle)
  proved require @is_of(course, kind, cycle, id + 1, sends_all, spare_steps)
    and (sends_all or not wound.affects_checksum(cycle))
  claim never panics
  claim terminates
  claim if fails Fault(fault) { course.trouble_below(kind, cycle, id + 1) == fault }

  claim if succeeds { @is_of(course, kind, cycle, id, sends_all, spare_steps) }

  proof {
    wound_has_its_words(wound, course, cycle)
    unfold course.item_trouble(id, cycle)
  }

  list = wound.order.item.kind
  is_due = cycle == wound.order.due
  if cycle <= wound.order.due {
    @count -%= 1
    if list is :sighting or (list is :turn and is_due) { @value -%= wound.intact[value_word(list)] }

    if list is :packet and is_due {
      @right_checksum = wound.right_checksum(@right_checksum, proof_only(course.work))
    }
  }

  if not wound.is_freed {
    // The steps of the blocks that weren't hit are only known to be within a bound.
    proof steps_are_counted(course, list, cycle, id)
    spare_steps -= wound.steps()
    if spare_steps < 0 { fail NoShortcut {} }

    prove course.steps(list, cycle, id) <= watchdog_steps
    @count +%= 1
    if list is :sighting or (list is :turn and wound.is_due()) {
      @value +%= wound.damaged[value_word(list)]
    }

    if list is :packet and wound.is_due() {
      @checksum = wound.checksum(@checksum, proof_only(cycle), course)
    }

    wound.follow_link(0, list, cycle, past, course)
  }

  proof item_is_swept(old self, self, course, cycle, id, sends_all, old spare_steps, spare_steps)
}

// The word that a sighting or a turn adds to its list's sum.
inline fn value_word(list: Kind) -> Size {
  (if list is :turn { flight.angle_at } else { flight.bearing_at }) / word_bytes
}

fn Wound.right_checksum(self, start: u32, work: ProofOnly<Workload>) -> u32 {
  spec samples = work.samples(@id())
  proved require @size == 16 + 4 * samples.size
    and every index, sample in samples { @intact[first_sample + index] == sample }
  claim never panics
  claim result == workload.add_samples(start, samples)

  var checksum = start
  for index in 0..@size / word_bytes - first_sample {
    invariant checksum == workload.add_samples(start, samples[..index])

    checksum = flight.add_to_checksum(checksum, @intact[first_sample + index])
  }

  checksum
}

fn Wound.checksum(self, start: u32, cycle: ProofOnly<Int>, course: ProofOnly<Course>) -> u32 {
  spec count = course.struck(@id(), cycle, 12)
  proved require 16 <= @size and every at in 12..@size {
    at % 4 != 0 or @damaged[at / 4] == course.struck(@id(), cycle, at)
  }

  claim never panics
  claim if 16 + 4 * count > @size {
    fails :overrun
  } else {
    succeeds and result == course.add_samples(start, @id(), cycle, count)
  }

  samples = Int(@damaged[flight.sample_count_at / word_bytes])
  if flight.samples_at + samples * word_bytes > @size { fail Fault.overrun }
  var checksum = start
  for index in 0..samples {
    checksum = flight.add_to_checksum(checksum, @damaged[first_sample + index])
  }

  checksum
}

fn Wound.is_due(self) -> Bool { @damaged[delay_at / word_bytes] <= 1 }

fn Wound.affects_checksum(self, cycle: Int) -> Bool {
  @order.item.kind is :packet and (cycle == @order.due or (@is_due() and not @is_freed))
}

// A checksum depends on the order of all its packets, so those that weren't hit are needed too.
fn Wounds.add_due_packets(edit self, cycle: u32, logbook: Logbook, course: ProofOnly<Course>) {
  proved require @match_up(course, cycle, none) and logbook.has_read(course.work, cycle)
  claim never panics except [Generators.get]
  claim terminates
  claim @match_up(course, cycle, none) and @can_send(course.work, cycle, true)

  recorded = Int(cycle) - packet_delay
  if recorded < 1 { return }
  manifest = logbook.manifest(recorded, proof_only(course.work), proof_only(cycle))
  spec first = first_id(recorded) + workload.first_row(:packet)
  var readings: Readings? = none
  for index in 0..manifest.count(:packet) {
    invariant readings is none or readings == course.work.readings(recorded)
    invariant @match_up(course, cycle, none) and every id in first..first + index { @has(id) }

    proof unfold course.work.class(first + index)
    _ = @find_or_add(
      manifest.order(Item { kind: :packet, born: recorded, index }),
      cycle,
      logbook,
      edit readings,
      proof_only(none),
      course,
    )
  }
}

// Returns how many of the watchdog's steps the block takes, or fails if that's more than all of
// them.
fn Wound.steps(self) -> Int {
  spec ticks = if @order.item.kind is :turn and @is_due() {
    workload.ticks(@damaged[3], @damaged[4])
  } else {
    0
  }

  claim never panics
  claim terminates
  claim if ticks <= watchdog_steps { succeeds and result == 1 + ticks } else { fails :watchdog }

  if @order.item.kind is not :turn or not @is_due() { return 1 }
  1 + flight.ticks_to_turn(
    @damaged[flight.angle_at / word_bytes],
    @damaged[flight.rate_at / word_bytes],
  )
}

// Fails as the heap does if the link that starts at a word has been changed.
fn Wound.follow_link(
  self,
  word: Size,
  list: Kind,
  cycle: u32,
  past: Past,
  course: ProofOnly<Course>,
) {
  spec holder = @order.item
  spec target = course.link_to(
    course.older(list, cycle, if holder.kind is :control { first_id(cycle) } else { @id() })
  )
  proved require word + 1 < link_words and past.is_of(course, cycle) and list is not :control
  proved require holder.kind is :control or (holder.kind == list and @is_item(course.work, cycle))
  claim never panics
  claim terminates
  claim if succeeds {
    link_trouble(target, @link_scar(word), @link_scar(word + 1)) is none
  }

  claim if fails Fault(fault) {
    link_trouble(target, @link_scar(word), @link_scar(word + 1)) == fault
  }

  (flips, seal_flips) = (@damaged[word], @damaged[word + 1])
  (wiped, seal_wiped) = (@wiped[word], @wiped[word + 1])
  proof seal_is_tested(target, flips, seal_flips, wiped, seal_wiped)
  if wiped == 0 and seal_wiped == 0 {
    if flips != 0 or seal_flips != 0 { fail Fault.bad_link }
    return
  }

  // No storm both flips bits and zeroes them.
  if flips != 0 or seal_flips != 0 { fail NoShortcut {} }

  // Zeroing any bit that was set breaks the seal, and each bit is set in one word or the other.
  if (wiped & seal_wiped) != 0 { fail Fault.bad_link }
  link = past.link(@order.item, list, cycle, course)
  if (link & wiped) != 0 or (~link & seal_wiped) != 0 { fail Fault.bad_link }
}

// Takes the wounds on to the start of the next cycle.
fn Wounds.end_cycle(edit self, cycle: u32, turned: u32, course: ProofOnly<Course>) {
  proved require cycle >= 1 and @match_up(course, cycle, none)
  proved require turned
    == u32.wrap(course.total(:value(:turn), cycle) - course.work.total(:value(:turn), cycle))
  claim never panics
  claim terminates
  claim @are_ready(course, cycle + 1)

  proof { heads_match(self, course, cycle) }

  @heading_error +%= turned
  if @control is some(wound) {
    @heading_error +%= wound.damaged[heading_word] -% wound.intact[heading_word]
  }

  @control = none
  prove @heading_error == calm.heading_error(course, cycle)
  for index in 0..@blocks.size { @blocks[index].age(proof_only(cycle), course) }

  spec aged = @blocks
  prove are_in_order(aged)
  @blocks.retain(wound => not wound.is_freed or cycle < wound.order.due)
  proof cycle_ends(old self, self, aged, course, cycle)
}

inline fn Wound.age(edit self, cycle: ProofOnly<Int>, course: ProofOnly<Course>) {
  proved require @is_item(course.work, cycle) and @matches(course, cycle, none)
  claim never panics
  claim @order == old @order and @matches(course, cycle + 1, [])

  spec id = @id()
  proof {
    unfold @matches(course, cycle, none)
    wound_has_its_words(self, course, cycle)
    placement.due_follows_life(course, id, cycle)
  }

  // The link was unchanged, and may be rewritten from here on.
  @wiped = [0; link_words]
  @damaged[0] = 0
  @damaged[1] = 0
  @is_freed |= @is_due()
  @damaged[delay_at / word_bytes] -%= 1
  prove @is_freed or every at in 8..@size {
    at % 4 != 0 or @damaged[at / 4] == course.stored(id, cycle + 1, at)
  }
}

// Returns none if the replica has no sightings left, and so no fix.
fn fix_error(
  edit sighted: [Sighted; sighting_delay],
  share: Share,
  cycle: u32,
  logbook: Logbook,
  course: ProofOnly<Course>,
) -> u32? {
  spec work = course.work
  proved require cycle >= 1 and are_sighted(sighted, work) and logbook.has_read(work, cycle)
  proved require share.value
    == u32.wrap(course.total(:value(:sighting), cycle) - work.total(:value(:sighting), cycle))
  proved require share.count
    == u32.wrap(course.total(:steps(:sighting), cycle) - work.total(:steps(:sighting), cycle))
  proved require course.total(:steps(:sighting), cycle) <= watchdog_steps
  claim never panics except [Generators.get]
  claim terminates
  claim if succeeds {
    are_sighted(sighted, work)
      and is_fix_error(result, course.output(cycle).fix, work.output(cycle).fix)
  }

  proof workload.watchdog_never_fires(work, cycle)
  if share.value == 0 and share.count == 0 { return 0 }
  first = max(Int(cycle) - sighting_delay, 1)
  proof old_sightings_are_gone(work, cycle, first_id(first))
  var sum: u32 = 0, right_count: u32 = 0
  for recorded in first..Int(cycle) {
    invariant are_sighted(sighted, work) and right_count <= 20 * (recorded - first)
    invariant sum == u32.wrap(work.sum(:value(:sighting), cycle, first_id(recorded)))
    invariant right_count == work.sum(:steps(:sighting), cycle, first_id(recorded))

    at = recorded % sighting_delay
    if sighted[at].born != recorded {
      sighted[at] =
        sight(recorded, logbook.instruments(recorded, proof_only(work), proof_only(cycle)))
    }

    proof sightings_add_up(work, cycle, recorded, 32)
    sum +%= sighted[at].sum
    right_count += sighted[at].count
  }

  // Only the first cycle has no sightings, and it has none to hit.
  if right_count == 0 { fail NoShortcut {} }
  count = right_count +% share.count
  if count == 0 { return none }
  ((sum +% share.value) / count) -% (sum / right_count)
}

fn sight(recorded: Int, start: random.Rng) -> Sighted {
  claim never panics
  claim terminates
  claim result.born == recorded and result.is_of(start)

  var instruments = copy start, sum: u32 = 0
  bearings = sensors.read_sightings(edit instruments)
  for index, bearing in bearings {
    invariant sum == u32.wrap(sum_of_bearings(start, index))

    sum +%= bearing
  }

  Sighted { born: recorded, sum, count: u8(bearings.size) }
}
