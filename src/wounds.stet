// Works out what the flight program does with a damaged heap, from just the blocks that were hit.
// The rest of the heap gives what it gives in every other replica, so the output is kept as a
// difference from the right one.
import random
import ./allocator { BlockSize, max_block_bytes }
import ./flight { Output, delay_at, heading_at, packet_delay, sighting_delay }
import ./heap { Fault, link_bytes, word_bytes }
import ./manifest { Item, Kind, Order }
import ./radiation { Burst }
import ./retrace { Link }
import ./sensors { Readings, max_turn_ticks }
import ./tracker { NoShortcut }

// The difference between a right answer and itself.
pub const no_error = Output { fix: 0, heading: 0, checksum: 0 }

type Image = [u8; max_block_bytes]

// A block that was hit. Its links aren't known, so they start as zeros and collect the flipped
// bits.
data Wound {
  order: Order,
  size: BlockSize,
  intact: Image,
  damaged: Image,

  // The bits of its links that were zeroed. No storm both flips bits and zeroes them.
  wiped: [u8; heading_at] = [0; heading_at],

  // A block that's freed early is still missed, until it would have been due.
  is_freed: Bool = false,
}

// The sum and the number of some bearings.
data Bearings { sum: u32 = 0, count: u32 = 0 }

pub type Wounds {
  // In the order that a cycle comes to them.
  blocks: List<Wound> = [],
  heading_error: u32 = 0,

  // Each recent cycle's sightings, up to and including sighted_until.
  sighted: [Bearings; sighting_delay] = [Bearings {}; sighting_delay],
  sighted_until: Int = 0,
}

pub fn Wounds.new() -> Wounds { Wounds {} }

// Once they've healed, every cycle's error is the lasting one, until the next strike.
pub fn Wounds.have_healed(self) -> Bool { @blocks.is_empty() }

pub fn Wounds.lasting_error(self) -> Output { Output { ..no_error, heading: @heading_error } }

// Applies a burst to the live block at an offset, and returns the cycle that will now free it.
// `instruments_at` has to give the sensors' generator at the start of cycle 1, and of any cycle
// that a live item could have been recorded in.
pub fn Wounds.strike(
  edit self,
  order: Order,
  offset: Size,
  burst: Burst,
  cycle: Int,
  instruments_at: fn(Int) -> random.Rng,
) -> Int {
  heading_error = @heading_error
  index = @find_or_add(order.item, () => {
    if order.item.kind is :control {
      return control_wound(retrace.heading(instruments_at(1), cycle) +% heading_error)
    }

    var instruments = instruments_at(order.item.born)
    item_wound(order, sensors.read(edit instruments), cycle)
  })

  edit wound = @blocks[index]
  links_end = if order.item.kind is :control { heading_at } else { link_bytes }
  for at in 0..wound.size {
    hit = burst.hit_at(offset + at) else continue
    wound.damaged[at] = burst.damaged(hit, wound.damaged[at])
    if burst.damage is :zero and at < links_end { wound.wiped[at] = 0xff }
  }

  if order.item.kind is :control { return order.due }
  cycle + max(Int(wound.damaged.load_le32(delay_at)), 1) - 1
}

inline fn Wounds.find_or_add(edit self, item: Item, make: fn() -> Wound) -> Size {
  index = @blocks.partition_point(wound => comes_before(wound.order.item, item))
  if @blocks.get(index)?.order.item != item { @blocks.insert(index, make()) }
  index
}

fn comes_before(a: Item, b: Item) -> Bool {
  if a.kind == b.kind { b.is_older_than(a) } else { Int(a.kind) < Int(b.kind) }
}

fn control_wound(heading: u32) -> Wound {
  var image: Image = [0; max_block_bytes]
  image.store_le32(heading_at, heading)
  Wound { order: manifest.control_order, size: flight.control_bytes, intact: image, damaged: image }
}

// Returns an item's block as it is when this cycle starts.
fn item_wound(order: Order, readings: Readings, cycle: Int) -> Wound {
  var image: Image = [0; max_block_bytes]
  image.store_le32(delay_at, u32(order.due - cycle + 1))
  size = match order.item.kind {
    :control => panic("the control block isn't made from a reading")
    :sighting => {
      image.store_le32(flight.bearing_at, readings.sightings[order.item.index])
      flight.sighting_bytes
    }
    :turn => {
      turn = readings.turns[order.item.index]
      image.store_le32(flight.angle_at, u32.wrap(turn.rate * turn.ticks))
      image.store_le32(flight.rate_at, u32.wrap(turn.rate))
      flight.turn_bytes
    }
    :packet => {
      samples = readings.packets[order.item.index]
      image.store_le32(flight.sample_count_at, u32(samples.size))
      for index, sample in samples {
        image.store_le32(flight.samples_at + index * word_bytes, sample)
      }

      flight.samples_at + samples.size * word_bytes
    }
  }

  Wound { order, size, intact: image, damaged: image }
}

// What the wounded blocks add to a cycle's output.
data Share { bearings: Bearings = Bearings {}, turned: u32 = 0, checksum: u32 = 0 }

fn Share.add(edit self, wound: Wound, image: Image, is_due: Bool) {
  match wound.order.item.kind {
    :control => @turned +%= image.load_le32(heading_at)
    :sighting => @bearings.add(Bearings { sum: image.load_le32(flight.bearing_at), count: 1 })
    :turn => if is_due { @turned +%= image.load_le32(flight.angle_at) }
    :packet => if is_due {
      for index in 0..Int(image.load_le32(flight.sample_count_at)) {
        at = flight.samples_at + index * word_bytes
        if at + word_bytes > wound.size { fail Fault.overrun }
        @checksum = flight.add_to_checksum(@checksum, image.load_le32(at))
      }
    }
  }
}

fn Bearings.add(edit self, other: Bearings) {
  @sum +%= other.sum
  @count +%= other.count
}

// Returns a cycle's output less the right one, or fails with the Fault that the flight program has.
// It has to be called for every cycle from a strike until the wounds have healed. `turns_due` is an
// undamaged replica's, and `offset_in` says what a link held before it was hit.
pub fn Wounds.run_cycle(
  edit self,
  cycle: Int,
  turns_due: Int,
  instruments_at: fn(Int) -> random.Rng,
  offset_in: fn(Link) -> u32?,
) -> Output {
  if @blocks.any(wound => wound.affects_checksum(cycle)) { @add_due_packets(cycle, instruments_at) }

  var right = Share {}, actual = Share {}, control: Wound? = none
  var spare_steps = (flight.peak_turns - turns_due) * max_turn_ticks
  if @blocks.first()?.order.item.kind == :control {
    wound = @blocks.remove(0)
    right.add(wound, wound.intact, false)
    actual.add(wound, wound.damaged, false)
    control = wound
  }

  for (list, head_at) in flight_lists {
    if control is some(wound) { wound.follow_link(head_at, list, offset_in) }
    for edit wound in @blocks {
      if wound.order.item.kind != list { continue }
      if cycle <= wound.order.due { right.add(wound, wound.intact, cycle == wound.order.due) }
      if wound.is_freed { continue }

      // The steps of the blocks that weren't hit are only known to be within a bound.
      spare_steps -= wound.steps()
      if spare_steps < 0 { fail NoShortcut {} }

      actual.add(wound, wound.damaged, wound.is_due())
      wound.follow_link(flight.next_at, list, offset_in)
      wound.wiped = [0; heading_at]  // The link was unchanged, and may be rewritten from here on.
      wound.is_freed = wound.is_due()
      wound.damaged.store_le32(delay_at, wound.damaged.load_le32(delay_at) -% 1)
    }
  }

  @blocks.retain(wound => not wound.is_freed or cycle < wound.order.due)
  @heading_error +%= actual.turned -% right.turned
  Output {
    fix: @fix_error(cycle, right.bearings, actual.bearings, instruments_at),
    heading: @heading_error,
    checksum: actual.checksum -% right.checksum,
  }
}

const flight_lists: [(Kind, Size); 3] = [
  (:sighting, flight.sightings_at),
  (:turn, flight.turns_at),
  (:packet, flight.packets_at),
]

fn Wound.is_due(self) -> Bool { @damaged.load_le32(delay_at) <= 1 }

fn Wound.affects_checksum(self, cycle: Int) -> Bool {
  @order.item.kind is :packet and (cycle == @order.due or (@is_due() and not @is_freed))
}

// A checksum depends on the order of all its packets, so those that weren't hit are needed too.
fn Wounds.add_due_packets(edit self, cycle: Int, instruments_at: fn(Int) -> random.Rng) {
  born = cycle - packet_delay
  if born < 1 { return }
  var instruments = instruments_at(born)
  readings = sensors.read(edit instruments)
  for index, samples in readings.packets {
    item = Item { kind: :packet, born, index }
    class = allocator.class_of(flight.samples_at + samples.size * word_bytes)
    _ = @find_or_add(item, () => item_wound(Order { item, class, due: cycle }, readings, cycle))
  }
}

// Returns how many of the watchdog's steps the block takes, or fails if that's more than all of
// them.
fn Wound.steps(self) -> Int {
  if @order.item.kind is not :turn or not @is_due() { return 1 }
  1 + flight.ticks_to_turn(@damaged.load_le32(flight.angle_at), @damaged.load_le32(flight.rate_at))
}

// Fails as the heap does if the link's seal is broken.
fn Wound.follow_link(self, at: Size, list: Kind, offset_in: fn(Link) -> u32?) {
  flips = @damaged.load_le32(at)
  if flips != @damaged.load_le32(at + word_bytes) { fail Fault.bad_link }

  // The seal still fits, and there's no telling from here where the link leads.
  if flips != 0 { fail NoShortcut {} }

  // Zeroing any bit that was set breaks the seal, and each bit is set in one word or the other.
  if (@wiped.load_le32(at) & @wiped.load_le32(at + word_bytes)) != 0 { fail Fault.bad_link }
  wiped = @wiped.load_le64(at)
  if wiped == 0 { return }
  link = heap.link_bits(offset_in(Link { holder: @order.item, list }))
  if (link & wiped) != 0 { fail Fault.bad_link }
}

// Returns none if the replica has no sightings left, and so no fix.
fn Wounds.fix_error(
  edit self,
  cycle: Int,
  right: Bearings,
  actual: Bearings,
  instruments_at: fn(Int) -> random.Rng,
) -> u32? {
  if actual == right { return 0 }
  for born in max(@sighted_until + 1, cycle - sighting_delay)..cycle {
    var instruments = instruments_at(born), bearings = Bearings {}
    for bearing in sensors.read_sightings(edit instruments) {
      bearings.add(Bearings { sum: bearing, count: 1 })
    }

    @sighted[born % sighting_delay] = bearings
    @sighted_until = born
  }

  var all = Bearings {}
  for bearings in @sighted { all.add(bearings) }
  count = all.count - right.count + actual.count
  if count == 0 { return none }
  ((all.sum -% right.sum +% actual.sum) / count) -% (all.sum / all.count)
}
