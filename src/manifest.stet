// The items that one cycle's readings add to the heap, without their contents. That's all that the
// placement of blocks depends on.
import random
import ./allocator { SizeClass, class_of }
import ./model/draws
import ./flight { packet_delay, sighting_delay }
import ./model/outline
import ./sensors { between }
import ./heap

// The control block is followed by the lists' items, in the order that a cycle deals with them.
pub type Kind = control | sighting | turn | packet

// Names a block by the reading that it was made for, and so means the same in every replica.
pub data Item { kind: Kind, born: Int, index: Int }

pub const control_block = Item { kind: :control, born: 0, index: 0 }

// Whether it was allocated before the other.
pub inline fn Item.is_older_than(self, other: Item) -> Bool {
  if @born != other.born {
    @born < other.born
  } else if @kind != other.kind {
    Int(@kind) < Int(other.kind)
  } else {
    @index < other.index
  }
}

// An item, the pool that it's in, and the cycle that frees it if its delay isn't corrupted.
pub data Order { item: Item, class: SizeClass, due: Int }

pub const control_order = Order { item: control_block, class: 1, due: Int.max_value() }

// A packet with more samples than this goes in the last size class.
pub const max_medium_samples = 12

// The fields are bytes of one word, so that a vector can hold a manifest in each lane.
pub data Manifest { bits: u64 = 0 }

pub const sightings_shift = 0
pub const turns_shift = 8
pub const packets_shift = 16
pub const large_packets_shift = 24  // a bit for each packet
pub const turn_delays_shift = 32    // a byte for each turn

inline fn Manifest.byte(self, shift: Int) -> Int {
  require 0 <= shift < 64
  claim never panics

  Int(u8.wrap(@bits >> shift))
}

pub inline fn Manifest.count(self, kind: Kind) -> Int {
  match kind {
    :control => 0
    :sighting => @byte(sightings_shift)
    :turn => @byte(turns_shift)
    :packet => @byte(packets_shift)
  }
}

pub inline fn Manifest.class(self, kind: Kind, index: Size) -> SizeClass {
  require kind is not :packet or index <= sensors.max_packets
  claim never panics

  match kind {
    :sighting => 0
    :control | :turn => 1
    :packet => 2 + ((@byte(large_packets_shift) >> index) & 1)
  }
}

// Counts how many of the first items in a list go in one of its pools.
pub inline fn Manifest.count_in_pool(self, class: SizeClass, items: Size) -> Int {
  require class < 2 or items <= sensors.max_packets
  claim never panics
  claim 0 <= result <= items

  if class < 2 { return items }
  large = (@byte(large_packets_shift) & ((1 << items) - 1)).count_ones()
  if class == 3 { large } else { items - large }
}

// The item has to be one of this manifest's.
pub inline fn Manifest.order(self, item: Item) -> Order {
  delay = match item.kind {
    :control => return control_order
    :sighting => sighting_delay
    :turn => @turn_delay(item.index)
    :packet => packet_delay
  }

  Order { item, class: @class(item.kind, item.index), due: item.born + delay }
}

// Whether the sensors could have given it.
pub spec fn Manifest.is_possible(self) -> Bool {
  sensors.min_sightings <= @count(:sighting) <= sensors.max_sightings
    and sensors.min_turns <= @count(:turn) <= sensors.max_turns
    and sensors.min_packets <= @count(:packet) <= sensors.max_packets
    and @byte(large_packets_shift) < 1 << @count(:packet)
    and every index in 0..sensors.max_turns {
      @turn_delay(index) <= sensors.max_turn_delay
        and (@turn_delay(index) > 0) == (index < @count(:turn))
    }
}

// How many of its items go in a pool.
pub spec fn Manifest.taken(self, class: SizeClass) -> Int {
  large = @byte(large_packets_shift).count_ones()
  match class {
    0 => @count(:sighting)
    1 => @count(:turn)
    2 => @count(:packet) - large
    else => large
  }
}

// How many of those are due after this many cycles.
pub spec fn Manifest.due_after(self, class: SizeClass, delay: Int) -> Int {
  match class {
    0 => if delay == sighting_delay { @taken(class) } else { 0 }
    1 => Int(@turn_delay(0) == delay) + Int(@turn_delay(1) == delay) + Int(@turn_delay(2) == delay)
    else => if delay == packet_delay { @taken(class) } else { 0 }
  }
}

// Whether it lists the readings that the generator gives.
pub spec fn Manifest.describes(self, rng: random.Rng) -> Bool {
  claim if result { @is_possible() }

  @count(:sighting) == outline.sightings(rng)
    and @count(:turn) == outline.turns(rng)
    and @count(:packet) == outline.packets(rng)
    and @byte(large_packets_shift) == large_packets(rng, outline.packets(rng))
    and every index in 0..sensors.max_turns {
      @turn_delay(index)
        == if index < outline.turns(rng) { outline.turn_delay(rng, index) } else { 0 }
    }
}

// A turn that's missing has no delay.
pub inline fn Manifest.turn_delay(self, index: Int) -> Int {
  claim never panics

  if 0 <= index < sensors.max_turns { @byte(turn_delays_shift + 8 * index) } else { 0 }
}

// A bit for each of the first packets that's in the last size class.
pub spec fn large_packets(rng: random.Rng, packets: Int) -> Int {
  claim 0 <= result < 1 << max(packets, 0)

  if packets <= 0 { return 0 }
  is_large = outline.samples(rng, packets - 1) > max_medium_samples
  large_packets(rng, packets - 1) + if is_large { 1 << (packets - 1) } else { 0 }
}

// The bits of the first few turns' delays.
pub spec fn turn_delays(rng: random.Rng, turns: Int) -> Int {
  (if turns > 0 { outline.turn_delay(rng, 0) } else { 0 })
    + (if turns > 1 { outline.turn_delay(rng, 1) << 8 } else { 0 })
    + if turns > 2 { outline.turn_delay(rng, 2) << 16 } else { 0 }
}

// The manifest of the readings that a generator gives.
pub spec fn Manifest.of(rng: random.Rng) -> Manifest {
  claim result.describes(rng)

  (turns, packets) = (outline.turns(rng), outline.packets(rng))
  Manifest.pack(
    u64(outline.sightings(rng)),
    u64(turns),
    u64(packets),
    u64(large_packets(rng, packets)),
    u64(turn_delays(rng, turns)),
  )
}

// Makes the same draws as sensors.read, but keeps none of the data.
pub fn Manifest.read(edit instruments: random.Rng) -> Manifest {
  spec start = old instruments
  claim result == Manifest.of(start) and instruments == outline.next_cycle(start)

  var rng = instruments
  sightings = between(edit rng, sensors.min_sightings, sensors.max_sightings)
  skip(edit rng, sightings)

  turns = between(edit rng, sensors.min_turns, sensors.max_turns)
  var delays: u64 = 0
  for index in 0..turns {
    invariant rng == outline.turn_start(start, index) and delays == turn_delays(start, index)

    delays += u64(sensors.random_turn(edit rng).delay) << (8 * index)
  }

  packets = between(edit rng, sensors.min_packets, sensors.max_packets)
  var large: u64 = 0
  for index in 0..packets {
    invariant rng == outline.packet_start(start, index)
    invariant large == large_packets(start, index) and large < 1 << index

    samples = between(edit rng, sensors.min_samples, sensors.max_samples)
    skip(edit rng, samples)
    large += u64(samples > max_medium_samples) << index
  }

  instruments = rng
  Manifest.pack(u64(sightings), u64(turns), u64(packets), large, delays)
}

pub inline fn Manifest.pack(
  sightings: u64,
  turns: u64,
  packets: u64,
  large: u64,
  delays: u64,
) -> Manifest {
  claim if sightings < 256 and turns < 256 and packets < 256 and large < 256 and delays < 1 << 24 {
    result.count(:sighting) == sightings
      and result.count(:turn) == turns
      and result.count(:packet) == packets
      and result.byte(large_packets_shift) == large
      and result.turn_delay(0) == delays % 256
      and result.turn_delay(1) == delays / 256 % 256
      and result.turn_delay(2) == delays / 65_536
  }

  Manifest {
    bits: (sightings <<% sightings_shift)
      | (turns <<% turns_shift)
      | (packets <<% packets_shift)
      | (large <<% large_packets_shift)
      | (delays <<% turn_delays_shift),
  }
}

inline fn skip(edit rng: random.Rng, count: Size) {
  claim rng == draws.skipped(old rng, count)

  for done in 0..count {
    invariant rng == draws.skipped(old rng, done)

    _ = rng.next()
  }
}

// A manifest has an order for each block that the flight program allocates for the same readings,
// in the same pool and with the same delay.
pub proof fn orders_are_the_readings(
  manifest: Manifest,
  readings: sensors.Readings,
  rng: random.Rng,
  born: u32,
) {
  require manifest.describes(rng), readings.has_outline(rng)
  claim manifest.count(:sighting) == readings.sightings.size
  claim manifest.count(:turn) == readings.turns.size
  claim manifest.count(:packet) == readings.packets.size
  claim every index in 0..readings.sightings.size {
    item = Item { kind: :sighting, born, index }
    manifest.order(item) returns _
      and manifest.order(item).class == class_of(flight.sighting_bytes)
      and manifest.order(item).due == born + sighting_delay
  }

  claim every index, turn in readings.turns {
    item = Item { kind: :turn, born, index }
    manifest.order(item) returns _
      and manifest.order(item).class == class_of(flight.turn_bytes)
      and manifest.order(item).due == born + turn.delay
  }

  claim every index, samples in readings.packets {
    item = Item { kind: :packet, born, index }
    manifest.order(item) returns _
      and manifest.order(item).class == class_of(flight.samples_at + samples.size * heap.word_bytes)
      and manifest.order(item).due == born + packet_delay
  }

  large_packets_has_bits(rng, outline.packets(rng))
}

pub proof fn large_packets_has_bits(rng: random.Rng, packets: Int) {
  require 0 <= packets <= sensors.max_packets
  claim 0 <= large_packets(rng, packets) < 1 << packets
  claim every index in 0..packets {
    ((large_packets(rng, packets) >> index) & 1)
      == Int(outline.samples(rng, index) > max_medium_samples)
  }

  if packets > 0 {
    large_packets_has_bits(rng, packets - 1)
    is_large = outline.samples(rng, packets - 1) > max_medium_samples
    adding_a_bit(u8(large_packets(rng, packets - 1)), u8(packets - 1), is_large)
  }
}

proof fn adding_a_bit(bits: u8, at: u8, is_set: Bool) {
  require at < 8, bits < 1 << at
  claim every index in 0..8 {
    (((bits + if is_set { 1 << at } else { 0 }) >> index) & 1)
      == if index == at { Int(is_set) } else { (bits >> index) & 1 }
  } by bits
}

pub proof fn packet_joins_one_pool(bits: u64, index: Int) {
  require 0 <= index < sensors.max_packets

  spec manifest = Manifest { bits }
  spec class = manifest.class(:packet, index)
  claim class == if (bits & (u64(1) << (large_packets_shift + index))) != 0 { 3 } else { 2 }
  claim 0 <= manifest.count_in_pool(class, index)
  claim manifest.count_in_pool(class, index + 1) == manifest.count_in_pool(class, index) + 1
  claim manifest.count_in_pool(5 - class, index + 1) == manifest.count_in_pool(5 - class, index)
}
