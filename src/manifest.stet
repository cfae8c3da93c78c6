// The items that one cycle's readings add to the heap, without their contents. That's all that the
// placement of blocks depends on.
import random
import ./allocator { SizeClass }
import ./flight { packet_delay, sighting_delay }
import ./sensors

// The control block is followed by the lists' items, in the order that a cycle deals with them.
pub type Kind = control | sighting | turn | packet

// Names a block by the reading that it was made for, and so means the same in every replica.
pub data Item { kind: Kind, born: Int, index: Int }

pub const control_block = Item { kind: :control, born: 0, index: 0 }

// Only meaningful for two items of one list.
pub inline fn Item.is_older_than(self, other: Item) -> Bool {
  @born < other.born or (@born == other.born and @index < other.index)
}

// An item, the pool that it's in, and the cycle that frees it if its delay isn't corrupted.
pub data Order { item: Item, class: SizeClass, due: Int }

pub const control_order = Order { item: control_block, class: 1, due: Int.max_value() }

// A packet with more samples than this goes in the last size class.
pub const max_medium_samples = 12

// The fields are bytes of one word, so that a vector can hold a manifest in each lane.
pub data Manifest { bits: u64 = 0 }

pub const sightings_shift = 0
pub const turns_shift = 8
pub const packets_shift = 16
pub const large_packets_shift = 24  // a bit for each packet
pub const turn_delays_shift = 32    // a byte for each turn

inline fn Manifest.byte(self, shift: Int) -> Int { Int(u8.wrap(@bits >> shift)) }

pub inline fn Manifest.count(self, kind: Kind) -> Int {
  match kind {
    :control => 0
    :sighting => @byte(sightings_shift)
    :turn => @byte(turns_shift)
    :packet => @byte(packets_shift)
  }
}

pub inline fn Manifest.class(self, kind: Kind, index: Size) -> SizeClass {
  match kind {
    :sighting => 0
    :control | :turn => 1
    :packet => 2 + ((@byte(large_packets_shift) >> index) & 1)
  }
}

// Counts how many of the first items in a list go in one of its pools.
pub inline fn Manifest.count_in_pool(self, class: SizeClass, items: Size) -> Int {
  if class < 2 { return items }
  large = (@byte(large_packets_shift) & ((1 << items) - 1)).count_ones()
  if class == 3 { large } else { items - large }
}

// The item has to be one of this manifest's.
pub inline fn Manifest.order(self, item: Item) -> Order {
  delay = match item.kind {
    :control => return control_order
    :sighting => sighting_delay
    :turn => @byte(turn_delays_shift + 8 * item.index)
    :packet => packet_delay
  }

  Order { item, class: @class(item.kind, item.index), due: item.born + delay }
}

// Visits the orders in the sequence that the flight program allocates them.
pub inline fn Manifest.each_order<E>(self, cycle: Int, visit: fn(Order) fails E) {
  for index in 0..@count(:sighting) { visit(@order(Item { kind: :sighting, born: cycle, index })) }
  for index in 0..@count(:turn) { visit(@order(Item { kind: :turn, born: cycle, index })) }
  for index in 0..@count(:packet) { visit(@order(Item { kind: :packet, born: cycle, index })) }
}

// Makes the same draws as sensors.read, but keeps none of the data.
pub fn Manifest.read(edit instruments: random.Rng) -> Manifest {
  var rng = instruments
  sightings = rng.between(sensors.min_sightings, sensors.max_sightings)
  for _ in 0..sightings { _ = rng.next() }
  var bits = sightings << sightings_shift

  turns = rng.between(sensors.min_turns, sensors.max_turns)
  bits |= turns << turns_shift
  for index in 0..turns {
    bits |= sensors.random_turn(edit rng).delay << (turn_delays_shift + 8 * index)
  }

  packets = rng.between(sensors.min_packets, sensors.max_packets)
  bits |= packets << packets_shift
  for index in 0..packets {
    samples = rng.between(sensors.min_samples, sensors.max_samples)
    for _ in 0..samples { _ = rng.next() }
    bits |= Int(samples > max_medium_samples) << (large_packets_shift + index)
  }

  instruments = rng
  Manifest { bits: u64(bits) }
}
