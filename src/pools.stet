// Numbers the slots of a flight computer's heap in one sequence, from the lowest address up.
//
// The entries of the allocator's lists of vacant slots are numbered in the same way, and are called
// positions. So slot n starts out at position n, its home.
import ./allocator { SizeClass, class_count, class_of, slot_bytes }
import ./flight { Slack }

pub type Slot = u32
pub type Position = u32

pub data Pool {
  first: Slot,
  slots: u32,
  offset: Size,

  // An allocation fills its gap in the list with the last entry. The workload is too small to make
  // that one of the entries below this position, which therefore stay put until they're drawn.
  shoreline: Position,
}

pub data Pools { by_class: [Pool; class_count], heap_bytes: Size }

pub fn Pools.new(slack: Slack) -> Pools {
  counts = flight.slot_counts(slack)
  peaks = flight.slot_counts(1)
  var by_class = [Pool { first: 0, slots: 0, offset: 0, shoreline: 0 }; class_count]
  var first: Slot = 0, offset: Size = 0
  for class in 0..class_count {
    slots = u32(counts[class])
    by_class[class] = Pool { first, slots, offset, shoreline: first + slots - u32(peaks[class]) }
    first += slots
    offset += counts[class] * slot_bytes(class)
  }

  Pools { by_class, heap_bytes: offset }
}

pub fn Pools.slot_count(self) -> Size { @by_class[3].first + @by_class[3].slots }

// A slot's size is 16 bytes, doubled for each class.
pub inline fn size_bits(class: SizeClass) -> Int { 4 + class }

// Returns the address just past a pool.
pub inline fn Pools.end_of(self, class: SizeClass) -> Size {
  @by_class[class].offset + (Int(@by_class[class].slots) << size_bits(class))
}

pub inline fn Pools.class_at(self, address: Size) -> SizeClass {
  Int(address >= @by_class[1].offset)
    + Int(address >= @by_class[2].offset)
    + Int(address >= @by_class[3].offset)
}

pub inline fn Pools.class_of(self, slot: Slot) -> SizeClass {
  Int(slot >= @by_class[1].first)
    + Int(slot >= @by_class[2].first)
    + Int(slot >= @by_class[3].first)
}

pub inline fn Pools.slot_at(self, class: SizeClass, address: Size) -> Slot {
  @by_class[class].first + u32((address - @by_class[class].offset) >> size_bits(class))
}

pub inline fn Pools.offset_of(self, class: SizeClass, slot: Slot) -> Size {
  @by_class[class].offset + (Int(slot - @by_class[class].first) << size_bits(class))
}
