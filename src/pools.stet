// Numbers the slots of a flight computer's heap in one sequence, from the lowest address up.
//
// The entries of the allocator's lists of vacant slots are numbered in the same way, and are called
// positions. So slot n starts out at position n, its home.
import ./allocator { SizeClass, class_count, class_of, slot_bytes }
import ./flight { Slack }

pub type Slot = u32
pub type Position = u32

pub data Pool {
  first: Slot,
  slots: u32,
  offset: Size,

  // An allocation fills its gap in the list with the last entry. The workload is too small to make
  // that one of the entries below this position, which therefore stay put until they're drawn.
  shoreline: Position,
}

// No heap has this many slots.
pub const slot_limit = 1 << 19

pub type Pools { pub readonly by_class: [Pool; class_count], pub readonly heap_bytes: Size }
  // The pools lie one after another, from the start of the heap to its end.
  claim @by_class[0].first == 0 and @by_class[0].offset == 0
  claim are_adjacent(@by_class[0], @by_class[1], 16)
    and are_adjacent(@by_class[1], @by_class[2], 32)
    and are_adjacent(@by_class[2], @by_class[3], 64)
  claim @heap_bytes == @by_class[3].offset + 128 * @by_class[3].slots
  claim @by_class[3].first + @by_class[3].slots < slot_limit
  claim @by_class[0].slots >= 160 and @by_class[1].slots >= 49
  claim every pool in @by_class {
    pool.slots >= 32 and pool.first <= pool.shoreline < pool.first + pool.slots
  }

spec fn are_adjacent(pool: Pool, next: Pool, slot_bytes: Int) -> Bool {
  next.first == pool.first + pool.slots and next.offset == pool.offset + slot_bytes * pool.slots
}

// Whether a slot, or a position, is one of a pool's.
pub inline fn Pools.has(self, class: SizeClass, slot: Int) -> Bool {
  @by_class[class].first <= slot < Int(@by_class[class].first) + @by_class[class].slots
}

pub spec fn Pools.is_for(self, slack: Slack) -> Bool {
  every class in 0..class_count { @by_class[class].slots == flight.slot_counts(slack)[class] }
}

pub spec fn Pools.has_slot(self, class: SizeClass, slot: Int) -> Bool {
  @by_class[class].first <= slot < @by_class[class].first + @by_class[class].slots
}

// Whether an address is in a slot.
pub spec fn Pools.covers(self, slot: Slot, address: Int) -> Bool {
  any class in 0..class_count {
    start = @by_class[class].offset + (slot - @by_class[class].first) * slot_bytes(class)
    @has(class, slot) and start <= address < start + slot_bytes(class)
  }
}

pub proof fn slots_share_no_byte(pools: Pools, a: Slot, b: Slot, address: Int) {
  require pools.covers(a, address), pools.covers(b, address)
  claim a == b
}

pub fn Pools.new(slack: Slack) -> Pools {
  claim result.heap_bytes == flight.heap_bytes(slack)
  claim result.is_for(slack)
  claim never panics

  counts = flight.slot_counts(slack)
  peaks = flight.slot_counts(1)
  var by_class = [Pool { first: 0, slots: 0, offset: 0, shoreline: 0 }; class_count]
  var first: Slot = 0, offset: Size = 0
  for class in 0..class_count {
    slots = u32(counts[class])
    by_class[class] = Pool { first, slots, offset, shoreline: first + slots - u32(peaks[class]) }
    first += slots
    offset += counts[class] * slot_bytes(class)
  }

  Pools { by_class, heap_bytes: offset }
}

pub fn Pools.slot_count(self) -> Size { @by_class[3].first + @by_class[3].slots }

// A slot's size is 16 bytes, doubled for each class.
pub inline fn size_bits(class: SizeClass) -> Int { 4 + class }

// Returns the address just past a pool.
pub inline fn Pools.end_of(self, class: SizeClass) -> Size {
  @by_class[class].offset + (Int(@by_class[class].slots) << size_bits(class))
}

pub inline fn Pools.class_at(self, address: Size) -> SizeClass {
  Int(address >= @by_class[1].offset)
    + Int(address >= @by_class[2].offset)
    + Int(address >= @by_class[3].offset)
}

pub inline fn Pools.class_of(self, slot: Slot) -> SizeClass {
  Int(slot >= @by_class[1].first)
    + Int(slot >= @by_class[2].first)
    + Int(slot >= @by_class[3].first)
}

pub inline fn Pools.slot_at(self, class: SizeClass, address: Size) -> Slot {
  claim if @by_class[class].offset <= address < @end_of(class) {
    @has(class, result) and @covers(result, address)
  }

  @by_class[class].first + u32((address - @by_class[class].offset) >> size_bits(class))
}

pub spec fn Pools.slot_of(self, address: Size) -> Slot {
  class = @class_at(address)
  u32.wrap(@by_class[class].first + ((address - @by_class[class].offset) >> size_bits(class)))
}

pub proof fn every_byte_has_a_slot(pools: Pools, address: Size) {
  require address < pools.heap_bytes
  claim pools.covers(pools.slot_of(address), address)
}

pub inline fn Pools.offset_of(self, class: SizeClass, slot: Slot) -> Size {
  claim if @has(class, slot) {
    @covers(slot, result) and @covers(slot, result + slot_bytes(class) - 1)
  }

  @by_class[class].offset + (Int(slot - @by_class[class].first) << size_bits(class))
}
