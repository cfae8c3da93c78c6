// Places blocks at random in a range of offsets. It holds no bytes itself, so its books are out of
// radiation's reach.
//
// The range is divided into a pool of equal slots for each size class. That rules out
// fragmentation, so whether a request succeeds never depends on where earlier blocks landed. Each
// pool lists its vacant slots, and a request draws one from the list in constant time, however full
// the pool is.
import random

pub const class_count = 4
pub const max_block_bytes = 128

// Every slot starts at a multiple of this.
const granule = 16

pub type BlockSize = Int where 1 <= it <= max_block_bytes
type SizeClass = Int where 0 <= it < class_count

// The limit keeps every offset within 32 bits.
pub type SlotCount = Int where 0 <= it <= 1 << 24

table class_of(size: BlockSize) -> SizeClass {
  1..=16  => 0
  17..=32 => 1
  33..=64 => 2
  else    => 3
}

table slot_bytes(class: SizeClass) -> BlockSize {
  0    => 16
  1    => 32
  2    => 64
  else => 128
}

pub data Block { offset: u32, size: BlockSize }

type Pool { start: u32, end: u32, vacant: List<u32> }

pub type Allocator {
  pools: [Pool; class_count],

  // For each granule, the size of the live block that starts there, or 0.
  sizes: List<u8>,
  rng: random.Rng,
}

// The counts are of slots of 16, 32, 64 and 128 bytes. The generator decides the layout.
pub fn Allocator.new(slot_counts: [SlotCount; class_count], rng: random.Rng) -> Allocator {
  tiny = Pool.new(0, 0, slot_counts[0])
  small = Pool.new(1, tiny.end, slot_counts[1])
  medium = Pool.new(2, small.end, slot_counts[2])
  large = Pool.new(3, medium.end, slot_counts[3])
  sizes = List.filled(Int(large.end) / granule, u8(0))
  Allocator { pools: [tiny, small, medium, large], sizes, rng }
}

fn Pool.new(class: SizeClass, start: u32, count: SlotCount) -> Pool {
  step = slot_bytes(class)
  vacant = List.filled_by(count, slot => u32(Int(start) + slot * step))
  Pool { start, end: u32(Int(start) + count * step), vacant }
}

// Every block lies below this offset.
pub fn Allocator.extent(self) -> Size { @sizes.size * granule }

// Returns the extent that an allocator with these slots would have.
pub fn extent_for(slot_counts: [SlotCount; class_count]) -> Size {
  var bytes = 0
  for class in 0..class_count { bytes += slot_counts[class] * slot_bytes(class) }
  bytes
}

// Returns the live block that starts at this offset, if there is one.
pub inline fn Allocator.block_at(self, offset: u32) -> Block? {
  if offset % granule != 0 { return none }
  size = try @sizes.get(offset / granule)
  Block { offset, size: try BlockSize.of(size) }
}

// Whether any live block has this byte.
pub fn Allocator.is_in_use(self, at: Size) -> Bool {
  last_start = at - at % granule
  for start in max(last_start + granule - max_block_bytes, 0)..=last_start by granule {
    if u32.of(start) is some(offset)
        and @block_at(offset) is some(block)
        and at < start + block.size {
      return true
    }
  }

  false
}

// Picks any vacant slot of the right class, each as likely as the others. Returns none if they're
// all taken.
pub inline fn Allocator.allocate(edit self, size: BlockSize) -> Block? {
  edit vacant = @pools[class_of(size)].vacant
  if vacant.is_empty() { return none }
  offset = vacant.swap_remove(@rng.below(vacant.size))
  @sizes[offset / granule] = u8(size)
  Block { offset, size }
}

// Returns false, and changes nothing, unless a live block starts at this offset.
pub inline fn Allocator.free(edit self, offset: u32) -> Bool {
  block = @block_at(offset) else return false
  @sizes[offset / granule] = 0
  @pools[class_of(block.size)].vacant.push(offset)
  true
}
