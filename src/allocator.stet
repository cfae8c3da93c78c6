// Places blocks at random in a range of offsets. It holds no bytes itself, so its books are out of
// radiation's reach.
//
// The range is divided into a pool of equal slots for each size class. That rules out
// fragmentation, so whether a request succeeds never depends on where earlier blocks landed. Each
// pool lists its vacant slots, and a request draws one from the list in constant time, however full
// the pool is.
import random
import ./model/draws

pub const class_count = 4
pub const max_block_bytes = 128

// Every slot starts at a multiple of this.
const granule = 16

pub type BlockSize = Int where 1 <= it <= max_block_bytes
pub type SizeClass = Int where 0 <= it < class_count

// The limit keeps every offset within 32 bits.
pub type SlotCount = Int where 0 <= it <= 1 << 24

pub table class_of(size: BlockSize) -> SizeClass {
  1..=16  => 0
  17..=32 => 1
  33..=64 => 2
  else    => 3
}

pub table slot_bytes(class: SizeClass) -> BlockSize {
  0    => 16
  1    => 32
  2    => 64
  else => 128
}

pub data Block { offset: u32, size: BlockSize }

type Pool { start: u32, end: u32, vacant: List<u32> }

pub type Allocator {
  pools: [Pool; class_count],

  // For each granule, the size of the live block that starts there, or 0.
  sizes: List<u8>,
  rng: random.Rng,
}
  // The pools lie one after another, and start on granules.
  claim every class in 0..class_count {
    @pools[class].start % granule == 0
      and @pools[class].start <= @pools[class].end <= @sizes.size * granule
  }
  claim @pools[0].end <= @pools[1].start
    and @pools[1].end <= @pools[2].start
    and @pools[2].end <= @pools[3].start

  // A pool lists only its own slots, none of them live and none of them twice.
  claim every class in 0..class_count {
    every offset in @pools[class].vacant {
      is_slot(@pools[class], class, offset) and @sizes[offset / granule] == 0
    }
  }
  claim every class in 0..class_count { has_no_repeats(@pools[class].vacant) }

  // Every live block is in a slot of its own class.
  claim every at in 0..@sizes.size {
    @sizes[at] == 0
      or (@sizes[at] <= max_block_bytes
        and is_slot(@pools[class_of(@sizes[at])], class_of(@sizes[at]), at * granule))
  }

// The counts are of slots of 16, 32, 64 and 128 bytes. The generator decides the layout.
pub fn Allocator.new(slot_counts: [SlotCount; class_count], rng: random.Rng) -> Allocator {
  claim result.generator() == rng
  claim every class in 0..class_count {
    start = range_list(0, class).sum(lower => slot_counts[lower] * slot_bytes(lower))
    result.vacant(class).size == slot_counts[class]
      and every index, offset in result.vacant(class) {
        offset == start + index * slot_bytes(class)
      }
  }

  claim result.extent() == extent_for(slot_counts)

  tiny = Pool.new(0, 0, slot_counts[0])
  small = Pool.new(1, tiny.end, slot_counts[1])
  medium = Pool.new(2, small.end, slot_counts[2])
  large = Pool.new(3, medium.end, slot_counts[3])
  sizes = List.filled(Int(large.end) / granule, u8(0))
  Allocator { pools: [tiny, small, medium, large], sizes, rng }
}

fn Pool.new(class: SizeClass, start: u32, count: SlotCount) -> Pool {
  step = slot_bytes(class)
  vacant = List.filled_by(count, slot => u32(Int(start) + slot * step))
  Pool { start, end: u32(Int(start) + count * step), vacant }
}

// The offsets of a class's vacant slots, in the order that it keeps them.
pub spec fn Allocator.vacant(self, class: SizeClass) -> [u32] { @pools[class].vacant }

pub spec fn Allocator.generator(self) -> random.Rng { @rng }

// Whether it has given a block the slot that its generator drew, and filled the gap in that pool's
// list with the last entry.
pub spec fn Allocator.has_allocated(self, before: Allocator, block: Block) -> Bool {
  (class, was) = (class_of(block.size), before.vacant(class_of(block.size)))
  index = draws.below(before.generator(), was.size)
  was.size > 0
    and block.offset == was[index]
    and @generator() == draws.after_below(before.generator(), was.size)
    and @vacant(class) == was.with_item_at(index, was[was.size - 1])[..was.size - 1]
    and every other in 0..class_count { other == class or @vacant(other) == before.vacant(other) }
}

pub spec fn Allocator.has_freed(self, before: Allocator, block: Block) -> Bool {
  @generator() == before.generator() and every class in 0..class_count {
    @vacant(class)
      == before.vacant(class) + if class == class_of(block.size) { [block.offset] } else { [] }
  }
}

// Every block lies below this offset.
pub fn Allocator.extent(self) -> Size { @sizes.size * granule }

// Returns the extent that an allocator with these slots would have.
pub fn extent_for(slot_counts: [SlotCount; class_count]) -> Size {
  var bytes = 0
  for class in 0..class_count { bytes += slot_counts[class] * slot_bytes(class) }
  bytes
}

// Returns the live block that starts at this offset, if there is one.
pub inline fn Allocator.block_at(self, offset: u32) -> Block? {
  claim if result is some(block) { block.offset == offset and offset + block.size <= @extent() }

  if offset % granule != 0 { return none }
  size = try @sizes.get(offset / granule)
  Block { offset, size: try BlockSize.of(size) }
}

// Whether any live block has this byte.
pub fn Allocator.is_in_use(self, at: Size) -> Bool {
  last_start = at - at % granule
  for start in max(last_start + granule - max_block_bytes, 0)..=last_start by granule {
    if u32.of(start) is some(offset)
        and @block_at(offset) is some(block)
        and at < start + block.size {
      return true
    }
  }

  false
}

// Picks any vacant slot of the right class, each as likely as the others. Returns none if they're
// all taken.
pub inline fn Allocator.allocate(edit self, size: BlockSize) -> Block? {
  claim (result is none) == (old self).vacant(class_of(size)).is_empty()
  claim if result is some(block) and (old self).vacant(class_of(size)).size < 1 << 32 {
    @has_allocated(old self, block)
  }

  claim @extent() == old @extent()
  claim if result is some(block) {
    block.size == size and @block_at(block.offset) == block and block.offset + size <= @extent()
  }

  // Every block that was live still is, and shares no byte with the new one.
  claim every offset: u32 {
    if (old self).block_at(offset) is some(other) {
      @block_at(offset) == other and (if result is some(block) { are_apart(block, other) })
    }
  }

  // No other block comes to life.
  claim every offset: u32 {
    result?.offset == offset or @block_at(offset) == (old self).block_at(offset)
  }

  edit vacant = @pools[class_of(size)].vacant
  if vacant.is_empty() { return none }
  offset = vacant.swap_remove(@rng.below(vacant.size))
  @sizes[offset / granule] = u8(size)
  Block { offset, size }
}

// Returns false, and changes nothing, unless a live block starts at this offset.
pub inline fn Allocator.free(edit self, offset: u32) -> Bool {
  claim result == ((old self).block_at(offset) is not none)
  claim @block_at(offset) is none and @extent() == old @extent()
  claim every other: u32 {
    other == offset or @block_at(other) == (old self).block_at(other)
  }

  claim if (old self).block_at(offset) is some(block) { @has_freed(old self, block) }

  block = @block_at(offset) else return false
  @sizes[offset / granule] = 0
  @pools[class_of(block.size)].vacant.push(offset)
  true
}

pub spec fn Allocator.is_live(self, block: Block) -> Bool { @block_at(block.offset) == block }

spec fn is_in_order(blocks: [Block]) -> Bool {
  every i in 0..blocks.size {
    every j in 0..i { blocks[j].offset < blocks[i].offset }
  }
}

pub spec fn Allocator.has_room_for(self, blocks: [Block]) -> Bool {
  every class in 0..class_count {
    @vacant(class).size >= blocks.count(block => class_of(block.size) == class)
  }
}

// Nearly all of a roomy heap's granules have this, and skip passes over many at a time.
const no_size = ascii_set_where(size => size == 0)

// The live blocks, in order of their offsets.
pub fn Allocator.blocks(self) -> List<Block> {
  claim never panics
  claim terminates
  claim every block: Block { result.has(block) == @is_live(block) }
  claim is_in_order(result)

  sizes = @sizes[..@pools[class_count - 1].end / granule]
  var found = List<Block>(), at = sizes.skip(0, no_size)
  while at < sizes.size {
    invariant every block: Block {
      found.has(block) == (@is_live(block) and block.offset < at * granule)
    }

    decreases sizes.size - at

    if @block_at(u32(at * granule)) is some(block) { found.push(block) }
    at = sizes.skip(at + 1, no_size)
  }

  found
}

// Drops all of its blocks, and starts again with empty pools of the same sizes as another's. It
// keeps its own generator.
pub fn Allocator.clear_for(edit self, other: Allocator) {
  claim never panics
  claim terminates
  claim @extent() == other.extent() and @generator() == old @generator()
  claim every block: Block { not @is_live(block) }
  claim @has_room_for(other.blocks())

  self = Allocator { ..other, rng: @rng }
  blocks = other.blocks()
  for at, block in blocks {
    invariant every one: Block {
      @is_live(one) == (other.is_live(one) and not blocks[..at].has(one))
    }

    invariant @has_room_for(blocks[..at])

    _ = @free(block.offset)
  }
}

// However they came to be there, no two live blocks share a byte.
pub proof fn live_blocks_are_apart(allocator: Allocator, a: Block, b: Block) {
  require allocator.block_at(a.offset) == a, allocator.block_at(b.offset) == b, a != b
  claim are_apart(a, b)
}

pub spec fn are_apart(a: Block, b: Block) -> Bool {
  a.offset + a.size <= b.offset or b.offset + b.size <= a.offset
}

spec fn is_slot(pool: Pool, class: SizeClass, offset: Int) -> Bool {
  pool.start <= offset and offset + slot_bytes(class) <= pool.end and match class {
    0 => (offset - pool.start) % 16 == 0
    1 => (offset - pool.start) % 32 == 0
    2 => (offset - pool.start) % 64 == 0
    else => (offset - pool.start) % 128 == 0
  }
}

spec fn has_no_repeats(offsets: [u32]) -> Bool {
  every i in 0..offsets.size {
    every j in 0..i { offsets[i] != offsets[j] }
  }
}
