// One replica's simulated memory: the bytes that radiation can reach, and checked ways to use them.
// Whatever those bytes hold, an access either stays inside a block or fails with a Fault.
import random
import ./allocator { Allocator, Block, BlockSize, SlotCount, class_count }

// The ways that a replica can lose its vote.
pub table Fault | description: Str {
  bad_link      | "followed a corrupted offset"
  overrun       | "ran off the end of a block"
  out_of_memory | "ran out of memory"
  watchdog      | "hung until the watchdog fired"
}

pub const word_bytes = 4
pub const link_bytes = 8

// What a link holds in place of an offset at the end of a list.
const no_block: u32 = 0xffff_ffff

pub type Heap { pub readonly bytes: List<u8>, allocator: Allocator }
  claim @bytes.size == @allocator.extent()

pub fn Heap.new(slot_counts: [SlotCount; class_count], layout: random.Rng) -> Heap {
  allocator = Allocator.new(slot_counts, layout)
  Heap { bytes: List.filled(allocator.extent(), u8(0)), allocator }
}

// The block is zeroed, since what its slot last held depends on the layout.
pub inline fn Heap.allocate(edit self, size: BlockSize) -> Block {
  block = @allocator.allocate(size) else fail Fault.out_of_memory
  @bytes[block.offset..Int(block.offset) + size].fill(0)
  block
}

pub inline fn Heap.free(edit self, block: Block) {
  if not @allocator.free(block.offset) { fail Fault.bad_link }
}

pub inline fn Heap.load(self, block: Block, at: Size) -> u32 {
  @bytes.load_le32(address(block, at, word_bytes))
}

pub inline fn Heap.store(edit self, block: Block, at: Size, word: u32) {
  @bytes.store_le32(address(block, at, word_bytes), word)
}

// Follows the link that's stored in a block. Returns none at the end of a list.
pub inline fn Heap.load_link(self, block: Block, at: Size) -> Block? {
  // A link whose seal is broken is never followed.
  claim if succeeds {
    @bytes.load_le32(block.offset + at + word_bytes) == seal(@bytes.load_le32(block.offset + at))
  }

  start = address(block, at, link_bytes)
  offset = @bytes.load_le32(start)
  if @bytes.load_le32(start + word_bytes) != seal(offset) { fail Fault.bad_link }
  if offset == no_block { return none }
  target = @allocator.block_at(offset) else fail Fault.bad_link
  target
}

pub inline fn Heap.store_link(edit self, block: Block, at: Size, target: Block?) {
  start = address(block, at, link_bytes)
  offset = target?.offset else no_block
  @bytes.store_le32(start, offset)
  @bytes.store_le32(start + word_bytes, seal(offset))
}

// Returns the bytes of a link to this offset, as one little-endian number.
pub fn link_bits(target: u32?) -> u64 {
  offset = target else no_block
  u64(offset) | (u64(seal(offset)) << 32)
}

pub fn Heap.is_in_use(self, at: Size) -> Bool { @allocator.is_in_use(at) }

// Replaces a byte, whether or not it's in a block. This is how radiation gets in.
pub fn Heap.corrupt(edit self, at: Size, byte: u8) {
  require at < @bytes.size

  @bytes[at] = byte
}

pub spec fn Heap.contains(self, block: Block) -> Bool { block.offset + block.size <= @bytes.size }

inline fn address(block: Block, at: Size, width: Size) -> Size {
  if at + width > block.size { fail Fault.overrun }
  Int(block.offset) + at
}

// A link is two words: an offset, and then its seal. Without the seal, a corrupted offset could
// land on another live block and be followed unnoticed.
inline fn seal(offset: u32) -> u32 { ~offset }

// Damage to a link is caught unless it flips exactly the same bits in both words.
pub proof fn damage_breaks_the_seal(offset: u32, offset_flips: u32, seal_flips: u32) {
  require offset_flips != seal_flips
  claim seal(offset ^ offset_flips) != seal(offset) ^ seal_flips
}

// Zeroing never does that, whichever bits it reaches.
pub proof fn wiping_breaks_the_seal(offset: u32, offset_mask: u32, seal_mask: u32) {
  require (offset & offset_mask) != offset or (seal(offset) & seal_mask) != seal(offset)
  claim seal(offset & offset_mask) != seal(offset) & seal_mask
}
