// One replica's simulated memory: the bytes that radiation can reach, and checked ways to use them.
// Whatever those bytes hold, an access either stays inside a block or fails with a Fault.
import random
import ./allocator { Allocator, Block, BlockSize, SizeClass, SlotCount, class_count, class_of }

// The ways that a replica can lose its vote.
pub table Fault | description: Str {
  bad_link      | "followed a corrupted offset"
  overrun       | "ran off the end of a block"
  out_of_memory | "ran out of memory"
  watchdog      | "hung until the watchdog fired"
}

pub const word_bytes = 4
pub const link_bytes = 8

// What a link holds in place of an offset at the end of a list.
pub const no_block: u32 = 0xffff_ffff

pub type Heap { pub readonly bytes: List<u8>, allocator: Allocator }
  claim @bytes.size == @allocator.extent()

// To a proof, a heap is its live blocks' words, and the room that's left. This is none unless the
// block is live, and one of its words starts there.
pub spec fn Heap.word(self, block: Block, at: Int) -> u32? {
  opaque

  is_there = @allocator.block_at(block.offset) == block and has_word(block, at)
  if is_there { @bytes.load_le32(block.offset + at) } else { none }
}

pub spec fn has_word(block: Block, at: Int) -> Bool {
  0 <= at <= block.size - word_bytes and at % word_bytes == 0
}

pub spec fn Heap.room(self, class: SizeClass) -> Int { @allocator.room(class) }

pub spec fn Heap.has_link(self, block: Block, at: Int, target: Block?) -> Bool {
  @word(block, at) == link_word(target, 0) and @word(block, at + word_bytes) == link_word(target, 4)
}

pub spec fn link_word(target: Block?, at: Int) -> u32 {
  offset = target?.offset else no_block
  if at == 0 { offset } else { seal(offset) }
}

pub spec fn Heap.has_room_of(self, other: Heap) -> Bool {
  every class in 0..class_count { @room(class) == other.room(class) }
}

pub spec fn Heap.has_words_of(self, other: Heap) -> Bool {
  every block: Block {
    every at: Int { @word(block, at) == other.word(block, at) }
  }
}

pub fn Heap.new(slot_counts: [SlotCount; class_count], layout: random.Rng) -> Heap {
  claim every class in 0..class_count { result.room(class) == slot_counts[class] }

  allocator = Allocator.new(slot_counts, layout)
  Heap { bytes: List.filled(allocator.extent(), u8(0)), allocator }
}

// The block is zeroed, since what its slot last held depends on the layout.
pub inline fn Heap.allocate(edit self, size: BlockSize) -> Block {
  claim succeeds == ((old self).room(class_of(size)) > 0)
  claim if succeeds {
    result.size == size
      and @contains(result)
      and (old self).word(result, 0) is none
      and every class in 0..class_count {
        @room(class) == (old self).room(class) - Int(class == class_of(size))
      }
  }

  claim if succeeds {
    every block: Block {
      every at: Int {
        @word(block, at)
          == if block == result and has_word(block, at) { 0 } else { (old self).word(block, at) }
      }
    }
  }

  block = @allocator.allocate(size) else fail Fault.out_of_memory
  @bytes[block.offset..Int(block.offset) + size].fill(0)
  block
}

pub inline fn Heap.free(edit self, block: Block) {
  spec was_live = (old self).word(block, 0) is not none
  claim if was_live {
    succeeds and every class in 0..class_count {
      @room(class) == (old self).room(class) + Int(class == class_of(block.size))
    }
  }

  claim if was_live {
    every other: Block {
      every at: Int {
        other == block or @word(other, at) == (old self).word(other, at)
      }
    }
  }

  if not @allocator.free(block.offset) { fail Fault.bad_link }
}

pub inline fn Heap.load(self, block: Block, at: Size) -> u32 {
  claim if @word(block, at) is some(word) { succeeds and result == word }

  @bytes.load_le32(address(block, at, word_bytes))
}

pub inline fn Heap.store(edit self, block: Block, at: Size, word: u32) {
  claim @has_room_of(old self)

  // No other word changes, in this block or any other.
  claim if (old self).word(block, at) is not none {
    succeeds and every other: Block {
      every other_at: Int {
        @word(other, other_at)
          == if other == block and other_at == at { word } else { (old self).word(other, other_at) }
      }
    }
  }

  @bytes.store_le32(address(block, at, word_bytes), word)
}

// Follows the link that's stored in a block. Returns none at the end of a list.
pub inline fn Heap.load_link(self, block: Block, at: Size) -> Block? {
  // A link whose seal is broken is never followed.
  claim if succeeds {
    @bytes.load_le32(block.offset + at + word_bytes) == seal(@bytes.load_le32(block.offset + at))
  }

  // One that's intact leads where it did, if that block is still live.
  claim if @has_link(block, at, none) { succeeds and result is none }
  claim every target: Block {
    if @has_link(block, at, target) and @word(target, 0) is not none {
      succeeds and result == target
    }
  }

  start = address(block, at, link_bytes)
  offset = @bytes.load_le32(start)
  if @bytes.load_le32(start + word_bytes) != seal(offset) { fail Fault.bad_link }
  if offset == no_block { return none }
  target = @allocator.block_at(offset) else fail Fault.bad_link
  target
}

pub inline fn Heap.store_link(edit self, block: Block, at: Size, target: Block?) {
  spec fits = (old self).word(block, at) is not none and has_word(block, at + word_bytes)
  claim @has_room_of(old self)
  claim if fits { succeeds and @has_link(block, at, target) }
  claim if fits {
    every other: Block {
      every other_at: Int {
        (other == block and at <= other_at < at + link_bytes)
          or @word(other, other_at) == (old self).word(other, other_at)
      }
    }
  }

  start = address(block, at, link_bytes)
  offset = target?.offset else no_block
  @bytes.store_le32(start, offset)
  @bytes.store_le32(start + word_bytes, seal(offset))
}

// Returns the bytes of a link to this offset, as one little-endian number.
pub fn link_bits(target: u32?) -> u64 {
  offset = target else no_block
  u64(offset) | (u64(seal(offset)) << 32)
}

pub fn Heap.is_in_use(self, at: Size) -> Bool { @allocator.is_in_use(at) }

// Replaces a byte, whether or not it's in a block. This is how radiation gets in.
pub fn Heap.corrupt(edit self, at: Size, byte: u8) {
  require at < @bytes.size
  claim @has_room_of(old self)

  // Only the block that has the byte is affected, if there is one.
  claim every block: Block {
    every word_at: Int {
      (block.offset <= at < block.offset + block.size
          and (old self).word(block, word_at) is not none)
        or @word(block, word_at) == (old self).word(block, word_at)
    }
  }

  @bytes[at] = byte
}

pub spec fn Heap.contains(self, block: Block) -> Bool { block.offset + block.size <= @bytes.size }

inline fn address(block: Block, at: Size, width: Size) -> Size {
  if at + width > block.size { fail Fault.overrun }
  Int(block.offset) + at
}

// A link is two words: an offset, and then its seal. Without the seal, a corrupted offset could
// land on another live block and be followed unnoticed.
inline fn seal(offset: u32) -> u32 { ~offset }

// Damage to a link is caught unless it flips exactly the same bits in both words.
pub proof fn damage_breaks_the_seal(offset: u32, offset_flips: u32, seal_flips: u32) {
  require offset_flips != seal_flips
  claim seal(offset ^ offset_flips) != seal(offset) ^ seal_flips
}

// Zeroing never does that, whichever bits it reaches.
pub proof fn wiping_breaks_the_seal(offset: u32, offset_mask: u32, seal_mask: u32) {
  require (offset & offset_mask) != offset or (seal(offset) & seal_mask) != seal(offset)
  claim seal(offset & offset_mask) != seal(offset) & seal_mask
}
