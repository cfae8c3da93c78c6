// One replica's simulated memory: the bytes that radiation can reach, and checked ways to use them.
// Whatever those bytes hold, an access either stays inside a block or fails with a Fault.
import random
import ./allocator { Allocator, Block, BlockSize, SizeClass, SlotCount, class_count, class_of }

// The ways that a replica can lose its vote.
pub table Fault | description: Str {
  bad_link      | "followed a corrupted offset"
  overrun       | "ran off the end of a block"
  out_of_memory | "ran out of memory"
  watchdog      | "hung until the watchdog fired"
}

pub const fault_count = Fault.all.size

pub const word_bytes = 4
pub const link_bytes = 8

// What a link holds in place of an offset at the end of a list.
pub const no_block: u32 = 0xffff_ffff

pub type Heap {
  pub readonly bytes: List<u8>,
  allocator: Allocator,

  // For each place that a link could be, the offset that was last stored there. Like the
  // allocator's books, this is out of radiation's reach.
  ledger: List<u32>,
}
  claim @bytes.size == @allocator.extent() and @bytes.size == @ledger.size * link_bytes

// To a proof, a heap is its live blocks' words, and its allocator's books. This is none unless the
// block is live, and one of its words starts there.
pub spec fn Heap.word(self, block: Block, at: Int) -> u32? {
  opaque

  claim if result is some(word) {
    @contains(block) and has_word(block, at) and word == @bytes.load_le32(block.offset + at)
  }

  is_there = @allocator.block_at(block.offset) == block and has_word(block, at)
  if is_there { @bytes.load_le32(block.offset + at) } else { none }
}

pub spec fn has_word(block: Block, at: Int) -> Bool {
  0 <= at <= block.size - word_bytes and at % word_bytes == 0
}

pub spec fn Heap.vacant(self, class: SizeClass) -> [u32] { @allocator.vacant(class) }

pub spec fn Heap.rng(self) -> random.Rng { @allocator.generator() }

pub spec fn Heap.written_offset(self, block: Block, at: Int) -> u32? {
  @ledger.get((block.offset + at) / link_bytes)
}

pub spec fn Heap.has_ledger_of(self, other: Heap) -> Bool { @ledger == other.ledger }

// Whether a word is the same in both heaps, and so is its place in their ledgers.
pub spec fn Heap.has_word_of(self, other: Heap, block: Block, at: Int) -> Bool {
  @word(block, at) == other.word(block, at)
    and (@word(block, at) is none or @written_offset(block, at) == other.written_offset(block, at))
}

pub spec fn Heap.has_link(self, block: Block, at: Int, target: Block?) -> Bool {
  @word(block, at) == link_word(target, 0)
    and @word(block, at + word_bytes) == link_word(target, 4)
    and @written_offset(block, at) == link_word(target, 0)
}

pub spec fn link_word(target: Block?, at: Int) -> u32 {
  offset = target?.offset else no_block
  if at == 0 { offset } else { seal(offset) }
}

pub spec fn Heap.has_broken_link(self, block: Block, at: Int) -> Bool {
  @word(block, at) is some(offset)
    and @word(block, at + word_bytes) is some(other)
    and (other != seal(offset) or @written_offset(block, at) != offset)
}

pub spec fn Heap.has_books_of(self, other: Heap) -> Bool { @allocator == other.allocator }

pub spec fn Heap.has_allocated(self, before: Heap, block: Block) -> Bool {
  @allocator.has_allocated(before.allocator, block)
}

// In each of these, no other word changes, in this block or any other.
pub spec fn Heap.has_freed(self, before: Heap, block: Block) -> Bool {
  @allocator.has_freed(before.allocator, block) and @has_ledger_of(before) and every other: Block {
    every at: Int { other == block or @word(other, at) == before.word(other, at) }
  }
}

pub spec fn Heap.has_only_changed(self, before: Heap, block: Block) -> Bool {
  @has_books_of(before) and every other: Block {
    every at: Int { other == block or @has_word_of(before, other, at) }
  }
}

pub spec fn Heap.has_stored(self, before: Heap, block: Block, at: Int, word: u32) -> Bool {
  @has_ledger_of(before) and every other: Block {
    every other_at: Int {
      @word(other, other_at)
        == if other == block and other_at == at { word } else { before.word(other, other_at) }
    }
  }
}

pub spec fn Heap.has_linked(self, before: Heap, block: Block, at: Int, target: Block?) -> Bool {
  @has_link(block, at, target) and every other: Block {
    every other_at: Int {
      (other == block and at <= other_at < at + link_bytes) or @has_word_of(before, other, other_at)
    }
  }
}

pub fn Heap.new(slot_counts: [SlotCount; class_count], layout: random.Rng) -> Heap {
  claim result.rng() == layout and result.bytes.size == allocator.extent_for(slot_counts)
  claim every class in 0..class_count {
    start = range_list(0, class).sum(lower => slot_counts[lower] * allocator.slot_bytes(lower))
    result.vacant(class).size == slot_counts[class]
      and every index, offset in result.vacant(class) {
        offset == start + index * allocator.slot_bytes(class)
      }
  }

  books = Allocator.new(slot_counts, layout)
  Heap {
    bytes: List.filled(books.extent(), u8(0)),
    allocator: books,
    ledger: List.filled(books.extent() / link_bytes, u32(0)),
  }
}

// The block is zeroed, since what its slot last held depends on the layout.
pub inline fn Heap.allocate(edit self, size: BlockSize) -> Block {
  spec room = (old self).vacant(class_of(size)).size
  claim @has_ledger_of(old self)
  claim if room > 0 { succeeds } else { fails :out_of_memory }
  claim if succeeds and room < 1 << 32 { @has_allocated(old self, result) }
  claim if succeeds {
    result.size == size and @contains(result) and (old self).word(result, 0) is none
  }

  claim if succeeds {
    every block: Block {
      every at: Int {
        @word(block, at)
          == if block == result and has_word(block, at) { 0 } else { (old self).word(block, at) }
      }
    }
  }

  block = @allocator.allocate(size) else fail Fault.out_of_memory
  @bytes[block.offset..Int(block.offset) + size].fill(0)
  block
}

pub inline fn Heap.free(edit self, block: Block) {
  claim if (old self).word(block, 0) is not none { succeeds and @has_freed(old self, block) }

  if not @allocator.free(block.offset) { fail Fault.bad_link }
}

// For each live block of one heap, the block that stands for it in another.
pub type Twins = Map<Block, Block>

pub spec fn Heap.is_live(self, block: Block) -> Bool { @allocator.is_live(block) }

// Whether its live blocks are paired off with the donor's, size for size, with none left over.
pub spec fn Heap.mirrors(self, donor: Heap, twins: Twins) -> Bool {
  @has_only(twins) and every block: Block { twins.has(block) == donor.is_live(block) }
}

spec fn Heap.has_only(self, twins: Twins) -> Bool {
  (every original, twin in twins {
    @is_live(twin)
      and twin.size == original.size
      and every other, other_twin in twins { other == original or other_twin != twin }
  })
    and every block: Block {
      not @is_live(block) or any _, twin in twins { twin == block }
    }
}

pub spec fn Heap.has_no_link_to(self, block: Block) -> Bool {
  block.offset != no_block and every offset in @ledger { offset != block.offset }
}

// Drops all of its blocks and links, and allocates a block of the same size for each of the
// donor's.
pub fn Heap.mirror(edit self, donor: Heap) -> Twins {
  proved require @bytes.size == donor.bytes.size
  claim never panics
  claim terminates
  claim @bytes.size == old @bytes.size and @mirrors(donor, result)
  claim every block: Block {
    every at: Int { (@word(block, at) else 0) == 0 }
  }

  claim every _, twin in result { @has_no_link_to(twin) }

  @allocator.clear_for(donor.allocator)
  @ledger.fill(no_block)
  var twins = Map<Block, Block>()
  originals = donor.allocator.blocks()
  for index, original in originals {
    invariant @bytes.size == old @bytes.size
    invariant @allocator.has_room_for(originals[index..])
    invariant @has_only(twins)
    invariant every block: Block { twins.has(block) == originals[..index].has(block) }
    invariant every block: Block {
      every at: Int { (@word(block, at) else 0) == 0 }
    }

    prove not twins.has(original)
    twins[original] = @allocate(original.size) catch _ { panic("the donor has room for them all") }
  }

  twins
}

pub inline fn Heap.load(self, block: Block, at: Size) -> u32 {
  claim if @word(block, at) is some(word) { succeeds and result == word }
  claim if at + word_bytes > block.size { fails :overrun }

  @bytes.load_le32(address(block, at, word_bytes))
}

pub inline fn Heap.store(edit self, block: Block, at: Size, word: u32) {
  claim @has_books_of(old self)
  claim if (old self).word(block, at) is not none {
    succeeds and @has_stored(old self, block, at, word)
  }

  @bytes.store_le32(address(block, at, word_bytes), word)
}

// Follows the link that's stored in a block. Returns none at the end of a list.
pub inline fn Heap.load_link(self, block: Block, at: Size) -> Block? {
  // Whatever its bytes hold, a link never leads anywhere but where it was written to.
  claim if succeeds { @written_offset(block, at) == link_word(result, 0) }

  // A link whose seal is broken is never followed.
  claim if succeeds {
    @bytes.load_le32(block.offset + at + word_bytes) == seal(@bytes.load_le32(block.offset + at))
  }

  claim if @has_broken_link(block, at) { fails :bad_link }

  // One that's intact leads where it did, if that block is still live.
  claim if @has_link(block, at, none) { succeeds and result is none }
  claim every target: Block {
    if @has_link(block, at, target) and @word(target, 0) is not none {
      succeeds and result == target
    }
  }

  start = address(block, at, link_bytes)
  offset = @bytes.load_le32(start)
  if @bytes.load_le32(start + word_bytes) != seal(offset) { fail Fault.bad_link }
  if offset != @ledger[start / link_bytes] { fail Fault.bad_link }
  if offset == no_block { return none }
  target = @allocator.block_at(offset) else fail Fault.bad_link
  target
}

pub inline fn Heap.store_link(edit self, block: Block, at: Size, target: Block?) {
  spec fits = (old self).word(block, at) is not none
    and has_word(block, at + word_bytes)
    and at % link_bytes == 0
  claim @has_books_of(old self)
  claim if fits { succeeds and @has_linked(old self, block, at, target) }

  start = address(block, at, link_bytes)
  offset = target?.offset else no_block
  @bytes.store_le32(start, offset)
  @bytes.store_le32(start + word_bytes, seal(offset))
  @ledger[start / link_bytes] = offset
}

pub fn Heap.is_in_use(self, at: Size) -> Bool { @allocator.is_in_use(at) }

// Replaces a byte, whether or not it's in a block. This is how radiation gets in.
pub fn Heap.corrupt(edit self, at: Size, byte: u8) {
  require at < @bytes.size
  claim @has_books_of(old self) and @has_ledger_of(old self)
  claim @bytes == (old @bytes).with_item_at(at, byte)

  @bytes[at] = byte
}

pub spec fn Heap.contains(self, block: Block) -> Bool { block.offset + block.size <= @bytes.size }

inline fn address(block: Block, at: Size, width: Size) -> Size {
  if at + width > block.size { fail Fault.overrun }
  Int(block.offset) + at
}

// A link is two words: an offset, and then its seal. Damage to either is a fault. The seal misses
// damage that flips the same bits in both, so the offset is compared with the ledger too.
inline fn seal(offset: u32) -> u32 { ~offset }
