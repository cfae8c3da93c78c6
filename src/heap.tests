// Returns a full heap, so that many damaged offsets are those of live blocks, and two of its
// blocks. The first links to the second.
fn linked_pair(seed: u64) -> (Heap, Block, Block) {
  var heap = Heap.new([16, 0, 0, 0], random.new(seed)), blocks = List<Block>()
  for _ in 0..16 { blocks.push(heap.allocate(16)) }
  heap.store_link(blocks[0], 0, blocks[1])
  (heap, blocks[0], blocks[1])
}

test "words and links read back" (seed: u64, word: u32) {
  var (heap, first, second) = linked_pair(seed)
  heap.store(first, 12, word)
  heap.store_link(second, 8, none)
  expect heap.load(first, 12) == word
  expect heap.load_link(first, 0) == second and heap.load_link(second, 8) is none
}

test "an access can't leave its block, even if the slot has room" {
  var heap = Heap.new([1, 1, 0, 0], random.new(1))
  block = heap.allocate(12)
  expect heap.load(block, 8) == 0
  expect heap.load(block, 9) fails :overrun
  expect heap.store(block, 12, 1) fails :overrun
  expect heap.load_link(block, 5) fails :overrun
  expect heap.store_link(block, 5, none) fails :overrun
}

test "a new block is zeroed, whatever happened to its slot" {
  var heap = Heap.new([1, 0, 0, 0], random.new(1))
  for at in 0..16 { heap.corrupt(at, 0xff) }
  _ = heap.allocate(16)
  expect heap.bytes.all(byte => byte == 0)
  expect heap.allocate(16) fails :out_of_memory
}

test "any change to one byte of a link is caught" {
  var (heap, first, _) = linked_pair(1)
  at = Int(first.offset) + each(0..link_bytes)
  intact = heap.bytes[at]
  for flips in 1..256 {
    heap.corrupt(at, intact ^ u8(flips))
    expect heap.load_link(first, 0) fails :bad_link
  }
}

// What radiation might leave in one of a link's words. Few drawn numbers would look like an offset.
type Forgery = slot(u8) | end_of_list | noise(u32)

fn Forgery.offset(self) -> u32 {
  match self {
    :slot(number) => u32(number % 16) * 16
    :end_of_list => no_block
    :noise(word) => word
  }
}

test "whatever a link is changed to, it's followed only if it's as it was written" (
  seed: u64,
  is_last: Bool,
  forged: Forgery,
  sealed_as: Forgery?,
) {
  var (heap, first, second) = linked_pair(seed)
  target: Block? = if is_last { none } else { second }
  heap.store_link(first, 0, target)
  written = copy heap.bytes

  for half, word in [forged.offset(), ~(sealed_as else forged).offset()] {
    for at, byte in word.le_bytes() {
      heap.corrupt(Int(first.offset) + half * word_bytes + at, byte)
    }
  }

  if heap.bytes == written {
    expect heap.load_link(first, 0) == target
  } else {
    expect heap.load_link(first, 0) fails :bad_link
  }
}

test "a wiped link is caught" (seed: u64) {
  var (heap, first, _) = linked_pair(seed)
  for at in 0..link_bytes { heap.corrupt(Int(first.offset) + at, 0) }
  expect heap.load_link(first, 0) fails :bad_link
}

test "a freed block can't be reached, or freed again" (seed: u64) {
  var (heap, first, second) = linked_pair(seed)
  heap.free(second)
  expect heap.load_link(first, 0) fails :bad_link
  expect heap.free(second) fails :bad_link
}
