type Step = allocate(BlockSize) | free_live(u8) | free_anywhere(u16)

fn plain_class(size: Int) -> Int { [16, 32, 64].count(limit => size > limit) }

// The plain version is a list of the live blocks. The pools are small, so that they often fill up.
test "the allocator agrees with a plain list of blocks, none of which overlap" (
  seed: u64,
  steps: List<Step>,
) {
  var allocator = Allocator.new([3; 4], random.new(seed)), live = List<Block>()
  for step in steps {
    match step {
      :allocate(size) => {
        has_room = live.count(other => plain_class(other.size) == plain_class(size)) < 3
        answer = allocator.allocate(size)
        expect (answer is not none) == has_room
        block = answer else continue
        start = Int(block.offset)
        expect block.size == size and start + size <= allocator.extent()
        expect live.all(other => start + size <= other.offset or other.offset + other.size <= start)
        live.push(block)
      }
      :free_live(pick) => if not live.is_empty() {
        block = live.remove(Int(pick) % live.size)
        expect allocator.free(block.offset)
        expect not allocator.free(block.offset)
      }
      :free_anywhere(offset) => {
        expect allocator.free(offset) == live.any(block => block.offset == offset)
        live.retain(block => block.offset != offset)
      }
    }
  }

  found =
    List.filled_by(allocator.extent() + 32, x => u32(x)).filter_map(at => allocator.block_at(at))
  expect found == live.sorted_by(block => block.offset)
  for at in 0..allocator.extent() + 32 {
    expect allocator.is_in_use(at)
      == live.any(block => block.offset <= at < block.offset + block.size)
  }
}

test "a pool hands out every slot once, and is then full" {
  var allocator = Allocator.new([2, 0, 0, 3], random.new(1))
  offsets = List.filled_by(3, _ => allocator.allocate(128)?.offset else panic("there's room"))
  expect offsets.sorted() == [32, 160, 288]
  expect allocator.allocate(65) is none and allocator.allocate(17) is none
  expect allocator.allocate(16) is not none
}

test "every slot is about as likely as the others, even one that was just freed" {
  var allocator = Allocator.new([8, 0, 0, 0], random.new(1)), uses = [0; 8]
  for _ in 0..8000 {
    block = allocator.allocate(16) else panic("there's room")
    uses[block.offset / 16] += 1
    expect allocator.free(block.offset)
  }

  expect uses.all(count => 900 <= count <= 1100)
}
