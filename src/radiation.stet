// Bursts of radiation: when they come, where they land and what they do. None of that depends on
// what's in a heap, so one burst can be applied to any number of them.
import random
import ./allocator { Block }
import ./heap { Heap }
import ./model/scars

pub type Shape =
  | upset   // one flipped bit
  | streak  // the same bit flipped in 2 to 8 bytes, 64 bytes apart
  | splash  // 8 to 48 bytes in a row scrambled
  | wipe    // 32 to 256 bytes in a row zeroed

pub const shape_count = Shape.all.size

// A streak runs down a column of a memory chip that has rows of this size.
pub const row_bytes = 64

// The longest burst is a streak down 8 rows. In a heap of at least that size, no burst wraps around
// far enough to hit a byte twice. Even a slack of 1 gives some 20 times as much.
pub const min_heap_bytes = 512

const max_splash_bytes = 48

// A scramble has the bits to flip in each of its bytes.
pub type Damage = flip(u8) | scramble([u8; max_splash_bytes]) | zero

// A burst hits a number of evenly spaced bytes. It wraps around the end of the heap, so that the
// bytes at its edges are hit as often as the rest.
pub data Burst { start: Size, hits: Size, stride: Size, heap_bytes: Size, damage: Damage }

// Whether it's of a kind that a storm can bring to a heap of this size.
pub spec fn Burst.fits(self, heap_bytes: Int) -> Bool {
  @heap_bytes == heap_bytes
    and @start < heap_bytes
    and 1 <= @hits <= 256
    and (@stride == 1 or (@stride == row_bytes and @hits <= 8))
    and (@damage is not :scramble(_) or @hits <= max_splash_bytes)
}

pub inline fn Burst.address(self, hit: Size) -> Size {
  at = @start + hit * @stride
  if at < @heap_bytes { at } else { at % @heap_bytes }
}

// Returns which of the hits lands on an address, if any. No burst goes all the way round a heap.
pub inline fn Burst.hit_at(self, address: Size) -> Size? {
  // The shortcut finds a byte's hit by this, where a full flight goes from each hit to its byte.
  claim if @fits(@heap_bytes) and min_heap_bytes <= @heap_bytes and address < @heap_bytes {
    (if result is some(hit) { hit < @hits })
      and every hit in 0..@hits { (result == hit) == (@address(hit) == address) }
  }

  distance = if address >= @start { address - @start } else { address + @heap_bytes - @start }
  if distance >= @hits * @stride or distance % @stride != 0 { return none }
  distance / @stride
}

// Returns what a hit leaves of a byte.
pub inline fn Burst.damaged(self, hit: Size, byte: u8) -> u8 {
  match @damage {
    :flip(bits) => byte ^ bits
    :scramble(bits) => byte ^ bits[hit]
    :zero => 0
  }
}

// Whether each word of a heap's live blocks has the scar that the burst gives its address.
pub spec fn Burst.has_struck(self, before: Heap, after: Heap) -> Bool {
  every block: Block {
    every at: Int {
      if before.word(block, at) is some(word) {
        after.word(block, at) == scars.scar(self, block.offset + at).on(word)
      }
    }
  }
}

pub fn Burst.strike(self, edit memory: Heap) {
  proved require @fits(memory.bytes.size) and memory.bytes.size >= min_heap_bytes
  spec before = old memory
  claim never panics
  claim memory.has_books_of(before) and memory.has_ledger_of(before)
  claim @has_struck(before, memory)

  for hit in 0..@hits {
    invariant every at in 0..before.bytes.size {
      memory.bytes[at]
        == if scars.hit_on(self, at) < hit {
          scars.scarred_byte(self, at, before.bytes[at])
        } else {
          before.bytes[at]
        }
    }

    at = @address(hit)
    prove every other in 0..before.bytes.size {
      (scars.hit_on(self, other) == hit) == (other == at)
    }

    memory.corrupt(at, @damaged(hit, memory.bytes[at]))
  }

  prove every block: Block {
    every at: Int {
      if before.word(block, at) is some(word) {
        memory.word(block, at) == scars.scar(self, block.offset + at).on(word)
      }
    }
  } by {
    scars.bytes_scar_their_word(
      before.bytes,
      memory.bytes,
      block.offset + at,
      self,
      block.offset + at,
    )
  }
}

// One mission's radiation. Its bursts all have the same shape.
pub type Storm { pub readonly shape: Shape, pub readonly bursts_left: u32, rng: random.Rng }

// With no shape, it picks one. It draws one either way, so that naming the shape that it would have
// picked gives the same storm.
pub fn Storm.new(shape: Shape?, bursts: u32, take rng: random.Rng) -> Storm {
  drawn = Shape.all[rng.below(Shape.all.size)]
  Storm { shape: shape else drawn, bursts_left: bursts, rng }
}

// Returns the next burst that comes before the current cycle, or none when it's time to run that
// cycle. This shuffles the bursts in among the cycles as it goes, so a burst is as likely to come
// before one cycle as another, and all have come before the last.
pub inline fn Storm.next_burst(edit self, later_cycles: u32, heap_bytes: Size) -> Burst? {
  require heap_bytes > 0
  claim never panics
  claim terminates
  claim @bursts_left == old @bursts_left - Int(result is not none) and @shape == old @shape
  claim if result is some(burst) { burst.fits(heap_bytes) }

  // Every burst comes before the last cycle has run.
  claim if later_cycles == 0 and result is none { @bursts_left == 0 }

  if @bursts_left == 0 or @rng.below(Int(@bursts_left) + later_cycles) >= @bursts_left {
    return none
  }

  @bursts_left -= 1
  random_burst(@shape, heap_bytes, edit @rng)
}

fn random_burst(shape: Shape, heap_bytes: Size, edit rng: random.Rng) -> Burst {
  require heap_bytes > 0
  claim result.fits(heap_bytes)

  start = rng.below(heap_bytes)
  bit = u8(1) << rng.below(8)
  (hits, stride) = match shape {
    :upset => (1, 1)
    :streak => (rng.between(2, 8), row_bytes)
    :splash => (rng.between(8, max_splash_bytes), 1)
    :wipe => (rng.between(32, 256), 1)
  }

  damage: Damage = match shape {
    :upset | :streak => :flip(bit)
    :splash => :scramble(random_flips(hits, edit rng))
    :wipe => :zero
  }

  Burst { start, hits, stride, heap_bytes, damage }
}

fn random_flips(count: Size, edit rng: random.Rng) -> [u8; max_splash_bytes] {
  var flips = [u8(0); max_splash_bytes]
  for edit bits in flips[..count] { bits = u8(rng.between(1, 255)) }
  flips
}
