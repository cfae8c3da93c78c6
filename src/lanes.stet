// Eight random.Rngs that run side by side in vectors, each giving exactly the numbers that it would
// alone.
import random

pub const lane_count = 8

pub type Lane = Int where 0 <= it < lane_count
pub type Row = [u64; lane_count]

// A set of lanes, with a bit for each.
pub type Lanes = u32

pub inline fn only(lane: Lane) -> Lanes { u32(1) << lane }

pub inline fn has(lanes: Lanes, lane: Lane) -> Bool { ((lanes >> lane) & 1) != 0 }

pub inline fn row(value: fn(Lane) -> u64) -> Row {
  var values: Row = [0; lane_count]
  for lane in 0..lane_count { values[lane] = value(lane) }
  values
}

pub inline fn lanes_where(is_in: fn(Lane) -> Bool) -> Lanes {
  var found: Lanes = 0
  for lane in 0..lane_count {
    found |= if is_in(lane) { u32(1) << lane } else { 0 }
  }

  found
}

pub inline fn each_lane<E>(lanes: Lanes, visit: fn(Lane) fails E) {
  var left = lanes
  while left != 0 {
    visit(left.trailing_zeros())
    left &= left - 1
  }
}

// An Rng is xoshiro256**, whose state is (a, b, c, d), and whose output depends on b alone. A step
// takes one instruction less if the state is kept as b and three words from the next state.
pub type Generators {
  b: Row = [0; lane_count],
  next_b: Row = [0; lane_count],
  next_a: Row = [0; lane_count],
  next_b_xor_d: Row = [0; lane_count],
}

pub fn Generators.new() -> Generators { Generators {} }

pub inline fn Generators.put(edit self, lane: Lane, rng: random.Rng) {
  (a, b, c, d) = rng.stand_in()
  @b[lane] = b
  @next_b[lane] = a ^ b ^ c
  @next_a[lane] = a ^ b ^ d
  @next_b_xor_d[lane] = (b ^ d).rotate_left(45) ^ a ^ b ^ c
}

pub inline fn Generators.get(self, lane: Lane) -> random.Rng {
  b = @b[lane]
  b_xor_d = (@next_b_xor_d[lane] ^ @next_b[lane]).rotate_right(45)
  a = @next_a[lane] ^ b_xor_d
  random.Rng.from_stand_in((a, b, @next_b[lane] ^ a ^ b, b_xor_d ^ b))
    else panic("the lane was given a generator")
}

// Uses up some numbers in every lane.
pub inline fn Generators.skip(edit self, count: Size) {
  for _ in 0..count {
    for lane in 0..lane_count {
      later_b = @next_a[lane] ^ @b[lane] ^ (@b[lane] <<% 17)
      @b[lane] = @next_b[lane]
      @next_b[lane] = later_b
      @next_a[lane] ^= @next_b_xor_d[lane]
      @next_b_xor_d[lane] = @next_b_xor_d[lane].rotate_left(45) ^ later_b
    }
  }
}

pub inline fn Generators.copy_where(edit self, other: Generators, is_copied: fn(Lane) -> Bool) {
  for lane in 0..lane_count {
    is_set = is_copied(lane)
    @b[lane] = if is_set { other.b[lane] } else { @b[lane] }
    @next_b[lane] = if is_set { other.next_b[lane] } else { @next_b[lane] }
    @next_a[lane] = if is_set { other.next_a[lane] } else { @next_a[lane] }
    @next_b_xor_d[lane] = if is_set { other.next_b_xor_d[lane] } else { @next_b_xor_d[lane] }
  }
}

pub inline fn Generators.skip_where(edit self, count: Size, is_skipping: fn(Lane) -> Bool) {
  var ahead = copy self
  ahead.skip(count)
  @copy_where(ahead, is_skipping)
}

// Vectors can't multiply 64-bit numbers quickly, so Rng.below is estimated from the top half of the
// next number. That's 45 * (b >> 25) in 32 bits, plus less than 45. The estimate is exact unless
// the fraction that it drops is within a margin of a whole number, which covers the draws that
// Rng.below rejects too.
pub type Estimator { margin: u64, least: Row }

pub inline fn Estimator.new(max_choices: u32) -> Estimator {
  Estimator { margin: 45 * u64(max_choices), least: [u64.max_value(); lane_count] }
}

// Returns what to give `peek` for estimates that count from this number.
pub inline fn Estimator.origin(self, first: u32) -> u64 { (u64(first) << 32) +% @margin }

// Estimates `below(choices)` for each lane's next number, without using it up. Only the low half of
// `choices` counts. An estimate is in the low half of its lane, and its fraction is above it.
pub inline fn Estimator.peek(
  edit self,
  generators: Generators,
  origin: fn(Lane) -> u64,
  choices: fn(Lane) -> u64,
) -> Row {
  var estimates: Row = [0; lane_count]
  for lane in 0..lane_count {
    top_half = low_half(low_half(generators.b[lane] >> 25) * 45)
    estimates[lane] = ((top_half * low_half(choices(lane))) +% origin(lane)).rotate_left(32)
    @least[lane] = min(@least[lane], estimates[lane])
  }

  estimates
}

// Estimates `between(low, high)` in the same way.
pub inline fn Estimator.peek_between(
  edit self,
  generators: Generators,
  low: u32,
  high: u32,
) -> Row {
  origin = @origin(low)
  estimates = @peek(generators, _ => origin, _ => high - low + 1)
  row(lane => low_half(estimates[lane]))
}

// Returns the lanes in which an estimate may have been wrong.
pub inline fn Estimator.doubts(self) -> Lanes {
  lanes_where(lane => (@least[lane] >> 32) <= @margin)
}

inline fn low_half(x: u64) -> u64 { x & 0xffff_ffff }
