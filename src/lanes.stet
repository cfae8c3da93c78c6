// Eight random.Rngs that run side by side in vectors, each giving exactly the numbers that it would
// alone.
import random
import ./model/draws

pub const lane_count = 8

pub type Lane = Int where 0 <= it < lane_count
pub type Row = [u64; lane_count]

pub type Rngs = [random.Rng; lane_count]

// A set of lanes, with a bit for each.
pub type Lanes = u32

pub inline fn only(lane: Lane) -> Lanes { u32(1) << lane }

pub inline fn has(lanes: Lanes, lane: Lane) -> Bool { ((lanes >> lane) & 1) != 0 }

pub inline fn row(value: fn(Lane) -> u64) -> Row {
  claim every lane in 0..lane_count { result[lane] == value(lane) }

  var values: Row = [0; lane_count]
  for lane in 0..lane_count { values[lane] = value(lane) }
  values
}

pub inline fn lanes_where(is_in: fn(Lane) -> Bool) -> Lanes {
  claim result < 1 << lane_count
  claim every lane in 0..lane_count { has(result, lane) == is_in(lane) }

  var found: Lanes = 0
  for lane in 0..lane_count {
    found |= if is_in(lane) { u32(1) << lane } else { 0 }
  }

  found
}

pub inline fn take_lowest(edit lanes: Lanes) -> Lane {
  claim lanes < old lanes and has(old lanes, result)
  claim every lane in 0..lane_count {
    has(lanes, lane) == (has(old lanes, lane) and lane != result)
  }

  lowest = lanes.trailing_zeros()
  lanes &= lanes - 1
  lowest
}

// An Rng is xoshiro256**, whose state is (a, b, c, d), and whose output depends on b alone. A step
// takes one instruction less if the state is kept as b and three words from the next state.
pub type Generators {
  b: Row,
  next_b: Row,
  next_a: Row,
  next_b_xor_d: Row,

  // The generator that each lane stands for.
  pub readonly rngs: ProofOnly<Rngs>,
}
  claim every lane in 0..lane_count {
    (@b[lane], @next_b[lane], @next_a[lane], @next_b_xor_d[lane]) == lane_words(@rngs[lane])
  }

inline fn lane_words(rng: random.Rng) -> (u64, u64, u64, u64) {
  (a, b, c, d) = rng.stand_in()
  (b, a ^ b ^ c, a ^ b ^ d, (b ^ d).rotate_left(45) ^ a ^ b ^ c)
}

pub fn Generators.new() -> Generators {
  rng = random.new(0)
  (b, next_b, next_a, next_b_xor_d) = lane_words(rng)
  Generators {
    b: [b; lane_count],
    next_b: [next_b; lane_count],
    next_a: [next_a; lane_count],
    next_b_xor_d: [next_b_xor_d; lane_count],
    rngs: proof_only([rng; lane_count]),
  }
}

pub inline fn Generators.put(edit self, lane: Lane, rng: random.Rng) {
  claim every other in 0..lane_count {
    @rngs[other] == if other == lane { rng } else { old @rngs[other] }
  }

  (@b[lane], @next_b[lane], @next_a[lane], @next_b_xor_d[lane]) = lane_words(rng)
  @rngs = proof_only(each_rng(other => if other == lane { rng } else { @rngs[other] }))
}

spec fn each_rng(rng: fn(Lane) -> random.Rng) -> Rngs {
  [rng(0), rng(1), rng(2), rng(3), rng(4), rng(5), rng(6), rng(7)]
}

pub inline fn Generators.get(self, lane: Lane) -> random.Rng {
  claim result == @rngs[lane]

  b = @b[lane]
  b_xor_d = (@next_b_xor_d[lane] ^ @next_b[lane]).rotate_right(45)
  a = @next_a[lane] ^ b_xor_d
  random.Rng.from_stand_in((a, b, @next_b[lane] ^ a ^ b, b_xor_d ^ b))
    else panic("a generator's state is never all zeros")
}

// Uses up some numbers in every lane.
pub inline fn Generators.skip(edit self, count: Size) {
  claim every lane in 0..lane_count { @rngs[lane] == draws.skipped(old @rngs[lane], count) }

  for done in 0..count {
    invariant every lane in 0..lane_count { @rngs[lane] == draws.skipped(old @rngs[lane], done) }

    @step()
  }
}

inline fn Generators.step(edit self) {
  claim every lane in 0..lane_count { @rngs[lane] == draws.stepped(old @rngs[lane]) }

  prove every lane in 0..lane_count {
    lane_words(draws.stepped(@rngs[lane])) == next_words(lane_words(@rngs[lane]))
  }

  for lane in 0..lane_count {
    later_b = @next_a[lane] ^ @b[lane] ^ (@b[lane] <<% 17)
    @b[lane] = @next_b[lane]
    @next_b[lane] = later_b
    @next_a[lane] ^= @next_b_xor_d[lane]
    @next_b_xor_d[lane] = @next_b_xor_d[lane].rotate_left(45) ^ later_b
  }

  @rngs = proof_only(each_rng(lane => draws.stepped(@rngs[lane])))
}

spec fn next_words(words: (u64, u64, u64, u64)) -> (u64, u64, u64, u64) {
  (b, next_b, next_a, next_b_xor_d) = words
  later_b = next_a ^ b ^ (b <<% 17)
  (next_b, later_b, next_a ^ next_b_xor_d, next_b_xor_d.rotate_left(45) ^ later_b)
}

pub inline fn Generators.copy_where(edit self, other: Generators, is_copied: fn(Lane) -> Bool) {
  claim every lane in 0..lane_count {
    @rngs[lane] == if is_copied(lane) { other.rngs[lane] } else { old @rngs[lane] }
  }

  spec var rngs = @rngs
  for lane in 0..lane_count {
    is_set = is_copied(lane)
    @b[lane] = if is_set { other.b[lane] } else { @b[lane] }
    @next_b[lane] = if is_set { other.next_b[lane] } else { @next_b[lane] }
    @next_a[lane] = if is_set { other.next_a[lane] } else { @next_a[lane] }
    @next_b_xor_d[lane] = if is_set { other.next_b_xor_d[lane] } else { @next_b_xor_d[lane] }
    spec rngs[lane] = if is_set { other.rngs[lane] } else { rngs[lane] }
  }

  @rngs = proof_only(rngs)
}

pub inline fn Generators.skip_where(edit self, count: Size, is_skipping: fn(Lane) -> Bool) {
  claim every lane in 0..lane_count {
    @rngs[lane] == draws.skipped(old @rngs[lane], if is_skipping(lane) { count } else { 0 })
  }

  var ahead = copy self
  ahead.skip(count)
  @copy_where(ahead, is_skipping)
}

// Vectors can't multiply 64-bit numbers quickly, so Rng.below is estimated from the top half of the
// next number. That's 45 * (b >> 25) in 32 bits, plus less than 45. The estimate is exact unless
// the fraction that it drops is within a margin of a whole number, which covers the draws that
// Rng.below rejects too.
pub type Estimator { pub readonly margin: u64, least: Row }

pub inline fn Estimator.new(max_choices: u32) -> Estimator {
  claim result.margin == 45 * max_choices

  Estimator { margin: 45 * u64(max_choices), least: [u64.max_value(); lane_count] }
}

// Whether every estimate so far in this lane was clear of the margin.
pub spec fn Estimator.is_sure(self, lane: Lane) -> Bool { (@least[lane] >> 32) > @margin }

// Returns what to give `peek` for estimates that count from this number.
pub inline fn Estimator.origin(self, first: u32) -> u64 {
  claim result == u64.wrap(first * (1 << 32) + @margin)

  (u64(first) << 32) +% @margin
}

// Estimates `below(choices)` for each lane's next number, without using it up. Only the low half of
// `choices` counts. An estimate is in the low half of its lane, and its fraction is above it.
pub inline fn Estimator.peek(
  edit self,
  generators: Generators,
  origin: fn(Lane) -> u64,
  choices: fn(Lane) -> u64,
) -> Row {
  claim @margin == old @margin
  claim every lane in 0..lane_count {
    if @is_sure(lane) {
      (old self).is_sure(lane)
        and is_exact(result[lane], generators.rngs[lane], origin(lane), choices(lane), @margin)
    }
  }

  var estimates: Row = [0; lane_count]
  for lane in 0..lane_count {
    invariant every done in 0..lane {
      if @is_sure(done) {
        (old self).is_sure(done)
          and is_exact(estimates[done], generators.rngs[done], origin(done), choices(done), @margin)
      }
    }

    invariant every later in lane..lane_count { @least[later] == old @least[later] }

    estimates[lane] = estimate(generators.b[lane], origin(lane), choices(lane))
    proof clear_estimate_is_exact(generators.rngs[lane], origin(lane), choices(lane), @margin)
    @least[lane] = min(@least[lane], estimates[lane])
  }

  estimates
}

inline fn estimate(b: u64, origin: u64, choices: u64) -> u64 {
  ((top_half(b) * low_half(choices)) +% origin).rotate_left(32)
}

inline fn top_half(b: u64) -> u64 { low_half(low_half(b >> 25) * 45) }

// Whether an estimate is the origin's number plus what Rng.below gives, if the margin is wide
// enough for the choices.
pub spec fn is_exact(
  estimate: u64,
  rng: random.Rng,
  origin: u64,
  choices: u64,
  margin: u64,
) -> Bool {
  count = choices % (1 << 32)
  if 45 * count <= margin and origin % (1 << 32) == margin % (1 << 32) {
    margin < 1 << 32
      and draws.is_one_draw(rng, count, draws.below(rng, count))
      and u32.wrap(estimate) == u32.wrap(origin / (1 << 32) + draws.below(rng, count))
  } else {
    true
  }
}

proof fn clear_estimate_is_exact(rng: random.Rng, origin: u64, choices: u64, margin: u64) {
  spec guess = estimate(rng.stand_in().1, origin, choices)
  claim if (guess >> 32) > margin { is_exact(guess, rng, origin, choices, margin) }

  top = top_half(rng.stand_in().1)
  count = choices % (1 << 32)
  sum = u64.wrap(top * count + origin)
  prove (guess >> 32) == sum % (1 << 32) and u32.wrap(guess) == sum / (1 << 32)
  if (guess >> 32) > margin and 45 * count <= margin and origin % (1 << 32) == margin % (1 << 32) {
    prove 0 < top * count % (1 << 32) < (1 << 32) - margin
    low_half_cannot_carry(draws.number(rng), top, count)
    draws.is_kept(rng, u32(count))
  }
}

proof fn low_half_cannot_carry(number: u64, top: Int, count: Int) {
  require 0 <= top < 1 << 32, 0 <= count < 1 << 32
  require u64.wrap(number - top * (1 << 32)) < 45 * (1 << 32)
  require 0 < top * count % (1 << 32) < (1 << 32) - 45 * count
  claim number * count / (1 << 64) == top * count / (1 << 32)
  claim number * count % (1 << 64) >= count >= 1

  rest = u64.wrap(number - top * (1 << 32))
  mul_monotonic(rest, 45 * (1 << 32), count)
  mul_monotonic(top, (1 << 32) - 1, count)
  if top + 45 > 1 << 32 { mul_monotonic((1 << 32) - 44, top, count) }
  prove top + 45 <= 1 << 32
  prove number == top * (1 << 32) + rest
  prove number * count == top * count * (1 << 32) + rest * count
}

// Estimates `between(low, high)` in the same way.
pub inline fn Estimator.peek_between(
  edit self,
  generators: Generators,
  low: u32,
  high: u32,
) -> Row {
  proved require low <= high and 45 * (high - low + 1) <= @margin < 1 << 32
  claim @margin == old @margin
  claim every lane in 0..lane_count {
    result[lane] < 1 << 32
      and if @is_sure(lane) {
        (old self).is_sure(lane)
          and draws.is_one_draw(generators.rngs[lane], high - low + 1, result[lane] - low)
      } else {
        true
      }
  }

  origin = @origin(low)
  estimates = @peek(generators, _ => origin, _ => high - low + 1)
  row(lane => low_half(estimates[lane]))
}

// Returns the lanes in which an estimate may have been wrong.
pub inline fn Estimator.doubts(self) -> Lanes {
  claim result < 1 << lane_count
  claim every lane in 0..lane_count { has(result, lane) == not @is_sure(lane) }

  lanes_where(lane => (@least[lane] >> 32) <= @margin)
}

inline fn low_half(x: u64) -> u64 { x & 0xffff_ffff }

pub inline fn add(edit lanes: Lanes, lane: Lane) {
  claim old lanes >= 1 << lane_count or lanes < 1 << lane_count
  claim every other in 0..lane_count {
    has(lanes, other) == (other == lane or has(old lanes, other))
  }

  lanes |= only(lane)
}

pub inline fn remove(edit lanes: Lanes, lane: Lane) {
  claim lanes <= old lanes and (lanes < old lanes or not has(old lanes, lane))
  claim every other in 0..lane_count {
    has(lanes, other) == (other != lane and has(old lanes, other))
  }

  lanes &= ~only(lane)
}

// Returns the lowest of some lanes that isn't among some others.
pub inline fn first_of(lanes: Lanes, skipped: Lanes) -> Lane {
  proved require lanes < 1 << lane_count and (lanes & ~skipped) != 0
  claim never panics
  claim has(lanes, result) and not has(skipped, result)

  (lanes & ~skipped).trailing_zeros()
}
