// Generators that make the draws which no seed that a test could search for would make.
import random

// Returns a generator that gives this number after some others.
pub fn giving(number: u64, after: Size = 0) -> random.Rng {
  // These are the inverses of 9 and 5, which undo xoshiro256**'s scrambling.
  wanted = (number *% 0x8e38_e38e_38e3_8e39).rotate_right(7) *% 0xcccc_cccc_cccc_cccd
  var (a, b, c, d) = random.new(number).stand_in()
  b = wanted
  for _ in 0..after {
    b_xor_d = d.rotate_right(45)
    mixed = b ^ c
    a ^= b_xor_d
    earlier_b = mixed ^ (mixed <<% 17) ^ (mixed <<% 34) ^ (mixed <<% 51)
    (b, c, d) = (earlier_b, b ^ a ^ earlier_b, b_xor_d ^ earlier_b)
  }

  random.Rng.from_stand_in((a, b, c, d)) else panic("the state isn't all zeros")
}

test "a rigged generator gives its number after the others" (number: u64, after: u8) {
  var rng = giving(number, after)
  for _ in 0..after { _ = rng.next() }
  expect rng.next() == number
}
