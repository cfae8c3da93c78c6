// What a generator gives, as functions of its state, for proofs.
import random { Rng }

pub spec fn number(rng: Rng) -> u64 {
  var ahead = rng
  ahead.next()
}

pub spec fn stepped(rng: Rng) -> Rng {
  opaque

  var ahead = rng
  _ = ahead.next()
  ahead
}

pub spec fn skipped(rng: Rng, count: Int) -> Rng {
  if count <= 0 { rng } else { stepped(skipped(rng, count - 1)) }
}

pub proof fn skips_add_up(rng: Rng, first: Int, then: Int) {
  require first >= 0, then >= 0

  about skipped(skipped(rng, first), then)
  claim skipped(skipped(rng, first), then) == skipped(rng, first + then)
}

// What Rng.below returns, and the generator that it leaves.
pub spec fn below(rng: Rng, choices: Int) -> Int {
  opaque

  claim 0 <= result < max(choices, 1)

  if not 1 <= choices < 1 << 32 { return 0 }
  var ahead = rng
  ahead.below(choices)
}

pub spec fn after_below(rng: Rng, choices: Int) -> Rng {
  opaque

  if not 1 <= choices < 1 << 32 { return rng }
  var ahead = rng
  _ = ahead.below(choices)
  ahead
}

// Whether a draw has this value, and uses up exactly one number.
pub spec fn is_one_draw(rng: Rng, choices: Int, value: Int) -> Bool {
  choices >= 1 and below(rng, choices) == value and after_below(rng, choices) == stepped(rng)
}

// A draw is only rejected if it's just past a step between two values.
pub proof fn is_kept(rng: Rng, choices: u32) {
  require number(rng) * choices % (1 << 64) >= choices >= 1
  claim is_one_draw(rng, choices, number(rng) * choices / (1 << 64))
}
