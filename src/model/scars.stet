// What bursts do to a word, whatever it holds, for proofs.
import /src/radiation { Burst }

// Some bits are zeroed, and then some are flipped.
pub spec data Scar { wiped: u32 = 0, flips: u32 = 0 }

pub spec fn Scar.on(self, word: u32) -> u32 { (word & ~@wiped) ^ @flips }

pub spec fn Scar.then(self, later: Scar) -> Scar {
  Scar { wiped: @wiped | later.wiped, flips: later.on(@flips) }
}

pub proof fn scars_combine(first: Scar, later: Scar, word: u32) {
  about first.then(later).on(word)
  claim first.then(later).on(word) == later.on(first.on(word))
}

// Which of a burst's hits lands on a byte, or -1.
pub spec fn hit_on(burst: Burst, address: Int) -> Int {
  distance = address - burst.start + if address >= burst.start { 0 } else { burst.heap_bytes }
  hit = if burst.stride == 1 { distance } else if distance % 64 == 0 { distance / 64 } else { -1 }
  if 0 <= hit < burst.hits { hit } else { -1 }
}

pub spec fn wiped_bits(burst: Burst, address: Int) -> u8 {
  if hit_on(burst, address) >= 0 and burst.damage is :zero { 0xff } else { 0 }
}

pub spec fn flipped_bits(burst: Burst, address: Int) -> u8 {
  if hit_on(burst, address) < 0 { return 0 }
  match burst.damage {
    :flip(bits) => bits
    :scramble(bits) => bits.get(hit_on(burst, address)) else 0
    :zero => 0
  }
}

pub spec fn scarred_byte(burst: Burst, address: Int, byte: u8) -> u8 {
  (byte & ~wiped_bits(burst, address)) ^ flipped_bits(burst, address)
}

pub spec fn word_of(a: u8, b: u8, c: u8, d: u8) -> u32 {
  u32(a) | (u32(b) << 8) | (u32(c) << 16) | (u32(d) << 24)
}

// What one burst does to the word at an address.
pub spec fn scar(burst: Burst, address: Int) -> Scar {
  opaque

  Scar {
    wiped: word_of(
      wiped_bits(burst, address),
      wiped_bits(burst, address + 1),
      wiped_bits(burst, address + 2),
      wiped_bits(burst, address + 3),
    ),
    flips: word_of(
      flipped_bits(burst, address),
      flipped_bits(burst, address + 1),
      flipped_bits(burst, address + 2),
      flipped_bits(burst, address + 3),
    ),
  }
}

pub spec fn scar_of_all(bursts: [Burst], address: Int) -> Scar {
  burst = bursts.last() else return Scar {}
  scar_of_all(bursts[..bursts.size - 1], address).then(scar(burst, address))
}

pub proof fn missed_word_has_no_scar(burst: Burst, address: Int) {
  require every at in address..address + 4 { hit_on(burst, at) < 0 }
  claim scar(burst, address) == Scar {}
}

pub proof fn bytes_scar_their_word(before: [u8], after: [u8], at: Int, burst: Burst, address: Int) {
  require 0 <= at, at + 4 <= before.size, at + 4 <= after.size
  require every byte in at..at + 4 {
    after[byte] == scarred_byte(burst, address + byte - at, before[byte])
  }

  claim after.load_le32(at) == scar(burst, address).on(before.load_le32(at))

  bytes_scar_alike(
    [before[at], before[at + 1], before[at + 2], before[at + 3]],
    [
      wiped_bits(burst, address),
      wiped_bits(burst, address + 1),
      wiped_bits(burst, address + 2),
      wiped_bits(burst, address + 3),
    ],
    [
      flipped_bits(burst, address),
      flipped_bits(burst, address + 1),
      flipped_bits(burst, address + 2),
      flipped_bits(burst, address + 3),
    ],
  )
}

proof fn bytes_scar_alike(x: [u8; 4], w: [u8; 4], f: [u8; 4]) {
  claim word_of(
    (x[0] & ~w[0]) ^ f[0],
    (x[1] & ~w[1]) ^ f[1],
    (x[2] & ~w[2]) ^ f[2],
    (x[3] & ~w[3]) ^ f[3],
  )
    == (word_of(x[0], x[1], x[2], x[3]) & ~word_of(w[0], w[1], w[2], w[3]))
      ^ word_of(f[0], f[1], f[2], f[3]) by bits
}

// A burst that lands on a slot, just before a cycle.
pub spec data Hit { cycle: Int, slot: Int, burst: Burst }

// What some hits do to a word of a slot, before one cycle.
pub spec fn scar_of_hits(hits: [Hit], cycle: Int, slot: Int, address: Int) -> Scar {
  hit = hits.last() else return Scar {}
  earlier = scar_of_hits(hits[..hits.size - 1], cycle, slot, address)
  if hit.cycle == cycle and hit.slot == slot {
    earlier.then(scar(hit.burst, address))
  } else {
    earlier
  }
}

// Only the hits in the same cycle and slot count.
pub proof fn other_hits_are_ignored(hits: [Hit], count: Int, cycle: Int, slot: Int, address: Int) {
  require 0 <= count <= hits.size
  require every at in count..hits.size { hits[at].cycle != cycle or hits[at].slot != slot }
  decreases hits.size
  claim scar_of_hits(hits, cycle, slot, address)
    == scar_of_hits(hits[..count], cycle, slot, address)

  if count < hits.size {
    other_hits_are_ignored(hits[..hits.size - 1], count, cycle, slot, address)
  }
}

// A burst that has one hit in a slot scars it once.
pub proof fn one_hit_counts(hits: [Hit], count: Int, only: Int, address: Int) {
  require 0 <= count <= only < hits.size

  spec hit = hits[only]

  require every at in count..hits.size { at == only or hits[at].slot != hit.slot }

  claim scar_of_hits(hits, hit.cycle, hit.slot, address)
    == scar_of_hits(hits[..count], hit.cycle, hit.slot, address).then(scar(hit.burst, address))

  other_hits_are_ignored(hits[..only], count, hit.cycle, hit.slot, address)
}
