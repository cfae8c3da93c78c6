// Returns the number of bursts that come before each cycle.
fn schedule(seed: u64, bursts: u32, cycles: u32) -> List<Int> {
  var storm = Storm.new(:upset, bursts, random.new(seed))
  List.filled_by(cycles, cycle => {
    var count = 0
    while storm.next_burst(u32(cycles - 1 - cycle), 1024) is not none { count += 1 }
    count
  })
}

test "every burst comes before the mission ends" (seed: u64, bursts: u8, more_cycles: u8) {
  expect schedule(seed, bursts, u32(more_cycles) + 1).sum() == bursts
}

test "every cycle is about as likely to get a burst as the others" {
  var totals = [0; 4]
  for seed in 0..2000 {
    for cycle, count in schedule(u64(seed), 2, 4) { totals[cycle] += count }
  }

  expect totals.all(total => 900 <= total <= 1100)
}

test "every part of a heap is about as likely to get a burst as the others" {
  heap_bytes = each(10_272, 10_272_000)
  var rng = random.new(1), totals = [0; 8]
  for _ in 0..8000 {
    totals[random_burst(:upset, heap_bytes, edit rng).start * 8 / heap_bytes] += 1
  }

  expect totals.all(total => 900 <= total <= 1100)
}

test "each shape does the damage that it describes" (seed: u64, shape: Shape) {
  var memory = Heap.new([64, 0, 0, 0], random.new(1)), rng = random.new(seed)
  for at in 0..1024 { memory.corrupt(at, 0xff) }
  burst = random_burst(shape, 1024, edit rng)
  burst.strike(edit memory)

  changed = memory.bytes.filter(byte => byte != 0xff)
  expect changed.size == burst.hits
  for hit in 0..burst.hits {
    expect burst.address(hit) == (burst.start + hit * if shape is :streak { 64 } else { 1 }) % 1024
    expect memory.bytes[burst.address(hit)] != 0xff
    expect burst.hit_at(burst.address(hit)) == hit
  }

  for at, byte in memory.bytes { expect (burst.hit_at(at) is none) == (byte == 0xff) }

  is_one_bit = changed.all(byte => byte == changed[0] and byte.count_ones() == 7)
  expect match shape {
    :upset => changed.size == 1 and is_one_bit
    :streak => 2 <= changed.size <= 8 and is_one_bit
    :splash => 8 <= changed.size <= 48
    :wipe => 32 <= changed.size <= 256 and changed.all(byte => byte == 0)
  }
}

test "naming the shape that a storm would have picked gives the same bursts" (seed: u64) {
  var picked = Storm.new(none, 1, random.new(seed))
  var named = Storm.new(picked.shape, 1, random.new(seed))
  expect picked.next_burst(0, 1024) == named.next_burst(0, 1024)
}

// The plain version damages each byte as it draws it.
fn plain_strike(shape: Shape, edit bytes: [u8], edit rng: random.Rng) {
  start = rng.below(bytes.size)
  bit = u8(1) << rng.below(8)
  match shape {
    :upset => bytes[start] ^= bit
    :streak => for row in 0..rng.between(2, 8) { bytes[(start + row * 64) % bytes.size] ^= bit }
    :splash => for at in start..start + rng.between(8, 48) {
      bytes[at % bytes.size] ^= u8(rng.between(1, 255))
    }
    :wipe => for at in start..start + rng.between(32, 256) { bytes[at % bytes.size] = 0 }
  }
}

test "bursts do what the plain version's do" (seed: u64, shape: Shape) {
  var memory = Heap.new([32, 0, 0, 0], random.new(1)), expected = List.filled(512, u8(0xa5))
  for at in 0..512 { memory.corrupt(at, 0xa5) }
  var rng = random.new(seed), plain_rng = random.new(seed)
  for _ in 0..3 {
    random_burst(shape, 512, edit rng).strike(edit memory)
    plain_strike(shape, edit expected, edit plain_rng)
    expect memory.bytes == expected
  }
}
