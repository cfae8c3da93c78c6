// Returns the number of bursts that come before each cycle.
fn schedule(seed: u64, bursts: u32, cycles: u32) -> List<Int> {
  var storm = Storm.new(:upset, bursts, random.new(seed))
  List.filled_by(cycles, cycle => {
    var count = 0
    while storm.next_burst(u32(cycles - 1 - cycle), 1024) is not none { count += 1 }
    count
  })
}

test "every burst comes before the mission ends" (seed: u64, bursts: u8, more_cycles: u8) {
  expect schedule(seed, bursts, u32(more_cycles) + 1).sum() == bursts
}

test "every cycle is about as likely to get a burst as the others" {
  var totals = [0; 4]
  for seed in 0..2000 {
    for cycle, count in schedule(u64(seed), 2, 4) { totals[cycle] += count }
  }

  expect totals.all(total => 900 <= total <= 1100)
}

test "each shape does the damage that it describes" (seed: u64, shape: Shape) {
  var memory = Heap.new([64, 0, 0, 0], random.new(1)), rng = random.new(seed)
  for at in 0..1024 { memory.corrupt(at, 0xff) }
  burst = random_burst(shape, 1024, edit rng)
  burst.strike(edit memory)

  changed = memory.bytes.filter(byte => byte != 0xff)
  expect changed.size == burst.hits.size
  for index, hit in burst.hits {
    expect hit.at == (burst.hits[0].at + index * if shape is :streak { 64 } else { 1 }) % 1024
    expect memory.bytes[hit.at] != 0xff
  }

  is_one_bit = changed.all(byte => byte == changed[0] and byte.count_ones() == 7)
  expect match shape {
    :upset => changed.size == 1 and is_one_bit
    :streak => 2 <= changed.size <= 8 and is_one_bit
    :splash => 8 <= changed.size <= 48
    :wipe => 32 <= changed.size <= 256 and changed.all(byte => byte == 0)
  }
}

test "naming the shape that a storm would have picked gives the same bursts" (seed: u64) {
  var picked = Storm.new(none, 1, random.new(seed))
  var named = Storm.new(picked.shape, 1, random.new(seed))
  expect picked.next_burst(0, 1024) == named.next_burst(0, 1024)
}
