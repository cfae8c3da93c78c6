import ./radiation { Shape, Storm }

fn boot(slack: Slack, seeds: [u64; 3]) -> Trio {
  Trio.boot(slack, three(index => random.new(seeds[index])))
}

test "with radiation off, any three layouts give identical outputs" (
  layouts: [u64; 3],
  seed: u64,
  is_roomy: Bool,
) {
  var trio = boot(if is_roomy { 8 } else { 1 }, layouts), rng = random.new(seed)
  for _ in 0..30 {
    [a, b, c] = trio.run_cycle(sensors.read(edit rng))
    expect a is not none and a == b and b == c
  }
}

test "a burst does the same to the same addresses in all three heaps" {
  var trio = boot(1, [1, 2, 3])
  before = trio.replicas.map(replica => replica.computer.heap.bytes)
  var flips = [u8(0x10); 48]
  flips[1] = 3
  heap_bytes = flight.heap_bytes(1)
  trio.strike(Burst { start: 7, hits: 2, stride: 2593, heap_bytes, damage: :scramble(flips) })

  for index, replica in trio.replicas {
    var expected = copy before[index]
    expected[7] ^= 0x10
    expected[2600] ^= 3
    expect replica.computer.heap.bytes == expected
  }
}

// Just after booting, the only live block is the control block.
test "a replica's exposure is how many of a burst's hits are in its live blocks" (
  layouts: [u64; 3],
  lead: u8,
  more_hits: u8,
) {
  trio = boot(1, layouts)
  start = Int(trio.replicas[0].computer.control.offset) - lead
  hits = 1 + Int(more_hits)
  exposure =
    trio.exposure(Burst { start, hits, stride: 1, heap_bytes: flight.heap_bytes(1), damage: :zero })
  for index, replica in trio.replicas {
    offset = Int(replica.computer.control.offset)
    overlap = min(start + hits, offset + flight.control_bytes) - max(start, offset)
    expect exposure[index] == max(overlap, 0)
  }
}

test "however badly one replica is hit, the others go on as if it hadn't been" (
  seed: u64,
  shape: Shape,
) {
  victim = Int(seed % 3)
  var trio = boot(1, [1, 2, 3]), unharmed = boot(1, [1, 2, 3]), rng = random.new(seed)
  var storm = Storm.new(shape, 60, random.stream(seed, 1))
  for later_cycles in reverse 0..30 {
    while storm.next_burst(u32(later_cycles), flight.heap_bytes(1)) is some(burst) {
      trio.replicas[victim].computer.suffer(burst)
    }

    had_stopped = trio.faults()[victim] is not none
    readings = sensors.read(edit rng)
    ballots = trio.run_cycle(readings)
    expected = unharmed.run_cycle(readings)
    expect (ballots[victim] is none) == (trio.faults()[victim] is not none)
    if had_stopped { expect ballots[victim] is none }
    for other in [(victim + 1) % 3, (victim + 2) % 3] {
      expect ballots[other] == expected[other]
      expect trio.replicas[other].computer.heap.bytes
        == unharmed.replicas[other].computer.heap.bytes
    }
  }
}
