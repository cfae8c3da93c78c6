import ./radiation { Shape, Storm }

fn boot(slack: Slack, seeds: [u64; 3]) -> Trio {
  Trio.boot(slack, three(index => random.new(seeds[index])))
}

test "with radiation off, any three layouts give identical outputs" (
  layouts: [u64; 3],
  seed: u64,
  is_roomy: Bool,
) {
  var trio = boot(if is_roomy { 8 } else { 1 }, layouts), rng = random.new(seed)
  for _ in 0..30 {
    [a, b, c] = trio.run_cycle(sensors.read(edit rng))
    expect a is not none and a == b and b == c
  }
}

test "a burst does the same to the same addresses in all three heaps" {
  var trio = boot(1, [1, 2, 3])
  before = trio.replicas.map(replica => replica.computer.heap.bytes)
  var flips = [u8(0x10); 48]
  flips[1] = 3
  heap_bytes = flight.heap_bytes(1)
  trio.strike(Burst { start: 7, hits: 2, stride: 2593, heap_bytes, damage: :scramble(flips) })

  for index, replica in trio.replicas {
    var expected = copy before[index]
    expected[7] ^= 0x10
    expected[2600] ^= 3
    expect replica.computer.heap.bytes == expected
  }
}

// Just after booting, the only live block is the control block.
test "a replica's exposure is how many of a burst's hits are in its live blocks" (
  layouts: [u64; 3],
  lead: u8,
  more_hits: u8,
) {
  trio = boot(1, layouts)
  start = Int(trio.replicas[0].computer.control.offset) - lead
  hits = 1 + Int(more_hits)
  exposure =
    trio.exposure(Burst { start, hits, stride: 1, heap_bytes: flight.heap_bytes(1), damage: :zero })
  for index, replica in trio.replicas {
    offset = Int(replica.computer.control.offset)
    overlap = min(start + hits, offset + flight.control_bytes) - max(start, offset)
    expect exposure[index] == max(overlap, 0)
  }
}

test "however badly one replica is hit, the others go on as if it hadn't been" (
  seed: u64,
  shape: Shape,
) {
  victim = Int(seed % 3)
  var trio = boot(1, [1, 2, 3]), unharmed = boot(1, [1, 2, 3]), rng = random.new(seed)
  var storm = Storm.new(shape, 60, random.stream(seed, 1))
  for later_cycles in reverse 0..30 {
    while storm.next_burst(u32(later_cycles), flight.heap_bytes(1)) is some(burst) {
      trio.replicas[victim].computer.suffer(burst)
    }

    had_stopped = trio.faults()[victim] is not none
    readings = sensors.read(edit rng)
    ballots = trio.run_cycle(readings)
    expected = unharmed.run_cycle(readings)
    expect (ballots[victim] is none) == (trio.faults()[victim] is not none)
    if had_stopped { expect ballots[victim] is none }
    for other in [(victim + 1) % 3, (victim + 2) % 3] {
      expect ballots[other] == expected[other]
      expect trio.replicas[other].computer.heap.bytes
        == unharmed.replicas[other].computer.heap.bytes
    }
  }
}

// Two different answers, and a replica that has stopped.
type Cast = yes | no | nothing

table ballot_of(cast: Cast) -> Output? {
  :yes     => Output { fix: none, heading: 1, checksum: 0 }
  :no      => Output { fix: none, heading: 2, checksum: 0 }
  :nothing => none
}

// The plain version looks back over the votes since a replica was last repaired.
test "a replica is repaired just when it has missed enough votes in a row" (
  runs: List<([Cast; 3], u8)>,
  patience: u8,
) {
  limit = 1 + Int(patience % 4)
  var trio = boot(1, [1, 2, 3]), missed = three(_ => List<Bool>())
  for (casts, length) in runs {
    for _ in 0..=length % 5 {
      repair = trio.review(three(index => ballot_of(casts[index])), u32(limit))
      for index in 0..3 {
        missed[index].push([Cast.yes, Cast.no].any(answer => {
          casts[index] != answer and casts.count(cast => cast == answer) == 2
        }))

        is_due = missed[index].last_items(limit).count(one => one) == limit
        expect (repair?.replica == index) == is_due
        if is_due { missed[index].clear() }
      }
    }
  }
}

test "the longest wait for a repair is counted to its end" {
  var trio = Trio { ..boot(1, [1, 2, 3]), misses: [u32.max_value() - 2, 0, 0] }
  ballots = [ballot_of(:no), ballot_of(:yes), ballot_of(:yes)]
  expect trio.review(ballots, u32.max_value()) is none
  expect trio.review(ballots, u32.max_value()) == Repair { replica: 0, donor: 1, fault: none }
}

test "a stopped replica is repaired from the first of the others, which don't change" {
  (victim, donor, bystander) = each((0, 1, 2), (1, 0, 2), (2, 0, 1))
  var trio = boot(1, [1, 2, 3]), rng = random.new(1)

  // Each has its own readings, so that its data can be told from the others'.
  for edit replica in trio.replicas { _ = replica.run_cycle(sensors.read(edit rng)) }
  trio.replicas[victim].fault = :overrun

  before = copy trio.replicas
  ballots = three(index => ballot_of(if index == victim { :nothing } else { :yes }))
  expect trio.review(ballots, 1) == Repair { replica: victim, donor, fault: :overrun }
  for other in [donor, bystander] {
    expect trio.replicas[other].computer.heap.bytes == before[other].computer.heap.bytes
  }

  outputs = trio.run_cycle(sensors.read(edit rng))
  expect outputs[victim] is not none and outputs[victim] == outputs[donor]
  expect outputs[victim] != outputs[bystander]
}
