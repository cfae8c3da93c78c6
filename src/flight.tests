import ./radiation { Shape, Storm }
import ./sensors { Turn }

// The plain version has no heap. It works a cycle's output out from all the earlier readings.
fn plain_output(earlier: [Readings]) -> Output {
  bearings = earlier.last_items(8).flat_map(readings => readings.sightings.map(b => Int(b)))
  var heading = 0, checksum: u32 = 0
  for cycle, readings in earlier {
    for turn in readings.turns {
      if cycle + turn.delay <= earlier.size { heading += turn.rate * turn.ticks }
    }
  }

  if earlier.size >= 4 {
    for packet in earlier[earlier.size - 4].packets.reversed() {
      for sample in packet { checksum = u32.wrap(Int(checksum) * 31 + sample) }
    }
  }

  Output {
    fix: if bearings.is_empty() { none } else { u32(bearings.sum() / bearings.size) },
    heading: u32.wrap(heading),
    checksum,
  }
}

fn expect_plain_outputs(slack: Slack, layout: u64, flight: [Readings]) {
  var computer = Computer.boot(slack, random.new(layout))
  for cycle, readings in flight {
    expect computer.run_cycle(readings) == plain_output(flight[..cycle])
  }
}

// A packet is drawn as its first five samples and the rest, so that it's always long enough.
data DrawnReadings { sightings: List<u16>, turns: List<Turn>, packets: List<([u32; 5], List<u32>)> }

test "any layout gives the plain version's outputs, for any readings" (
  layout: u64,
  drawn: List<DrawnReadings>,
) {
  flight = drawn.map(cycle => Readings {
    sightings: cycle.sightings.first_items(20),
    turns: cycle.turns.first_items(3),
    packets: cycle.packets.first_items(8).map(((first, rest)) => packet_of(first, rest)),
  })

  expect_plain_outputs(1, layout, flight)
}

fn packet_of(first: [u32], rest: [u32]) -> sensors.Packet {
  var samples = copy first
  samples.extend(rest.first_items(23))
  samples
}

test "any layout gives the plain version's outputs, for the sensors' readings" (
  layout: u64,
  seed: u64,
  is_roomy: Bool,
) {
  var rng = random.new(seed)
  flight = List.filled_by(24, _ => sensors.read(edit rng))
  expect_plain_outputs(if is_roomy { 8 } else { 1 }, layout, flight)
}

// Every list is as long as it can be, and all of the turns come due in the same cycle.
test "the busiest flight fits the tightest heap, and doesn't trip the watchdog" {
  sample_count = each(5, 12, 13, 28)
  flight = List.filled_by(40, cycle => Readings {
    sightings: List.filled(20, u16(0xffff)),
    turns: List.filled(3, Turn { delay: 16 - cycle % 16, rate: -16, ticks: 32 }),
    packets: List.filled(8, List.filled(sample_count, u32(7))),
  })

  expect_plain_outputs(1, 1, flight)
}

const one_of_each = Readings {
  sightings: [100],
  turns: [Turn { delay: 1, rate: 2, ticks: 5 }],
  packets: [[1, 2, 3, 4, 5]],
}

// Returns a computer with one item in each list, and the item from the list at list_at.
fn computer_and_item(list_at: Size) -> (Computer, Block) {
  var computer = Computer.boot(1, random.new(1))
  _ = computer.run_cycle(one_of_each)
  item = computer.heap.load_link(computer.control, list_at) else panic("it was just recorded")
  (computer, item)
}

test "a corrupted offset is a fault" {
  var (computer, item) = computer_and_item(each(sightings_at, turns_at, packets_at))
  computer.heap.store(item, next_at, item.offset)
  expect computer.run_cycle(Readings {}) fails :bad_link
}

test "a list that has become a ring trips the watchdog" {
  var (computer, sighting) = computer_and_item(sightings_at)
  computer.heap.store_link(sighting, next_at, sighting)
  computer.heap.store(sighting, delay_at, 1 << 31)
  expect computer.run_cycle(Readings {}) fails :watchdog
}

test "a turn that can never reach its goal trips the watchdog" {
  var (computer, turn) = computer_and_item(turns_at)
  computer.heap.store(turn, angle_at, 11)
  expect computer.run_cycle(Readings {}) fails :watchdog
}

// The model shares this limit, so no claim would notice if it changed. A healthy cycle visits up to
// 240 items, and makes up to 48 turns of 32 ticks.
test "the watchdog allows no more steps than a healthy cycle could take" {
  expect ticks_to_turn(1776, 1) == 1776
  expect ticks_to_turn(1777, 1) fails :watchdog
}

test "a corrupted sample count is a fault" {
  var (computer, packet) = computer_and_item(packets_at)
  computer.heap.store(packet, sample_count_at, each(u32(6), u32(0xffff_ffff)))
  computer.heap.store(packet, delay_at, 1)
  expect computer.run_cycle(Readings {}) fails :overrun
}

// The readings would fill each pool exactly, so one item that never comes due is one too many.
test "an item that outstays its delay can leave no room for a new one" {
  (list_at, sample_count) =
    each((sightings_at, 5), (turns_at, 5), (packets_at, 5), (packets_at, 28))
  busiest = Readings {
    sightings: List.filled(20, u16(1)),
    turns: List.filled(3, Turn { delay: 16, rate: 1, ticks: 1 }),
    packets: List.filled(8, List.filled(sample_count, u32(7))),
  }

  var computer = Computer.boot(1, random.new(1))
  _ = computer.run_cycle(busiest)
  item = computer.heap.load_link(computer.control, list_at) else panic("it was just recorded")
  delay = computer.heap.load(item, delay_at)
  computer.heap.store(item, delay_at, 1000)
  for _ in 1..delay { _ = computer.run_cycle(busiest) }
  expect computer.run_cycle(busiest) fails :out_of_memory
}

test "a corrupted bearing gives a wrong fix, with no fault" {
  var (computer, sighting) = computer_and_item(sightings_at)
  computer.heap.store(sighting, bearing_at, 164)
  expect computer.run_cycle(Readings {}) == Output { fix: 164, heading: 10, checksum: 0 }
}

test "heap_bytes is the size of a booted computer's heap" {
  slack = each(1, 8, 1000)
  expect Computer.boot(slack, random.new(1)).heap.bytes.size == heap_bytes(slack)
}

fn flown(slack: Slack, layout: u64, seed: u64, cycles: Size) -> Computer {
  var computer = Computer.boot(slack, random.new(layout)), rng = random.new(seed)
  for _ in 0..cycles { _ = computer.run_cycle(sensors.read(edit rng)) }
  computer
}

// The words of a list's items, as far as its links can be followed.
data Walk { items: List<List<u32>> = [], is_broken: Bool = false }

fn Computer.walk(self, chain: Chain) -> Walk {
  var walk = Walk {}, holder = @control, link_at = chain.head_at
  loop {
    next = @heap.load_link(holder, link_at) catch _ { return Walk { ..walk, is_broken: true } }
    item = next else return walk
    words = (item.size - delay_at) / word_bytes
    walk.items.push(List.filled_by(words, word => @heap.load(item, delay_at + word * word_bytes)))
    (holder, link_at) = (item, next_at)
  }
}

fn Computer.knowledge(self) -> (u32, List<Walk>) {
  (@heap.load(@control, heading_at), Chain.all.map(chain => @walk(chain)))
}

fn Computer.live_bytes(self) -> List<Int> {
  List.filled_by(@heap.bytes.size, at => at).filter(at => @heap.is_in_use(at))
}

fn Computer.try_cycle(edit self, readings: Readings) -> (Output?, Fault?) {
  output = @run_cycle(readings) catch fault { return (none, fault) }
  (output, none)
}

test "a restored computer has its donor's data and damage, and goes on as the donor does" (
  seed: u64,
  shape: Shape,
  bursts: u8,
  cycles: u8,
) {
  var donor = flown(1, 1, seed, cycles % 20), computer = flown(1, 2, seed +% 1, 12)
  var storm = Storm.new(shape, bursts % 6, random.new(seed)), rng = random.stream(seed, 1)
  while storm.next_burst(0, heap_bytes(1)) is some(burst) {
    donor.suffer(burst)
    computer.suffer(burst)
  }

  _ = computer.try_cycle(sensors.read(edit rng))
  computer.restore(donor)
  expect computer.knowledge() == donor.knowledge()
  expect computer.live_bytes().size == donor.live_bytes().size
  for _ in 0..20 {
    readings = sensors.read(edit rng)
    (output, fault) = donor.try_cycle(readings)
    expect computer.try_cycle(readings) == (output, fault)
    if fault is not none { break }
  }
}

test "a packet is restored whole, whatever its count of samples says" {
  var (donor, packet) = computer_and_item(packets_at)
  donor.heap.store(packet, sample_count_at, each(u32(0), u32(6), u32(0xffff_ffff)))
  var computer = flown(1, 2, 1, 5)
  computer.restore(donor)
  expect computer.knowledge() == donor.knowledge()
}

test "a full heap can be restored from a full donor" {
  busiest = Readings {
    sightings: List.filled_by(20, bearing => u16(bearing)),
    turns: List.filled(3, Turn { delay: 16, rate: 1, ticks: 1 }),
    packets: List.filled(8, List.filled(each(5, 28), u32(7))),
  }

  var donor = Computer.boot(1, random.new(1)), computer = Computer.boot(1, random.new(2))
  for _ in 0..20 {
    expect computer.run_cycle(busiest) == donor.run_cycle(busiest)
    computer.restore(donor)
  }
}

// About one byte in 30 is live, so that's how many two independent layouts would share.
test "a restored computer's layout is neither its donor's nor its own old one" {
  donor = flown(16, 1, 7, 20)
  var computer = flown(16, 2, 7, 20), live = 0, with_donor = 0, with_old = 0
  for _ in 0..10 {
    was = copy computer
    computer.restore(donor)
    expect computer.control != donor.control and computer.control != was.control
    bytes = computer.live_bytes()
    live += bytes.size
    with_donor += bytes.count(at => donor.heap.is_in_use(at))
    with_old += bytes.count(at => was.heap.is_in_use(at))
  }

  expect live / 60 < with_donor < live / 15 and live / 60 < with_old < live / 15
}
