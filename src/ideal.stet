// The flight program as it would be with no heap, for proofs. Nothing here depends on a layout, so
// any two replicas that agree with it agree with each other.
import ./flight { Chain, Output, packet_delay, sighting_delay }
import ./model/calm
import ./sensors { Packet, Readings, Turn }

pub spec type Reading = sighting(u16) | turn(Turn) | packet(Packet)

// The delay is the number of cycles until it's due, counting the next.
pub spec data Item { reading: Reading, delay: u32 }

// Each list has its newest item first.
pub spec data Probe {
  sightings: List<Item> = [],
  turns: List<Item> = [],
  packets: List<Item> = [],
  heading: u32 = 0,
}

pub spec fn Probe.items(self, chain: Chain) -> [Item] {
  match chain {
    :sightings => @sightings
    :turns => @turns
    :packets => @packets
  }
}

pub spec fn Probe.with_items(self, chain: Chain, items: [Item]) -> Probe {
  match chain {
    :sightings => Probe { ..self, sightings: items }
    :turns => Probe { ..self, turns: items }
    :packets => Probe { ..self, packets: items }
  }
}

// What the next cycle outputs.
pub spec fn Probe.output(self) -> Output {
  Output {
    fix: mean(total(0, @sightings), @sightings.size),
    heading: total(@heading, @turns),
    checksum: total(0, @packets),
  }
}

pub spec fn mean(sum: u32, count: Int) -> u32? {
  if count <= 0 { none } else { u32(sum / count) }
}

pub spec fn Probe.after(self, readings: Readings) -> Probe { @swept().recorded(readings) }

pub spec fn Probe.swept(self) -> Probe {
  Probe {
    sightings: aged(@sightings),
    turns: aged(@turns),
    packets: aged(@packets),
    heading: total(@heading, @turns),
  }
}

pub spec fn Probe.recorded(self, readings: Readings) -> Probe {
  Probe {
    ..self,
    sightings: with_sightings(@sightings, readings.sightings),
    turns: with_turns(@turns, readings.turns),
    packets: with_packets(@packets, readings.packets),
  }
}

pub spec fn with_sightings(items: [Item], bearings: [u16]) -> [Item] {
  claim result.size == items.size + bearings.size

  bearing = bearings.last() else return items
  [Item { reading: :sighting(bearing), delay: sighting_delay }]
    + with_sightings(items, bearings[..bearings.size - 1])
}

pub spec fn with_turns(items: [Item], turns: [Turn]) -> [Item] {
  claim result.size == items.size + turns.size

  turn = turns.last() else return items
  [Item { reading: :turn(turn), delay: u32(turn.delay) }]
    + with_turns(items, turns[..turns.size - 1])
}

pub spec fn with_packets(items: [Item], packets: [Packet]) -> [Item] {
  claim result.size == items.size + packets.size

  samples = packets.last() else return items
  [Item { reading: :packet(samples), delay: packet_delay }]
    + with_packets(items, packets[..packets.size - 1])
}

// Drops the items that are due, and brings the rest a cycle closer.
pub spec fn aged(items: [Item]) -> [Item] {
  claim result.size <= items.size

  item = items.last() else return []
  newer = aged(items[..items.size - 1])
  if item.delay <= 1 { newer } else { newer + [Item { ..item, delay: u32(item.delay - 1) }] }
}

// Adds up a list's bearings, the turns that are due, or the checksum of the packets that are due.
pub spec fn total(start: u32, items: [Item]) -> u32 {
  item = items.last() else return start
  item.added_to(total(start, items[..items.size - 1]))
}

pub spec fn Item.added_to(self, sum: u32) -> u32 {
  match @reading {
    :sighting(bearing) => sum +% u32(bearing)
    :turn(turn) => if @delay <= 1 { sum +% u32.wrap(turn.rate * turn.ticks) } else { sum }
    :packet(samples) => if @delay <= 1 { checksum(sum, samples) } else { sum }
  }
}

pub spec fn checksum(start: u32, samples: [u32]) -> u32 {
  sample = samples.last() else return start
  (checksum(start, samples[..samples.size - 1]) *% 31) +% sample
}
