// What the probe's instruments deliver in one control cycle. Readings live outside the simulated
// heaps, so every replica gets the same ones.
import random
import ./model/draws
import ./model/outline

pub const min_sightings = 12
pub const max_sightings = 20
pub const min_turns = 1
pub const max_turns = 3
pub const min_packets = 4
pub const max_packets = 8
pub const min_samples = 5
pub const max_samples = 28
pub const max_turn_rate = 16
pub const max_turn_delay = 16
pub const max_turn_ticks = 32

// A turn starts after some cycles, and moves the heading by its rate on each of its ticks.
pub data Turn { delay: TurnDelay, rate: TurnRate, ticks: TurnTicks }

type TurnDelay = Int where 1 <= it <= max_turn_delay
type TurnRate = Int where -max_turn_rate <= it <= max_turn_rate
type TurnTicks = Int where 0 <= it <= max_turn_ticks

// The science camera's samples.
pub type Packet = List<u32> where min_samples <= it.size <= max_samples

pub data Readings {
  // The star tracker's bearings.
  sightings: List<u16> = [],
  turns: List<Turn> = [],
  packets: List<Packet> = [],
} where sightings.size <= max_sightings, turns.size <= max_turns, packets.size <= max_packets

// Whether these are as many readings, as large and as long delayed, as the generator gives, and its
// bearings.
pub spec fn Readings.has_outline(self, rng: random.Rng) -> Bool {
  @sightings.size == outline.sightings(rng)
    and (every index, bearing in @sightings { bearing == outline.bearing(rng, index) })
    and @turns.size == outline.turns(rng)
    and @packets.size == outline.packets(rng)
    and (every index, turn in @turns { turn.delay == outline.turn_delay(rng, index) })
    and every index, samples in @packets { samples.size == outline.samples(rng, index) }
}

pub fn read(edit rng: random.Rng) -> Readings {
  claim never panics
  claim terminates
  claim result.has_outline(old rng) and rng == outline.next_cycle(old rng)

  Readings {
    sightings: read_sightings(edit rng),
    turns: List.filled_by(between(edit rng, min_turns, max_turns), index => {
      invariant rng == outline.turn_start(old rng, index)

      random_turn(edit rng)
    }),
    packets: List.filled_by(between(edit rng, min_packets, max_packets), index => {
      invariant rng == outline.packet_start(old rng, index)

      random_packet(edit rng)
    }),
  }
}

// A cycle's readings start with these.
pub fn read_sightings(edit rng: random.Rng) -> List<u16> {
  claim never panics
  claim terminates
  claim every index, bearing in result { bearing == outline.bearing(old rng, index) }
  claim min_sightings <= result.size <= max_sightings
  claim result.size == outline.sightings(old rng) and rng == outline.after_sightings(old rng)

  count = between(edit rng, min_sightings, max_sightings)
  spec first = rng
  List.filled_by(count, index => {
    invariant rng == draws.skipped(first, index)

    u16.wrap(rng.next())
  })
}

pub inline fn random_turn(edit rng: random.Rng) -> Turn {
  claim result.delay == outline.between(old rng, 1, max_turn_delay)
  claim rng == outline.after_turn(old rng)

  Turn {
    delay: between(edit rng, 1, max_turn_delay),
    rate: between(edit rng, -max_turn_rate, max_turn_rate),
    ticks: between(edit rng, 1, max_turn_ticks),
  }
}

fn random_packet(edit rng: random.Rng) -> Packet {
  claim result.size == outline.between(old rng, min_samples, max_samples)
  claim rng == outline.after_packet(old rng)

  count = between(edit rng, min_samples, max_samples)
  spec first = rng
  List.filled_by(count, index => {
    invariant rng == draws.skipped(first, index)

    u32.wrap(rng.next())
  })
}

// This is Rng.between, with a claim in the outline's terms.
pub inline fn between(edit rng: random.Rng, low: i8, high: i8) -> Int {
  require low <= high
  claim low <= result <= high
  claim result == outline.between(old rng, low, high)
  claim rng == outline.after_between(old rng, low, high)

  rng.between(low, high)
}
