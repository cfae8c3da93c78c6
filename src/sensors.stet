// What the probe's instruments deliver in one control cycle. Readings live outside the simulated
// heaps, so every replica gets the same ones.
import random

pub const min_sightings = 12
pub const max_sightings = 20
pub const min_turns = 1
pub const max_turns = 3
pub const min_packets = 4
pub const max_packets = 8
pub const min_samples = 5
pub const max_samples = 28
pub const max_turn_rate = 16
pub const max_turn_delay = 16
pub const max_turn_ticks = 32

// A turn starts after some cycles, and moves the heading by its rate on each of its ticks.
pub data Turn { delay: TurnDelay, rate: TurnRate, ticks: TurnTicks }

type TurnDelay = Int where 1 <= it <= max_turn_delay
type TurnRate = Int where -max_turn_rate <= it <= max_turn_rate
type TurnTicks = Int where 0 <= it <= max_turn_ticks

// The science camera's samples.
pub type Packet = List<u32> where min_samples <= it.size <= max_samples

pub data Readings {
  // The star tracker's bearings.
  sightings: List<u16> = [],
  turns: List<Turn> = [],
  packets: List<Packet> = [],
} where sightings.size <= max_sightings, turns.size <= max_turns, packets.size <= max_packets

pub fn read(edit rng: random.Rng) -> Readings {
  Readings {
    sightings: read_sightings(edit rng),
    turns: List.filled_by(rng.between(min_turns, max_turns), _ => random_turn(edit rng)),
    packets: List.filled_by(rng.between(min_packets, max_packets), _ => random_packet(edit rng)),
  }
}

// A cycle's readings start with these.
pub fn read_sightings(edit rng: random.Rng) -> List<u16> {
  claim result.size <= max_sightings

  List.filled_by(rng.between(min_sightings, max_sightings), _ => u16.wrap(rng.next()))
}

pub inline fn random_turn(edit rng: random.Rng) -> Turn {
  Turn {
    delay: rng.between(1, max_turn_delay),
    rate: rng.between(-max_turn_rate, max_turn_rate),
    ticks: rng.between(1, max_turn_ticks),
  }
}

fn random_packet(edit rng: random.Rng) -> Packet {
  List.filled_by(rng.between(min_samples, max_samples), _ => u32.wrap(rng.next()))
}
