// Where each of a cycle's readings comes in the sensors' stream, for proofs. Every function takes
// the generator as it is when the cycle starts.
import random { Rng }
import ./draws { after_below, below, skipped }
import /src/sensors { max_packets, max_samples, max_sightings, max_turn_delay, max_turn_rate }
import /src/sensors {
  max_turn_ticks, max_turns, min_packets, min_samples, min_sightings, min_turns,
}

pub spec fn between(rng: Rng, low: Int, high: Int) -> Int { low + below(rng, high - low + 1) }

pub spec fn after_between(rng: Rng, low: Int, high: Int) -> Rng { after_below(rng, high - low + 1) }

pub spec fn sightings(rng: Rng) -> Int { between(rng, min_sightings, max_sightings) }

pub spec fn bearing(rng: Rng, index: Int) -> u16 {
  u16.wrap(draws.number(skipped(after_between(rng, min_sightings, max_sightings), index)))
}

pub spec fn after_sightings(rng: Rng) -> Rng {
  skipped(after_between(rng, min_sightings, max_sightings), sightings(rng))
}

pub spec fn turns(rng: Rng) -> Int { between(after_sightings(rng), min_turns, max_turns) }

pub spec fn turn_start(rng: Rng, index: Int) -> Rng {
  if index <= 0 {
    return after_between(after_sightings(rng), min_turns, max_turns)
  }

  after_turn(turn_start(rng, index - 1))
}

pub spec fn after_turn(start: Rng) -> Rng {
  rate_start = after_between(start, 1, max_turn_delay)
  after_between(after_between(rate_start, -max_turn_rate, max_turn_rate), 1, max_turn_ticks)
}

pub spec fn turn_delay(rng: Rng, index: Int) -> Int {
  between(turn_start(rng, index), 1, max_turn_delay)
}

pub spec fn after_turns(rng: Rng) -> Rng { turn_start(rng, turns(rng)) }

pub spec fn packets(rng: Rng) -> Int { between(after_turns(rng), min_packets, max_packets) }

pub spec fn packet_start(rng: Rng, index: Int) -> Rng {
  if index <= 0 {
    return after_between(after_turns(rng), min_packets, max_packets)
  }

  after_packet(packet_start(rng, index - 1))
}

pub spec fn after_packet(start: Rng) -> Rng {
  skipped(after_between(start, min_samples, max_samples), between(start, min_samples, max_samples))
}

pub spec fn samples(rng: Rng, index: Int) -> Int {
  between(packet_start(rng, index), min_samples, max_samples)
}

pub spec fn next_cycle(rng: Rng) -> Rng { packet_start(rng, packets(rng)) }
