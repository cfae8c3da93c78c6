// Reads eight missions' manifests at once, and keeps the recent ones.
import random
import ./lanes { Estimator, Generators, Lane, Lanes, Row, each_lane, lane_count, row }
import ./manifest { Manifest, max_medium_samples }
import ./sensors {
  max_packets, max_samples, max_sightings, max_turn_delay, max_turn_rate, max_turns,
}
import ./sensors { min_packets, min_samples, min_sightings, min_turns }

// One cycle of every lane: the sensors' generators before it, and its manifests.
data Entry { instruments: Generators, manifests: Row }

// No item is due later than this after its reading.
const kept_ticks = max_turn_delay

// A tick is one cycle of each lane's mission, however far along that is.
pub type Survey { instruments: Generators, log: [Entry; kept_ticks] }

pub fn Survey.new() -> Survey {
  blank = Entry { instruments: Generators.new(), manifests: [0; lane_count] }
  Survey { instruments: Generators.new(), log: [blank; kept_ticks] }
}

pub fn Survey.start(edit self, lane: Lane, instruments: random.Rng) {
  @instruments.put(lane, instruments)
}

pub inline fn Survey.manifests(self, tick: Size) -> read Row { @log[tick % kept_ticks].manifests }

pub inline fn Survey.manifest(self, tick: Size, lane: Lane) -> Manifest {
  Manifest { bits: @manifests(tick)[lane] }
}

pub inline fn Survey.instruments_at(self, tick: Size, lane: Lane) -> random.Rng {
  @log[tick % kept_ticks].instruments.get(lane)
}

// Does Manifest.read in each of the lanes. What it leaves in the others means nothing.
pub fn Survey.read(edit self, tick: Size, lanes: Lanes) {
  edit entry = @log[tick % kept_ticks]
  doubts = estimate(edit @instruments, edit entry)
  each_lane(doubts & lanes, lane => {
    var rng = entry.instruments.get(lane)
    entry.manifests[lane] = Manifest.read(edit rng).bits
    @instruments.put(lane, rng)
  })
}

const turn_rates = 2 * max_turn_rate + 1

// Each lane goes through the draws of the longest possible cycle, and keeps the state that its own
// cycle ends in. Returns the lanes that may be wrong.
simd fn estimate(edit instruments: Generators, edit entry: Entry) -> Lanes {
  var rng = instruments, estimator = Estimator.new(turn_rates)
  entry.instruments = rng

  more_sightings = estimator.peek_between(rng, 0, max_sightings - min_sightings)
  rng.skip(1 + min_sightings)
  skip_up_to_8(edit rng, more_sightings)
  var bits = row(lane => (min_sightings + more_sightings[lane]) << manifest.sightings_shift)

  turns = estimator.peek_between(rng, min_turns, max_turns)
  rng.skip(1)
  for lane in 0..lane_count { bits[lane] |= turns[lane] <<% manifest.turns_shift }
  for turn in 0..max_turns {
    var ahead = copy rng
    delays = estimator.peek_between(ahead, 1, max_turn_delay)
    ahead.skip(1)

    // The rate's draw might be rejected. The ticks' never is, as their number is a power of two.
    _ = estimator.peek_between(ahead, 1, turn_rates)
    ahead.skip(2)
    rng.copy_where(ahead, lane => turn < min_turns or u64(turn) < turns[lane])
    for lane in 0..lane_count {
      delay = if u64(turn) < turns[lane] { delays[lane] } else { 0 }
      bits[lane] |= delay <<% (manifest.turn_delays_shift + 8 * turn)
    }
  }

  packets = estimator.peek_between(rng, min_packets, max_packets)
  rng.skip(1)
  for lane in 0..lane_count { bits[lane] |= packets[lane] <<% manifest.packets_shift }
  for packet in 0..max_packets {
    var ahead = copy rng
    more_samples = estimator.peek_between(ahead, 0, max_samples - min_samples)
    ahead.skip(1 + min_samples)
    skip_up_to_23(edit ahead, more_samples)
    rng.copy_where(ahead, lane => packet < min_packets or u64(packet) < packets[lane])
    for lane in 0..lane_count {
      is_large =
        (more_samples[lane] > max_medium_samples - min_samples) & (u64(packet) < packets[lane])
      bits[lane] |= if is_large { u64(1) << (manifest.large_packets_shift + packet) } else { 0 }
    }
  }

  instruments = rng
  entry.manifests = bits
  estimator.doubts()
}

// Choosing between two states costs as much as a step, so these choose after runs of steps.
inline fn skip_up_to_8(edit rng: Generators, counts: Row) {
  rng.skip_where(4, lane => counts[lane] >= 4)
  rng.skip_where(2, lane => (counts[lane] & 0b1010) != 0)
  rng.skip_where(1, lane => (counts[lane] & 0b1001) != 0)
  rng.skip_where(1, lane => counts[lane] == 8)
}

inline fn skip_up_to_23(edit rng: Generators, counts: Row) {
  rng.skip_where(8, lane => counts[lane] >= 16)
  rng.skip_where(8, lane => counts[lane] >= 8)
  rng.skip_where(4, lane => (counts[lane] & 4) != 0)
  rng.skip_where(2, lane => (counts[lane] & 2) != 0)
  rng.skip_where(1, lane => (counts[lane] & 1) != 0)
}
