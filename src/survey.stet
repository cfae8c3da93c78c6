// Reads eight missions' manifests at once, and keeps the recent ones.
part proofs/survey

import random
import ./model/draws
import ./model/outline
import ./model/workload { Workload }
import ./lanes { Estimator, Generators, Lane, Lanes, Row, lane_count, row }
import ./manifest { Manifest, max_medium_samples }
import ./sensors {
  max_packets, max_samples, max_sightings, max_turn_delay, max_turn_rate, max_turns,
}
import ./sensors { min_packets, min_samples, min_sightings, min_turns }

// One cycle of every lane: the sensors' generators before it, and its manifests.
data Entry { instruments: Generators, manifests: Row }

// No item is due later than this after its reading.
const kept_ticks = max_turn_delay

// A tick is one cycle of each lane's mission, however far along that is.
pub type Survey { instruments: Generators, log: [Entry; kept_ticks] }

pub fn Survey.new() -> Survey {
  blank = Entry { instruments: Generators.new(), manifests: [0; lane_count] }
  Survey { instruments: Generators.new(), log: [blank; kept_ticks] }
}

pub fn Survey.start(edit self, lane: Lane, instruments: random.Rng) {
  claim identical(@log, old @log)
  claim every other in 0..lane_count {
    @next_instruments(other)
      == if other == lane { instruments } else { (old self).next_instruments(other) }
  }

  @instruments.put(lane, instruments)
}

pub inline fn Survey.manifests(self, tick: Size) -> read Row { @log[tick % kept_ticks].manifests }

pub inline fn Survey.manifest(self, tick: Size, lane: Lane) -> Manifest {
  Manifest { bits: @manifests(tick)[lane] }
}

pub inline fn Survey.instruments_at(self, tick: Size, lane: Lane) -> random.Rng {
  claim result == @logged_instruments(tick, lane)

  @log[tick % kept_ticks].instruments.get(lane)
}

// One lane's recent cycles.
pub data Logbook { survey: read Survey, lane: Lane, origin: Size }

pub inline fn Logbook.manifest(
  self,
  born: Int,
  work: ProofOnly<Workload>,
  cycle: ProofOnly<Int>,
) -> Manifest {
  proved require @has_read(work, cycle) and max(cycle - kept_ticks, 1) <= born < cycle
  claim never panics
  claim result == work.manifest(born)

  @survey.manifest(@origin + born, @lane)
}

pub inline fn Logbook.instruments(
  self,
  born: Int,
  work: ProofOnly<Workload>,
  cycle: ProofOnly<Int>,
) -> random.Rng {
  proved require @has_read(work, cycle) and max(cycle - kept_ticks, 1) <= born < cycle
  claim never panics except [Generators.get]
  claim result == work.instruments(born)

  @survey.instruments_at(@origin + born, @lane)
}

// Does Manifest.read in each of the lanes. What it leaves in the others means nothing.
pub fn Survey.read(edit self, tick: Size, busy: Lanes) {
  claim never panics except [Generators.get]
  claim terminates

  claim every lane in 0..lane_count {
    not lanes.has(busy, lane) or @has_moved_on(old self, lane, tick)
  }

  edit entry = @log[tick % kept_ticks]
  doubts = estimate(edit @instruments, edit entry)
  var left = doubts & busy
  while left != 0 {
    decreases left
    invariant left < 1 << lane_count
    invariant every lane in 0..lane_count {
      start = (old self).next_instruments(lane)
      entry.instruments.rngs[lane] == start
        and if lanes.has(busy, lane) and not lanes.has(left, lane) {
          Manifest { bits: entry.manifests[lane] } == Manifest.of(start)
            and @instruments.rngs[lane] == outline.next_cycle(start)
        } else {
          true
        }
    }

    lane = lanes.take_lowest(edit left)
    var rng = entry.instruments.get(lane)
    entry.manifests[lane] = Manifest.read(edit rng).bits
    @instruments.put(lane, rng)
  }
}

const turn_rates = 2 * max_turn_rate + 1

// Each lane goes through the draws of the longest possible cycle, and keeps the state that its own
// cycle ends in. Returns the lanes that may be wrong.
simd fn estimate(edit instruments: Generators, edit entry: Entry) -> Lanes {
  spec starts = old instruments.rngs
  claim result < 1 << lane_count and entry.instruments.rngs == starts
  claim every lane in 0..lane_count {
    if not lanes.has(result, lane) {
      Manifest { bits: entry.manifests[lane] } == Manifest.of(starts[lane])
        and instruments.rngs[lane] == outline.next_cycle(starts[lane])
    }
  }

  var rng = instruments, estimator = Estimator.new(turn_rates)
  entry.instruments = rng
  sightings = estimate_sightings(edit rng, edit estimator)
  (turns, delays) = estimate_turns(edit rng, edit estimator, proof_only(starts))
  (packets, large) = estimate_packets(edit rng, edit estimator, proof_only(starts))
  instruments = rng
  entry.manifests = row(
    lane => Manifest.pack(
      sightings[lane],
      turns[lane],
      packets[lane],
      large[lane],
      delays[lane],
    ).bits
  )
  estimator.doubts()
}

inline fn estimate_sightings(edit rng: Generators, edit estimator: Estimator) -> Row {
  proved require estimator.margin == 45 * turn_rates
  claim estimator.margin == old estimator.margin
  claim every lane in 0..lane_count {
    if estimator.is_sure(lane) {
      result[lane] == outline.sightings(old rng.rngs[lane])
        and rng.rngs[lane] == outline.after_sightings(old rng.rngs[lane])
    }
  }

  more = estimator.peek_between(rng, 0, max_sightings - min_sightings)
  rng.skip(1)
  rng.skip(min_sightings)
  skip_up_to_8(edit rng, more)

  row(lane => min_sightings +% more[lane])
}

// Returns the number of turns, and a byte for each one's delay.
inline fn estimate_turns(
  edit rng: Generators,
  edit estimator: Estimator,
  starts: ProofOnly<lanes.Rngs>,
) -> (Row, Row) {
  proved require estimator.margin == 45 * turn_rates
  proved require every lane in 0..lane_count {
    if estimator.is_sure(lane) { rng.rngs[lane] == outline.after_sightings(starts[lane]) }
  }

  claim estimator.margin == old estimator.margin
  claim every lane in 0..lane_count {
    if estimator.is_sure(lane) {
      (old estimator).is_sure(lane)
        and result.0[lane] == outline.turns(starts[lane])
        and result.1[lane] == manifest.turn_delays(starts[lane], result.0[lane])
        and rng.rngs[lane] == outline.after_turns(starts[lane])
    }
  }

  turns = estimator.peek_between(rng, min_turns, max_turns)
  rng.skip(1)
  var delays: Row = [0; lane_count]
  for turn in 0..max_turns {
    invariant every lane in 0..lane_count {
      if estimator.is_sure(lane) {
        (old estimator).is_sure(lane)
          and turns[lane] == outline.turns(starts[lane])
          and delays[lane] == manifest.turn_delays(starts[lane], min(turn, Int(turns[lane])))
          and rng.rngs[lane] == outline.turn_start(starts[lane], min(turn, Int(turns[lane])))
      }
    }

    var ahead = copy rng
    delay = estimate_turn(edit ahead, edit estimator)
    rng.copy_where(ahead, lane => turn < min_turns or u64(turn) < turns[lane])
    delays = row(
      lane => delays[lane] +% if u64(turn) < turns[lane] { delay[lane] <<% (8 * turn) } else { 0 }
    )
  }

  (turns, delays)
}

inline fn estimate_turn(edit rng: Generators, edit estimator: Estimator) -> Row {
  proved require estimator.margin == 45 * turn_rates
  claim estimator.margin == old estimator.margin
  claim every lane in 0..lane_count {
    if estimator.is_sure(lane) {
      (old estimator).is_sure(lane)
        and result[lane] == outline.between(old rng.rngs[lane], 1, max_turn_delay)
        and rng.rngs[lane] == outline.after_turn(old rng.rngs[lane])
    }
  }

  delays = estimator.peek_between(rng, 1, max_turn_delay)
  rng.skip(1)

  // The rate's draw might be rejected. The ticks' never is, as their number is a power of two.
  _ = estimator.peek_between(rng, 1, turn_rates)
  rng.skip(1)
  prove every lane in 0..lane_count {
    outline.after_between(rng.rngs[lane], 1, sensors.max_turn_ticks)
      == draws.stepped(rng.rngs[lane])
  } by {
    unfold draws.after_below(rng.rngs[lane], sensors.max_turn_ticks)
  }

  rng.skip(1)
  delays
}

// Returns the number of packets, and a bit for each large one.
inline fn estimate_packets(
  edit rng: Generators,
  edit estimator: Estimator,
  starts: ProofOnly<lanes.Rngs>,
) -> (Row, Row) {
  proved require estimator.margin == 45 * turn_rates
  proved require every lane in 0..lane_count {
    if estimator.is_sure(lane) { rng.rngs[lane] == outline.after_turns(starts[lane]) }
  }

  claim every lane in 0..lane_count {
    if estimator.is_sure(lane) {
      (old estimator).is_sure(lane)
        and result.0[lane] == outline.packets(starts[lane])
        and result.1[lane] == manifest.large_packets(starts[lane], result.0[lane])
        and rng.rngs[lane] == outline.next_cycle(starts[lane])
    }
  }

  packets = estimator.peek_between(rng, min_packets, max_packets)
  rng.skip(1)
  var large: Row = [0; lane_count]
  for packet in 0..max_packets {
    invariant every lane in 0..lane_count {
      if estimator.is_sure(lane) {
        (old estimator).is_sure(lane)
          and packets[lane] == outline.packets(starts[lane])
          and large[lane] == manifest.large_packets(starts[lane], min(packet, Int(packets[lane])))
          and rng.rngs[lane] == outline.packet_start(starts[lane], min(packet, Int(packets[lane])))
      }
    }

    var ahead = copy rng
    more_samples = estimate_packet(edit ahead, edit estimator)
    rng.copy_where(ahead, lane => packet < min_packets or u64(packet) < packets[lane])
    large = row(lane => {
      is_large =
        (more_samples[lane] > max_medium_samples - min_samples) & (u64(packet) < packets[lane])
      large[lane] +% if is_large { u64(1) << packet } else { 0 }
    })
  }

  (packets, large)
}

// Returns how many more samples it has than the fewest.
inline fn estimate_packet(edit rng: Generators, edit estimator: Estimator) -> Row {
  proved require estimator.margin == 45 * turn_rates
  claim estimator.margin == old estimator.margin
  claim every lane in 0..lane_count {
    if estimator.is_sure(lane) {
      (old estimator).is_sure(lane)
        and min_samples + result[lane]
          == outline.between(old rng.rngs[lane], min_samples, max_samples)
        and rng.rngs[lane] == outline.after_packet(old rng.rngs[lane])
    }
  }

  more = estimator.peek_between(rng, 0, max_samples - min_samples)
  rng.skip(1)
  rng.skip(min_samples)
  skip_up_to_23(edit rng, more)

  more
}

// Choosing between two states costs as much as a step, so these choose after runs of steps.
inline fn skip_up_to_8(edit rng: Generators, counts: Row) {
  claim every lane in 0..lane_count {
    counts[lane] > 8 or rng.rngs[lane] == draws.skipped(old rng.rngs[lane], counts[lane])
  }

  rng.skip_where(4, lane => counts[lane] >= 4)
  rng.skip_where(2, lane => (counts[lane] & 0b1010) != 0)
  rng.skip_where(1, lane => (counts[lane] & 0b1001) != 0)
  rng.skip_where(1, lane => counts[lane] == 8)
}

inline fn skip_up_to_23(edit rng: Generators, counts: Row) {
  claim every lane in 0..lane_count {
    counts[lane] > 23 or rng.rngs[lane] == draws.skipped(old rng.rngs[lane], counts[lane])
  }

  rng.skip_where(8, lane => counts[lane] >= 16)
  rng.skip_where(8, lane => counts[lane] >= 8)
  rng.skip_where(4, lane => (counts[lane] & 4) != 0)
  rng.skip_where(2, lane => (counts[lane] & 2) != 0)
  rng.skip_where(1, lane => (counts[lane] & 1) != 0)
}
