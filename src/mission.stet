// One mission, flown by a scattered trio and a matching trio at once. Everything about it follows
// from its seed and its settings.
//
// This flies it in full, with every byte of every heap. A campaign takes the shortcut in
// sortie.stet instead, so a change to the flight program, the allocator or the sensors has to be
// made there too.
import random
import ./flight { Computer, Output, Slack }
import ./heap { Fault }
import ./radiation { Burst, Shape, Storm }
import ./sensors
import ./trio { Trio }
import ./vote { Ballots, Verdict, Votes }

pub type Cycles = u32 where it >= 1, "must be at least 1"

pub data Settings { cycles: Cycles, bursts: u32, slack: Slack, shape: Shape? }

// Each use of chance has its own stream of the seed, so that changing one setting doesn't change
// what the others draw.
pub type Stream = sensors | storm | layout_a | layout_b | layout_c | reference_layout

pub const layout_streams: [Stream; 3] = [:layout_a, :layout_b, :layout_c]

pub fn generator(seed: u64, stream: Stream) -> random.Rng { random.stream(seed, Int(stream)) }

// One trio's vote in one cycle.
pub data Poll { ballots: Ballots, faults: [Fault?; 3], verdict: Verdict }

// Cycles count from 1, and a burst comes just before the cycle that it names.
pub data Strike { cycle: Int, shape: Shape, burst: Burst, scattered_exposure: [Int?; 3] }
pub data Round { cycle: Int, right: Output, scattered: Poll, matching: Poll }
pub type Event = strike(Strike) | round(Round)

// How one trio did over the whole mission.
pub data Score { votes: Votes = Votes {}, faults: [Fault?; 3] = [none; 3] }

pub data Outcome { shape: Shape, scattered: Score = Score {}, matching: Score = Score {} }

// Flies a mission, and passes each event to observe as it happens.
pub fn fly(seed: u64, settings: Settings, observe: fn(Event)) -> Outcome {
  // Every cycle's vote is counted once.
  claim result.scattered.votes.total() == settings.cycles
  claim result.matching.votes.total() == settings.cycles

  // With radiation off, all six replicas give the same output in every cycle, and none stops.
  claim if settings.bursts == 0 {
    every poll(_, _, right) returned polled {
      every ballot in polled.ballots { ballot == right }
    }
  }

  claim if settings.bursts == 0 {
    flawless = Score { votes: Votes { correct: settings.cycles } }
    result.scattered == flawless and result.matching == flawless
  }

  // The matching replicas all share the fate of scattered replica A.
  claim every fault in result.matching.faults { fault == result.scattered.faults[0] }

  a = generator(seed, :layout_a)
  b = generator(seed, :layout_b)
  c = generator(seed, :layout_c)

  // The matching trio's layout is just as roomy and as random, but all three replicas share it.
  var scattered = Trio.boot(settings.slack, [a, b, c])
  var matching = Trio.boot(settings.slack, [a, a, a])

  // The right answers come from a computer that radiation never reaches.
  var reference = Computer.boot(1, generator(seed, :reference_layout))

  var instruments = generator(seed, :sensors)
  var storm = Storm.new(settings.shape, settings.bursts, generator(seed, :storm))
  var outcome = Outcome { shape: storm.shape }
  heap_bytes = flight.heap_bytes(settings.slack)
  for cycle in 1..Int(settings.cycles) + 1 {
    invariant reference.is_sound()
    invariant every replica in matching.replicas { replica == scattered.replicas[0] }
    invariant every fault in outcome.matching.faults { fault == outcome.scattered.faults[0] }
    invariant outcome.scattered.votes.total() == cycle - 1
      and outcome.matching.votes.total() == cycle - 1
    invariant if settings.bursts == 0 {
      flawless = Score { votes: Votes { correct: cycle - 1 } }
      storm.bursts_left == 0
        and outcome.scattered == flawless
        and outcome.matching == flawless
        and every replica in scattered.replicas { replica.is_healthy(reference.ideal) }
    }

    while storm.next_burst(u32(settings.cycles - cycle), heap_bytes) is some(burst) {
      invariant every replica in matching.replicas { replica == scattered.replicas[0] }
      invariant if settings.bursts == 0 {
        storm.bursts_left == 0
          and every replica in scattered.replicas { replica.is_healthy(reference.ideal) }
      }

      scattered.strike(burst)
      matching.strike(burst)
      scattered_exposure = scattered.exposure(burst)
      observe(:strike(Strike { cycle, shape: storm.shape, burst, scattered_exposure }))
    }

    readings = sensors.read(edit instruments)
    right = reference.run_cycle(readings) catch _ { panic("only radiation can cause a fault") }
    round = Round {
      cycle,
      right,
      scattered: poll(edit scattered, readings, right),
      matching: poll(edit matching, readings, right),
    }

    outcome.scattered.count(round.scattered)
    outcome.matching.count(round.matching)
    observe(:round(round))
  }

  outcome
}

fn poll(edit voters: Trio, readings: sensors.Readings, right: Output) -> Poll {
  ballots = voters.run_cycle(readings)
  Poll { ballots, faults: voters.faults(), verdict: vote.judge(ballots, right) }
}

fn Score.count(edit self, latest: Poll) {
  @votes.count(latest.verdict)
  @faults = latest.faults
}
