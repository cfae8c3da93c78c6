// What a mission is, however it's flown: its settings, its streams of chance, the events in it and
// its outcome. A scattered trio and a matching trio fly it at once, and everything about it follows
// from its seed and its settings.
import random
import ./burst_rate { BurstRate }
import ./flight { Output, Slack }
import ./heap { Fault, fault_count }
import ./radiation { Burst, Shape }
import ./trio { MissLimit, Repair }
import ./vote { Ballots, Verdict, Votes }

pub type Cycles = u32 where it >= 1, "must be at least 1"

pub data Settings {
  cycles: Cycles,
  bursts: BurstRate,
  slack: Slack,
  shape: Shape?,
  repair_after: MissLimit? = none,
}

// Each use of chance has its own stream of the seed, so that changing one setting doesn't change
// what the others draw.
pub type Stream = sensors | storm | layout_a | layout_b | layout_c | reference_layout

pub fn generator(seed: u64, stream: Stream) -> random.Rng { random.stream(seed, Int(stream)) }

// Which of a mission's two trios is meant.
pub type TrioKind = scattered | matching

// One trio's vote in one cycle.
pub data Poll { ballots: Ballots, faults: [Fault?; 3], verdict: Verdict }

// Cycles count from 1, and a burst comes just before the cycle that it names.
pub data Strike {
  cycle: Int,
  shape: Shape,
  burst: Burst,
  scattered_exposure: [Int?; 3],
  matching_exposure: Int?,  // in each of the three
}

pub data Round { cycle: Int, right: Output, scattered: Poll, matching: Poll }

pub spec fn Round.is_all_right(self) -> Bool {
  every ballot in @scattered.ballots + @matching.ballots { ballot == @right }
}

// A repair is of a scattered replica, and comes straight after a round.
pub type Event = strike(Strike) | round(Round) | repair(Repair)

// How one trio did over the whole mission. The faults are those that it ended with.
pub data Score {
  votes: Votes = Votes {},
  faults: [Fault?; 3] = [none; 3],
  repairs: Repairs = Repairs {},
}

pub data Repairs {
  stopped: [u32; fault_count] = [0; fault_count],  // by Fault
  outvoted: u32 = 0,
}

pub data Outcome { shape: Shape, scattered: Score = Score {}, matching: Score = Score {} }

// Whether each trio has one vote for each cycle.
pub spec fn Outcome.has_votes_for(self, cycles: Int) -> Bool {
  @scattered.votes.add_up_to(cycles) and @matching.votes.add_up_to(cycles)
}

pub spec fn Score.has_counted(self, was: Score, latest: Poll) -> Bool {
  @votes.correct == was.votes.correct + Int(latest.verdict is :correct)
    and @votes.deadlocked == was.votes.deadlocked + Int(latest.verdict is :deadlocked)
    and @votes.wrong == was.votes.wrong + Int(latest.verdict is :wrong)
    and @faults == latest.faults
    and @repairs == was.repairs
}

pub spec fn Score.has_added(self, was: Score, latest: Repair?) -> Bool {
  repair = latest else return self == was
  @votes == was.votes
    and @faults == was.faults
    and @repairs.outvoted == was.repairs.outvoted + Int(repair.fault is none)
    and every fault: Fault {
      @repairs.stopped[Int(fault)] == was.repairs.stopped[Int(fault)] + Int(repair.fault == fault)
    }
}

pub fn Score.count(edit self, latest: Poll) {
  @votes.count(latest.verdict)
  @faults = latest.faults
}

pub spec fn Repairs.are_at_most(self, limit: Int) -> Bool {
  @outvoted <= limit and every count in @stopped { count <= limit }
}

pub fn Repairs.count(edit self, repair: Repair) {
  if repair.fault is some(fault) { @stopped[Int(fault)] += 1 } else { @outvoted += 1 }
}
