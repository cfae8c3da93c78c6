// Many missions, flown on all cores, and their totals.
import parallel
import ./fleet
import ./heap { Fault, fault_count }
import ./mission { Outcome, Score, Settings }
import ./radiation { Shape, shape_count }
import ./vote { Votes }

pub type Missions = u32 where it >= 1, "must be at least 1"

// The missions have consecutive seeds, so any of them can be named and replayed.
pub data Plan { first_seed: u64, missions: Missions, settings: Settings }
  where first_seed <= u64.max_value() - (missions - 1)

// How one kind of layout did.
pub data LayoutTotals {
  by_shape: [Votes; shape_count] = [Votes {}; shape_count],
  // by Fault, whether or not they were repaired
  replicas_lost: [Int; fault_count] = [0; fault_count],
  stopped_repairs: Int = 0,
  outvoted_repairs: Int = 0,
  flawless_missions: Int = 0,
  missions_with_wrong_win: Int = 0,
}

pub fn LayoutTotals.votes(self) -> Votes {
  var all = Votes {}
  for votes in @by_shape { all.add(votes) }
  all
}

// The missions of some kind: how many there were, and the first one's seed.
pub data Cases { count: Int = 0, first_seed: u64? = none }

pub data Totals {
  scattered: LayoutTotals = LayoutTotals {},
  matching: LayoutTotals = LayoutTotals {},

  // The missions in which the scattered trio had more correct votes than the matching one, and
  // fewer.
  helped: Cases = Cases {},
  hurt: Cases = Cases {},

  // The missions in which a wrong answer won in the scattered trio.
  fooled: Cases = Cases {},
}

// There are enough batches to keep every core busy. Past that, a batch is kept long, since a
// fleet's lanes fall idle one by one as it finishes. With repair, some missions take far longer
// than others, so it takes more batches for the cores to finish together.
fn batch_count(plan: Plan) -> Int {
  fewest = if plan.settings.repair_after is none { 16 } else { 64 }
  min(Int(plan.missions), (Int(plan.missions) / 400).clamp(fewest, 256))
}

pub fn fly(plan: Plan) -> Totals {
  batches = batch_count(plan)
  parallel.fold(
    batches,
    batches,
    Totals {},
    (edit totals, batch) => {
      (start, end) = (plan.missions * batch / batches, plan.missions * (batch + 1) / batches)
      fleet.fly(plan.first_seed + u64(start), end - start, plan.settings, (seed, outcome) => {
        totals.count(seed, outcome)
      })
    },
    (edit totals, take later) => totals.add(later),
  )
}

fn Totals.count(edit self, seed: u64, outcome: Outcome) {
  @scattered.count(outcome.shape, outcome.scattered)
  @matching.count(outcome.shape, outcome.matching)

  this_mission = Cases { count: 1, first_seed: seed }
  gain = outcome.scattered.votes.correct - outcome.matching.votes.correct
  if gain > 0 { @helped.add(this_mission) }
  if gain < 0 { @hurt.add(this_mission) }
  if outcome.scattered.votes.wrong > 0 { @fooled.add(this_mission) }
}

fn Totals.add(edit self, later: Totals) {
  @scattered.add(later.scattered)
  @matching.add(later.matching)
  @helped.add(later.helped)
  @hurt.add(later.hurt)
  @fooled.add(later.fooled)
}

fn LayoutTotals.count(edit self, shape: Shape, score: Score) {
  @by_shape[Int(shape)].add(score.votes)
  @flawless_missions += Int(score.votes.failed() == 0)
  @missions_with_wrong_win += Int(score.votes.wrong > 0)
  for stopped in score.faults {
    if stopped is some(fault) { @replicas_lost[Int(fault)] += 1 }
  }

  for fault, repairs in score.repairs.stopped {
    @replicas_lost[fault] += repairs
    @stopped_repairs += repairs
  }

  @outvoted_repairs += score.repairs.outvoted
}

fn LayoutTotals.add(edit self, other: LayoutTotals) {
  for shape in Shape.all { @by_shape[Int(shape)].add(other.by_shape[Int(shape)]) }
  for fault in Fault.all {
    @replicas_lost[Int(fault)] += other.replicas_lost[Int(fault)]
  }

  @stopped_repairs += other.stopped_repairs
  @outvoted_repairs += other.outvoted_repairs
  @flawless_missions += other.flawless_missions
  @missions_with_wrong_win += other.missions_with_wrong_win
}

fn Cases.add(edit self, other: Cases) {
  @count += other.count
  if other.first_seed is some(seed) { @first_seed = min(seed, @first_seed else seed) }
}
