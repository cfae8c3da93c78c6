import ./probe

// The plain version flies the missions one at a time, and then counts each thing separately.
fn plain_totals(plan: Plan) -> Totals {
  flown = List.filled_by(plan.missions, index => {
    seed = plan.first_seed + u64(index)
    (seed, probe.fly(seed, plan.settings, _ => {}))
  })

  Totals {
    scattered: plain_layout(flown.map(((_, one)) => (one.shape, one.scattered))),
    matching: plain_layout(flown.map(((_, one)) => (one.shape, one.matching))),
    helped: plain_cases(flown, one => one.scattered.votes.failed() < one.matching.votes.failed()),
    hurt: plain_cases(flown, one => one.scattered.votes.failed() > one.matching.votes.failed()),
    fooled: plain_cases(flown, one => one.scattered.votes.wrong != 0),
  }
}

fn plain_layout(scores: [(Shape, Score)]) -> LayoutTotals {
  var totals = LayoutTotals {
    flawless_missions: scores.count(((_, score)) => score.votes.correct == score.votes.total()),
    missions_with_wrong_win: scores.count(((_, score)) => score.votes.wrong != 0),
    stopped_repairs: scores.sum(((_, score)) => score.repairs.stopped.sum(count => Int(count))),
    outvoted_repairs: scores.sum(((_, score)) => Int(score.repairs.outvoted)),
  }

  for index, shape in Shape.all {
    votes = scores.filter(pair => pair.0 == shape).map(pair => pair.1.votes)
    totals.by_shape[index] = Votes {
      correct: votes.sum(one => one.correct),
      deadlocked: votes.sum(one => one.deadlocked),
      wrong: votes.sum(one => one.wrong),
    }
  }

  for index, fault in Fault.all {
    totals.replicas_lost[index] = scores.sum(
      ((_, score)) => score.faults.count(one => one == fault)
    ) + scores.sum(((_, score)) => Int(score.repairs.stopped[index]))
  }

  totals
}

fn plain_cases(flown: [(u64, Outcome)], matches: fn(Outcome) -> Bool) -> Cases {
  seeds = flown.filter(pair => matches(pair.1)).map(pair => pair.0)
  Cases { count: seeds.size, first_seed: seeds.min() }
}

test "a campaign's totals are those of its missions, flown one at a time" {
  settings = Settings { cycles: 20, bursts: 3, slack: 1, shape: none }
  plan = Plan { first_seed: 40, missions: 900, settings }
  totals = fly(plan)
  expect totals == plain_totals(plan)
  expect totals.scattered.votes().total() == 18_000 and totals.matching.votes().total() == 18_000
  expect totals.helped.count > 1 and totals.hurt.count > 1 and totals.fooled.count > 1
}

test "a campaign with repair adds up its missions' stops and repairs" {
  settings = Settings { cycles: 20, bursts: 3, slack: 2, shape: none, repair_after: 2 }
  plan = Plan { first_seed: 40, missions: 200, settings }
  totals = fly(plan)
  expect totals == plain_totals(plan)
  expect totals.scattered.stopped_repairs > 1 and totals.scattered.outvoted_repairs > 1
}

test "a fraction of a burst is dealt the same way wherever a campaign and its batches begin" {
  settings = Settings { cycles: 20, bursts: 0.7, slack: 1, shape: none }
  plan = Plan { first_seed: each(0, 1, 998, u64.max_value() - 99), missions: 100, settings }
  expect fly(plan) == plain_totals(plan)
}

test "a campaign can end on the last seed" {
  settings = Settings { cycles: 5, bursts: 3, slack: 1, shape: :wipe }
  plan = Plan { first_seed: u64.max_value() - 2, missions: 3, settings }
  expect fly(plan) == plain_totals(plan)
}

test "scattering roomy heaps saves votes, and all but stops wrong answers" {
  settings = Settings { cycles: 40, bursts: 2, slack: 8, shape: none }
  totals = fly(Plan { first_seed: 1, missions: 600, settings })
  expect totals.scattered.votes().failed() < totals.matching.votes().failed()
  expect totals.scattered.votes().wrong * 20 < totals.matching.votes().wrong
}
