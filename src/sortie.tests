import ./dice { Dice }
import ./manifest { orders_of }
import ./mission { Repairs }
import ./probe
import ./trio
import ./lanes { lane_count }
import ./survey { Survey }

// Flies one sortie, and tells it of every allocation.
fn fly(seed: u64, settings: Settings) -> Outcome {
  pools = Pools.new(settings.slack)
  var watchlist = Watchlist.new(pools)
  var sortie = Sortie.launch(seed, settings, pools, 0, edit watchlist)
  var instruments = generator(seed, :sensors)
  var layouts = trio.three(index => sortie.replicas[index].origin.layout)
  var survey = Survey.new(), frees = [[0; class_count]; 16]
  var vacant = [0; class_count], next_event = sortie.next_event(0)
  survey.start(0, instruments)
  for class, pool in pools.by_class {
    vacant[class] = Int(pool.slots) - Int(class == control_order.class)
  }

  for cycle in 1..=settings.cycles {
    freed = replace(edit frees[cycle % 16], [0; class_count])
    for class in 0..class_count { vacant[class] += freed[class] }
    if cycle == next_event {
      stock = Stock { vacant, turns_due: freed[1] }
      settled =
        sortie.start_cycle(cycle, stock, Logbook { survey, lane: 0, origin: 0 }, edit watchlist)
      if settled is some(outcome) { return outcome }
    }

    survey.read(cycle, 1)
    manifest = Manifest.read(edit instruments)
    for index in 0..3 {
      if sortie.replicas[index].fault is not none { continue }
      for kind in [Kind.sighting, Kind.turn, Kind.packet] {
        max_rows = if kind is :sighting { 20 } else if kind is :turn { 3 } else { 8 }
        var left = copy vacant
        positions = List.filled_by(manifest.count(kind), at => {
          class = manifest.class(kind, at)
          choices = left[class] + sortie.replicas[index].tracker.surplus[class]
          left[class] -= 1
          if choices <= 0 { fail NoShortcut {} }
          [u64(pools.by_class[class].first + layouts[index].below(choices)); lane_count]
        })

        sortie.allocate(
          index,
          kind,
          cycle,
          manifest,
          vacant,
          positions + List.filled(max_rows - positions.size, [u64(0); lane_count]),
          edit watchlist,
        )
      }
    }

    for order in orders_of(manifest, cycle) {
      vacant[order.class] -= 1
      frees[order.due % 16][order.class] += 1
    }

    next_event = sortie.next_event(cycle)
  }

  panic("a sortie is settled by its last cycle")
}

fn flown_in_full(seed: u64, settings: Settings) -> Outcome {
  probe.fly(seed, settings, _ => {})
}

test "a sortie has the outcome of the mission flown in full" (seed: u64, dice: Dice) {
  settings = dice.settings(cycles: (1, 60), bursts: (0, 15), slack: (1, 8))
  outcome = fly(seed, settings) catch _ { return }
  expect outcome == flown_in_full(seed, settings)
}

test "ordinary missions don't have to be flown in full" {
  settings = Settings { cycles: 40, bursts: 6, slack: 2, shape: each(Shape.all) }
  for seed in 0..100 {
    expect fly(u64(seed), settings) == flown_in_full(u64(seed), settings)
  }
}

test "with repair, a mission needs its heaps if it has a repair, and not if it has no miss" (
  seed: u64,
  dice: Dice,
) {
  plain = dice.settings(cycles: (40, 40), bursts: (0, 5), slack: (2, 17))
  settings = dice.with_repair(plain, after: (1, 3))
  _ = fly(seed, plain) catch _ { return }

  var has_miss = false
  in_full = probe.fly(seed, settings, event => {
    if event is :round(round) {
      has_miss |= vote.missed_by(round.scattered.ballots) is not none
    }
  })

  if in_full.scattered.repairs != Repairs {} { expect fly(seed, settings) fails NoShortcut {} }
  if not has_miss { expect fly(seed, settings) == in_full }
}

test "a mission that will be lost long before its end isn't forecast to that end" {
  settings = Settings { cycles: u32.max_value(), bursts: 4096, slack: each(1, 16), shape: :wipe }
  expect fly(1, settings) fails NoShortcut {}
}

// One replica stops while another is wrong, so the votes are deadlocks, which nobody misses.
test "a stopped replica doesn't call for a full flight until it misses a vote" {
  settings = Settings { cycles: 40, bursts: 2, slack: 4, shape: :wipe, repair_after: 1 }
  expect fly(0, settings) == flown_in_full(0, settings)
}
