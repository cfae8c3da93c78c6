// The story of one mission: its bursts, its faults, its votes and its repairs.
import ./flight { Output }
import ./mission { Round, Settings, Strike }
import ./probe
import ./report
import ./trio
import ./vote { Verdict, Votes }

const replica_names: List<Text> = ["A", "B", "C"]
const matching_name = "each matching replica"
const min_cycles_width = 9

type Status = right | wrong | stopped

// A run of cycles that all went the same way, which takes one row.
data Stretch { first: Int, last: Int, scene: Scene }
data Scene { replicas: [Status; 3], scattered: Verdict, matching: Verdict }

// Passes each line to print as soon as it's known, so a long mission needs no more memory.
pub fn narrate(seed: u64, settings: Settings, print: fn(Str)) {
  print("Mission {seed}")
  for line in report.describe(settings).lines() { print(line) }
  layout = if settings.repair_after is none { "layout" } else { "first layout" }
  print("A, B and C are the scattered replicas. The matching ones all have A's {layout}.")
  print("")

  cycles_width = max("{settings.cycles}-{settings.cycles}".size, min_cycles_width)
  print(row("Cycles".pad_end(cycles_width), ["A", "B", "C"], "Scattered", "Matching"))

  var pending: Stretch? = none, has_stopped = [false; 3], matching_has_stopped = false

  // Until A is repaired, it has the matching replicas' layout, and its lines speak for them.
  var is_a_repaired = false
  outcome = probe.fly(seed, settings, event => match event {
    :strike(strike) => {
      flush(edit pending, cycles_width, print)
      print(strike_line(strike, is_a_repaired))
    }
    :round(round) => {
      scene = scene_of(round)
      if pending?.scene != scene { flush(edit pending, cycles_width, print) }
      for index, stopped_by in round.scattered.faults {
        if stopped_by is some(fault) and not has_stopped[index] {
          print("  ! {replica_names[index]} {fault.description}")
          has_stopped[index] = true
        }
      }

      if round.matching.faults[0] is some(fault) and not matching_has_stopped {
        if is_a_repaired { print("  ! {matching_name} {fault.description}") }
        matching_has_stopped = true
      }

      pending = Stretch { first: pending?.first else round.cycle, last: round.cycle, scene }
    }
    :repair(repair) => {
      flush(edit pending, cycles_width, print)
      print("  + {replica_names[repair.replica]} repaired from {replica_names[repair.donor]}")
      has_stopped[repair.replica] = false
      if repair.replica == 0 { is_a_repaired = true }
    }
  })

  flush(edit pending, cycles_width, print)

  print("")
  print("Scattered: {summary(outcome.scattered.votes)}")
  print("Matching:  {summary(outcome.matching.votes)}")
}

fn scene_of(round: Round) -> Scene {
  Scene {
    replicas: trio.three(index => status(round.scattered.ballots[index], round.right)),
    scattered: round.scattered.verdict,
    matching: round.matching.verdict,
  }
}

fn status(ballot: Output?, right: Output) -> Status {
  if ballot is none { :stopped } else if ballot == right { :right } else { :wrong }
}

fn flush(edit pending: Stretch?, cycles_width: Size, print: fn(Str)) {
  Stretch { first, last, scene } = pending.take() else return
  cycles = if first == last { "{first}" } else { "{first}-{last}" }
  print(
    row(
      cycles.pad_end(cycles_width),
      scene.replicas.map(one => one.name),
      verdict_text(scene.scattered),
      verdict_text(scene.matching),
    )
  )
}

table verdict_text(verdict: Verdict) -> Str {
  :correct    => "correct"
  :deadlocked => "deadlocked"
  :wrong      => "WRONG WON"
}

fn row(cycles: Str, replicas: [Str], scattered: Str, matching: Str) -> Text {
  statuses = replicas.map(cell => cell.pad_end(7)).join("  ")
  "{cycles}  {statuses}  {scattered.pad_end(10)}  {matching}"
}

fn strike_line(strike: Strike, is_a_repaired: Bool) -> Text {
  var struck = List<Text>()
  for index, exposure in strike.scattered_exposure {
    if exposure is some(bytes) and bytes > 0 { struck.push("{bytes} in {replica_names[index]}") }
  }

  if is_a_repaired and strike.matching_exposure is some(bytes) and bytes > 0 {
    struck.push("{bytes} in {matching_name}")
  }

  burst = strike.burst
  effect = if struck.is_empty() { "none" } else { struck.join(", ") }
  "  * {strike.shape.name} of {burst.hits.with_noun("byte")} at 0x{burst.start.hex(5)}; live bytes hit: {effect}"
}

fn summary(votes: Votes) -> Text {
  correct = votes.correct.with_commas()
  "{correct} correct, {votes.deadlocked.with_commas()} deadlocked, {votes.wrong.with_commas()} wrong"
}
