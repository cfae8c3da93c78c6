// The story of one mission: its bursts, its faults, its votes and its repairs.
import ./flight { Output }
import ./mission { Round, Settings, Strike }
import ./probe
import ./report
import ./trio { Repair }
import ./vote { Verdict, Votes }

// The matching replicas are told of as one, after the scattered ones.
const replica_names: List<Text> = ["A", "B", "C", "each matching replica"]
const matching_index = 3

const min_cycles_width = 9

type Status = right | wrong | stopped

// A run of cycles that all went the same way, which takes one row.
data Stretch { first: Int, last: Int, scene: Scene }
data Scene { replicas: [Status; 3], scattered: Verdict, matching: Verdict }

type Narrator {
  cycles_width: Size,
  pending: Stretch? = none,
  has_stopped: [Bool; matching_index + 1] = [false; matching_index + 1],
  is_a_repaired: Bool = false,
}

// Passes each line to print as soon as it's known, so a long mission needs no more memory.
pub fn narrate(seed: u64, settings: Settings, print: fn(Str)) {
  print("Mission {seed}")
  for line in report.describe(settings).lines() { print(line) }
  layout = if settings.repair_after is none { "layout" } else { "first layout" }
  print("A, B and C are the scattered replicas. The matching ones all have A's {layout}.")
  print("")

  cycles_width = max("{settings.cycles}-{settings.cycles}".size, min_cycles_width)
  print(row("Cycles".pad_end(cycles_width), ["A", "B", "C"], "Scattered", "Matching"))

  var narrator = Narrator { cycles_width }
  outcome = probe.fly(seed, settings, event => match event {
    :strike(strike) => narrator.tell_strike(strike, print)
    :round(round) => narrator.tell_round(round, print)
    :repair(repair) => narrator.tell_repair(repair, print)
  })

  narrator.flush(print)

  print("")
  print("Scattered: {summary(outcome.scattered.votes)}")
  print("Matching:  {summary(outcome.matching.votes)}")
}

// Until A is repaired, it has the matching replicas' layout, and its lines speak for them.
fn Narrator.tells_of(self, index: Int) -> Bool { index != matching_index or @is_a_repaired }

fn Narrator.tell_strike(edit self, strike: Strike, print: fn(Str)) {
  @flush(print)
  [a, b, c] = strike.scattered_exposure
  var struck = List<Text>()
  for index, exposure in [a, b, c, strike.matching_exposure] {
    if @tells_of(index) and exposure is some(bytes) and bytes > 0 {
      struck.push("{bytes} in {replica_names[index]}")
    }
  }

  burst = strike.burst
  effect = if struck.is_empty() { "none" } else { struck.join(", ") }
  print(
    "  * {strike.shape.name} of {burst.hits.with_noun("byte")} at 0x{burst.start.hex(5)}; live bytes hit: {effect}"
  )
}

fn Narrator.tell_round(edit self, round: Round, print: fn(Str)) {
  scene = scene_of(round)
  if @pending?.scene != scene { @flush(print) }

  [a, b, c] = round.scattered.faults
  for index, stopped_by in [a, b, c, round.matching.faults[0]] {
    if stopped_by is some(fault) and not @has_stopped[index] {
      if @tells_of(index) { print("  ! {replica_names[index]} {fault.description}") }
      @has_stopped[index] = true
    }
  }

  @pending = Stretch { first: @pending?.first else round.cycle, last: round.cycle, scene }
}

fn Narrator.tell_repair(edit self, repair: Repair, print: fn(Str)) {
  @flush(print)
  print("  + {replica_names[repair.replica]} repaired from {replica_names[repair.donor]}")
  @has_stopped[repair.replica] = false
  if repair.replica == 0 { @is_a_repaired = true }
}

// Prints the row of the cycles that haven't had one yet.
fn Narrator.flush(edit self, print: fn(Str)) {
  Stretch { first, last, scene } = @pending.take() else return
  cycles = if first == last { "{first}" } else { "{first}-{last}" }
  print(
    row(
      cycles.pad_end(@cycles_width),
      scene.replicas.map(one => one.name),
      verdict_text(scene.scattered),
      verdict_text(scene.matching),
    )
  )
}

fn scene_of(round: Round) -> Scene {
  Scene {
    replicas: trio.three(index => status(round.scattered.ballots[index], round.right)),
    scattered: round.scattered.verdict,
    matching: round.matching.verdict,
  }
}

fn status(ballot: Output?, right: Output) -> Status {
  if ballot is none { :stopped } else if ballot == right { :right } else { :wrong }
}

table verdict_text(verdict: Verdict) -> Str {
  :correct    => "correct"
  :deadlocked => "deadlocked"
  :wrong      => "WRONG WON"
}

fn row(cycles: Str, replicas: [Str], scattered: Str, matching: Str) -> Text {
  statuses = replicas.map(cell => cell.pad_end(7)).join("  ")
  "{cycles}  {statuses}  {scattered.pad_end(10)}  {matching}"
}

fn summary(votes: Votes) -> Text {
  correct = votes.correct.with_commas()
  "{correct} correct, {votes.deadlocked.with_commas()} deadlocked, {votes.wrong.with_commas()} wrong"
}
