import ./dice { Dice }

fn story(seed: u64, settings: Settings) -> List<Text> {
  var lines = List<Text>()
  narrate(seed, settings, line => lines.push(line))
  lines
}

// If this changes, then seeds that people have written down no longer name the same missions.
test "a known mission comes out as it always has" {
  expect story(13, Settings { cycles: 40, bursts: 4, slack: 2, shape: :upset }).join("\n") == """
    Mission 13
    40 cycles and 4 bursts per mission, in heaps of 20,544 bytes (slack 2)
    A, B and C are the scattered replicas. The matching ones all have A's layout.

    Cycles     A        B        C        Scattered   Matching
    1          right    right    right    correct     correct
      * upset of 1 byte at 0x00473; live bytes hit: none
    2-16       right    right    right    correct     correct
      * upset of 1 byte at 0x015cf; live bytes hit: 1 in B
    17         right    right    right    correct     correct
      ! B hung until the watchdog fired
    18         right    stopped  right    correct     correct
      * upset of 1 byte at 0x04c06; live bytes hit: none
    19-29      right    stopped  right    correct     correct
      * upset of 1 byte at 0x015ad; live bytes hit: none
    30-40      right    stopped  right    correct     correct

    Scattered: 40 correct, 0 deadlocked, 0 wrong
    Matching:  40 correct, 0 deadlocked, 0 wrong
    """
}

test "the rows cover every cycle once, and agree with the mission's score" (seed: u64) {
  settings = Settings { cycles: 30, bursts: 4, slack: 2, shape: none }
  lines = story(seed, settings)
  var scattered = Votes {}, matching = Votes {}
  for line in lines[5..lines.size - 3] {
    if line.starts_with(" ") { continue }
    cells = line.replace("WRONG WON", "wrong").words().list()
    (first, last) = cells[0].cut('-')
    expect first.to_int() == scattered.total() + 1
    while scattered.total() != (last else first).to_int() {
      scattered.count(Verdict.from_name(cells[4]) else panic("not a verdict"))
      matching.count(Verdict.from_name(cells[5]) else panic("not a verdict"))
    }
  }

  outcome = probe.fly(seed, settings, _ => {})
  expect scattered == outcome.scattered.votes and matching == outcome.matching.votes
  expect lines.count(line => line.starts_with("  * ")) == 4
  expect lines.count(line => line.starts_with("  ! "))
    == outcome.scattered.faults.count(fault => fault is not none)
}

test "a long mission's rows stay under their headings" {
  lines = story(3, Settings { cycles: 20_000, bursts: 3, slack: 16, shape: none })
  (heading, last_row) = (lines[4], lines[lines.size - 4])
  status = last_row.words().get(1) else panic("a row has A's status")
  expect last_row.find_bytes(status) == heading.find('A')
}

// Cells are at least two spaces apart.
fn column_starts(line: Str) -> List<Int> {
  List.filled_by(line.size, at => at).filter(at => line[at] != ' ' and line[..at].ends_with("  "))
}

test "every cell starts under its heading, however long the mission is" {
  cycles = u32(each(1, 200, 9999, 10_000, 100_000))
  lines = story(1, Settings { cycles, bursts: 40, slack: 1, shape: :wipe })
  for line in lines[5..lines.size - 3] {
    expect line.starts_with(" ") or column_starts(line) == column_starts(lines[4])
  }
}

test "every stop and every repair gets its line, even a replica's second" {
  settings = Settings { cycles: 60, bursts: 8, slack: 4, shape: none, repair_after: 1 }
  var most_stops = 0
  for seed in 0..40 {
    lines = story(u64(seed), settings)
    score = probe.outcome_of(u64(seed), settings).scattered
    revivals = score.repairs.stopped.sum(count => Int(count))
    stops = lines.count(line => line.starts_with("  ! ") and not line.contains("each matching"))
    expect stops == revivals + score.faults.count(fault => fault is not none)
    expect lines.count(line => line.starts_with("  + ")) == revivals + score.repairs.outvoted
    most_stops = max(most_stops, stops)
  }

  expect most_stops > 3
}

// What a story says of the matching replicas: their bytes that a burst hit, or their fault and the
// cycle that it came in.
type News = hit(Int) | stop(Text, Int)

// A's lines speak for them until it's repaired, and they have lines of their own only after that.
fn matching_news(lines: [Text]) -> List<News> {
  var news = List<News>(), name = "A"
  for at, line in lines {
    expect name != "A" or not line.contains("each matching replica")
    if line.starts_with("  + A ") { name = "each matching replica" }
    if line.cut_text("live bytes hit: ").1 is some(effect) {
      counts = effect.split_text(", ").filter_map(count => count.strip_suffix(" in {name}"))
      news.push(:hit(counts.sum(count => count.to_int() else panic("it counts bytes"))))
    }

    if line.strip_prefix("  ! {name} ") is some(fault) {
      next_row = lines[at..].first_where(later => not later.starts_with(" ")) else panic("no row")
      cycle = next_row.cut(' ').0.cut('-').0.to_int() else panic("a row starts with its cycles")
      news.push(:stop(fault, cycle))
    }
  }

  news
}

// Without repair, A has the matching layout throughout, so its lines are the plain version.
test "repair hides nothing that befalls the matching replicas" (first_seed: u32, dice: Dice) {
  plain = dice.settings(cycles: (40, 40), bursts: (8, 8), slack: (2, 5))
  repairing = dice.with_repair(plain, after: (1, 3))
  for seed in u64(first_seed)..u64(first_seed) + 4 {
    expect matching_news(story(seed, repairing)) == matching_news(story(seed, plain))
  }
}
