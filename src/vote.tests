const right = Output { fix: 1, heading: 2, checksum: 3 }

// The three wrong answers each differ from the right one in a single field.
const choices: List<Output?> = [
  none,
  right,
  Output { ..right, fix: none },
  Output { ..right, heading: 0 },
  Output { ..right, checksum: 0 },
]

test "every combination of ballots gets the verdict that counting them gives" {
  picks = [each(0..5), each(0..5), each(0..5)]
  has_majority = [1, 2, 3, 4].map(choice => picks.count(pick => pick == choice) >= 2)
  expected: Verdict = if has_majority[0] {
    :correct
  } else if has_majority.has(true) {
    :wrong
  } else {
    :deadlocked
  }

  expect judge([choices[picks[0]], choices[picks[1]], choices[picks[2]]], right) == expected
}

test "a lone survivor doesn't win, and nor do stopped replicas" {
  expect judge([right, none, none], right) == :deadlocked
  expect judge([none, none, none], right) == :deadlocked
}

test "each vote is counted once, under its own verdict" (
  first: List<Verdict>,
  second: List<Verdict>,
) {
  var votes = Votes {}, later = Votes {}
  for verdict in first { votes.count(verdict) }
  for verdict in second { later.count(verdict) }
  votes.add(later)

  both = first + second
  expect votes.total() == both.size
  expect votes.correct == both.count(verdict => verdict is :correct)
  expect votes.wrong == both.count(verdict => verdict is :wrong)
}
