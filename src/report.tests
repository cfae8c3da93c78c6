import ./burst_rate { BurstRate }

// Every number is different, so that one in the wrong place would show.
const made_up = Totals {
  scattered: LayoutTotals {
    by_shape: [
      Votes { correct: 1990, deadlocked: 9, wrong: 1 },
      Votes {},
      Votes {},
      Votes { correct: 700, deadlocked: 297, wrong: 3 },
    ],
    replicas_lost: [11, 12, 13, 14],
    flawless_missions: 15,
    missions_with_wrong_win: 2,
  },
  matching: LayoutTotals {
    by_shape: [
      Votes { correct: 1900, deadlocked: 40, wrong: 60 },
      Votes {},
      Votes {},
      Votes { correct: 780, deadlocked: 200, wrong: 20 },
    ],
    replicas_lost: [21, 22, 23, 24],
    flawless_missions: 16,
    missions_with_wrong_win: 8,
  },
  helped: Cases { count: 6, first_seed: 101 },
  hurt: Cases { count: 5, first_seed: 102 },
  fooled: Cases { count: 2, first_seed: 103 },
}

test "the report puts each total in its place, and says so when scattering did worse" {
  settings = Settings { cycles: 100, bursts: 1, slack: 2, shape: none }
  expect text(Plan { first_seed: 100, missions: 30, settings }, made_up) == """
    30 missions, starting from seed 100
    100 cycles and 1 burst per mission, in heaps of 20,544 bytes (slack 2)

    Bursts  Layouts    Correct  Deadlocked  Wrong won  Failed
    upset   scattered    1,990           9          1   0.50%
            matching     1,900          40         60   5.00%
    wipe    scattered      700         297          3  30.00%
            matching       780         200         20  22.00%
    all     scattered    2,690         306          4  10.33%
            matching     2,680         240         80  10.67%

                                                 Scattered  Matching
    Missions with every vote correct                    15        16
    Missions where a wrong answer won                    2         8
    Replicas that followed a corrupted offset           11        21
    Replicas that ran off the end of a block            12        22
    Replicas that ran out of memory                     13        23
    Replicas that hung until the watchdog fired         14        24

    Wrong answers that won: 95.00% fewer with scattering.
    Deadlocked votes: 27.50% more with scattering.
    Scattering gained correct votes in 6 missions, and lost some in 5.

    Scattering helped:          heaps replay 101 --cycles 100 --bursts 1 --slack 2
    Scattering hurt:            heaps replay 102 --cycles 100 --bursts 1 --slack 2
    A wrong answer won anyway:  heaps replay 103 --cycles 100 --bursts 1 --slack 2

    """
}

test "a rate has no zeros at the end of its fraction, and no commas in a command" {
  cases: List<(BurstRate, Str, Str)> = [
    (0, "0 bursts", "0"),
    (0.050, "0.05 bursts", "0.05"),
    (1.0, "1 burst", "1"),
    (1.001, "1.001 bursts", "1.001"),
    (1000, "1,000 bursts", "1000"),
    (1000.25, "1,000.25 bursts", "1000.25"),
  ]

  (bursts, described, option) = each(cases)
  settings = Settings { cycles: 200, bursts, slack: 2, shape: none }
  expect describe(settings).starts_with("200 cycles and {described} per mission, ")
  expect replays(settings, made_up).ends_with(" --cycles 200 --bursts {option} --slack 2\n")
}

test "a rare failure isn't rounded away" {
  expect percent(0, 1_000_000) == "0.00%" and percent(1, 1_000_000) == "<0.01%"
  expect percent(999_999, 1_000_000) == ">99.99%" and percent(7, 7) == "100.00%"
  expect percent(1_000_001, 1_000_000) == "100.00%"
}

test "a change from nothing isn't given as a percentage" {
  expect change(0, 0) == "scattering made no difference."
  expect change(0, 3) == "they only happened with scattering."
}
