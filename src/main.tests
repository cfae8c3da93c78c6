// These tests run the real main on a simulated machine.
import server/scenarios { CommandResult, run_command }

pub fn with_tool(scene: fn()) { scenarios.run(main, autostart: false, scene) }

// Expects a command to succeed, and to print just these lines.
pub fn expect_output(command: Str, lines: Str) {
  with_tool(() => {
    expect run_command(command) == CommandResult { stdout: "{lines}\n" }
  })
}

test "with radiation off, every vote is correct" with scenarios {
  with_tool(() => {
    run = run_command("fly --missions 5 --cycles 20 --bursts 0")
    expect run.exit_code == 0 and run.stderr == ""
    expect run.stdout.contains("none    scattered      100           0          0   0.00%\n")
    expect run.stdout.contains("        matching       100           0          0   0.00%\n")
    expect run.stdout.ends_with("\nEvery vote was correct.\n")
  })
}

test "every option reaches the campaign" with scenarios {
  settings = Settings { cycles: 25, bursts: 5, slack: 3, shape: :streak }
  plan = Plan { first_seed: 70, missions: 12, settings }
  with_tool(() => {
    expect run_command(
      "fly --first-seed 70 --missions 12 --cycles 25 --bursts 5 --slack 3 --shape streak"
    ) == CommandResult { stdout: report.text(plan, campaign.fly(plan)) }
  })
}

test "an option that's out of range is refused" with scenarios {
  with_tool(() => {
    for options in [
      "--missions 0",
      "--cycles 0",
      "--slack 0",
      "--slack 1001",
      "--bursts -1",
      "--shape comet",
      "--first-seed 18446744073709551615 --missions 2",
      "--bursts 0 --cycles 4294967295 --missions 2147483649",
    ] {
      run = run_command("fly {options}")
      expect run.exit_code == 2 and run.stdout == "" and run.stderr.starts_with("heaps: ")
    }
  })
}

test "the command that a report suggests replays the mission that it means" with scenarios {
  options = "--cycles 25 --bursts {each("3", "2.5")} --slack 2 --shape wipe"
  first_seed = each(1, 2)
  with_tool(() => {
    printed = run_command("fly --missions 60 --first-seed {first_seed} {options}").stdout
    suggested = printed.lines().filter(line => line.starts_with("Scattering hurt:"))
    command = suggested[0].cut_text("heaps ").1 else panic("the line names a command")
    expect command.ends_with(" {options}")

    replayed = run_command(command)
    expect replayed.exit_code == 0
    scores = replayed.stdout.lines().last_items(2).map(line => {
      line.words().get(1)?.to_int() else panic("the line has a count of correct votes")
    })

    expect scores[0] < scores[1]
  })
}

test "the report and the replay both show a replica that ran out of memory" with scenarios {
  with_tool(() => {
    options = "--slack 1 --bursts 3 --shape streak"
    printed = run_command("fly --first-seed 175169 --missions 1 {options}").stdout
    expect printed.contains("streak  scattered       16         184          0  92.00%\n")
    expect printed.contains("        matching        16         111         73  92.00%\n")
    expect printed.contains("Replicas that ran out of memory                      1         3\n")
    expect run_command("replay 175169 {options}").stdout.contains(
      "  ! A ran out of memory\n90-200     stopped  wrong    wrong    deadlocked  deadlocked\n"
    )
  })
}

// Two streaks come just before cycle 8, four bytes apart, and flip the same bit in both words of
// one of A's links. Its seal still fits, and its offset is now that of another live block.
test "a replica loses its vote for a corrupted offset whose seal still fits" with scenarios {
  with_tool(() => {
    options = "--cycles 12 --slack 1 --shape streak"
    replayed = run_command("replay 394436494 {options}").stdout
    expect replayed.contains("  ! A followed a corrupted offset\n")
    expect replayed.ends_with("Matching:  7 correct, 5 deadlocked, 0 wrong\n")

    printed = run_command("fly --first-seed 394436494 --missions 1 {options}").stdout
    expect printed.contains("        matching         7           5          0  41.67%\n")
    expect printed.contains("Replicas that followed a corrupted offset            3         3\n")
  })
}

test "a refusal doesn't offer a mission of no cycles" with scenarios {
  with_tool(() => {
    expect run_command("fly --cycles -1").stderr
      == "heaps: --cycles must be 1 to 4294967295 (see --help)\n"
  })
}

test "each option's range starts where its refusal says it does" with scenarios {
  option = each("--cycles", "--bursts", "--slack", "--missions", "--repair")
  bad_value = each(-1, 1 << 32)
  with_tool(() => {
    command = "fly --missions 1 --cycles 1 {option}"
    refusal = run_command("{command} {bad_value}").stderr
    least = refusal.words().filter_map(word => word.to_int())[0]
    expect run_command("{command} {least}").exit_code == 0
    expect run_command("{command} {least - 1}").exit_code == 2
  })
}

test "an outvoted replica is repaired" with scenarios {
  expect_output(
    "replay 3 --repair 1",
    """
      Mission 3
      200 cycles and 2 bursts per mission, in heaps of 164,352 bytes (slack 16)
      Replicas are repaired after 1 missed vote.
      A, B and C are the scattered replicas. The matching ones all have A's first layout.

      Cycles     A        B        C        Scattered   Matching
      1-101      right    right    right    correct     correct
        * splash of 28 bytes at 0x237e1; live bytes hit: none
      102-149    right    right    right    correct     correct
        * splash of 29 bytes at 0x267c2; live bytes hit: 22 in A
      150-152    right    right    right    correct     correct
      153        wrong    right    right    correct     WRONG WON
        + A repaired from B
      154-200    right    right    right    correct     correct

      Scattered: 200 correct, 0 deadlocked, 0 wrong
      Matching:  199 correct, 0 deadlocked, 1 wrong
      """,
  )
}

test "a repair passes on damage that hasn't shown yet" with scenarios {
  expect_output(
    "replay 54 --cycles 24 --bursts 1 --slack 1 --shape streak --repair 1",
    """
      Mission 54
      24 cycles and 1 burst per mission, in heaps of 10,272 bytes (slack 1)
      Replicas are repaired after 1 missed vote.
      A, B and C are the scattered replicas. The matching ones all have A's first layout.

      Cycles     A        B        C        Scattered   Matching
      1-13       right    right    right    correct     correct
        * streak of 5 bytes at 0x00f13; live bytes hit: 3 in A, 2 in B, 4 in C
        ! B hung until the watchdog fired
      14         right    stopped  right    correct     correct
        + B repaired from A
      15-16      right    right    right    correct     correct
        ! C hung until the watchdog fired
      17         right    right    stopped  correct     correct
        + C repaired from A
        ! A hung until the watchdog fired
        ! B hung until the watchdog fired
        ! C hung until the watchdog fired
      18-24      stopped  stopped  stopped  deadlocked  deadlocked

      Scattered: 17 correct, 7 deadlocked, 0 wrong
      Matching:  17 correct, 7 deadlocked, 0 wrong
      """,
  )
}

test "a right replica that's outvoted is repaired from a wrong one" with scenarios {
  expect_output(
    "replay 23 --cycles 24 --bursts 1 --slack 1 --shape streak --repair 2",
    """
      Mission 23
      24 cycles and 1 burst per mission, in heaps of 10,272 bytes (slack 1)
      Replicas are repaired after 2 missed votes.
      A, B and C are the scattered replicas. The matching ones all have A's first layout.

      Cycles     A        B        C        Scattered   Matching
      1          right    right    right    correct     correct
        * streak of 7 bytes at 0x0046f; live bytes hit: 1 in B, 1 in C
      2-3        right    wrong    wrong    WRONG WON   correct
        + A repaired from B
      4-9        wrong    wrong    wrong    WRONG WON   correct
      10-24      right    right    right    correct     correct

      Scattered: 16 correct, 0 deadlocked, 8 wrong
      Matching:  24 correct, 0 deadlocked, 0 wrong
      """,
  )
}

test "a deadlock restarts the count of missed votes" with scenarios {
  expect_output(
    "replay 270 --cycles 24 --bursts 1 --slack 1 --shape streak --repair 2",
    """
      Mission 270
      24 cycles and 1 burst per mission, in heaps of 10,272 bytes (slack 1)
      Replicas are repaired after 2 missed votes.
      A, B and C are the scattered replicas. The matching ones all have A's first layout.

      Cycles     A        B        C        Scattered   Matching
      1-20       right    right    right    correct     correct
        * streak of 4 bytes at 0x00fc2; live bytes hit: 2 in B, 1 in C
        ! B followed a corrupted offset
      21         right    stopped  right    correct     correct
      22         right    stopped  wrong    deadlocked  correct
      23-24      right    stopped  right    correct     correct

      Scattered: 23 correct, 1 deadlocked, 0 wrong
      Matching:  24 correct, 0 deadlocked, 0 wrong
      """,
  )
}

test "a winning answer restarts the count of missed votes" with scenarios {
  expect_output(
    "replay 5 --cycles 24 --bursts 1 --slack 1 --shape streak --repair 3",
    """
      Mission 5
      24 cycles and 1 burst per mission, in heaps of 10,272 bytes (slack 1)
      Replicas are repaired after 3 missed votes.
      A, B and C are the scattered replicas. The matching ones all have A's first layout.

      Cycles     A        B        C        Scattered   Matching
      1-8        right    right    right    correct     correct
        * streak of 7 bytes at 0x0059d; live bytes hit: 7 in A, 7 in B, 6 in C
      9          wrong    wrong    right    deadlocked  WRONG WON
      10         right    wrong    right    correct     correct
      11-12      wrong    wrong    wrong    WRONG WON   WRONG WON
        + B repaired from A
      13         right    right    wrong    correct     correct
      14-15      wrong    wrong    wrong    WRONG WON   WRONG WON
        + C repaired from A
      16         wrong    wrong    wrong    WRONG WON   WRONG WON
      17-24      right    right    right    correct     correct

      Scattered: 18 correct, 1 deadlocked, 5 wrong
      Matching:  18 correct, 0 deadlocked, 6 wrong
      """,
  )
}

test "the report counts every stop and every repair" with scenarios {
  expect_output(
    "fly --missions 120 --cycles 24 --bursts 1 --slack 1 --repair 2",
    """
      120 missions, starting from seed 1
      24 cycles and 1 burst per mission, in heaps of 10,272 bytes (slack 1)
      Replicas are repaired after 2 missed votes.

      Bursts  Layouts    Correct  Deadlocked  Wrong won  Failed
      upset   scattered      896          63          1   6.67%
              matching       898          57          5   6.46%
      streak  scattered      530          39         31  11.67%
              matching       528          16         56  12.00%
      splash  scattered      542          82          0  13.14%
              matching       545          74          5  12.66%
      wipe    scattered      431         265          0  38.07%
              matching       377         307         12  45.83%
      all     scattered    2,399         449         32  16.70%
              matching     2,348         454         78  18.47%

                                                   Scattered  Matching
      Missions with every vote correct                    61        56
      Missions where a wrong answer won                    8        23
      Replicas that followed a corrupted offset          118       120
      Replicas that ran off the end of a block             2         0
      Replicas that ran out of memory                      0         0
      Replicas that hung until the watchdog fired          5         3
      Repairs of a stopped replica                        14         0
      Repairs of an outvoted replica                      12         0

      Wrong answers that won: 58.97% fewer with scattering.
      Deadlocked votes: 1.10% fewer with scattering.
      Scattering gained correct votes in 14 missions, and lost some in 10.

      Scattering helped:          heaps replay 1 --cycles 24 --bursts 1 --slack 1 --repair 2
      Scattering hurt:            heaps replay 4 --cycles 24 --bursts 1 --slack 1 --repair 2
      A wrong answer won anyway:  heaps replay 1 --cycles 24 --bursts 1 --slack 1 --repair 2
      """,
  )
}

test "with radiation off, nothing is repaired" with scenarios {
  expect_output(
    "fly --missions 5 --cycles 30 --bursts 0 --repair 1000",
    """
      5 missions, starting from seed 1
      30 cycles and 0 bursts per mission, in heaps of 164,352 bytes (slack 16)
      Replicas are repaired after 1,000 missed votes.

      Bursts  Layouts    Correct  Deadlocked  Wrong won  Failed
      none    scattered      150           0          0   0.00%
              matching       150           0          0   0.00%

                                                   Scattered  Matching
      Missions with every vote correct                     5         5
      Missions where a wrong answer won                    0         0
      Replicas that followed a corrupted offset            0         0
      Replicas that ran off the end of a block             0         0
      Replicas that ran out of memory                      0         0
      Replicas that hung until the watchdog fired          0         0
      Repairs of a stopped replica                         0         0
      Repairs of an outvoted replica                       0         0

      Every vote was correct.
      """,
  )
}

test "--repair takes 1 to 4294967295, and nothing else" with scenarios {
  with_tool(() => {
    refusal = "heaps: --repair must be 1 to 4294967295 (see --help)\n"
    for command in ["fly --missions 2", "replay 3"] {
      expect run_command("{command} --repair 4294967295").exit_code == 0
      expect run_command("{command} --repair soon").exit_code == 2
      for limit in [0, -1, 1 << 32] {
        expect run_command("{command} --repair {limit}")
          == CommandResult { exit_code: 2, stderr: refusal }
      }
    }
  })
}

test "a quarter of a burst strikes one mission in four" with scenarios {
  expect_output(
    "fly --missions 4 --bursts 0.25 --cycles 24 --slack 1 --shape wipe",
    """
      4 missions, starting from seed 1
      24 cycles and 0.25 bursts per mission, in heaps of 10,272 bytes (slack 1)

      Bursts  Layouts    Correct  Deadlocked  Wrong won  Failed
      wipe    scattered       88           8          0   8.33%
              matching        88           8          0   8.33%

                                                   Scattered  Matching
      Missions with every vote correct                     3         3
      Missions where a wrong answer won                    0         0
      Replicas that followed a corrupted offset            3         3
      Replicas that ran off the end of a block             0         0
      Replicas that ran out of memory                      0         0
      Replicas that hung until the watchdog fired          0         0

      Wrong answers that won: scattering made no difference.
      Deadlocked votes: scattering made no difference.
      Scattering gained correct votes in 0 missions, and lost some in 0.
      """,
  )
}

test "a rate's sums are exact, and the suggested commands give the rate" with scenarios {
  expect_output(
    "fly --missions 100 --bursts 0.290 --cycles 24 --slack 1 --shape wipe",
    """
      100 missions, starting from seed 1
      24 cycles and 0.29 bursts per mission, in heaps of 10,272 bytes (slack 1)

      Bursts  Layouts    Correct  Deadlocked  Wrong won  Failed
      wipe    scattered    2,128         272          0  11.33%
              matching     2,111         289          0  12.04%

                                                   Scattered  Matching
      Missions with every vote correct                    77        77
      Missions where a wrong answer won                    0         0
      Replicas that followed a corrupted offset           58        69
      Replicas that ran off the end of a block             0         0
      Replicas that ran out of memory                      0         0
      Replicas that hung until the watchdog fired          1         0

      Wrong answers that won: scattering made no difference.
      Deadlocked votes: 5.88% fewer with scattering.
      Scattering gained correct votes in 2 missions, and lost some in 1.

      Scattering helped:  heaps replay 21 --cycles 24 --bursts 0.29 --slack 1 --shape wipe
      Scattering hurt:    heaps replay 97 --cycles 24 --bursts 0.29 --slack 1 --shape wipe
      """,
  )
}

test "a fraction of a burst works with repair" with scenarios {
  expect_output(
    "fly --missions 120 --bursts 1.125 --cycles 24 --slack 2 --repair 2",
    """
      120 missions, starting from seed 1
      24 cycles and 1.125 bursts per mission, in heaps of 20,544 bytes (slack 2)
      Replicas are repaired after 2 missed votes.

      Bursts  Layouts    Correct  Deadlocked  Wrong won  Failed
      upset   scattered      940          18          2   2.08%
              matching       930          27          3   3.13%
      streak  scattered      538          60          2  10.33%
              matching       529          32         39  11.83%
      splash  scattered      561          63          0  10.10%
              matching       555          68          1  11.06%
      wipe    scattered      488         208          0  29.89%
              matching       484         212          0  30.46%
      all     scattered    2,527         349          4  12.26%
              matching     2,498         339         43  13.26%

                                                   Scattered  Matching
      Missions with every vote correct                    82        77
      Missions where a wrong answer won                    2        12
      Replicas that followed a corrupted offset           91        96
      Replicas that ran off the end of a block             0         0
      Replicas that ran out of memory                      0         0
      Replicas that hung until the watchdog fired          2         0
      Repairs of a stopped replica                        15         0
      Repairs of an outvoted replica                       3         0

      Wrong answers that won: 90.70% fewer with scattering.
      Deadlocked votes: 2.95% more with scattering.
      Scattering gained correct votes in 16 missions, and lost some in 6.

      Scattering helped:          heaps replay 1 --cycles 24 --bursts 1.125 --slack 2 --repair 2
      Scattering hurt:            heaps replay 39 --cycles 24 --bursts 1.125 --slack 2 --repair 2
      A wrong answer won anyway:  heaps replay 75 --cycles 24 --bursts 1.125 --slack 2 --repair 2
      """,
  )
}

test "missions that are dealt no bursts count in the rows of their shapes" with scenarios {
  expect_output(
    "fly --missions 9 --bursts 0.001 --cycles 10",
    """
      9 missions, starting from seed 1
      10 cycles and 0.001 bursts per mission, in heaps of 164,352 bytes (slack 16)

      Bursts  Layouts    Correct  Deadlocked  Wrong won  Failed
      upset   scattered       20           0          0   0.00%
              matching        20           0          0   0.00%
      streak  scattered       40           0          0   0.00%
              matching        40           0          0   0.00%
      splash  scattered       30           0          0   0.00%
              matching        30           0          0   0.00%
      all     scattered       90           0          0   0.00%
              matching        90           0          0   0.00%

                                                   Scattered  Matching
      Missions with every vote correct                     9         9
      Missions where a wrong answer won                    0         0
      Replicas that followed a corrupted offset            0         0
      Replicas that ran off the end of a block             0         0
      Replicas that ran out of memory                      0         0
      Replicas that hung until the watchdog fired          0         0

      Every vote was correct.
      """,
  )
}

test "a replay gives the rate, and has the bursts that its mission is dealt" with scenarios {
  expect_output(
    "replay 1 --bursts 2.5 --cycles 30 --slack 2",
    """
      Mission 1
      30 cycles and 2.5 bursts per mission, in heaps of 20,544 bytes (slack 2)
      A, B and C are the scattered replicas. The matching ones all have A's layout.

      Cycles     A        B        C        Scattered   Matching
      1-12       right    right    right    correct     correct
        * streak of 3 bytes at 0x0121d; live bytes hit: 2 in A, 2 in C
      13         right    right    right    correct     correct
      14         wrong    right    right    correct     WRONG WON
      15         wrong    right    wrong    deadlocked  WRONG WON
      16-18      wrong    right    right    correct     WRONG WON
      19-28      right    right    right    correct     correct
        * streak of 4 bytes at 0x00373; live bytes hit: 2 in A, 1 in B, 3 in C
        ! A followed a corrupted offset
        ! B followed a corrupted offset
        ! C followed a corrupted offset
      29-30      stopped  stopped  stopped  deadlocked  deadlocked

      Scattered: 27 correct, 3 deadlocked, 0 wrong
      Matching:  23 correct, 2 deadlocked, 5 wrong
      """,
  )
}

test "a rate of 1.000 is 1 burst" with scenarios {
  expect_output(
    "replay 3 --bursts 1.000",
    """
      Mission 3
      200 cycles and 1 burst per mission, in heaps of 164,352 bytes (slack 16)
      A, B and C are the scattered replicas. The matching ones all have A's layout.

      Cycles     A        B        C        Scattered   Matching
      1-101      right    right    right    correct     correct
        * splash of 28 bytes at 0x237e1; live bytes hit: none
      102-200    right    right    right    correct     correct

      Scattered: 200 correct, 0 deadlocked, 0 wrong
      Matching:  200 correct, 0 deadlocked, 0 wrong
      """,
  )
}

test "--bursts refuses any other spelling, and anything out of range" with scenarios {
  misspelled = ".5 2. . 0.0625 0.5000 +0.5 -0.0 1.+5 1.2.3 1e3 1.5e1 1,000 half"
  out_of_range = "-0.5 -1 4294967295.001 4294967296 9223372036854775807 99999999999999999999.5"
  refusal = "heaps: --bursts must be from 0 to 4294967295, written like 2 or 0.5, "
    + "with at most 3 decimal places (see --help)\n"
  with_tool(() => {
    for command in ["fly", "replay 3"] {
      for bursts in "{misspelled} {out_of_range}".words() {
        expect run_command("{command} --bursts {bursts}")
          == CommandResult { exit_code: 2, stderr: refusal }
      }
    }
  })
}

test "the help says that --bursts takes a decimal" with scenarios {
  with_tool(() => {
    help = run_command("--help").stdout
    expect help.contains("--bursts B ") and help.contains("up to 3 decimal places")
  })
}

test "once A has been repaired, a replay tells of a burst that stops the matching trio"
    with scenarios {
  expect_output(
    "replay 2344 --repair 1",
    """
      Mission 2344
      200 cycles and 2 bursts per mission, in heaps of 164,352 bytes (slack 16)
      Replicas are repaired after 1 missed vote.
      A, B and C are the scattered replicas. The matching ones all have A's first layout.

      Cycles     A        B        C        Scattered   Matching
      1-67       right    right    right    correct     correct
        * wipe of 87 bytes at 0x267e3; live bytes hit: 13 in A
      68         wrong    right    right    correct     WRONG WON
        + A repaired from B
      69-107     right    right    right    correct     correct
        * wipe of 203 bytes at 0x0d7f1; live bytes hit: 20 in each matching replica
        ! each matching replica followed a corrupted offset
      108-200    right    right    right    correct     deadlocked

      Scattered: 200 correct, 0 deadlocked, 0 wrong
      Matching:  106 correct, 93 deadlocked, 1 wrong
      """,
  )
}

test "the matching replicas' bytes and stop come after those of A, B and C" with scenarios {
  expect_output(
    "replay 100 --cycles 30 --bursts 4 --slack 2 --repair 1",
    """
      Mission 100
      30 cycles and 4 bursts per mission, in heaps of 20,544 bytes (slack 2)
      Replicas are repaired after 1 missed vote.
      A, B and C are the scattered replicas. The matching ones all have A's first layout.

      Cycles     A        B        C        Scattered   Matching
      1-12       right    right    right    correct     correct
        * splash of 9 bytes at 0x04549; live bytes hit: 9 in A
      13-15      right    right    right    correct     correct
      16         wrong    right    right    correct     WRONG WON
        + A repaired from B
      17-24      right    right    right    correct     correct
        * splash of 13 bytes at 0x03252; live bytes hit: none
        * splash of 26 bytes at 0x009e0; live bytes hit: 26 in A, 10 in B, 10 in each matching replica
        ! A followed a corrupted offset
        ! B followed a corrupted offset
        ! each matching replica followed a corrupted offset
      25-26      stopped  stopped  right    deadlocked  deadlocked
        * splash of 40 bytes at 0x02cad; live bytes hit: 11 in C
      27-28      stopped  stopped  right    deadlocked  deadlocked
      29         stopped  stopped  wrong    deadlocked  deadlocked
      30         stopped  stopped  right    deadlocked  deadlocked

      Scattered: 24 correct, 6 deadlocked, 0 wrong
      Matching:  23 correct, 6 deadlocked, 1 wrong
      """,
  )
}

test "the matching trio's stop is told even if its burst came before A's repair" with scenarios {
  expect_output(
    "replay 547 --cycles 30 --bursts 4 --slack 2 --repair 1",
    """
      Mission 547
      30 cycles and 4 bursts per mission, in heaps of 20,544 bytes (slack 2)
      Replicas are repaired after 1 missed vote.
      A, B and C are the scattered replicas. The matching ones all have A's first layout.

      Cycles     A        B        C        Scattered   Matching
      1-9        right    right    right    correct     correct
        * streak of 5 bytes at 0x01d8e; live bytes hit: 1 in A, 1 in C
      10-14      right    right    right    correct     correct
        * streak of 2 bytes at 0x04bae; live bytes hit: 1 in A
      15         right    right    right    correct     correct
      16         wrong    right    right    correct     WRONG WON
        + A repaired from B
      17         right    right    right    correct     correct
        ! C hung until the watchdog fired
        ! each matching replica hung until the watchdog fired
      18         right    right    stopped  correct     deadlocked
        + C repaired from A
      19         right    right    right    correct     deadlocked
        * streak of 7 bytes at 0x03605; live bytes hit: none
      20-28      right    right    right    correct     deadlocked
        * streak of 4 bytes at 0x032c2; live bytes hit: 2 in B, 2 in C
        ! B followed a corrupted offset
        ! C followed a corrupted offset
      29-30      right    stopped  stopped  deadlocked  deadlocked

      Scattered: 28 correct, 2 deadlocked, 0 wrong
      Matching:  16 correct, 13 deadlocked, 1 wrong
      """,
  )
}

test "a replay lists every burst, even after all six replicas have stopped" with scenarios {
  expect_output(
    "replay 2 --cycles 40 --bursts 12 --slack 1 --shape wipe --repair 2",
    """
      Mission 2
      40 cycles and 12 bursts per mission, in heaps of 10,272 bytes (slack 1)
      Replicas are repaired after 2 missed votes.
      A, B and C are the scattered replicas. The matching ones all have A's first layout.

      Cycles     A        B        C        Scattered   Matching
        * wipe of 176 bytes at 0x01cc9; live bytes hit: none
        * wipe of 32 bytes at 0x019e9; live bytes hit: none
      1-4        right    right    right    correct     correct
        * wipe of 111 bytes at 0x02129; live bytes hit: 75 in B
      5          right    wrong    right    correct     correct
      6-9        right    right    right    correct     correct
        * wipe of 36 bytes at 0x0247e; live bytes hit: 2 in A
        * wipe of 248 bytes at 0x01125; live bytes hit: 99 in A, 56 in B, 139 in C
        ! A followed a corrupted offset
        ! B followed a corrupted offset
        ! C followed a corrupted offset
      10-11      stopped  stopped  stopped  deadlocked  deadlocked
        * wipe of 109 bytes at 0x00dc5; live bytes hit: none
      12-16      stopped  stopped  stopped  deadlocked  deadlocked
        * wipe of 136 bytes at 0x015b2; live bytes hit: none
      17-29      stopped  stopped  stopped  deadlocked  deadlocked
        * wipe of 106 bytes at 0x0136a; live bytes hit: none
      30-34      stopped  stopped  stopped  deadlocked  deadlocked
        * wipe of 64 bytes at 0x01dd8; live bytes hit: none
      35         stopped  stopped  stopped  deadlocked  deadlocked
        * wipe of 228 bytes at 0x01557; live bytes hit: none
      36-37      stopped  stopped  stopped  deadlocked  deadlocked
        * wipe of 195 bytes at 0x00162; live bytes hit: none
      38         stopped  stopped  stopped  deadlocked  deadlocked
        * wipe of 39 bytes at 0x00302; live bytes hit: none
      39-40      stopped  stopped  stopped  deadlocked  deadlocked

      Scattered: 9 correct, 31 deadlocked, 0 wrong
      Matching:  9 correct, 31 deadlocked, 0 wrong
      """,
  )
}

test "the cycles after every replica has stopped count as deadlocks" with scenarios {
  expect_output(
    "fly --missions 60 --cycles 400000 --bursts 4000 --shape wipe",
    """
      60 missions, starting from seed 1
      400,000 cycles and 4,000 bursts per mission, in heaps of 164,352 bytes (slack 16)

      Bursts  Layouts    Correct  Deadlocked  Wrong won  Failed
      wipe    scattered   43,508  23,956,492          0  99.82%
              matching    42,888  23,957,086         26  99.82%

                                                   Scattered  Matching
      Missions with every vote correct                     0         0
      Missions where a wrong answer won                    0         7
      Replicas that followed a corrupted offset          179       180
      Replicas that ran off the end of a block             0         0
      Replicas that ran out of memory                      0         0
      Replicas that hung until the watchdog fired          1         0

      Wrong answers that won: 100.00% fewer with scattering.
      Deadlocked votes: <0.01% fewer with scattering.
      Scattering gained correct votes in 22 missions, and lost some in 13.

      Scattering helped:  heaps replay 5 --cycles 400000 --bursts 4000 --slack 16 --shape wipe
      Scattering hurt:    heaps replay 8 --cycles 400000 --bursts 4000 --slack 16 --shape wipe
      """,
  )
}

test "billions of them cost next to nothing" with scenarios {
  expect_output(
    "fly --missions 8 --cycles 4000000000 --bursts 40000000 --shape wipe",
    """
      8 missions, starting from seed 1
      4,000,000,000 cycles and 40,000,000 bursts per mission, in heaps of 164,352 bytes (slack 16)

      Bursts  Layouts    Correct      Deadlocked  Wrong won   Failed
      wipe    scattered    3,499  31,999,996,501          0  >99.99%
              matching     3,355  31,999,996,645          0  >99.99%

                                                   Scattered  Matching
      Missions with every vote correct                     0         0
      Missions where a wrong answer won                    0         0
      Replicas that followed a corrupted offset           24        24
      Replicas that ran off the end of a block             0         0
      Replicas that ran out of memory                      0         0
      Replicas that hung until the watchdog fired          0         0

      Wrong answers that won: scattering made no difference.
      Deadlocked votes: <0.01% fewer with scattering.
      Scattering gained correct votes in 1 mission, and lost some in 1.

      Scattering helped:  heaps replay 5 --cycles 4000000000 --bursts 40000000 --slack 16 --shape wipe
      Scattering hurt:    heaps replay 8 --cycles 4000000000 --bursts 40000000 --slack 16 --shape wipe
      """,
  )
}

test "that's so with repair too, in the longest missions" with scenarios {
  expect_output(
    "fly --missions 12 --cycles 4294967295 --bursts 42949672.5 --slack 2 --repair 2",
    """
      12 missions, starting from seed 1
      4,294,967,295 cycles and 42,949,672.5 bursts per mission, in heaps of 20,544 bytes (slack 2)
      Replicas are repaired after 2 missed votes.

      Bursts  Layouts    Correct      Deadlocked  Wrong won   Failed
      upset   scattered    8,005  17,179,861,171          4  >99.99%
              matching     4,889  17,179,864,286          5  >99.99%
      streak  scattered    1,060  17,179,868,104         16  >99.99%
              matching       821  17,179,868,339         20  >99.99%
      splash  scattered      801  12,884,901,084          0  >99.99%
              matching       785  12,884,901,099          1  >99.99%
      wipe    scattered      412   4,294,966,883          0  >99.99%
              matching       412   4,294,966,883          0  >99.99%
      all     scattered   10,278  51,539,597,242         20  >99.99%
              matching     6,907  51,539,600,607         26  >99.99%

                                                   Scattered  Matching
      Missions with every vote correct                     0         0
      Missions where a wrong answer won                    3         6
      Replicas that followed a corrupted offset           47        36
      Replicas that ran off the end of a block             0         0
      Replicas that ran out of memory                      0         0
      Replicas that hung until the watchdog fired          4         0
      Repairs of a stopped replica                        15         0
      Repairs of an outvoted replica                       9         0

      Wrong answers that won: 23.08% fewer with scattering.
      Deadlocked votes: <0.01% fewer with scattering.
      Scattering gained correct votes in 7 missions, and lost some in 2.

      Scattering helped:          heaps replay 1 --cycles 4294967295 --bursts 42949672.5 --slack 2 --repair 2
      Scattering hurt:            heaps replay 4 --cycles 4294967295 --bursts 42949672.5 --slack 2 --repair 2
      A wrong answer won anyway:  heaps replay 1 --cycles 4294967295 --bursts 42949672.5 --slack 2 --repair 2
      """,
  )
}
