// The report that `heaps fly` prints.
import server/scenarios { run_command }
import ../main { expect_output, with_tool }

test "the default campaign prints the report that README.md shows" with scenarios {
  expect_output(
    "fly",
    """
      3,000 missions, starting from seed 1
      200 cycles and 2 bursts per mission, in heaps of 164,352 bytes (slack 16)

      Bursts  Layouts    Correct  Deadlocked  Wrong won  Failed
      upset   scattered  146,738         262          0   0.18%
              matching   145,525         840        635   1.00%
      streak  scattered  142,008       4,176         16   2.87%
              matching   138,502       6,048      1,650   5.27%
      splash  scattered  148,988       2,212          0   1.46%
              matching   145,713       4,955        532   3.63%
      wipe    scattered  141,642      13,958          0   8.97%
              matching   137,345      18,226         29  11.73%
      all     scattered  579,376      20,608         16   3.44%
              matching   567,085      30,069      2,846   5.49%

                                                   Scattered  Matching
      Missions with every vote correct                 2,724     2,538
      Missions where a wrong answer won                    7       154
      Replicas that followed a corrupted offset          939       915
      Replicas that ran off the end of a block            17         9
      Replicas that ran out of memory                      0         0
      Replicas that hung until the watchdog fired         22        21

      Wrong answers that won: 99.44% fewer with scattering.
      Deadlocked votes: 31.46% fewer with scattering.
      Scattering gained correct votes in 297 missions, and lost some in 87.

      Scattering helped:          heaps replay 3 --cycles 200 --bursts 2 --slack 16
      Scattering hurt:            heaps replay 21 --cycles 200 --bursts 2 --slack 16
      A wrong answer won anyway:  heaps replay 74 --cycles 200 --bursts 2 --slack 16
      """,
  )
}

test "with radiation off, every vote is correct" with scenarios {
  with_tool(() => {
    run = run_command("fly --missions 5 --cycles 20 --bursts 0")
    expect run.exit_code == 0 and run.stderr == ""
    expect run.stdout.contains("none    scattered      100           0          0   0.00%\n")
    expect run.stdout.contains("        matching       100           0          0   0.00%\n")
    expect run.stdout.ends_with("\nEvery vote was correct.\n")
  })
}

test "with radiation off, nothing is repaired" with scenarios {
  expect_output(
    "fly --missions 5 --cycles 30 --bursts 0 --repair 1000",
    """
      5 missions, starting from seed 1
      30 cycles and 0 bursts per mission, in heaps of 164,352 bytes (slack 16)
      Replicas are repaired after 1,000 missed votes.

      Bursts  Layouts    Correct  Deadlocked  Wrong won  Failed
      none    scattered      150           0          0   0.00%
              matching       150           0          0   0.00%

                                                   Scattered  Matching
      Missions with every vote correct                     5         5
      Missions where a wrong answer won                    0         0
      Replicas that followed a corrupted offset            0         0
      Replicas that ran off the end of a block             0         0
      Replicas that ran out of memory                      0         0
      Replicas that hung until the watchdog fired          0         0
      Repairs of a stopped replica                         0         0
      Repairs of an outvoted replica                       0         0

      Every vote was correct.
      """,
  )
}

test "the report counts every stop and every repair" with scenarios {
  expect_output(
    "fly --missions 120 --cycles 24 --bursts 1 --slack 1 --repair 2",
    """
      120 missions, starting from seed 1
      24 cycles and 1 burst per mission, in heaps of 10,272 bytes (slack 1)
      Replicas are repaired after 2 missed votes.

      Bursts  Layouts    Correct  Deadlocked  Wrong won  Failed
      upset   scattered      896          63          1   6.67%
              matching       898          57          5   6.46%
      streak  scattered      530          39         31  11.67%
              matching       528          16         56  12.00%
      splash  scattered      542          82          0  13.14%
              matching       545          74          5  12.66%
      wipe    scattered      431         265          0  38.07%
              matching       377         307         12  45.83%
      all     scattered    2,399         449         32  16.70%
              matching     2,348         454         78  18.47%

                                                   Scattered  Matching
      Missions with every vote correct                    61        56
      Missions where a wrong answer won                    8        23
      Replicas that followed a corrupted offset          118       120
      Replicas that ran off the end of a block             2         0
      Replicas that ran out of memory                      0         0
      Replicas that hung until the watchdog fired          5         3
      Repairs of a stopped replica                        14         0
      Repairs of an outvoted replica                      12         0

      Wrong answers that won: 58.97% fewer with scattering.
      Deadlocked votes: 1.10% fewer with scattering.
      Scattering gained correct votes in 14 missions, and lost some in 10.

      Scattering helped:          heaps replay 1 --cycles 24 --bursts 1 --slack 1 --repair 2
      Scattering hurt:            heaps replay 4 --cycles 24 --bursts 1 --slack 1 --repair 2
      A wrong answer won anyway:  heaps replay 1 --cycles 24 --bursts 1 --slack 1 --repair 2
      """,
  )
}

test "a quarter of a burst strikes one mission in four" with scenarios {
  expect_output(
    "fly --missions 4 --bursts 0.25 --cycles 24 --slack 1 --shape wipe",
    """
      4 missions, starting from seed 1
      24 cycles and 0.25 bursts per mission, in heaps of 10,272 bytes (slack 1)

      Bursts  Layouts    Correct  Deadlocked  Wrong won  Failed
      wipe    scattered       88           8          0   8.33%
              matching        88           8          0   8.33%

                                                   Scattered  Matching
      Missions with every vote correct                     3         3
      Missions where a wrong answer won                    0         0
      Replicas that followed a corrupted offset            3         3
      Replicas that ran off the end of a block             0         0
      Replicas that ran out of memory                      0         0
      Replicas that hung until the watchdog fired          0         0

      Wrong answers that won: scattering made no difference.
      Deadlocked votes: scattering made no difference.
      Scattering gained correct votes in 0 missions, and lost some in 0.
      """,
  )
}

test "a rate's sums are exact, and the suggested commands give the rate" with scenarios {
  expect_output(
    "fly --missions 100 --bursts 0.290 --cycles 24 --slack 1 --shape wipe",
    """
      100 missions, starting from seed 1
      24 cycles and 0.29 bursts per mission, in heaps of 10,272 bytes (slack 1)

      Bursts  Layouts    Correct  Deadlocked  Wrong won  Failed
      wipe    scattered    2,128         272          0  11.33%
              matching     2,111         289          0  12.04%

                                                   Scattered  Matching
      Missions with every vote correct                    77        77
      Missions where a wrong answer won                    0         0
      Replicas that followed a corrupted offset           58        69
      Replicas that ran off the end of a block             0         0
      Replicas that ran out of memory                      0         0
      Replicas that hung until the watchdog fired          1         0

      Wrong answers that won: scattering made no difference.
      Deadlocked votes: 5.88% fewer with scattering.
      Scattering gained correct votes in 2 missions, and lost some in 1.

      Scattering helped:  heaps replay 21 --cycles 24 --bursts 0.29 --slack 1 --shape wipe
      Scattering hurt:    heaps replay 97 --cycles 24 --bursts 0.29 --slack 1 --shape wipe
      """,
  )
}

test "a fraction of a burst works with repair" with scenarios {
  expect_output(
    "fly --missions 120 --bursts 1.125 --cycles 24 --slack 2 --repair 2",
    """
      120 missions, starting from seed 1
      24 cycles and 1.125 bursts per mission, in heaps of 20,544 bytes (slack 2)
      Replicas are repaired after 2 missed votes.

      Bursts  Layouts    Correct  Deadlocked  Wrong won  Failed
      upset   scattered      940          18          2   2.08%
              matching       930          27          3   3.13%
      streak  scattered      538          60          2  10.33%
              matching       529          32         39  11.83%
      splash  scattered      561          63          0  10.10%
              matching       555          68          1  11.06%
      wipe    scattered      488         208          0  29.89%
              matching       484         212          0  30.46%
      all     scattered    2,527         349          4  12.26%
              matching     2,498         339         43  13.26%

                                                   Scattered  Matching
      Missions with every vote correct                    82        77
      Missions where a wrong answer won                    2        12
      Replicas that followed a corrupted offset           91        96
      Replicas that ran off the end of a block             0         0
      Replicas that ran out of memory                      0         0
      Replicas that hung until the watchdog fired          2         0
      Repairs of a stopped replica                        15         0
      Repairs of an outvoted replica                       3         0

      Wrong answers that won: 90.70% fewer with scattering.
      Deadlocked votes: 2.95% more with scattering.
      Scattering gained correct votes in 16 missions, and lost some in 6.

      Scattering helped:          heaps replay 1 --cycles 24 --bursts 1.125 --slack 2 --repair 2
      Scattering hurt:            heaps replay 39 --cycles 24 --bursts 1.125 --slack 2 --repair 2
      A wrong answer won anyway:  heaps replay 75 --cycles 24 --bursts 1.125 --slack 2 --repair 2
      """,
  )
}

test "missions that are dealt no bursts count in the rows of their shapes" with scenarios {
  expect_output(
    "fly --missions 9 --bursts 0.001 --cycles 10",
    """
      9 missions, starting from seed 1
      10 cycles and 0.001 bursts per mission, in heaps of 164,352 bytes (slack 16)

      Bursts  Layouts    Correct  Deadlocked  Wrong won  Failed
      upset   scattered       20           0          0   0.00%
              matching        20           0          0   0.00%
      streak  scattered       40           0          0   0.00%
              matching        40           0          0   0.00%
      splash  scattered       30           0          0   0.00%
              matching        30           0          0   0.00%
      all     scattered       90           0          0   0.00%
              matching        90           0          0   0.00%

                                                   Scattered  Matching
      Missions with every vote correct                     9         9
      Missions where a wrong answer won                    0         0
      Replicas that followed a corrupted offset            0         0
      Replicas that ran off the end of a block             0         0
      Replicas that ran out of memory                      0         0
      Replicas that hung until the watchdog fired          0         0

      Every vote was correct.
      """,
  )
}

test "the report says so when scattering only did harm" with scenarios {
  expect_output(
    "fly --first-seed 910 --missions 6 --cycles 30 --bursts 2 --slack 1",
    """
      6 missions, starting from seed 910
      30 cycles and 2 bursts per mission, in heaps of 10,272 bytes (slack 1)

      Bursts  Layouts    Correct  Deadlocked  Wrong won  Failed
      upset   scattered       95          23          2  20.83%
              matching        97          23          0  19.17%
      streak  scattered       29           1          0   3.33%
              matching        30           0          0   0.00%
      wipe    scattered        4          26          0  86.67%
              matching         4          26          0  86.67%
      all     scattered      128          50          2  28.89%
              matching       131          49          0  27.22%

                                                   Scattered  Matching
      Missions with every vote correct                     2         4
      Missions where a wrong answer won                    1         0
      Replicas that followed a corrupted offset            6         6
      Replicas that ran off the end of a block             0         0
      Replicas that ran out of memory                      0         0
      Replicas that hung until the watchdog fired          0         0

      Wrong answers that won: they only happened with scattering.
      Deadlocked votes: 2.04% more with scattering.
      Scattering gained correct votes in 0 missions, and lost some in 2.

      Scattering hurt:            heaps replay 910 --cycles 30 --bursts 2 --slack 1
      A wrong answer won anyway:  heaps replay 910 --cycles 30 --bursts 2 --slack 1
      """,
  )
}
