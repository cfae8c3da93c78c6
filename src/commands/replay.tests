// The story that `heaps replay` tells of a mission's bursts, faults and votes.
import server/scenarios
import ../main { expect_output }

test "mission 3 has the replay that README.md shows" with scenarios {
  expect_output(
    "replay 3",
    """
      Mission 3
      200 cycles and 2 bursts per mission, in heaps of 164,352 bytes (slack 16)
      A, B and C are the scattered replicas. The matching ones all have A's layout.

      Cycles     A        B        C        Scattered   Matching
      1-101      right    right    right    correct     correct
        * splash of 28 bytes at 0x237e1; live bytes hit: none
      102-149    right    right    right    correct     correct
        * splash of 29 bytes at 0x267c2; live bytes hit: 22 in A
      150-152    right    right    right    correct     correct
      153        wrong    right    right    correct     WRONG WON
      154-200    right    right    right    correct     correct

      Scattered: 200 correct, 0 deadlocked, 0 wrong
      Matching:  199 correct, 0 deadlocked, 1 wrong
      """,
  )
}

test "a replay gives the rate, and has the bursts that its mission is dealt" with scenarios {
  expect_output(
    "replay 1 --bursts 2.5 --cycles 30 --slack 2",
    """
      Mission 1
      30 cycles and 2.5 bursts per mission, in heaps of 20,544 bytes (slack 2)
      A, B and C are the scattered replicas. The matching ones all have A's layout.

      Cycles     A        B        C        Scattered   Matching
      1-12       right    right    right    correct     correct
        * streak of 3 bytes at 0x0121d; live bytes hit: 2 in A, 2 in C
      13         right    right    right    correct     correct
      14         wrong    right    right    correct     WRONG WON
      15         wrong    right    wrong    deadlocked  WRONG WON
      16-18      wrong    right    right    correct     WRONG WON
      19-28      right    right    right    correct     correct
        * streak of 4 bytes at 0x00373; live bytes hit: 2 in A, 1 in B, 3 in C
        ! A followed a corrupted offset
        ! B followed a corrupted offset
        ! C followed a corrupted offset
      29-30      stopped  stopped  stopped  deadlocked  deadlocked

      Scattered: 27 correct, 3 deadlocked, 0 wrong
      Matching:  23 correct, 2 deadlocked, 5 wrong
      """,
  )
}

test "a rate of 1.000 is 1 burst" with scenarios {
  expect_output(
    "replay 3 --bursts 1.000",
    """
      Mission 3
      200 cycles and 1 burst per mission, in heaps of 164,352 bytes (slack 16)
      A, B and C are the scattered replicas. The matching ones all have A's layout.

      Cycles     A        B        C        Scattered   Matching
      1-101      right    right    right    correct     correct
        * splash of 28 bytes at 0x237e1; live bytes hit: none
      102-200    right    right    right    correct     correct

      Scattered: 200 correct, 0 deadlocked, 0 wrong
      Matching:  200 correct, 0 deadlocked, 0 wrong
      """,
  )
}

test "a replay lists every burst, even after all six replicas have stopped" with scenarios {
  expect_output(
    "replay 2 --cycles 40 --bursts 12 --slack 1 --shape wipe --repair 2",
    """
      Mission 2
      40 cycles and 12 bursts per mission, in heaps of 10,272 bytes (slack 1)
      Replicas are repaired after 2 missed votes.
      A, B and C are the scattered replicas. The matching ones all have A's first layout.

      Cycles     A        B        C        Scattered   Matching
        * wipe of 176 bytes at 0x01cc9; live bytes hit: none
        * wipe of 32 bytes at 0x019e9; live bytes hit: none
      1-4        right    right    right    correct     correct
        * wipe of 111 bytes at 0x02129; live bytes hit: 75 in B
      5          right    wrong    right    correct     correct
      6-9        right    right    right    correct     correct
        * wipe of 36 bytes at 0x0247e; live bytes hit: 2 in A
        * wipe of 248 bytes at 0x01125; live bytes hit: 99 in A, 56 in B, 139 in C
        ! A followed a corrupted offset
        ! B followed a corrupted offset
        ! C followed a corrupted offset
      10-11      stopped  stopped  stopped  deadlocked  deadlocked
        * wipe of 109 bytes at 0x00dc5; live bytes hit: none
      12-16      stopped  stopped  stopped  deadlocked  deadlocked
        * wipe of 136 bytes at 0x015b2; live bytes hit: none
      17-29      stopped  stopped  stopped  deadlocked  deadlocked
        * wipe of 106 bytes at 0x0136a; live bytes hit: none
      30-34      stopped  stopped  stopped  deadlocked  deadlocked
        * wipe of 64 bytes at 0x01dd8; live bytes hit: none
      35         stopped  stopped  stopped  deadlocked  deadlocked
        * wipe of 228 bytes at 0x01557; live bytes hit: none
      36-37      stopped  stopped  stopped  deadlocked  deadlocked
        * wipe of 195 bytes at 0x00162; live bytes hit: none
      38         stopped  stopped  stopped  deadlocked  deadlocked
        * wipe of 39 bytes at 0x00302; live bytes hit: none
      39-40      stopped  stopped  stopped  deadlocked  deadlocked

      Scattered: 9 correct, 31 deadlocked, 0 wrong
      Matching:  9 correct, 31 deadlocked, 0 wrong
      """,
  )
}

test "a replay tells of an overrun, and of a hang that comes a cycle after its burst"
    with scenarios {
  expect_output(
    "replay 5099 --cycles 20 --bursts 2 --slack 1 --shape splash",
    """
      Mission 5099
      20 cycles and 2 bursts per mission, in heaps of 10,272 bytes (slack 1)
      A, B and C are the scattered replicas. The matching ones all have A's layout.

      Cycles     A        B        C        Scattered   Matching
      1-4        right    right    right    correct     correct
        * splash of 43 bytes at 0x00def; live bytes hit: 5 in A
        * splash of 38 bytes at 0x0156c; live bytes hit: 32 in B
        ! B ran off the end of a block
      5          right    stopped  right    correct     correct
        ! A hung until the watchdog fired
      6-20       stopped  stopped  right    deadlocked  deadlocked

      Scattered: 5 correct, 15 deadlocked, 0 wrong
      Matching:  5 correct, 15 deadlocked, 0 wrong
      """,
  )
}

test "a replay tells of a replica that runs out of memory" with scenarios {
  expect_output(
    "replay 175169 --slack 1 --bursts 3 --shape streak",
    """
      Mission 175169
      200 cycles and 3 bursts per mission, in heaps of 10,272 bytes (slack 1)
      A, B and C are the scattered replicas. The matching ones all have A's layout.

      Cycles     A        B        C        Scattered   Matching
      1-15       right    right    right    correct     correct
        * streak of 6 bytes at 0x00679; live bytes hit: 6 in A, 4 in B, 6 in C
      16         right    right    right    correct     correct
      17-19      wrong    wrong    right    deadlocked  WRONG WON
      20-37      wrong    wrong    wrong    deadlocked  WRONG WON
        * streak of 7 bytes at 0x00309; live bytes hit: 6 in A, 6 in B, 4 in C
      38-82      wrong    wrong    wrong    deadlocked  WRONG WON
        * streak of 4 bytes at 0x012c1; live bytes hit: 3 in A, 2 in B
      83-89      wrong    wrong    wrong    deadlocked  WRONG WON
        ! A ran out of memory
      90-200     stopped  wrong    wrong    deadlocked  deadlocked

      Scattered: 16 correct, 184 deadlocked, 0 wrong
      Matching:  16 correct, 111 deadlocked, 73 wrong
      """,
  )
}

test "a wipe that wraps around the end of the heap can stop all three replicas" with scenarios {
  expect_output(
    "replay 2111 --cycles 20 --bursts 1 --slack 1 --shape wipe",
    """
      Mission 2111
      20 cycles and 1 burst per mission, in heaps of 10,272 bytes (slack 1)
      A, B and C are the scattered replicas. The matching ones all have A's layout.

      Cycles     A        B        C        Scattered   Matching
      1-13       right    right    right    correct     correct
        * wipe of 65 bytes at 0x02817; live bytes hit: 32 in A, 56 in B, 56 in C
        ! A followed a corrupted offset
        ! B followed a corrupted offset
        ! C followed a corrupted offset
      14-20      stopped  stopped  stopped  deadlocked  deadlocked

      Scattered: 13 correct, 7 deadlocked, 0 wrong
      Matching:  13 correct, 7 deadlocked, 0 wrong
      """,
  )
}

test "seed 0 is dealt a burst at the lowest rate" with scenarios {
  expect_output(
    "replay 0 --bursts 0.001 --cycles 24 --slack 1",
    """
      Mission 0
      24 cycles and 0.001 bursts per mission, in heaps of 10,272 bytes (slack 1)
      A, B and C are the scattered replicas. The matching ones all have A's layout.

      Cycles     A        B        C        Scattered   Matching
      1-20       right    right    right    correct     correct
        * streak of 6 bytes at 0x0251d; live bytes hit: 3 in A, 2 in B, 1 in C
      21         right    wrong    right    correct     correct
      22         right    right    wrong    correct     correct
      23         wrong    wrong    right    deadlocked  WRONG WON
      24         wrong    right    right    correct     WRONG WON

      Scattered: 23 correct, 1 deadlocked, 0 wrong
      Matching:  22 correct, 0 deadlocked, 2 wrong
      """,
  )
}

test "the last seed is replayed, with a signed rate and a wider column of cycles" with scenarios {
  expect_output(
    "replay 18446744073709551615 --cycles 10000 --bursts +3 --shape streak --slack 4",
    """
      Mission 18446744073709551615
      10,000 cycles and 3 bursts per mission, in heaps of 41,088 bytes (slack 4)
      A, B and C are the scattered replicas. The matching ones all have A's layout.

      Cycles       A        B        C        Scattered   Matching
      1-2659       right    right    right    correct     correct
        * streak of 7 bytes at 0x08d18; live bytes hit: 1 in B
      2660-2662    right    right    right    correct     correct
      2663         right    wrong    right    correct     correct
      2664-3921    right    right    right    correct     correct
        * streak of 2 bytes at 0x02685; live bytes hit: 1 in A, 1 in C
        ! A followed a corrupted offset
        ! C followed a corrupted offset
      3922-9866    stopped  right    stopped  deadlocked  deadlocked
        * streak of 8 bytes at 0x04c3f; live bytes hit: none
      9867-10000   stopped  right    stopped  deadlocked  deadlocked

      Scattered: 3,921 correct, 6,079 deadlocked, 0 wrong
      Matching:  3,921 correct, 6,079 deadlocked, 0 wrong
      """,
  )
}
