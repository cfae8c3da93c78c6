// The story that `heaps replay` tells of a mission with repairs.
import server/scenarios
import ../main { expect_output }

test "an outvoted replica is repaired" with scenarios {
  expect_output(
    "replay 3 --repair 1",
    """
      Mission 3
      200 cycles and 2 bursts per mission, in heaps of 164,352 bytes (slack 16)
      Replicas are repaired after 1 missed vote.
      A, B and C are the scattered replicas. The matching ones all have A's first layout.

      Cycles     A        B        C        Scattered   Matching
      1-101      right    right    right    correct     correct
        * splash of 28 bytes at 0x237e1; live bytes hit: none
      102-149    right    right    right    correct     correct
        * splash of 29 bytes at 0x267c2; live bytes hit: 22 in A
      150-152    right    right    right    correct     correct
      153        wrong    right    right    correct     WRONG WON
        + A repaired from B
      154-200    right    right    right    correct     correct

      Scattered: 200 correct, 0 deadlocked, 0 wrong
      Matching:  199 correct, 0 deadlocked, 1 wrong
      """,
  )
}

test "a repair passes on damage that hasn't shown yet" with scenarios {
  expect_output(
    "replay 54 --cycles 24 --bursts 1 --slack 1 --shape streak --repair 1",
    """
      Mission 54
      24 cycles and 1 burst per mission, in heaps of 10,272 bytes (slack 1)
      Replicas are repaired after 1 missed vote.
      A, B and C are the scattered replicas. The matching ones all have A's first layout.

      Cycles     A        B        C        Scattered   Matching
      1-13       right    right    right    correct     correct
        * streak of 5 bytes at 0x00f13; live bytes hit: 3 in A, 2 in B, 4 in C
        ! B hung until the watchdog fired
      14         right    stopped  right    correct     correct
        + B repaired from A
      15-16      right    right    right    correct     correct
        ! C hung until the watchdog fired
      17         right    right    stopped  correct     correct
        + C repaired from A
        ! A hung until the watchdog fired
        ! B hung until the watchdog fired
        ! C hung until the watchdog fired
      18-24      stopped  stopped  stopped  deadlocked  deadlocked

      Scattered: 17 correct, 7 deadlocked, 0 wrong
      Matching:  17 correct, 7 deadlocked, 0 wrong
      """,
  )
}

test "a right replica that's outvoted is repaired from a wrong one" with scenarios {
  expect_output(
    "replay 23 --cycles 24 --bursts 1 --slack 1 --shape streak --repair 2",
    """
      Mission 23
      24 cycles and 1 burst per mission, in heaps of 10,272 bytes (slack 1)
      Replicas are repaired after 2 missed votes.
      A, B and C are the scattered replicas. The matching ones all have A's first layout.

      Cycles     A        B        C        Scattered   Matching
      1          right    right    right    correct     correct
        * streak of 7 bytes at 0x0046f; live bytes hit: 1 in B, 1 in C
      2-3        right    wrong    wrong    WRONG WON   correct
        + A repaired from B
      4-9        wrong    wrong    wrong    WRONG WON   correct
      10-24      right    right    right    correct     correct

      Scattered: 16 correct, 0 deadlocked, 8 wrong
      Matching:  24 correct, 0 deadlocked, 0 wrong
      """,
  )
}

test "a deadlock restarts the count of missed votes" with scenarios {
  expect_output(
    "replay 270 --cycles 24 --bursts 1 --slack 1 --shape streak --repair 2",
    """
      Mission 270
      24 cycles and 1 burst per mission, in heaps of 10,272 bytes (slack 1)
      Replicas are repaired after 2 missed votes.
      A, B and C are the scattered replicas. The matching ones all have A's first layout.

      Cycles     A        B        C        Scattered   Matching
      1-20       right    right    right    correct     correct
        * streak of 4 bytes at 0x00fc2; live bytes hit: 2 in B, 1 in C
        ! B followed a corrupted offset
      21         right    stopped  right    correct     correct
      22         right    stopped  wrong    deadlocked  correct
      23-24      right    stopped  right    correct     correct

      Scattered: 23 correct, 1 deadlocked, 0 wrong
      Matching:  24 correct, 0 deadlocked, 0 wrong
      """,
  )
}

test "a winning answer restarts the count of missed votes" with scenarios {
  expect_output(
    "replay 5 --cycles 24 --bursts 1 --slack 1 --shape streak --repair 3",
    """
      Mission 5
      24 cycles and 1 burst per mission, in heaps of 10,272 bytes (slack 1)
      Replicas are repaired after 3 missed votes.
      A, B and C are the scattered replicas. The matching ones all have A's first layout.

      Cycles     A        B        C        Scattered   Matching
      1-8        right    right    right    correct     correct
        * streak of 7 bytes at 0x0059d; live bytes hit: 7 in A, 7 in B, 6 in C
      9          wrong    wrong    right    deadlocked  WRONG WON
      10         right    wrong    right    correct     correct
      11-12      wrong    wrong    wrong    WRONG WON   WRONG WON
        + B repaired from A
      13         right    right    wrong    correct     correct
      14-15      wrong    wrong    wrong    WRONG WON   WRONG WON
        + C repaired from A
      16         wrong    wrong    wrong    WRONG WON   WRONG WON
      17-24      right    right    right    correct     correct

      Scattered: 18 correct, 1 deadlocked, 5 wrong
      Matching:  18 correct, 0 deadlocked, 6 wrong
      """,
  )
}

test "once A has been repaired, a replay tells of a burst that stops the matching trio"
    with scenarios {
  expect_output(
    "replay 2344 --repair 1",
    """
      Mission 2344
      200 cycles and 2 bursts per mission, in heaps of 164,352 bytes (slack 16)
      Replicas are repaired after 1 missed vote.
      A, B and C are the scattered replicas. The matching ones all have A's first layout.

      Cycles     A        B        C        Scattered   Matching
      1-67       right    right    right    correct     correct
        * wipe of 87 bytes at 0x267e3; live bytes hit: 13 in A
      68         wrong    right    right    correct     WRONG WON
        + A repaired from B
      69-107     right    right    right    correct     correct
        * wipe of 203 bytes at 0x0d7f1; live bytes hit: 20 in each matching replica
        ! each matching replica followed a corrupted offset
      108-200    right    right    right    correct     deadlocked

      Scattered: 200 correct, 0 deadlocked, 0 wrong
      Matching:  106 correct, 93 deadlocked, 1 wrong
      """,
  )
}

test "the matching replicas' bytes and stop come after those of A, B and C" with scenarios {
  expect_output(
    "replay 100 --cycles 30 --bursts 4 --slack 2 --repair 1",
    """
      Mission 100
      30 cycles and 4 bursts per mission, in heaps of 20,544 bytes (slack 2)
      Replicas are repaired after 1 missed vote.
      A, B and C are the scattered replicas. The matching ones all have A's first layout.

      Cycles     A        B        C        Scattered   Matching
      1-12       right    right    right    correct     correct
        * splash of 9 bytes at 0x04549; live bytes hit: 9 in A
      13-15      right    right    right    correct     correct
      16         wrong    right    right    correct     WRONG WON
        + A repaired from B
      17-24      right    right    right    correct     correct
        * splash of 13 bytes at 0x03252; live bytes hit: none
        * splash of 26 bytes at 0x009e0; live bytes hit: 26 in A, 10 in B, 10 in each matching replica
        ! A followed a corrupted offset
        ! B followed a corrupted offset
        ! each matching replica followed a corrupted offset
      25-26      stopped  stopped  right    deadlocked  deadlocked
        * splash of 40 bytes at 0x02cad; live bytes hit: 11 in C
      27-28      stopped  stopped  right    deadlocked  deadlocked
      29         stopped  stopped  wrong    deadlocked  deadlocked
      30         stopped  stopped  right    deadlocked  deadlocked

      Scattered: 24 correct, 6 deadlocked, 0 wrong
      Matching:  23 correct, 6 deadlocked, 1 wrong
      """,
  )
}

test "the matching trio's stop is told even if its burst came before A's repair" with scenarios {
  expect_output(
    "replay 547 --cycles 30 --bursts 4 --slack 2 --repair 1",
    """
      Mission 547
      30 cycles and 4 bursts per mission, in heaps of 20,544 bytes (slack 2)
      Replicas are repaired after 1 missed vote.
      A, B and C are the scattered replicas. The matching ones all have A's first layout.

      Cycles     A        B        C        Scattered   Matching
      1-9        right    right    right    correct     correct
        * streak of 5 bytes at 0x01d8e; live bytes hit: 1 in A, 1 in C
      10-14      right    right    right    correct     correct
        * streak of 2 bytes at 0x04bae; live bytes hit: 1 in A
      15         right    right    right    correct     correct
      16         wrong    right    right    correct     WRONG WON
        + A repaired from B
      17         right    right    right    correct     correct
        ! C hung until the watchdog fired
        ! each matching replica hung until the watchdog fired
      18         right    right    stopped  correct     deadlocked
        + C repaired from A
      19         right    right    right    correct     deadlocked
        * streak of 7 bytes at 0x03605; live bytes hit: none
      20-28      right    right    right    correct     deadlocked
        * streak of 4 bytes at 0x032c2; live bytes hit: 2 in B, 2 in C
        ! B followed a corrupted offset
        ! C followed a corrupted offset
      29-30      right    stopped  stopped  deadlocked  deadlocked

      Scattered: 28 correct, 2 deadlocked, 0 wrong
      Matching:  16 correct, 13 deadlocked, 1 wrong
      """,
  )
}

test "a replica that stops in the last cycle isn't repaired" with scenarios {
  expect_output(
    "replay 222 --cycles 12 --bursts 2 --slack 2 --repair 1",
    """
      Mission 222
      12 cycles and 2 bursts per mission, in heaps of 20,544 bytes (slack 2)
      Replicas are repaired after 1 missed vote.
      A, B and C are the scattered replicas. The matching ones all have A's first layout.

      Cycles     A        B        C        Scattered   Matching
      1-6        right    right    right    correct     correct
        * streak of 2 bytes at 0x03e76; live bytes hit: 2 in B
      7          right    right    right    correct     correct
      8          right    wrong    right    correct     correct
        + B repaired from A
      9-10       right    right    right    correct     correct
        * streak of 6 bytes at 0x0148c; live bytes hit: 1 in A, 1 in B
      11         right    right    right    correct     correct
        ! B hung until the watchdog fired
      12         right    stopped  right    correct     correct

      Scattered: 12 correct, 0 deadlocked, 0 wrong
      Matching:  12 correct, 0 deadlocked, 0 wrong
      """,
  )
}
