// Campaigns whose missions go on long after all six replicas have stopped.
import server/scenarios
import ../main { expect_output }

test "the cycles after every replica has stopped count as deadlocks" with scenarios {
  expect_output(
    "fly --missions 60 --cycles 400000 --bursts 4000 --shape wipe",
    """
      60 missions, starting from seed 1
      400,000 cycles and 4,000 bursts per mission, in heaps of 164,352 bytes (slack 16)

      Bursts  Layouts    Correct  Deadlocked  Wrong won  Failed
      wipe    scattered   43,508  23,956,492          0  99.82%
              matching    42,888  23,957,086         26  99.82%

                                                   Scattered  Matching
      Missions with every vote correct                     0         0
      Missions where a wrong answer won                    0         7
      Replicas that followed a corrupted offset          179       180
      Replicas that ran off the end of a block             0         0
      Replicas that ran out of memory                      0         0
      Replicas that hung until the watchdog fired          1         0

      Wrong answers that won: 100.00% fewer with scattering.
      Deadlocked votes: <0.01% fewer with scattering.
      Scattering gained correct votes in 22 missions, and lost some in 13.

      Scattering helped:  heaps replay 5 --cycles 400000 --bursts 4000 --slack 16 --shape wipe
      Scattering hurt:    heaps replay 8 --cycles 400000 --bursts 4000 --slack 16 --shape wipe
      """,
  )
}

test "a campaign counts billions of cycles after its replicas stop, without running them"
    with scenarios {
  expect_output(
    "fly --missions 8 --cycles 4000000000 --bursts 40000000 --shape wipe",
    """
      8 missions, starting from seed 1
      4,000,000,000 cycles and 40,000,000 bursts per mission, in heaps of 164,352 bytes (slack 16)

      Bursts  Layouts    Correct      Deadlocked  Wrong won   Failed
      wipe    scattered    3,499  31,999,996,501          0  >99.99%
              matching     3,355  31,999,996,645          0  >99.99%

                                                   Scattered  Matching
      Missions with every vote correct                     0         0
      Missions where a wrong answer won                    0         0
      Replicas that followed a corrupted offset           24        24
      Replicas that ran off the end of a block             0         0
      Replicas that ran out of memory                      0         0
      Replicas that hung until the watchdog fired          0         0

      Wrong answers that won: scattering made no difference.
      Deadlocked votes: <0.01% fewer with scattering.
      Scattering gained correct votes in 1 mission, and lost some in 1.

      Scattering helped:  heaps replay 5 --cycles 4000000000 --bursts 40000000 --slack 16 --shape wipe
      Scattering hurt:    heaps replay 8 --cycles 4000000000 --bursts 40000000 --slack 16 --shape wipe
      """,
  )
}

test "a campaign with repair ends even the longest missions once their replicas stop"
    with scenarios {
  expect_output(
    "fly --missions 12 --cycles 4294967295 --bursts 42949672.5 --slack 2 --repair 2",
    """
      12 missions, starting from seed 1
      4,294,967,295 cycles and 42,949,672.5 bursts per mission, in heaps of 20,544 bytes (slack 2)
      Replicas are repaired after 2 missed votes.

      Bursts  Layouts    Correct      Deadlocked  Wrong won   Failed
      upset   scattered    8,005  17,179,861,171          4  >99.99%
              matching     4,889  17,179,864,286          5  >99.99%
      streak  scattered    1,060  17,179,868,104         16  >99.99%
              matching       821  17,179,868,339         20  >99.99%
      splash  scattered      801  12,884,901,084          0  >99.99%
              matching       785  12,884,901,099          1  >99.99%
      wipe    scattered      412   4,294,966,883          0  >99.99%
              matching       412   4,294,966,883          0  >99.99%
      all     scattered   10,278  51,539,597,242         20  >99.99%
              matching     6,907  51,539,600,607         26  >99.99%

                                                   Scattered  Matching
      Missions with every vote correct                     0         0
      Missions where a wrong answer won                    3         6
      Replicas that followed a corrupted offset           47        36
      Replicas that ran off the end of a block             0         0
      Replicas that ran out of memory                      0         0
      Replicas that hung until the watchdog fired          4         0
      Repairs of a stopped replica                        15         0
      Repairs of an outvoted replica                       9         0

      Wrong answers that won: 23.08% fewer with scattering.
      Deadlocked votes: <0.01% fewer with scattering.
      Scattering gained correct votes in 7 missions, and lost some in 2.

      Scattering helped:          heaps replay 1 --cycles 4294967295 --bursts 42949672.5 --slack 2 --repair 2
      Scattering hurt:            heaps replay 4 --cycles 4294967295 --bursts 42949672.5 --slack 2 --repair 2
      A wrong answer won anyway:  heaps replay 1 --cycles 4294967295 --bursts 42949672.5 --slack 2 --repair 2
      """,
  )
}
