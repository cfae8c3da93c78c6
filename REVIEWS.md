# Reviews

## 2027-01-07, at c2c9cb2
I found one bug, which is slowness, and no wrong answer or panic. Times are for four cores.

### What I tried
- 3,000 random campaigns, mixing repair, fractional rates, shapes, slacks from 1 to 50, and seeds
  near 0, 2^32, 2^63 and 2^64. A separate script read the replays of all 42,108 missions, which had
  13,989 repairs, and checked the bursts dealt, the verdicts, and each repair's donor and timing. It
  can't check the timing while all three replicas are wrong. The reports' totals and suggested
  commands matched the replays.
- 144 campaigns, up to slack 1,000, 20,000 cycles and 4,096 bursts, against the same ones flown in
  full by `--repair 4294967295`. All agreed.
- About 95 command lines with odd spellings of B, the ends of the ranges and repeated options. Also
  10^8 missions of 4,294,967,295 cycles with no radiation, and a full or closed standard output.
- The votes in README.md's tables, and its examples. All came out as it says.

### Bug: a long campaign runs for minutes after every replica has stopped
- **Input:** `heaps fly --cycles 100000 --bursts 1000 --shape wipe`. This has the default number of
  bursts per cycle, as README.md's long campaign does.
- **Right answer:** the same report, in seconds. Once all of a mission's replicas have stopped, the
  rest of its votes are deadlocks, with repair too. `replay` shows that this happens by cycle 1,315
  on average for seeds 1 to 100, and by 3,791 at the latest. Missions of about that length take 2.6
  seconds, in `fly --cycles 4000 --bursts 40 --shape wipe`.
- **What it did:** it took 191 seconds, and the time keeps growing with `--cycles`. Without
  `--shape` it took 227 seconds. With `--repair 2`, a tenth of the missions took 21 seconds.

README.md warns that some missions are flown in full, and these are far longer than SPEC.md asks for.
I count it since about 99% of their cycles come after the outcome is settled.

### Known gaps, for the owner to decide
1. **Roomy heaps can be far slower, and nothing says when.** `fly --cycles 2000 --bursts 20` takes
   0.7 seconds and under 15 MB. The same dose at slack 256 (`--bursts 320`) takes 18 seconds and
   124 MB, and at slack 1,000 (`--bursts 1250`) it takes 28 seconds and 452 MB. A sweep of slack for
   long missions would meet this. README.md's "over 256 vacant slots to follow" isn't a limit that
   a user can work out from the options.
2. **A fraction isn't dealt from the start of the campaign,** which is the open question in NOTES.md.
   `fly --bursts 0.25 --first-seed 4` strikes its first mission, where the ticket's wording gives it
   none. I'd keep this, since `replay 4 --bursts 0.25` then shows the same mission.
3. **A fraction can be slower than B rounded up,** which the ticket rules out.
   `fly --repair 2 --slack 1 --shape wipe` takes 1.6 seconds with `--bursts 1.1`, and 1.3 with 2.
4. **The proof that a repair copies the donor's data has a hole.** The claim and the code share
   `data_start`, which says where a block's links end. In a scratch copy, I moved it 8 bytes on for
   the control block, so that every repair lost the heading. All 886 claims were still proved, and
   two tests in src/flight.tests failed. The committed code is right.

## 2027-01-07, a second review, at eea42a4
I found no new bug. The code hasn't changed since the review above, so its bug and gaps still stand.
That review compared the program with itself, so this one looked for mistakes that `fly` and `replay`
would share. Times are for four cores.

### What I tried
- I wrote a second simulator, in C, after reading the code. It keeps its lists outside the heap, and
  has its own voter, dealing and repair. It makes the same random draws, so the two should agree
  exactly, and they did on 3,300 random campaigns of 258,055 missions, at slacks from 1 to 1,000.
  I compared every count, percentage, finding and suggested command in their reports. A percentage
  that's an exact tie may round either way.
- Those missions had 101,767 repairs and every kind of fault, including 363 scattered replicas that
  ran out of memory, which I aimed 300 of the campaigns at.
- 6,528 of their replays agreed too, in each burst's place and live bytes, each replica's state in
  each cycle, and every fault and repair. That includes repairs while all three replicas are wrong,
  whose timing the review above couldn't check.
- Whether consecutive seeds bias a campaign. In my simulator, 80,000 default missions from seed 1 had
  the same rates of votes and faults, within noise, as 80,000 seeded by the system's randomness.
- The shortcut's time against a full flight's, in 12 extreme settings, up to 1,000,000 cycles and
  4,096 bursts. At worst it was three times as slow, in a campaign that took 0.2 seconds. I stopped
  four missions of 150,000,000 cycles after two minutes, so that length is unchecked.
- 3,000,000 missions in one campaign, and a campaign with repair on one, two, three and four cores.
  Also an empty environment, another locale, a small stack and a closed standard input.

### For the owner to decide
1. **With repair, a replay can say that a burst hit nothing when it stopped all three matching
   replicas.** `replay 2344 --repair 1` ends with these lines:

       69-107     right    right    right    correct     correct
         * wipe of 203 bytes at 0x0d7f1; live bytes hit: none
       108-200    right    right    right    correct     deadlocked

   That wipe hit 20 live bytes in each matching replica, as `replay 2344` shows. The `*` and `!`
   lines tell only of A, B and C, so once A has been repaired, nothing explains the Matching column.
   The matching trio stops straight after a burst marked `none` in 2 of the 3,000 default missions
   with `--repair 1`, and in 24 of the first 500 with `--cycles 2000 --bursts 20` as well. The votes
   are right, and the repair ticket didn't ask for more lines, so I don't count it as a bug. But
   neither README.md nor NOTES.md says whose bytes are counted.
2. **A sweep of slack with repair is slow at its top, even for short missions.** `fly --repair 2`
   takes 2.7 seconds. The same dose at slack 256 (`--bursts 32`) takes 10, and at slack 1,000
   (`--bursts 125`) it takes 27 seconds and 465 MB, against 0.1 seconds without repair. With just two
   bursts, slack 1,000 still takes 24 seconds. README.md gives the memory, but not the time.
