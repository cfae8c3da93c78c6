# Three Heaps Under Radiation

`heaps` measures how much random heap placement helps a space probe that votes among three replicas
of its flight program. Radiation bursts corrupt the same addresses in all three. Each mission is
flown with **scattered** layouts, where each replica places its blocks independently, and with
**matching** ones, where all three share one layout.

    stet build -o tmp/heaps
    tmp/heaps fly                          # 3,000 missions, in about 0.03 seconds on four cores
    tmp/heaps replay 3                     # what happened in the mission with seed 3
    tmp/heaps fly --bursts 0               # radiation off
    tmp/heaps fly --slack 64 --bursts 8    # four times the room, and the same bursts per byte
    tmp/heaps fly --slack 4 --bursts 0.5   # a quarter of the room, and the same bursts per byte
    tmp/heaps fly --slack 2 --bursts 8     # crowded heaps, where scattering adds deadlocks
    tmp/heaps fly --repair 2               # repair replicas that miss votes, in about 0.5 seconds

The report counts votes for each shape of burst, and replicas lost to each fault. It ends with some
missions that are worth replaying. With the defaults, its totals are:

    Bursts  Layouts    Correct  Deadlocked  Wrong won  Failed
    all     scattered  579,376      20,608         16   3.44%
            matching   567,085      30,069      2,846   5.49%

Scattering all but stops wrong answers from winning, since two replicas are seldom wrong in the same
way. It does less for deadlocks, since a wide burst can hit different blocks in two replicas.

Wrong wins come from only a few missions, so their count is noisy: the next five runs of 3,000 seeds
have from 9 to 198 with scattering. Fly more missions before you quote it.

| Option | Default | Meaning |
|-|-|-|
| `--cycles N` | 200 | Control cycles in a mission. Each has one vote, and about 24 allocations per replica. |
| `--bursts B` | 2 | Bursts per mission, however large the heap is, from 0 to 4,294,967,295, with up to three decimal places. |
| `--slack N` | 16 | The heap is N times the most that the workload could need, from 1 to 1,000. |
| `--shape NAME` | any | The bursts' shape. Without it, each mission picks one. |
| `--repair N` | off | Repair a replica once it has missed N votes in a row, from 1 to 4,294,967,295. |
| `--missions N` | 3,000 | For `fly`, how many missions to fly. |
| `--first-seed N` | 1 | For `fly`, the first mission's seed. The others count up from it. |

A campaign's missions times its cycles has to be under 2^63, so that its votes can be counted.

To replay a mission, give the same first five options as when it was flown. A replay has a `*` line
for each burst, a `!` line for each stop and a `+` line for each repair. A burst's **live bytes** are
those that it hit in the blocks of each replica that's still running, so `none` means that it harmed
none of the six. A's lines speak for the matching replicas too, until A is first repaired. From then
on they're told of after A, B and C, as in `live bytes hit: 10 in B, 20 in each matching replica`.

## Choosing a slack
To compare slacks, keep the **dose**, which is the bursts per byte, the same. The default dose is one
burst for every 8 of slack. Each of these rows is from `fly --missions 100000`, in under a second.

| Options | Failed, scattered | Failed, matching | Wrong won, scattered | Wrong won, matching |
|-|-:|-:|-:|-:|
| `--slack 4 --bursts 0.5` | 3.71% | 4.34% | 2,539 | 72,714 |
| `--slack 8 --bursts 1` | 3.72% | 5.25% | 1,953 | 87,552 |
| `--slack 12 --bursts 1.5` | 3.63% | 5.51% | 2,226 | 94,397 |
| `--slack 16 --bursts 2` | 3.44% | 5.71% | 1,297 | 93,596 |
| `--slack 32 --bursts 4` | 2.89% | 5.80% | 708 | 93,240 |

A fraction is dealt out in whole bursts. From seed 1 on, each mission adds B to a running total, takes
the whole bursts, and carries the fraction on. So `--bursts 0.25` gives one to seeds 4, 8, 12 and so
on, and none to the others. A seed gets the same bursts in a replay, and whatever `--first-seed` is.

## Repair
A replica **misses** a vote when an answer wins that it didn't give, because it was stopped or
outvoted. With `--repair N`, it's repaired straight after its Nth miss in a row. It loses its fault
and its blocks, and gets the data of the first of the other two, in new blocks at random places of
its own. A deadlock restarts the count, so a trio with two stopped replicas never recovers.

These are the totals for long missions, from `fly --cycles 2000 --bursts 20`. With repair, that takes
about 13 seconds on four cores.

| Layouts | Repair | Correct | Deadlocked | Wrong won | Failed | Missions with every vote correct |
|-|-|-:|-:|-:|-:|-:|
| matching | any or none | 3,788,123 | 2,066,081 | 145,796 | 36.86% | 844 |
| scattered | none | 3,832,872 | 2,166,987 | 141 | 36.12% | 916 |
| scattered | `--repair 1` | 4,632,535 | 1,332,817 | 34,648 | 22.79% | 1,685 |
| scattered | `--repair 3` | 4,572,851 | 1,399,358 | 27,791 | 23.79% | 1,688 |
| scattered | `--repair 30` | 4,483,938 | 1,515,834 | 228 | 25.27% | 1,606 |

Repair does nothing for matching replicas, which only fail together. It saves about a third of the
scattered trios' failed votes.

But it can spread damage that hasn't shown yet, and then two replicas are wrong in the same way. In
`replay 220 --cycles 2000 --bursts 20 --repair 1`, A is repaired from a damaged B. Those two then
outvote C, which was right, and it's overwritten too. That turns 1,908 deadlocks into wrong wins.
Waiting 30 votes gives a donor's damage time to show, which avoids most of that.

## When a campaign is slow
A campaign flies most missions by a shortcut, which usually takes under 0.2 seconds for each million
cycles on four cores, and under 20 MB. It has to fly some **in full** instead. That gives the same
report, but commonly takes ten times as long or more.

Without repair, the slowdown comes in missions of about 500 cycles or more, once

    bursts > 60 + 1,300 * slack / cycles

That's for wipes and streaks. Splashes can have about 3 times as many bursts, and upsets 5 times, so
without `--shape`, half of the missions slow down first. At the default dose of
`slack * cycles / 1,600` bursts, missions of 1,000 cycles never get there. Those of 2,000 do from a
slack of about 100, and those of 10,000 from about 10.

| `fly --cycles 2000` with | Slows from | Time | Memory |
|-|-:|-:|-:|
| `--slack 64 --bursts 80` | 102 bursts | 1 s | under 20 MB |
| `--slack 128 --bursts 160` | 143 bursts | 5 s | 45 MB |
| `--slack 256 --bursts 320` | 226 bursts | 10 s | 65 MB |
| `--slack 1000 --bursts 1250` | 710 bursts | 17 s | 240 MB |

A mission of any length is flown in full if `--bursts` is over 4,096, or is over 128 times the slack
and less than `--cycles`. With `--repair N`, so is one whose replicas miss N votes in all, which at
the default dose is up to a third of the missions of 200 cycles, and three quarters of those of
2,000. Rarely, something else calls for it, such as a pool that's nearly full in the last cycle.

On four cores, the missions that are flown in full cost:
- 2 to 4 seconds for each million cycles, until all six replicas have stopped. Later cycles are free.
- About 5 ms each to set up at slack 1,000, and 1 ms for each repair. Both shrink with the slack.
- About 60 KB for each unit of slack on each core, or up to 90 KB with repair.

So `fly --repair 2 --slack 1000 --bursts 125` takes about 7 seconds and 290 MB.

## The model
- **Workload.** The flight program keeps star sightings, pending turns and science packets in linked
  lists in its heap. In each cycle it outputs a navigation fix, a heading and a downlink checksum.
- **Heap.** There's a pool of slots for each of four size classes, and a block goes in any vacant
  slot of its class, in constant time.
- **Bursts.** An `upset` flips one bit. A `streak` flips the same bit in 2 to 8 bytes, 64 apart. A
  `splash` scrambles 8 to 48 bytes in a row, and a `wipe` zeroes 32 to 256. Bursts bunch in time,
  since every order of bursts and cycles is as likely as another: two share a cycle about twice as
  often as independent ones would.
- **Faults.** A replica stops if it follows a corrupted offset, runs off the end of a block, runs
  out of memory, or loops until its watchdog fires. A link is an offset and its complement, and any
  change to either counts as corruption, since the simulator keeps a ledger of the offsets that were
  written. Other data has no protection.
- **Votes.** An answer that two replicas give wins, and otherwise the vote is deadlocked. A flight
  with no radiation says whether the winner was correct.

## How a campaign is flown
`replay` flies a mission **in full**: it runs every replica through every cycle, on the bytes of its
heap. `fly` gets exactly the same outcomes by a **shortcut**, which is up to 100 times as fast and
takes under 5 MB at slack 1,000 with 125 bursts.

A replica gives the right answers until a burst lands on one of its live blocks. So the shortcut
draws the bursts first, makes each replica's random placements without holding a heap, and follows
only the slots that will be struck. If one holds a block when its burst comes, it works out what the
flight program does with the damaged bytes. The matching replicas vote as A does.

| Modules | Job |
|-|-|
| `allocator`, `heap`, `flight`, `transplant`, `trio`, `matching`, `mission` | The full flight, which defines the right outcome |
| `forecast`, `pools`, `manifest`, `tracker`, `watchlist` | Which block each burst lands on |
| `wounds`, `retrace` | What the damage does |
| `replica`, `tally`, `sortie` | One mission, by the shortcut |
| `lanes`, `survey`, `stocks`, `layouts`, `fleet` | The random draws of eight missions at once, in vectors |
| `model/` | Each replica's **course** through a mission, and the scattered trio's **history** with repairs, as plain functions of time, for proofs |
| `proofs/` | Why each module follows that course |

When a campaign does fly a mission in full, one replica stands for the matching three, and it stops
flying once all six have stopped. The remaining votes are deadlocks, however many there are.

## What's proved
These hold for every seed and all settings, with repair or without unless they say otherwise, so
long as the simulator's own memory lasts. They're about how missions are flown. Reading the options,
adding missions up and printing the results are only tested.

**Dealing bursts**
- Each seed is dealt just what the running total from seed 1 gives it, which for a whole B is B.
- Any N seeds in a row are dealt N times B bursts in all, give or take less than one.
- Without repair, a mission that's dealt N bursts has the shape, votes and faults that it has with
  `--bursts N`.

**A full flight**
- A new block shares no byte with any live block, and lies inside the heap. Allocating or freeing
  one block leaves the others where they were.
- In a mission with no bursts, no replica ever stops, and all six give the same output in every
  cycle, whatever their layouts and the slack. So every vote is correct.
- No damage to the heaps can crash or hang the simulator, in one cycle or over a whole mission.
- A replica that has had a fault casts no more votes until it's repaired, and any other always votes.
- In a cycle, each replica does just what it would do alone, on the same readings. So only a repair
  can pass one's damage to another.
- A link never leads anywhere but where it was written to, and one that bursts have left changed is
  never followed. Without repair, a replica that comes to such a link loses that cycle's vote and
  stops.
- A mission's outcome depends only on its seed and settings, so `replay` and `fly` agree on its
  votes, faults and repairs. All six replicas get the same readings and bursts, and the matching
  ones have A's first layout.
- When a campaign flies a mission on its heaps, it runs no cycle after all six replicas have stopped.

**The shortcut**
- A mission in a campaign gets exactly the shape, votes, faults and repairs that it gets when it's
  flown alone and in full, whichever missions are flown beside it.
- Each seed in a batch gets one outcome, and no other seed gets any. Splitting a campaign into
  batches is only tested.
- The shortcut never hangs. It could crash only if a random generator's state were all zeros, which
  we trust the `random` package to prevent.

**Votes**
- A vote is correct exactly when two replicas gave the right answer, and a wrong answer wins exactly
  when two gave the same wrong one.
- Each trio has one vote counted for each cycle.

**Repair**
- When a vote is checked for misses, a replica's count goes up if it missed that vote, and otherwise
  returns to zero. It's repaired exactly when the count reaches N, which returns it to zero too.
- The donor is the first of the other two. It always gave the winning answer, and the repaired
  replica never did.
- The repaired replica loses its fault, and is left with one block for each of the donor's and no
  others. The other two replicas don't change at all.
- Each new block has the donor's data, damaged or not, and its links lead to the corresponding new
  blocks. The data is every word but those where the flight program is proved to keep a link.
- The matching trio is never repaired, and has the votes and faults that it has without `--repair`.
- A mission checks every vote but its last for misses, before the next bursts, and keeps its counts
  from one vote to the next. Its correct, deadlocked and wrong votes are counted as such, and so is
  every repair. The bursts are those that it has without repair.

The proofs take the sensor readings, bursts, random numbers, pool sizes and watchdog limit from the
program as they are. They don't show that those are as described under "The model".

## What's only tested
- The shortcut is taken for ordinary missions, with repair too if no vote is missed. A program that
  flew them all in full would meet the same claims.
- A campaign splits its seeds into batches, collects their outcomes, and adds them up. Its report is
  the same on one core as on several.
- The scattered replicas have different layouts. A program that gave all three the same one would
  meet the same claims.
- A repaired replica goes on to vote as its donor does, until a burst hits one of them. Its layout
  is independent of its donor's.
- A mission is struck as many times as it was dealt bursts. If that's N, it flies event for event as
  it does with `--bursts N`, with repair too.
- The shapes, places and timing of the bursts, that placement is uniform, and that a request is only
  refused when every slot of its class is in use.
- How soon the watchdog fires. It's proved to end every loop, and to spare an undamaged replica.
- The command line, the printed report, and the story that `replay` tells.

Tests also compare the two ways of flying on 35,000 crowded missions, 10,000 of them with repair, and
on missions in which A, B, C or all three run out of memory, even in the very last cycle.
`slow/repair_slips.sh` checks that a repair which takes data for a link fails its proof.
