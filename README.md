# Three Heaps Under Radiation

A space probe can guard against radiation by running three copies of its flight program, called
**replicas**, and voting on their answers. That does little good if one **burst** of radiation
damages the same object in all three. `heaps` is a simulator that shows engineers how much it helps
to have each replica place its objects at random in its own heap.

A **mission** is a number of control cycles, each of which ends in a vote. It's flown by two groups
of three replicas, called **trios**. In the **scattered** trio, replicas A, B and C each place their
blocks independently. In the **matching** trio, all three share one layout. Every burst corrupts the
same addresses in all six heaps. A **campaign** flies many missions, and compares the two trios'
votes.

## Flying a campaign
Build the program, and fly the default campaign. That takes about 0.03 seconds on four cores.

    stet build -o tmp/heaps
    tmp/heaps fly

It prints this report:

    3,000 missions, starting from seed 1
    200 cycles and 2 bursts per mission, in heaps of 164,352 bytes (slack 16)

    Bursts  Layouts    Correct  Deadlocked  Wrong won  Failed
    upset   scattered  146,738         262          0   0.18%
            matching   145,525         840        635   1.00%
    streak  scattered  142,008       4,176         16   2.87%
            matching   138,502       6,048      1,650   5.27%
    splash  scattered  148,988       2,212          0   1.46%
            matching   145,713       4,955        532   3.63%
    wipe    scattered  141,642      13,958          0   8.97%
            matching   137,345      18,226         29  11.73%
    all     scattered  579,376      20,608         16   3.44%
            matching   567,085      30,069      2,846   5.49%

                                                 Scattered  Matching
    Missions with every vote correct                 2,724     2,538
    Missions where a wrong answer won                    7       154
    Replicas that followed a corrupted offset          939       915
    Replicas that ran off the end of a block            17         9
    Replicas that ran out of memory                      0         0
    Replicas that hung until the watchdog fired         22        21

    Wrong answers that won: 99.44% fewer with scattering.
    Deadlocked votes: 31.46% fewer with scattering.
    Scattering gained correct votes in 297 missions, and lost some in 87.

    Scattering helped:          heaps replay 3 --cycles 200 --bursts 2 --slack 16
    Scattering hurt:            heaps replay 21 --cycles 200 --bursts 2 --slack 16
    A wrong answer won anyway:  heaps replay 74 --cycles 200 --bursts 2 --slack 16

The heading gives the settings. A mission's **seed** is the number that decides all of its chance
events. The **slack** is how roomy the heaps are: here each is 16 times the most that the flight
program could need.

The first table counts votes, for each shape of burst and then for all of them. A vote is
**correct** if at least two replicas gave the right answer. A **wrong** answer wins if two gave the
same wrong one, which is the worst case, since the probe would act on it. The vote is **deadlocked**
if no two gave the same answer. Failed is the share of votes that weren't correct.

The second table counts missions, and then the replicas that were stopped by each kind of fault. A
stopped replica casts no more votes. The report ends with its findings, and with commands that replay
some missions worth a look.

In this campaign, scattering all but stops wrong answers from winning, since two replicas are seldom
wrong in the same way. It does less for deadlocks, since a wide burst can hit different blocks in two
replicas. Wrong wins come from only a few missions, so their count is noisy: the next five runs of
3,000 seeds have from 9 to 198 with scattering. Fly more missions before you quote it.

## Replaying a mission
`tmp/heaps replay 3` shows what happened in the mission with seed 3:

    Mission 3
    200 cycles and 2 bursts per mission, in heaps of 164,352 bytes (slack 16)
    A, B and C are the scattered replicas. The matching ones all have A's layout.

    Cycles     A        B        C        Scattered   Matching
    1-101      right    right    right    correct     correct
      * splash of 28 bytes at 0x237e1; live bytes hit: none
    102-149    right    right    right    correct     correct
      * splash of 29 bytes at 0x267c2; live bytes hit: 22 in A
    150-152    right    right    right    correct     correct
    153        wrong    right    right    correct     WRONG WON
    154-200    right    right    right    correct     correct

    Scattered: 200 correct, 0 deadlocked, 0 wrong
    Matching:  199 correct, 0 deadlocked, 1 wrong

Each row is a run of cycles that went the same way. It says how A, B and C answered, and how each
trio's vote came out. Here the second burst made A wrong in cycle 153. B and C outvoted it, but the
matching replicas all made A's mistake, so their wrong answer won.

A replay has a `*` line for each burst, a `!` line for each stop and a `+` line for each repair. A
burst's **live bytes** are those that it hit in the blocks of each replica that's still running, so
`none` means that it harmed none of the six. A's lines speak for the matching replicas too, until A
is first repaired. From then on they're told of after A, B and C, as in
`live bytes hit: 10 in B, 20 in each matching replica`.

## Options
To replay a mission, give the same first five options as when it was flown.

| Option | Default | Meaning |
|-|-|-|
| `--cycles N` | 200 | The control cycles in a mission. Each has one vote, and about 24 allocations per replica. |
| `--bursts B` | 2 | The bursts per mission, however large the heap is, from 0 to 4,294,967,295, with up to three decimal places. |
| `--slack N` | 16 | The heap is N times the most that the workload could need, from 1 to 1,000. |
| `--shape NAME` | any | The bursts' shape. Without it, each mission picks one. |
| `--repair N` | off | Restore a replica from another, its **donor**, once it has missed N votes in a row, from 1 to 4,294,967,295. See "Repair". |
| `--missions N` | 3,000 | For `fly`, how many missions to fly. |
| `--first-seed N` | 1 | For `fly`, the first mission's seed. The others count up from it. |

A campaign's missions times its cycles has to be under 2^63, so that its votes can be counted.

Here are some campaigns to try:

    tmp/heaps fly --bursts 0               # radiation off
    tmp/heaps fly --slack 64 --bursts 8    # four times the room, and the same bursts per byte
    tmp/heaps fly --slack 4 --bursts 0.5   # a quarter of the room, and the same bursts per byte
    tmp/heaps fly --slack 2 --bursts 8     # crowded heaps, where scattering adds deadlocks
    tmp/heaps fly --repair 2               # repair replicas that miss votes, in about 0.5 seconds

A fraction in `--bursts B` is dealt out in whole bursts. From seed 1 on, each mission adds B to a
running total, takes the whole bursts, and carries the fraction on. So `--bursts 0.25` gives one to
seeds 4, 8, 12 and so on, and none to the others. A seed gets the same bursts in a replay, and
whatever `--first-seed` is.

## What is simulated
- **Workload.** The flight program keeps star sightings, pending turns and science packets in linked
  lists in its heap. In each cycle it outputs a navigation fix, a heading and a downlink checksum.
- **Heap.** There's a pool of slots for each of four size classes, and a block goes in any vacant
  slot of its class, in constant time.
- **Bursts.** An `upset` flips one bit. A `streak` flips the same bit in 2 to 8 bytes, 64 apart. A
  `splash` scrambles 8 to 48 bytes in a row, and a `wipe` zeroes 32 to 256. Bursts bunch in time,
  since every order of bursts and cycles is as likely as another: two share a cycle about twice as
  often as independent ones would.
- **Faults.** A replica stops if it follows a corrupted offset, runs off the end of a block, runs
  out of memory, or loops until its watchdog fires. A link is an offset and its complement, and any
  change to either counts as corruption, since the simulator keeps a ledger of the offsets that were
  written. Other data has no protection.
- **Votes.** An answer that two replicas give wins, and otherwise the vote is deadlocked. A flight
  with no radiation says whether the winner was correct.

## What's proved
A mission can be flown in two ways. A replay flies it **in full**, running the replicas on the bytes
of their heaps. A campaign usually takes a **shortcut**, which follows only the blocks that are
struck.

`stet prove` checks the statements below. They hold for every seed and all settings, with repair or
without unless they say otherwise, so long as the simulator's own memory lasts. They're about how
missions are flown. Reading the options, adding missions up and printing the results are only tested.

**Dealing bursts**
- Each seed is dealt just what the running total from seed 1 gives it, which for a whole B is B.
- Any N seeds in a row are dealt N times B bursts in all, give or take less than one.
- Without repair, a mission that's dealt N bursts has the shape, votes and faults that it has with
  `--bursts N`.

**A full flight**
- A new block shares no byte with any live block, and lies inside the heap. Allocating or freeing
  one block leaves the others where they were.
- In a mission with no bursts, no replica ever stops, and all six give the same output in every
  cycle, whatever their layouts and the slack. So every vote is correct.
- No damage to the heaps can crash or hang the simulator, in one cycle or over a whole mission.
- A replica that has had a fault casts no more votes until it's repaired, and any other always votes.
- In a cycle, each replica does just what it would do alone, on the same readings. So only a repair
  can pass one's damage to another.
- A link never leads anywhere but where it was written to, and one that bursts have left changed is
  never followed. Without repair, a replica that comes to such a link loses that cycle's vote and
  stops.
- A mission's outcome depends only on its seed and settings, so `replay` and `fly` agree on its
  votes, faults and repairs. All six replicas get the same readings and bursts, and the matching
  ones have A's first layout.
- When a campaign flies a mission on its heaps, it runs no cycle after all six replicas have stopped.

**The shortcut**
- A mission in a campaign gets exactly the shape, votes, faults and repairs that it gets when it's
  flown alone and in full, whichever missions are flown beside it.
- A campaign is flown in **batches** of consecutive seeds. Each seed in a batch gets one outcome,
  and no other seed gets any. Splitting a campaign into batches is only tested.
- The shortcut never hangs. It could crash only if a random generator's state were all zeros, which
  we trust the `random` package to prevent.

**Votes**
- A vote is correct exactly when two replicas gave the right answer, and a wrong answer wins exactly
  when two gave the same wrong one.
- Each trio has one vote counted for each cycle.

**Repair**
- A replica misses a vote when an answer wins that it didn't give. When a vote is checked for misses,
  a replica's count goes up if it missed that vote, and otherwise returns to zero. It's repaired
  exactly when the count reaches N, which returns it to zero too.
- The donor is the first of the other two. It always gave the winning answer, and the repaired
  replica never did.
- The repaired replica loses its fault, and is left with one block for each of the donor's and no
  others. The other two replicas don't change at all.
- Each new block has the donor's data, damaged or not, and its links lead to the corresponding new
  blocks. The data is every word but those where the flight program is proved to keep a link.
- The matching trio is never repaired, and has the votes and faults that it has without `--repair`.
- A mission checks every vote but its last for misses, before the next bursts, and keeps its counts
  from one vote to the next. Its correct, deadlocked and wrong votes are counted as such, and so is
  every repair. The bursts are those that it has without repair.

**What the proofs take for granted**

The proofs take the sensor readings, bursts, random numbers, pool sizes and watchdog limit from the
program as they are. They don't show that those are as described under "What is simulated".

`stet prove` also prints an "Assumed" line that names `Heap.load_link`, the function that follows a
link. The claim that a repair copies its donor's links uses that function to say where each of them
leads. The prover takes it that this use ends with an answer, which is a block, the end of a list or
"corrupted", and doesn't crash or hang. If some heap could make it crash, the claim would say nothing
about a repair from that heap. The line counts hundreds of claims because their proofs build on this
one. The gap is small, since the function has no loop, and a repair follows those same links by it.

## What's only tested
`stet test --scripts` checks these on examples and on generated missions, but they aren't proved.

- The shortcut is taken for ordinary missions, with repair too if no vote is missed. A program that
  flew them all in full would meet the same claims.
- A campaign splits its seeds into batches, collects their outcomes, and adds them up. Its report is
  the same on one core as on several.
- The scattered replicas have different layouts. A program that gave all three the same one would
  meet the same claims.
- A repaired replica goes on to vote as its donor does, until a burst hits one of them. Its layout
  is independent of its donor's.
- A mission is struck as many times as it was dealt bursts. If that's N, it flies event for event as
  it does with `--bursts N`, with repair too.
- The bursts have the shapes, places and timing that are described above. Placement is uniform, and a
  request for a block is only refused when every slot of its class is in use.
- The watchdog allows no more steps than a healthy cycle could take. It's proved to end every loop,
  and to spare an undamaged replica.
- The command line is read as described, and the report and the replay print what happened.

Tests also compare the two ways of flying on 35,000 crowded missions, 10,000 of them with repair, and
on missions in which A, B, C or all three run out of memory, even in the very last cycle.
`slow/repair_slips.sh` checks that a repair which takes data for a link fails its proof.

## Choosing a slack
To compare slacks, keep the **dose**, which is the bursts per byte, the same. The default dose is one
burst for every 8 of slack. Each of these rows is from `fly --missions 100000`, in under a second.

| Options | Failed, scattered | Failed, matching | Wrong won, scattered | Wrong won, matching |
|-|-:|-:|-:|-:|
| `--slack 4 --bursts 0.5` | 3.71% | 4.34% | 2,539 | 72,714 |
| `--slack 8 --bursts 1` | 3.72% | 5.25% | 1,953 | 87,552 |
| `--slack 12 --bursts 1.5` | 3.63% | 5.51% | 2,226 | 94,397 |
| `--slack 16 --bursts 2` | 3.44% | 5.71% | 1,297 | 93,596 |
| `--slack 32 --bursts 4` | 2.89% | 5.80% | 708 | 93,240 |

## Repair
A replica **misses** a vote when an answer wins that it didn't give, because it was stopped or
outvoted, even if its own answer was the right one. With `--repair N`, it's repaired straight after
its Nth miss in a row. It loses its fault and its blocks, and gets the data of its donor, which is
the first of the other two, in new blocks at random places of its own. A deadlock restarts the
count, so a trio with two stopped replicas never recovers.

These are the totals for long missions, from `fly --cycles 2000 --bursts 20`. With repair, that takes
about 13 seconds on four cores.

| Layouts | Repair | Correct | Deadlocked | Wrong won | Failed | Missions with every vote correct |
|-|-|-:|-:|-:|-:|-:|
| matching | any or none | 3,788,123 | 2,066,081 | 145,796 | 36.86% | 844 |
| scattered | none | 3,832,872 | 2,166,987 | 141 | 36.12% | 916 |
| scattered | `--repair 1` | 4,632,535 | 1,332,817 | 34,648 | 22.79% | 1,685 |
| scattered | `--repair 3` | 4,572,851 | 1,399,358 | 27,791 | 23.79% | 1,688 |
| scattered | `--repair 30` | 4,483,938 | 1,515,834 | 228 | 25.27% | 1,606 |

Repair does nothing for matching replicas, which only fail together. It saves about a third of the
scattered trios' failed votes.

But it can spread damage that hasn't shown yet, and then two replicas are wrong in the same way. In
`replay 220 --cycles 2000 --bursts 20 --repair 1`, A is repaired from a damaged B. Those two then
outvote C, which was right, and it's overwritten too. That turns 1,908 deadlocks into wrong wins.
Waiting 30 votes gives a donor's damage time to show, which avoids most of that.

## When a campaign is slow
A campaign flies most missions by a shortcut, which usually takes under 0.2 seconds for each million
cycles on four cores, and under 20 MB. It has to fly some in full instead. That gives the same
report, but commonly takes ten times as long or more.

Without repair, the slowdown comes in missions of about 500 cycles or more, once

    bursts > 60 + 1,300 * slack / cycles

That's for wipes and streaks. Splashes can have about 3 times as many bursts, and upsets 5 times, so
without `--shape`, half of the missions slow down first. At the default dose of
`slack * cycles / 1,600` bursts, missions of 1,000 cycles never get there. Those of 2,000 do from a
slack of about 100, and those of 10,000 from about 10.

| `fly --cycles 2000` with | Slows from | Time | Memory |
|-|-:|-:|-:|
| `--slack 64 --bursts 80` | 102 bursts | 1 s | under 20 MB |
| `--slack 128 --bursts 160` | 143 bursts | 5 s | 45 MB |
| `--slack 256 --bursts 320` | 226 bursts | 10 s | 65 MB |
| `--slack 1000 --bursts 1250` | 710 bursts | 17 s | 240 MB |

A mission of any length is flown in full if `--bursts` is over 4,096, or is over 128 times the slack
and less than `--cycles`. With `--repair N`, so is one whose replicas miss N votes in all, which at
the default dose is up to a third of the missions of 200 cycles, and three quarters of those of
2,000. Rarely, something else calls for it, such as a pool that's nearly full in the last cycle.

On four cores, the missions that are flown in full have these costs:
- They take 2 to 4 seconds for each million cycles, until all six replicas have stopped. Later cycles
  are free.
- At slack 1,000, each takes about 5 ms to set up, and 1 ms for each repair. Both shrink with the
  slack.
- They need about 60 KB for each unit of slack on each core, or up to 90 KB with repair.

So `fly --repair 2 --slack 1000 --bursts 125` takes about 7 seconds and 290 MB.

## How the code is laid out
A replica gives the right answers until a burst lands on one of its live blocks. So the shortcut
draws the bursts first, makes each replica's random placements without holding a heap, and follows
only the slots that will be struck. If one holds a block when its burst comes, it works out what the
flight program does with the damaged bytes. The matching replicas vote as A does. That's up to 100
times as fast as a full flight, and takes under 5 MB at slack 1,000 with 125 bursts.

When a campaign does fly a mission in full, one replica stands for the matching three, and it stops
flying once all six have stopped. The remaining votes are deadlocks, however many there are.

| In src/ | Job |
|-|-|
| `main`, `campaign`, `report`, `replay` | The command line, a campaign's totals, and what's printed |
| `mission`, `burst_rate`, `radiation`, `sensors`, `vote` | What a mission is, however it's flown |
| `allocator`, `heap`, `flight`, `transplant`, `trio`, `matching`, `probe` | The full flight, which defines the right outcome |
| `forecast`, `pools`, `manifest`, `tracker`, `watchlist` | Which block each burst lands on |
| `wounds`, `retrace` | What the damage does |
| `tracked_replica`, `tally`, `sortie` | One mission, by the shortcut |
| `lanes`, `survey`, `stocks`, `layouts`, `fleet` | The random draws of eight missions at once, in vectors |
| `model/` | Each replica's **course** through a mission, and the scattered trio's **history** with repairs, as plain functions of time, for proofs |
| `proofs/` | Why each module follows that course |
| `commands/` | Tests of what each command prints |
