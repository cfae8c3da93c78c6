# Three Heaps Under Radiation

`heaps` measures how much random heap placement helps a space probe that votes among three replicas
of its flight program. Radiation bursts corrupt the same addresses in all three. Each mission is
flown with **scattered** layouts, where each replica places its blocks independently, and with
**matching** ones, where all three share one layout.

    stet build -o tmp/heaps
    tmp/heaps fly                          # 3,000 missions, in about 0.03 seconds on four cores
    tmp/heaps replay 3                     # what happened in the mission with seed 3
    tmp/heaps fly --bursts 0               # radiation off
    tmp/heaps fly --slack 64 --bursts 8    # four times the room, and the same bursts per byte
    tmp/heaps fly --slack 2 --bursts 8     # crowded heaps, where scattering adds deadlocks

The report counts votes for each shape of burst, and replicas lost to each fault. It ends with some
missions that are worth replaying. With the defaults, its totals are:

    Bursts  Layouts    Correct  Deadlocked  Wrong won  Failed
    all     scattered  579,376      20,608         16   3.44%
            matching   567,085      30,069      2,846   5.49%

Scattering all but stops wrong answers from winning, since two replicas are seldom wrong in the same
way. It does less for deadlocks, since a wide burst can hit different blocks in two replicas.

| Option | Default | Meaning |
|-|-|-|
| `--cycles N` | 200 | Control cycles in a mission. Each has one vote, and about 24 allocations per replica. |
| `--bursts N` | 2 | Bursts in a mission, however large the heap is. |
| `--slack N` | 16 | The heap is N times the most that the workload could need, from 1 to 1,000. |
| `--shape NAME` | any | The bursts' shape. Without it, each mission picks one. |
| `--missions N` | 3,000 | For `fly`, how many missions to fly. |
| `--first-seed N` | 1 | For `fly`, the first mission's seed. The others count up from it. |

To replay a mission, give the same first four options as when it was flown.

## The model
- **Workload.** The flight program keeps star sightings, pending turns and science packets in linked
  lists in its heap. In each cycle it outputs a navigation fix, a heading and a downlink checksum.
- **Heap.** There's a pool of slots for each of four size classes, and a block goes in any vacant
  slot of its class, in constant time.
- **Bursts.** An `upset` flips one bit. A `streak` flips the same bit in 2 to 8 bytes, 64 apart. A
  `splash` scrambles 8 to 48 bytes in a row, and a `wipe` zeroes 32 to 256.
- **Faults.** A replica stops if it follows a corrupted offset, runs off the end of a block, runs
  out of memory, or loops until its watchdog fires. An offset is stored beside its complement, which
  is how a corrupted one is noticed. Other data has no protection.
- **Votes.** An answer that two replicas give wins, and otherwise the vote is deadlocked. A flight
  with no radiation says whether the winner was correct.

## How a campaign is flown
`replay` flies a mission **in full**: it runs every replica through every cycle, on the bytes of its
heap. `fly` gets exactly the same outcomes by a **shortcut**, which is about 100 times as fast and
takes under 5 MB at slack 1,000 with 125 bursts.

A replica gives the right answers until a burst lands on one of its live blocks. So the shortcut
draws the bursts first, makes each replica's random placements without holding a heap, and follows
only the slots that will be struck. If one holds a block when its burst comes, it works out what the
flight program does with the damaged bytes. The matching replicas vote as A does.

| Modules | Job |
|-|-|
| `allocator`, `heap`, `flight`, `trio`, `mission` | The full flight, which defines the right outcome |
| `forecast`, `pools`, `manifest`, `tracker`, `watchlist` | Which block each burst lands on |
| `wounds`, `retrace` | What the damage does |
| `sortie` | One mission, by the shortcut |
| `lanes`, `survey`, `stocks`, `layouts`, `fleet` | The random draws of eight missions at once, in vectors |

A mission is flown in full if it has over 4,096 bursts, if a replica has over 256 vacant slots to
follow, or if something very rare happens, such as damage that leaves a link's seal intact. That
changes only the time and memory, which is then about 70 KB for each unit of slack on each core.

## What's proved
The first three are about the full flight. That the shortcut agrees with it is only tested.

- A new block shares no byte with any live block, and lies inside the heap. Allocating or freeing
  one block leaves the others where they were. That a request is only refused when every slot of its
  class is in use, and that placement is uniform, are only tested.
- Whatever bytes the heaps hold, running a cycle of the replicas neither crashes nor hangs the
  simulator. A replica that has had a fault casts no more votes, and one that hasn't always votes.
- An offset that doesn't match its complement is never followed. Zeroing any of their bits breaks
  the match, and so does any other damage, unless it flips exactly the same bits in both.
- A vote is correct exactly when two replicas gave the right answer, and a wrong answer wins exactly
  when two gave the same wrong one.

## What's only tested
- The shortcut gives each mission the outcome of its full flight, and doesn't crash or hang.
- With radiation off, any layouts give identical outputs, which are those of a plain version with no
  heap. The busiest possible flight fits at slack 1, and doesn't trip the watchdog.
- Damage to one replica changes nothing in the others' heaps or votes.
- Scattered and matching replicas get the same readings and the same bursts.
- A mission replays exactly from its seed, and a report is the same on one core as on several.
- The shapes and timing of the bursts, the totals, and the printed report.
