# Notes

## Open questions about the spec
None.

## Rules that must always hold
These hold with `--repair` and without it.

1. The allocator never hands out overlapping blocks.
2. With radiation off, all three replicas give identical outputs, whatever their layouts.
3. A replica that follows a corrupted offset or loops forever loses its vote, and disturbs neither
   the other replicas nor the simulator.
4. An answer wins only if two replicas gave it, two healthy replicas always win, and every vote is
   counted once.
5. The comparison is fair: every replica, scattered or matching, gets the same sensor readings and
   the same bursts at the same addresses.
6. Any mission replays exactly from its seed and options. It has the same votes, faults and repairs
   alone or in a campaign, whatever shortcuts that takes, on any number of cores.
7. A repair leaves the replica with exactly its donor's data, in a layout of its own, and changes
   nothing in the other two.
8. With `--bursts B`, any campaign's bursts add up to its missions times B, give or take less than
   one. So a whole B gives every mission exactly B.
9. A replay says `live bytes hit: none` only if the burst hit no live byte in any running replica,
   scattered or matching.

## Other rules
- Radiation reaches only the heaps' bytes. The allocator's books, the ledger of offsets, the
  watchdog, the sensors, the voter and its counts of missed votes are taken to be hardened.
- Bursts come between cycles. Any cycle and any address is as likely as another, and a burst that
  runs past the end of the heap wraps around to its start.
- A new block is zeroed, so damage to vacant slots is harmless.
- A replica that's outvoted keeps its vote, and may be right again once the damaged block is gone.
- A replay lists every burst, even after all six replicas have stopped.
- A campaign needn't run an undamaged replica. So `fly --bursts 0` runs none, but
  `replay --bursts 0` runs all six.
- The vote is on a cycle's whole output, and not on each field.
- A mission's sensor readings depend only on its seed, so changing the slack or the radiation leaves
  its right answers as they were.
- A replica that runs out of memory loses that cycle's vote too, even in a mission's last cycle.
- The program exits with 0 however the votes went, and with 2 for a bad command line.

With `--bursts B`:
- B is a whole number, or digits, a point and one to three more digits. Only a whole number may have a
  sign, so `+2` and `-0` are accepted, and `+2.5` and `-0.0` aren't. Every refusal gives the range.
- The dealing repeats every 1,000 seeds, so seed 0 gets what seed 1,000 does, which is B rounded up.
- A mission that's dealt no bursts counts in the row of its shape. The `none` row is for a B of zero.
- Reports, replays and suggested commands give B, and not what a mission was dealt. They drop the
  zeros from the end of its fraction.

With `--repair N`:
- A repaired replica's new blocks are placed by its own generator, which goes on from where it was.
- A replay gives the matching replicas a `!` line only if they stop after A's first repair, even if
  the burst came before it. It follows that cycle's other `!` lines.
- The report's fault rows count every stop, repaired or not, so they can exceed three for a mission.
  A repair is counted by the replica's state at the time, so one that was outvoted and then stopped
  counts as stopped.
