# Notes

## Open questions about the spec
- **How long is a vote lost for?** Here it's for the rest of the mission. Rebooting a replica from
  the other two would turn many deadlocks into correct votes.
- **Can a lone survivor win?** Here it can't. An answer needs two votes, and anything less counts as
  a deadlock, even when all three replicas have stopped.
- **Must a campaign run an undamaged replica's flight program?** Here it doesn't. It makes every
  placement that could affect a vote, and relies on rule 2 for the rest. So `fly --bursts 0` runs no
  replica, but `replay --bursts 0` runs all six.
- **Should damage to just an offset's complement cost a vote?** Here it does, and is reported as a
  corrupted offset. The ledger alone would catch every corrupted offset, so links could be half the
  size and would be hit less often. That would change what seeds give.
- **Should bursts come independently of each other?** Here they bunch, since every order of bursts and
  cycles is as likely as another. Two bursts share a cycle about twice as often as independent ones
  would. Drawing each one's cycle separately would change what every seed gives.

## Rules that must always hold
1. The allocator never hands out overlapping blocks.
2. With radiation off, all three replicas give identical outputs, whatever their layouts.
3. A replica that follows a corrupted offset or loops forever loses its vote, and disturbs neither
   the other replicas nor the simulator.
4. An answer wins only if two replicas gave it, two healthy replicas always win, and every vote is
   counted once.
5. The comparison is fair: every replica, scattered or matching, gets the same sensor readings and
   the same bursts at the same addresses.
6. Any mission replays exactly from its seed, alone or in a campaign, on any number of cores.
7. A campaign's shortcuts never change a mission's votes or faults.

## Other rules
- Radiation reaches only the heaps' bytes. The allocator's books, the ledger of offsets, the
  watchdog, the sensors and the voter are taken to be hardened.
- Bursts come between cycles. Any cycle and any address is as likely as another, and a burst that
  runs past the end of the heap wraps around to its start.
- A new block is zeroed, so damage to vacant slots is harmless.
- A replica that's outvoted keeps its vote, and may be right again once the damaged block is gone.
- The vote is on a cycle's whole output, and not on each field.
- The matching replicas all have scattered replica A's layout.
- A mission's sensor readings depend only on its seed, so changing the slack or the radiation leaves
  its right answers as they were.
- A replica that runs out of memory loses that cycle's vote too, even in a mission's last cycle.
- The program exits with 0 however the votes went, and with 2 for a bad command line.
