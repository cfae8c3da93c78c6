# Notes

## Open questions about the spec
- **How long is a vote lost for?** Here it's for the rest of the mission. Rebooting a replica from
  the other two would turn many deadlocks into correct votes.
- **Can a lone survivor win?** Here it can't. An answer needs two votes, and anything less counts as
  a deadlock, even when all three replicas have stopped.

## Rules that must always hold
1. The allocator never hands out overlapping blocks.
2. With radiation off, all three replicas give identical outputs, whatever their layouts.
3. A replica that follows a corrupted offset or loops forever loses its vote, and disturbs neither
   the other replicas nor the simulator.
4. An answer wins only if two replicas gave it, two healthy replicas always win, and every vote is
   counted once.
5. The comparison is fair: every replica, scattered or matching, gets the same sensor readings and
   the same bursts at the same addresses.
6. Any mission replays exactly from its seed, alone or in a campaign, on any number of cores.
