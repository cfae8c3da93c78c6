// A quick first test of whether an allocation could matter to a replica's tracker. It may flag a
// position that doesn't, but never misses one that does.
import ./pools { Pools, Position }

// Positions share a flag if they have the same low bits, so any u16 is in range.
const flag_count = 1 << 16

pub type ReplicaIndex = Int where 0 <= it < 3

// A set of replicas, with a bit for each.
pub type Replicas = u8
pub const all_replicas: Replicas = 0b111

pub inline fn only(replica: ReplicaIndex) -> Replicas { u8(1) << replica }

pub type Watchlist {
  pub readonly flags: [Replicas; flag_count],
  are_flags_shared: Bool,

  // Every flag that has been set, so that a mission can clear just its own.
  used: List<u16> = [],
}

// This is above the replicas' bits, and marks a flag that's listed in `used`.
const is_used: u8 = 0x80

pub fn Watchlist.new(pools: Pools) -> Watchlist {
  Watchlist { flags: [0; flag_count], are_flags_shared: pools.slot_count() > flag_count }
}

pub inline fn Watchlist.has(self, position: Position, replica: ReplicaIndex) -> Bool {
  (@flags[u16.wrap(position)] & only(replica)) != 0
}

pub inline fn Watchlist.add(edit self, position: Position, replicas: Replicas) {
  index = u16.wrap(position)
  if @flags[index] == 0 { @used.push(index) }
  @flags[index] |= replicas | is_used
}

// Leaves the flag set if another position might need it.
pub inline fn Watchlist.forget(edit self, position: Position, replica: ReplicaIndex) {
  if not @are_flags_shared { @flags[u16.wrap(position)] &= ~only(replica) }
}

pub fn Watchlist.clear(edit self) {
  for index in @used { @flags[index] = 0 }
  @used.clear()
}
