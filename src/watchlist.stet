// A quick first test of whether an allocation could matter to a replica's tracker. It may flag a
// position that doesn't, but never misses one that does.
import ./allocator { SizeClass }
import ./pools { Pools, Position }

// Positions share a flag if they have the same low bits, so any u16 is in range.
const flag_count = 1 << 16

pub type ReplicaIndex = Int where 0 <= it < 3

// A flag has a bit for each replica. The first pool has the most draws, and so three bits of its
// own.
pub inline fn flag_bit(class: SizeClass, replica: ReplicaIndex) -> u8 {
  u8(1) << (replica + 3 * Int(class > 0))
}

pub type Watchlist {
  pub readonly flags: [u8; flag_count],
  are_flags_shared: Bool,

  // Every flag that has been set, so that a mission can clear just its own.
  used: List<u16> = [],
}

// This is above the replicas' bits, and marks a flag that's listed in `used`.
const is_used: u8 = 0x80

pub fn Watchlist.new(pools: Pools) -> Watchlist {
  Watchlist { flags: [0; flag_count], are_flags_shared: pools.slot_count() > flag_count }
}

pub inline fn Watchlist.has(
  self,
  position: Position,
  class: SizeClass,
  replica: ReplicaIndex,
) -> Bool {
  (@flags[u16.wrap(position)] & flag_bit(class, replica)) != 0
}

pub inline fn Watchlist.add(
  edit self,
  position: Position,
  class: SizeClass,
  replica: ReplicaIndex,
) {
  @set(position, flag_bit(class, replica))
}

pub inline fn Watchlist.add_for_all(edit self, position: Position, class: SizeClass) {
  @set(position, flag_bit(class, 0) * 0b111)
}

inline fn Watchlist.set(edit self, position: Position, bits: u8) {
  index = u16.wrap(position)
  if @flags[index] == 0 { @used.push(index) }
  @flags[index] |= bits | is_used
}

// Leaves the flag set if another position might need it.
pub inline fn Watchlist.forget(
  edit self,
  position: Position,
  class: SizeClass,
  replica: ReplicaIndex,
) {
  if not @are_flags_shared { @flags[u16.wrap(position)] &= ~flag_bit(class, replica) }
}

pub fn Watchlist.clear(edit self) {
  for index in @used { @flags[index] = 0 }
  @used.clear()
}
