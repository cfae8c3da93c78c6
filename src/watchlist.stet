// A quick first test of whether an allocation could matter to a tracker. It may flag a position
// that doesn't, but never misses one that does. All the lanes share it, which keeps it in the
// cache.
import ./allocator { SizeClass }
import ./lanes { Lane, lane_count }
import ./pools { Pools, Position }

// Positions share a flag if they have the same low bits, so any u16 is in range.
const page_size = 1 << 16
const page_count = 3

pub type ReplicaIndex = Int where 0 <= it < 3
type PageIndex = Int where 0 <= it < page_count

// Whose positions are meant.
pub data Watcher { lane: Lane, replica: ReplicaIndex, class: SizeClass }

pub type Watchlist {
  // The pages lie one after another. Each flag has a bit for each lane.
  flags: List<u8>,

  // If every position fits on a page, each replica has its own. Otherwise they share, and the pages
  // go by list, so that fewer positions are mistaken for each other.
  is_exact: Bool,

  // The flags that each lane has set, so that a mission can clear just its own.
  used: [List<u32>; lane_count] = [[], [], [], [], [], [], [], []],
}

pub fn Watchlist.new(pools: Pools) -> Watchlist {
  Watchlist {
    flags: List.filled(page_count * page_size, u8(0)),
    is_exact: pools.slot_count() <= page_size,
  }
}

inline fn Watchlist.page_index(self, replica: ReplicaIndex, class: SizeClass) -> PageIndex {
  if @is_exact { replica } else { min(class, 2) }
}

inline fn Watchlist.flag_index(self, watcher: Watcher, position: Position) -> Size {
  @page_index(watcher.replica, watcher.class) * page_size + u16.wrap(position)
}

pub inline fn Watchlist.page(self, replica: ReplicaIndex, class: SizeClass) -> [u8] {
  @flags[@page_index(replica, class) * page_size..][..page_size]
}

pub inline fn Watchlist.has(self, watcher: Watcher, position: Position) -> Bool {
  ((@flags[@flag_index(watcher, position)] >> watcher.lane) & 1) != 0
}

pub inline fn Watchlist.add(edit self, watcher: Watcher, position: Position) {
  flag = @flag_index(watcher, position)
  @flags[flag] |= u8(1) << watcher.lane
  @used[watcher.lane].push(u32(flag))
}

pub inline fn Watchlist.add_for_all(edit self, lane: Lane, class: SizeClass, position: Position) {
  @add(Watcher { lane, replica: 0, class }, position)
  if not @is_exact { return }
  for replica in 1..3 { @add(Watcher { lane, replica, class }, position) }
}

// Leaves the flag set if another position or replica might need it.
pub inline fn Watchlist.forget(edit self, watcher: Watcher, position: Position) {
  if @is_exact {
    @flags[@flag_index(watcher, position)] &= ~(u8(1) << watcher.lane)
  }
}

// Counts the flags that a lane has set since it was cleared, even if they were then forgotten.
pub inline fn Watchlist.added(self, lane: Lane) -> Size { @used[lane].size }

pub fn Watchlist.clear(edit self, lane: Lane) {
  for flag in @used[lane] { @flags[flag] &= ~(u8(1) << lane) }
  @used[lane].clear()
}
