// A quick first test of whether an allocation could matter to a tracker. It may flag a position
// that doesn't, but never misses one that does. All the lanes share it, which keeps it in the
// cache.
import ./allocator { SizeClass }
import ./lanes { Lane, lane_count }
import ./pools { Pools, Position }
import ./vote { ReplicaIndex }

// Positions share a flag if they have the same low bits, so any u16 is in range.
const page_size = 1 << 16
const page_count = 3

type PageIndex = Int where 0 <= it < page_count

// Whose positions are meant.
pub data Watcher { lane: Lane, replica: ReplicaIndex, class: SizeClass }

pub type Watchlist {
  // The pages lie one after another. Each flag has a bit for each lane.
  flags: List<u8>,

  // If every position fits on a page, each replica has its own. Otherwise they share, and the pages
  // go by list, so that fewer positions are mistaken for each other.
  is_exact: Bool,

  // The flags that each lane has set, so that a mission can clear just its own.
  used: [List<u32>; lane_count] = [[], [], [], [], [], [], [], []],
}
  claim @flags.size == page_count * page_size
  claim every flags in @used {
    every flag in flags { flag < page_count * page_size }
  }

// Whether every position that another watchlist flags is flagged here too.
pub spec fn Watchlist.covers(self, other: Watchlist) -> Bool {
  @is_exact == other.is_exact and every watcher: Watcher {
    every position: Position { @has(watcher, position) or not other.has(watcher, position) }
  }
}

// Whether it has all the flags that it had, but for one lane's.
pub spec fn Watchlist.has_kept(self, was: Watchlist, lane: Lane) -> Bool {
  @is_exact == was.is_exact and every watcher: Watcher {
    every position: Position {
      watcher.lane == lane or @has(watcher, position) or not was.has(watcher, position)
    }
  }
}

pub spec fn Watchlist.is_for(self, pools: Pools) -> Bool {
  not @is_exact or pools.slot_count() <= page_size
}

pub fn Watchlist.new(pools: Pools) -> Watchlist {
  claim result.is_for(pools)

  Watchlist {
    flags: List.filled(page_count * page_size, u8(0)),
    is_exact: pools.slot_count() <= page_size,
  }
}

inline fn Watchlist.page_index(self, replica: ReplicaIndex, class: SizeClass) -> PageIndex {
  if @is_exact { replica } else { min(class, 2) }
}

inline fn Watchlist.flag_index(self, watcher: Watcher, position: Position) -> Size {
  @page_index(watcher.replica, watcher.class) * page_size + u16.wrap(position)
}

pub inline fn Watchlist.page(self, replica: ReplicaIndex, class: SizeClass) -> [u8] {
  claim result.size == page_size
  claim every lane in 0..lane_count {
    every position: Position {
      lanes.has(result[u16.wrap(position)], lane)
        == @has(Watcher { lane, replica, class }, position)
    }
  }

  @flags[@page_index(replica, class) * page_size..][..page_size]
}

pub inline fn Watchlist.has(self, watcher: Watcher, position: Position) -> Bool {
  ((@flags[@flag_index(watcher, position)] >> watcher.lane) & 1) != 0
}

pub inline fn Watchlist.add(edit self, watcher: Watcher, position: Position) {
  claim @has(watcher, position) and @covers(old self)

  flag = @flag_index(watcher, position)
  @flags[flag] |= u8(1) << watcher.lane
  @used[watcher.lane].push(u32(flag))
}

pub inline fn Watchlist.add_for_all(edit self, lane: Lane, class: SizeClass, position: Position) {
  claim every replica in 0..3 { @has(Watcher { lane, replica, class }, position) }
  claim @covers(old self)

  @add(Watcher { lane, replica: 0, class }, position)
  if not @is_exact { return }
  @add(Watcher { lane, replica: 1, class }, position)
  @add(Watcher { lane, replica: 2, class }, position)
}

// Leaves the flag set if another position or replica might need it.
pub inline fn Watchlist.forget(edit self, watcher: Watcher, position: Position) {
  claim @is_exact == old @is_exact and (@is_exact or identical(self, old self))
  claim every other: Watcher {
    every at: Position {
      is_same = other.lane == watcher.lane
        and other.replica == watcher.replica
        and at % page_size == position % page_size
      is_same or @has(other, at) == (old self).has(other, at)
    }
  }

  if @is_exact {
    @flags[@flag_index(watcher, position)] &= ~(u8(1) << watcher.lane)
  }
}

// Counts the flags that a lane has set since it was cleared, even if they were then forgotten.
pub inline fn Watchlist.added(self, lane: Lane) -> Size { @used[lane].size }

pub fn Watchlist.clear(edit self, lane: Lane) {
  claim @is_exact == old @is_exact

  // One mission never clears another's flags.
  claim every other: Watcher {
    every at: Position {
      other.lane == lane or @has(other, at) == (old self).has(other, at)
    }
  }

  for flag in @used[lane] { @flags[flag] &= ~(u8(1) << lane) }

  @used[lane].clear()
}
