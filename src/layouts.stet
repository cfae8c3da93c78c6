// Makes a cycle's draws for one replica in each of eight missions, and picks out the few lanes
// whose trackers may have to hear of them.
import random
import ./allocator { SizeClass, class_count }
import ./lanes { Estimator, Generators, Lane, Lanes, Row, lane_count, lanes_where }
import ./manifest {
  Kind, Manifest, large_packets_shift, packets_shift, sightings_shift, turns_shift,
}
import ./pools { Pools, Position }
import ./sensors { max_packets, max_sightings, max_turns, min_packets, min_sightings, min_turns }
import ./stocks { Stocks }
import ./tracker { NoShortcut }

// Each list's draws have their own rows, enough for the most that a cycle can make.
pub table Section | kind: Kind | first_class: SizeClass | first_row: Size           | rows: Size {
  sightings       | :sighting  | 0                      | 0                         | max_sightings
  turns           | :turn      | 1                      | max_sightings             | max_turns
  packets         | :packet    | 2                      | max_sightings + max_turns | max_packets
}

const row_count = max_sightings + max_turns + max_packets
const zeros: Row = [0; lane_count]

pub type Layouts {
  generators: Generators = Generators.new(),

  // The latest cycle's generators before it, and the positions that it drew. A lane that made fewer
  // draws has meaningless positions in the other rows.
  before: Generators = Generators.new(),
  positions: [Row; row_count] = [zeros; row_count],

  // For each pool, the tracker's surplus in two's complement, and the stock below which the end of
  // the list has passed the tracker's top.
  surplus: [Row; class_count] = [zeros; class_count],
  low_stock: [Row; class_count] = [zeros; class_count],
}

// The lanes in which each section reached the top of a pool, and those whose positions may be
// wrong.
pub data Alerts { reached_top: [Lanes; 3], doubts: Lanes }

pub fn Layouts.new() -> Layouts { Layouts {} }

pub fn Layouts.start(edit self, lane: Lane, layout: random.Rng) { @generators.put(lane, layout) }

// Takes note of a tracker's surplus and tops.
pub inline fn Layouts.follow(
  edit self,
  lane: Lane,
  surplus: [Int; class_count],
  tops: [Position; class_count],
  pools: Pools,
) {
  for class in 0..class_count {
    @surplus[class][lane] = u64.wrap(surplus[class])
    @low_stock[class][lane] =
      u64(max(Int(tops[class]) - pools.by_class[class].first - surplus[class], 0))
  }
}

pub inline fn Layouts.position(self, section: Section, index: Size, lane: Lane) -> Position {
  u32.wrap(@positions[section.first_row + index][lane])
}

// Works out exactly the positions of a lane that's in doubt.
pub fn Layouts.settle(edit self, lane: Lane, manifest: Manifest, stocks: Stocks, pools: Pools) {
  var rng = @before.get(lane), vacant = [u64(0); class_count]
  for class in 0..class_count {
    vacant[class] = stocks.before[class][lane] +% @surplus[class][lane]
  }

  for section in Section.all {
    for index in 0..manifest.count(section.kind) {
      class = manifest.class(section.kind, index)
      number = rng.next()

      // To stay unbiased, Rng.below may reject such a number and draw another, which happens at
      // most once in 2^46 draws. This catches a full pool too.
      if number *% vacant[class] <= vacant[class] { fail NoShortcut {} }

      position = pools.by_class[class].first + number.mul_high(vacant[class])
      @positions[section.first_row + index][lane] = position
      vacant[class] -= 1
    }
  }
}

// Makes the draws for the cycle that the stocks have just run.
pub simd fn Layouts.draw(edit self, manifests: Row, stocks: Stocks, pools: Pools) -> Alerts {
  var rng = @generators
  @before = rng

  sighting_doubts = @draw_from_pool(edit rng, :sightings, 0, manifests, stocks, pools)
  turn_doubts = @draw_from_pool(edit rng, :turns, 1, manifests, stocks, pools)
  packet_doubts = @draw_packets(edit rng, manifests, stocks, pools)
  @generators = rng

  Alerts {
    reached_top: [
      @reached_top(0, stocks),
      @reached_top(1, stocks),
      @reached_top(2, stocks) | @reached_top(3, stocks),
    ],
    doubts: sighting_doubts | turn_doubts | packet_doubts,
  }
}

inline fn Layouts.reached_top(self, class: Size, stocks: Stocks) -> Lanes {
  lanes_where(lane => stocks.after[class][lane] < @low_stock[class][lane])
}

inline fn Layouts.vacant(self, class: Size, stocks: Stocks) -> Row {
  lanes.row(lane => stocks.before[class][lane] +% @surplus[class][lane])
}

// In the rows that a lane doesn't use, its count of vacant slots may go below zero.
inline fn Layouts.draw_from_pool(
  edit self,
  edit rng: Generators,
  section: Section,
  class: Size,
  manifests: Row,
  stocks: Stocks,
  pools: Pools,
) -> Lanes {
  (fewest, shift) = if section is :sightings {
    (min_sightings, sightings_shift)
  } else {
    (min_turns, turns_shift)
  }

  counts = lanes.row(lane => (manifests[lane] >> shift) & 0xff)
  pool = pools.by_class[class]
  var estimator = Estimator.new(pool.slots), vacant = @vacant(class, stocks), ahead = copy rng
  origin = estimator.origin(pool.first)
  for index in 0..section.rows {
    @positions[section.first_row + index] = estimator.peek(ahead, _ => origin, lane => vacant[lane])
    for lane in 0..lane_count { vacant[lane] -%= 1 }
    ahead.skip(1)
    rng.copy_where(ahead, lane => index < fewest or u64(index) < counts[lane])
  }

  estimator.doubts()
}

inline fn Layouts.draw_packets(
  edit self,
  edit rng: Generators,
  manifests: Row,
  stocks: Stocks,
  pools: Pools,
) -> Lanes {
  counts = lanes.row(lane => (manifests[lane] >> packets_shift) & 0xff)
  (medium_pool, large_pool) = (pools.by_class[2], pools.by_class[3])
  var estimator = Estimator.new(max(medium_pool.slots, large_pool.slots)), ahead = copy rng
  var medium = @vacant(2, stocks), large = @vacant(3, stocks)
  (medium_origin, large_origin) =
    (estimator.origin(medium_pool.first), estimator.origin(large_pool.first))
  for index in 0..max_packets {
    large_bit = u64(1) << (large_packets_shift + index)
    var origin = zeros, vacant = zeros
    for lane in 0..lane_count {
      is_large = (manifests[lane] & large_bit) != 0
      origin[lane] = if is_large { large_origin } else { medium_origin }
      vacant[lane] = if is_large { large[lane] } else { medium[lane] }
      large[lane] = if is_large { large[lane] -% 1 } else { large[lane] }
      medium[lane] = if is_large { medium[lane] } else { medium[lane] -% 1 }
    }

    @positions[Section.packets.first_row + index] =
      estimator.peek(ahead, lane => origin[lane], lane => vacant[lane])
    ahead.skip(1)
    rng.copy_where(ahead, lane => index < min_packets or u64(index) < counts[lane])
  }

  estimator.doubts()
}
