// Makes a cycle's draws for one replica in each of eight missions, and picks out the few lanes
// whose trackers may have to hear of them.
part proofs/layouts

import random
import ./allocator { SizeClass, class_count }
import ./model/calm
import ./model/course { Course }
import ./model/draws
import ./model/placement
import ./model/workload { first_id, items_before }
import ./lanes { Estimator, Generators, Lane, Lanes, Row, lane_count, lanes_where }
import ./manifest {
  Kind, Manifest, large_packets_shift, packets_shift, sightings_shift, turns_shift,
}
import ./pools { Pools, Position }
import ./sensors { max_packets, max_sightings, max_turns, min_packets, min_sightings, min_turns }
import ./tracked_replica { item_has_its_place }
import ./retrace { is_smooth }
import ./stocks { Stocks }
import ./tracker { NoShortcut, position_of }

// Each list's draws have their own rows, enough for the most that a cycle can make.
pub table Section | kind: Kind | first_class: SizeClass | first_row: Size           | rows: Size {
  sightings       | :sighting  | 0                      | 0                         | max_sightings
  turns           | :turn      | 1                      | max_sightings             | max_turns
  packets         | :packet    | 2                      | max_sightings + max_turns | max_packets
}

const row_count = max_sightings + max_turns + max_packets
const zeros: Row = [0; lane_count]

pub type Layouts {
  generators: Generators = Generators.new(),

  // The latest cycle's generators before it, and the positions that it drew. A lane that made fewer
  // draws has meaningless positions in the other rows.
  before: Generators = Generators.new(),
  positions: [Row; row_count] = [zeros; row_count],

  // For each pool, the tracker's surplus in two's complement, and the stock below which the end of
  // the list has passed the tracker's top.
  surplus: [Row; class_count] = [zeros; class_count],
  low_stock: [Row; class_count] = [zeros; class_count],
}

// The lanes in which each section reached the top of a pool, and those whose positions may be
// wrong.
pub data Alerts { reached_top: [Lanes; 3], doubts: Lanes }

pub fn Layouts.new() -> Layouts { Layouts {} }

pub fn Layouts.start(edit self, lane: Lane, layout: random.Rng) {
  claim @has_same_gauges(old self)
  claim every other in 0..lane_count {
    @rng(other) == if other == lane { layout } else { (old self).rng(other) }
  }

  @generators.put(lane, layout)
}

// Takes note of a tracker's surplus and tops.
pub inline fn Layouts.follow(
  edit self,
  lane: Lane,
  surplus: [Int; class_count],
  tops: [Position; class_count],
  pools: Pools,
) {
  proved require every count in surplus { -(1 << 32) < count < 1 << 32 }
  claim never panics
  claim @is_following(lane, surplus, tops, pools) and @has_only_followed(old self, lane)

  for class in 0..class_count {
    @surplus[class][lane] = u64.wrap(surplus[class])
    @low_stock[class][lane] =
      u64(max(Int(tops[class]) - pools.by_class[class].first - surplus[class], 0))
  }
}

pub inline fn Layouts.rows(self, section: Section) -> [Row] {
  @positions[section.first_row..section.first_row + section.rows]
}

pub inline fn Layouts.position(self, section: Section, index: Size, lane: Lane) -> Position {
  u32.wrap(@positions[section.first_row + index][lane])
}

// Works out exactly the positions of a lane that's in doubt.
pub fn Layouts.settle(edit self, lane: Lane, manifest: Manifest, stocks: Stocks, pools: Pools) {
  claim never panics except [Generators.get]
  claim terminates
  claim if succeeds and @is_flying(lane, manifest, stocks, pools) {
    @has_drawn_all(lane, manifest, stocks, pools)
  }

  claim @has_only_settled(old self, lane, 0)

  var rng = @before.get(lane)
  @settle_section(edit rng, lane, :sightings, manifest, stocks, pools)
  @settle_section(edit rng, lane, :turns, manifest, stocks, pools)
  @settle_section(edit rng, lane, :packets, manifest, stocks, pools)
}

inline fn Layouts.settle_section(
  edit self,
  edit rng: random.Rng,
  lane: Lane,
  section: Section,
  manifest: Manifest,
  stocks: Stocks,
  pools: Pools,
) {
  spec first = draws_before(section, manifest)
  spec is_ready = (old self).is_flying(lane, manifest, stocks, pools)
    and old rng == draws.skipped(old @before.rngs[lane], first)
  claim @has_only_settled(old self, lane, section.first_row)
  claim if succeeds and is_ready {
    @has_drawn(lane, section, manifest.count(section.kind), manifest, stocks, pools)
      and rng == draws.skipped(@before.rngs[lane], first + manifest.count(section.kind))
  }

  for index in 0..min(manifest.count(section.kind), section.rows) {
    invariant if is_ready {
      @has_drawn(lane, section, index, manifest, stocks, pools)
        and rng == draws.skipped(@before.rngs[lane], first + index)
    }

    class = manifest.class(section.kind, index)
    at_start = stocks.before[class][lane] +% @surplus[class][lane]
    vacant = u32.of(i128(at_start) - manifest.count_in_pool(class, index)) else fail NoShortcut {}
    position = pools.by_class[class].first + draw_once(edit rng, vacant)
    @positions[section.first_row + index][lane] = position
  }
}

// Does Rng.below, if that takes just one number.
inline fn draw_once(edit rng: random.Rng, choices: u32) -> u64 {
  claim if succeeds {
    draws.is_one_draw(old rng, choices, result) and rng == draws.stepped(old rng)
  }

  number = rng.next()

  // To stay unbiased, Rng.below may reject such a number and draw another, which happens at most
  // once in 2^46 draws. This catches a full pool too.
  if number *% u64(choices) <= choices { fail NoShortcut {} }
  proof draws.is_kept(old rng, choices)
  number.mul_high(choices)
}

// Makes the draws for the cycle that the stocks have just run.
pub simd fn Layouts.draw(edit self, manifests: Row, stocks: Stocks, pools: Pools) -> Alerts {
  claim result.doubts < 1 << lane_count
    and @surplus == old @surplus
    and @low_stock == old @low_stock

  claim every lane in 0..lane_count { @has_alerted(lane, result, stocks) }

  // A lane that isn't in doubt has exactly the positions that its allocator would draw.
  claim every lane in 0..lane_count {
    manifest = Manifest { bits: manifests[lane] }
    if @is_flying(lane, manifest, stocks, pools) {
      @has_skipped(lane, (old self).rng(lane), manifest)
        and (lanes.has(result.doubts, lane) or @has_drawn_all(lane, manifest, stocks, pools))
    }
  }

  var rng = @generators
  @before = rng

  sighting_doubts = @draw_from_pool(edit rng, :sightings, 0, manifests, stocks, pools)
  turn_doubts = @draw_from_pool(edit rng, :turns, 1, manifests, stocks, pools)
  packet_doubts = @draw_packets(edit rng, manifests, stocks, pools)
  @generators = rng

  Alerts {
    reached_top: [
      @reached_top(0, stocks),
      @reached_top(1, stocks),
      @reached_top(2, stocks) | @reached_top(3, stocks),
    ],
    doubts: sighting_doubts | turn_doubts | packet_doubts,
  }
}

inline fn Layouts.reached_top(self, class: Size, stocks: Stocks) -> Lanes {
  lanes_where(lane => stocks.after[class][lane] < @low_stock[class][lane])
}

inline fn Layouts.vacant(self, class: Size, stocks: Stocks) -> Row {
  lanes.row(lane => stocks.before[class][lane] +% @surplus[class][lane])
}

// In the rows that a lane doesn't use, its count of vacant slots may go below zero.
inline fn Layouts.draw_from_pool(
  edit self,
  edit rng: Generators,
  section: Section,
  class: SizeClass,
  manifests: Row,
  stocks: Stocks,
  pools: Pools,
) -> Lanes {
  proved require section is not :packets and class == section.first_class
  claim result < 1 << lane_count and @has_only_drawn(old self, section)
  claim every lane in 0..lane_count {
    if (old self).is_ready(lane, old rng, section, manifests, stocks, pools) {
      @has_reached(
        lane,
        rng,
        section,
        section.rows,
        not lanes.has(result, lane),
        manifests,
        stocks,
        pools,
      )
    }
  }

  (fewest, shift) = if section is :sightings {
    (min_sightings, sightings_shift)
  } else {
    (min_turns, turns_shift)
  }

  counts = lanes.row(lane => (manifests[lane] >> shift) & 0xff)
  pool = pools.by_class[class]
  var estimator = Estimator.new(pool.slots), vacant = @vacant(class, stocks), ahead = copy rng
  origin = estimator.origin(pool.first)
  for index in 0..section.rows {
    invariant @has_only_drawn(old self, section) and estimator.margin == 45 * pool.slots
    invariant every lane in 0..lane_count {
      if (old self).is_ready(lane, old rng, section, manifests, stocks, pools) {
        first = draws_before(section, Manifest { bits: manifests[lane] })
        ahead.rngs[lane] == draws.skipped(@before.rngs[lane], first + index)
          and (not estimator.is_sure(lane)
            or vacant[lane] == @vacant_in(lane, class, stocks) - index)
          and @has_reached(
            lane,
            rng,
            section,
            index,
            estimator.is_sure(lane),
            manifests,
            stocks,
            pools,
          )
      }
    }

    @positions[section.first_row + index] = estimator.peek(ahead, _ => origin, lane => vacant[lane])
    vacant = lanes.row(lane => vacant[lane] -% 1)
    ahead.skip(1)
    rng.copy_where(ahead, lane => index < fewest or u64(index) < counts[lane])
  }

  estimator.doubts()
}

inline fn Layouts.draw_packets(
  edit self,
  edit rng: Generators,
  manifests: Row,
  stocks: Stocks,
  pools: Pools,
) -> Lanes {
  claim result < 1 << lane_count and @has_only_drawn(old self, :packets)
  claim every lane in 0..lane_count {
    if (old self).is_ready(lane, old rng, :packets, manifests, stocks, pools) {
      @has_reached(
        lane,
        rng,
        :packets,
        max_packets,
        not lanes.has(result, lane),
        manifests,
        stocks,
        pools,
      )
    }
  }

  counts = lanes.row(lane => (manifests[lane] >> packets_shift) & 0xff)
  (medium_pool, large_pool) = (pools.by_class[2], pools.by_class[3])
  var estimator = Estimator.new(max(medium_pool.slots, large_pool.slots)), ahead = copy rng
  var medium = @vacant(2, stocks), large = @vacant(3, stocks)
  (medium_origin, large_origin) =
    (estimator.origin(medium_pool.first), estimator.origin(large_pool.first))
  for index in 0..max_packets {
    invariant every lane in 0..lane_count {
      if (old self).is_ready(lane, old rng, :packets, manifests, stocks, pools) {
        manifest = Manifest { bits: manifests[lane] }
        ahead.rngs[lane]
            == draws.skipped(@before.rngs[lane], draws_before(:packets, manifest) + index)
          and (not estimator.is_sure(lane)
            or (medium[lane] == @vacant_in(lane, 2, stocks) - manifest.count_in_pool(2, index)
              and large[lane] == @vacant_in(lane, 3, stocks) - manifest.count_in_pool(3, index)))
          and @has_reached(
            lane,
            rng,
            :packets,
            index,
            estimator.is_sure(lane),
            manifests,
            stocks,
            pools,
          )
      }
    }

    large_bit = u64(1) << (large_packets_shift + index)
    prove every lane in 0..lane_count {
      packets = Manifest { bits: manifests[lane] }
      class = packets.class(:packet, index)
      class == (if (manifests[lane] & large_bit) != 0 { 3 } else { 2 })
        and 0 <= packets.count_in_pool(class, index)
        and packets.count_in_pool(class, index + 1) == packets.count_in_pool(class, index) + 1
        and packets.count_in_pool(5 - class, index + 1) == packets.count_in_pool(5 - class, index)
    } by {
      manifest.packet_joins_one_pool(manifests[lane], index)
    }

    origin = choose(manifests, large_bit, _ => large_origin, _ => medium_origin)
    vacant = choose(manifests, large_bit, lane => large[lane], lane => medium[lane])
    large = choose(manifests, large_bit, lane => large[lane] -% 1, lane => large[lane])
    medium = choose(manifests, large_bit, lane => medium[lane], lane => medium[lane] -% 1)
    @positions[Section.packets.first_row + index] =
      estimator.peek(ahead, lane => origin[lane], lane => vacant[lane])
    ahead.skip(1)
    rng.copy_where(ahead, lane => index < min_packets or u64(index) < counts[lane])
  }

  estimator.doubts()
}

// Chooses between two values in each lane, by a bit of its manifest.
inline fn choose(
  manifests: Row,
  bit: u64,
  if_set: fn(Lane) -> u64,
  if_clear: fn(Lane) -> u64,
) -> Row {
  lanes.row(lane => if (manifests[lane] & bit) != 0 { if_set(lane) } else { if_clear(lane) })
}
