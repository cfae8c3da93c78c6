// How many slots an undamaged replica has vacant, in each of eight missions.
//
// The counts stay between 0 and a pool's size, and each byte of a calendar counts at most 48 items.
// So nothing here really wraps, but vectors have no cheap test for that.
part proofs/stocks

import ./allocator { SizeClass, class_count }
import ./flight { packet_delay, sighting_delay }
import ./lanes { Lane, Row, lane_count }
import ./manifest { control_order, large_packets_shift, packets_shift, sightings_shift }
import ./manifest { Manifest, turn_delays_shift, turns_shift }
import ./model/course { Course }
import ./model/workload { Workload, first_id }
import ./pools { Pools }
import ./sensors { max_turn_delay, max_turns }
import ./tracked_replica { Stock }

const zeros: Row = [0; lane_count]

pub type Stocks {
  // Before and after the latest cycle's allocations, and after the next cycle's frees.
  pub readonly before: [Row; class_count] = [zeros; class_count],
  pub readonly after: [Row; class_count] = [zeros; class_count],
  pub readonly next: [Row; class_count] = [zeros; class_count],

  // For each pool, a byte for the items that are due in each coming cycle, from the lowest up. The
  // turns need a second word.
  calendars: [Row; class_count] = [zeros; class_count],
  later_turns: Row = zeros,
}

pub fn Stocks.new() -> Stocks { Stocks {} }

// Starts a lane off with just its control block.
pub fn Stocks.start(edit self, lane: Lane, pools: Pools) {
  claim @is_paced(lane)
  claim every class in 0..class_count {
    @next[class][lane] == pools.by_class[class].slots - Int(class == control_order.class)
      and every cycles in 1..17 { @due_in(lane, class, cycles) == 0 }
  }

  claim every other in 0..lane_count {
    other == lane
      or (@later_turns[other] == old @later_turns[other] and every class in 0..class_count {
        @next[class][other] == old @next[class][other]
          and @calendars[class][other] == old @calendars[class][other]
      })
  }

  for class in 0..class_count {
    @next[class][lane] = pools.by_class[class].slots - u32(class == control_order.class)
    @calendars[class][lane] = 0
  }

  @later_turns[lane] = 0
}

// Returns the stock for the cycle after the latest.
pub inline fn Stocks.next_stock(self, lane: Lane) -> Stock {
  Stock { vacant: column(@next, lane), turns_due: Int(byte(@calendars[1][lane], 0)) }
}

// Returns how many slots were vacant before the latest cycle's allocations.
pub inline fn Stocks.vacant_before(self, lane: Lane) -> [Int; class_count] { column(@before, lane) }

inline fn column(counts: [Row; class_count], lane: Lane) -> [Int; class_count] {
  [
    u32.wrap(counts[0][lane]),
    u32.wrap(counts[1][lane]),
    u32.wrap(counts[2][lane]),
    u32.wrap(counts[3][lane]),
  ]
}

// Makes one cycle's allocations, and then the next cycle's frees.
pub simd fn Stocks.run_cycle(edit self, manifests: Row) {
  claim @before == old @next

  // Each of a manifest's items takes a slot from its pool, and gives it back when it's due.
  claim every lane in 0..lane_count {
    manifest = Manifest { bits: manifests[lane] }
    if (old self).is_paced(lane) and manifest.is_possible() {
      @is_paced(lane) and every class in 0..class_count {
        @after[class][lane] == u64.wrap(@before[class][lane] - manifest.taken(class))
          and @next[class][lane] == u64.wrap(@after[class][lane] + @due_in(lane, class, 1))
          and every cycles in 1..17 {
            @due_in(lane, class, cycles)
              == (old self).due_in(lane, class, cycles + 1) + manifest.due_after(class, cycles)
          }
      }
    }
  } by {
    lane_follows_manifest(old self, self, lane, manifests[lane])
  }

  var taken = [zeros; class_count], calendars = @calendars, later_turns = @later_turns
  for lane in 0..lane_count {
    invariant every done in 0..lane {
      made = manifests[done]
      (every class in 0..class_count { taken[class][done] == taken_from(made, class) })
        and calendars[0][done] == a_cycle_on(@calendars[0][done], taken[0][done], sighting_delay)
        and (calendars[1][done], later_turns[done])
          == with_turns(@calendars[1][done], @later_turns[done], made)
        and calendars[2][done] == a_cycle_on(@calendars[2][done], taken[2][done], packet_delay)
        and calendars[3][done] == a_cycle_on(@calendars[3][done], taken[3][done], packet_delay)
    }

    invariant every left in lane..lane_count {
      later_turns[left] == @later_turns[left]
        and every class in 0..class_count { calendars[class][left] == @calendars[class][left] }
    }

    bits = manifests[lane]
    taken[0][lane] = taken_from(bits, 0)
    taken[1][lane] = taken_from(bits, 1)
    taken[2][lane] = taken_from(bits, 2)
    taken[3][lane] = taken_from(bits, 3)

    calendars[0][lane] = a_cycle_on(calendars[0][lane], taken[0][lane], sighting_delay)
    (calendars[1][lane], later_turns[lane]) =
      with_turns(calendars[1][lane], later_turns[lane], bits)
    calendars[2][lane] = a_cycle_on(calendars[2][lane], taken[2][lane], packet_delay)
    calendars[3][lane] = a_cycle_on(calendars[3][lane], taken[3][lane], packet_delay)
  }

  @before = @next
  for class in 0..class_count {
    invariant @before == old @next and every done in 0..class {
      every lane in 0..lane_count {
        @after[done][lane] == @before[done][lane] -% taken[done][lane]
          and @next[done][lane] == @after[done][lane] +% byte(calendars[done][lane], 0)
      }
    }

    @after[class] = lanes.row(lane => @before[class][lane] -% taken[class][lane])
    @next[class] = lanes.row(lane => @after[class][lane] +% byte(calendars[class][lane], 0))
  }

  @calendars = calendars
  @later_turns = later_turns
}

inline fn taken_from(manifest: u64, class: SizeClass) -> u64 {
  large = count_bits(byte(manifest, large_packets_shift))
  match class {
    0 => byte(manifest, sightings_shift)
    1 => byte(manifest, turns_shift)
    2 => byte(manifest, packets_shift) -% large
    else => large
  }
}

// Moves the turns' two words a cycle on, and adds a manifest's turns to them.
inline fn with_turns(sooner: u64, later: u64, manifest: u64) -> (u64, u64) {
  moved = (a_cycle_on(sooner, later, 8), later >> 8)
  with_turn(with_turn(with_turn(moved, manifest, 0), manifest, 1), manifest, 2)
}

inline fn with_turn(calendar: (u64, u64), manifest: u64, turn: Int) -> (u64, u64) {
  // A turn that's missing has a delay of 0, and so goes in neither word.
  index = byte(manifest, turn_delays_shift + 8 * turn) -% 1
  one = u64(1) << Int((index & 7) << 3)
  (
    calendar.0 +% if index < 8 { one } else { 0 },
    calendar.1 +% if (index >> 3) == 1 { one } else { 0 },
  )
}

inline fn a_cycle_on(calendar: u64, items: u64, delay: Int) -> u64 {
  (calendar >> 8) | (items <<% (8 * (delay - 1)))
}

inline fn byte(bits: u64, shift: Int) -> u64 { (bits >> shift) & 0xff }

inline fn count_bits(bits: u64) -> u64 {
  pairs = bits -% ((bits >> 1) & 0x55)
  fours = (pairs & 0x33) + ((pairs >> 2) & 0x33)
  (fours + (fours >> 4)) & 0xf
}
