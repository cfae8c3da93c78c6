// How many slots an undamaged replica has vacant, in each of eight missions.
//
// The counts stay between 0 and a pool's size, and each byte of a calendar counts at most 48 items.
// So nothing here really wraps, but vectors have no cheap test for that.
import ./allocator { class_count }
import ./flight { packet_delay, sighting_delay }
import ./lanes { Lane, Row, lane_count }
import ./manifest { control_order, large_packets_shift, packets_shift, sightings_shift }
import ./manifest { turn_delays_shift, turns_shift }
import ./pools { Pools }
import ./sensors { max_turns }
import ./sortie { Stock }

const zeros: Row = [0; lane_count]

pub type Stocks {
  // Before and after the latest cycle's allocations, and after the next cycle's frees.
  pub readonly before: [Row; class_count] = [zeros; class_count],
  pub readonly after: [Row; class_count] = [zeros; class_count],
  next: [Row; class_count] = [zeros; class_count],

  // For each pool, a byte for the items that are due in each coming cycle, from the lowest up. The
  // turns need a second word.
  calendars: [Row; class_count] = [zeros; class_count],
  later_turns: Row = zeros,
}

pub fn Stocks.new() -> Stocks { Stocks {} }

// Starts a lane off with just its control block.
pub fn Stocks.start(edit self, lane: Lane, pools: Pools) {
  for class in 0..class_count {
    @next[class][lane] = pools.by_class[class].slots - u32(class == control_order.class)
    @calendars[class][lane] = 0
  }

  @later_turns[lane] = 0
}

// Returns the stock for the cycle after the latest.
pub inline fn Stocks.next_stock(self, lane: Lane) -> Stock {
  var vacant = [0; class_count]
  for class in 0..class_count { vacant[class] = Int(@next[class][lane]) }
  Stock { vacant, turns_due: Int(byte(@calendars[1][lane], 0)) }
}

// Makes one cycle's allocations, and then the next cycle's frees.
pub simd fn Stocks.run_cycle(edit self, manifests: Row) {
  var taken = [zeros; class_count], calendars = @calendars, later_turns = @later_turns
  for lane in 0..lane_count {
    bits = manifests[lane]
    large = count_bits(byte(bits, large_packets_shift))
    taken[0][lane] = byte(bits, sightings_shift)
    taken[1][lane] = byte(bits, turns_shift)
    taken[2][lane] = byte(bits, packets_shift) -% large
    taken[3][lane] = large

    calendars[0][lane] = a_cycle_on(calendars[0][lane], taken[0][lane], sighting_delay)
    calendars[1][lane] = a_cycle_on(calendars[1][lane], later_turns[lane], 8)
    calendars[2][lane] = a_cycle_on(calendars[2][lane], taken[2][lane], packet_delay)
    calendars[3][lane] = a_cycle_on(calendars[3][lane], taken[3][lane], packet_delay)
    later_turns[lane] >>= 8
  }

  for turn in 0..max_turns {
    for lane in 0..lane_count {
      // A turn that's missing has a delay of 0, and so goes in neither word.
      index = byte(manifests[lane], turn_delays_shift + 8 * turn) -% 1
      one = u64(1) << Int((index & 7) << 3)
      calendars[1][lane] +%= if index < 8 { one } else { 0 }
      later_turns[lane] +%= if (index >> 3) == 1 { one } else { 0 }
    }
  }

  @before = @next
  for class in 0..class_count {
    for lane in 0..lane_count {
      @after[class][lane] = @before[class][lane] -% taken[class][lane]
    }

    for lane in 0..lane_count {
      @next[class][lane] = @after[class][lane] +% byte(calendars[class][lane], 0)
    }
  }

  @calendars = calendars
  @later_turns = later_turns
}

inline fn a_cycle_on(calendar: u64, items: u64, delay: Int) -> u64 {
  (calendar >> 8) | (items <<% (8 * (delay - 1)))
}

inline fn byte(bits: u64, shift: Int) -> u64 { (bits >> shift) & 0xff }

inline fn count_bits(bits: u64) -> u64 {
  pairs = bits -% ((bits >> 1) & 0x55)
  fours = (pairs & 0x33) + ((pairs >> 2) & 0x33)
  (fours + (fours >> 4)) & 0xf
}
