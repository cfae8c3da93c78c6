// All of a mission's bursts, drawn before it starts, and the slots that they'll land on.
import ./allocator { SizeClass, class_count }
import ./pools { Pools, Slot }
import ./radiation { Burst, Storm }

// A burst comes just before the cycle that it names.
pub data Strike { cycle: Int, burst: Burst }

// A target is one slot that one burst lands on. They're numbered in the order of their bursts.
pub type Target = Size

pub type Forecast {
  strikes: List<Strike> = [],

  // By target. The slots have a list to themselves, since they're searched often.
  pub readonly slots: List<Slot> = [],
  strike_indexes: List<u32> = [],

  // For each pool, the last cycle that a burst comes before, or 0.
  pub readonly last_cycles: [Int; class_count] = [0; class_count],

  // The targets before this one are in the past.
  first_ahead: Target = 0,
}

pub fn Forecast.new(new_storm: Storm, cycles: u32, pools: Pools) -> Forecast {
  var forecast = Forecast {}, storm = copy new_storm
  for cycle in 1..=Int(cycles) {
    while storm.next_burst(u32(cycles - cycle), pools.heap_bytes) is some(burst) {
      forecast.add(Strike { cycle, burst }, pools)
    }
  }

  forecast
}

fn Forecast.add(edit self, strike: Strike, pools: Pools) {
  var hit = 0
  while hit < strike.burst.hits {
    address = strike.burst.address(hit)
    class = pools.class_at(address)
    slot = pools.slot_at(class, address)
    @slots.push(slot)
    @strike_indexes.push(u32(@strikes.size))
    @last_cycles[class] = strike.cycle

    bytes_left = pools.offset_of(class, slot + 1) - address
    hit += bytes_left.ceil_div(strike.burst.stride)
  }

  @strikes.push(strike)
}

// Nothing is struck after this cycle has started.
pub fn Forecast.last_cycle(self) -> Int { @strikes.last()?.cycle else 0 }

pub inline fn Forecast.strike(self, target: Target) -> read Strike {
  @strikes[@strike_indexes[target]]
}

// Leaves out of later searches the bursts that came before this cycle started.
pub fn Forecast.advance_to(edit self, cycle: Int) {
  while @first_ahead < @slots.size and @strike(@first_ahead).cycle <= cycle { @first_ahead += 1 }
}

// Returns the next time that the slot is struck.
pub fn Forecast.next_target(self, slot: Slot) -> Target? { @find(slot, @first_ahead) }

// Returns the next time that a target's slot is struck.
pub fn Forecast.target_after(self, target: Target) -> Target? { @find(@slots[target], target + 1) }

fn Forecast.find(self, slot: Slot, from: Target) -> Target? {
  from + (try @slots[from..].find(slot))
}
