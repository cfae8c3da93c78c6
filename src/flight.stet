// The flight program. In each cycle it averages recent star sightings, makes the turns that have
// come due, and sends older science packets home.
//
// Between cycles, all that it knows is in its heap: a control block, and three linked lists that
// hang from it. It trusts what it reads there, as a real program would.
import random
import ./allocator { Block, BlockSize, SlotCount, class_count }
import ./heap { Fault, Heap, word_bytes }
import ./radiation { Burst }
import ./sensors { Readings, max_packets, max_sightings, max_turn_delay, max_turn_ticks, max_turns }

// What the replicas vote on. There's no fix until a star has been sighted.
pub data Output { fix: u32?, heading: u32, checksum: u32 }

// The heap has this many times the slots that the workload could ever need at once.
pub type Slack = Int where 1 <= it <= 1000

// How many cycles a sighting is used for, and a packet waits.
pub const sighting_delay = 8
pub const packet_delay = 4

const peak_sightings = max_sightings * sighting_delay
pub const peak_turns = max_turns * max_turn_delay
const peak_packets = max_packets * packet_delay

// The most that a healthy cycle can do is to visit every item, and make every turn at its longest.
const watchdog_steps = peak_sightings + peak_packets + peak_turns * (1 + max_turn_ticks)

// The control block has the head of each list, and the probe's heading.
pub const sightings_at = 0
pub const turns_at = 8
pub const packets_at = 16
pub const heading_at = 24
pub const control_bytes = 28

// Every item of a list begins with a link to the next, and the cycles left until it's due.
pub const next_at = 0
pub const delay_at = 8

// A sighting goes on with its bearing.
pub const bearing_at = 12
pub const sighting_bytes = 16

// A turn goes on with its whole angle, and how much of it to turn in each tick.
pub const angle_at = 12
pub const rate_at = 16
pub const turn_bytes = 20

// A packet goes on with the number of its samples, and then the samples.
pub const sample_count_at = 12
pub const samples_at = 16

// The control block's own place is kept in a register, which radiation doesn't reach.
pub type Computer { pub readonly heap: Heap, pub readonly control: Block }
  claim @heap.contains(@control)

// The control block is in the turns' size class, and any packet may be in either of the last two.
pub fn slot_counts(slack: Slack) -> [SlotCount; class_count] {
  [slack * peak_sightings, slack * (peak_turns + 1), slack * peak_packets, slack * peak_packets]
}

pub fn heap_bytes(slack: Slack) -> Size { allocator.extent_for(slot_counts(slack)) }

pub fn Computer.boot(slack: Slack, layout: random.Rng) -> Computer {
  var memory = Heap.new(slot_counts(slack), layout)
  control = new_control_block(edit memory) catch _ { panic("an empty heap has room for it") }
  Computer { heap: memory, control }
}

fn new_control_block(edit memory: Heap) -> Block {
  control = memory.allocate(control_bytes)
  for list_at in [sightings_at, turns_at, packets_at] { memory.store_link(control, list_at, none) }
  control
}

pub fn Computer.suffer(edit self, burst: Burst) { burst.strike(edit @heap) }

// Runs one control cycle. After a Fault, the heap may be half changed.
pub fn Computer.run_cycle(edit self, readings: Readings) -> Output {
  var watchdog = Watchdog { steps_left: watchdog_steps }
  fix = @navigate(edit watchdog)
  heading = @steer(edit watchdog)
  checksum = @downlink(edit watchdog)
  @record(readings)
  Output { fix, heading, checksum }
}

type Watchdog { steps_left: Size }

inline fn Watchdog.step(edit self) {
  if @steps_left == 0 { fail Fault.watchdog }
  @steps_left -= 1
}

// Returns the mean bearing of the recent sightings.
fn Computer.navigate(edit self, edit watchdog: Watchdog) -> u32? {
  var sum: u32 = 0, count: u32 = 0
  @sweep(sightings_at, edit watchdog, (memory, sighting, _, edit _) => {
    sum +%= memory.load(sighting, bearing_at)
    count +%= 1
  })

  if count == 0 { none } else { sum / count }
}

// Makes the turns that are due, and returns the new heading, which wraps around at a full circle.
fn Computer.steer(edit self, edit watchdog: Watchdog) -> u32 {
  var heading = @heap.load(@control, heading_at)
  @sweep(turns_at, edit watchdog, (memory, turn, is_due, edit timer) => {
    if is_due {
      heading = slew(heading, memory.load(turn, angle_at), memory.load(turn, rate_at), edit timer)
    }
  })

  @heap.store(@control, heading_at, heading)
  heading
}

// If the angle or the rate is corrupted, this can step over its goal and go round forever.
fn slew(from: u32, angle: u32, rate: u32, edit watchdog: Watchdog) -> u32 {
  var heading = from
  while heading != from +% angle {
    decreases watchdog.steps_left

    watchdog.step()
    heading +%= rate
  }

  heading
}

// Fails if the turn would trip the watchdog even in a cycle that did nothing else.
pub fn ticks_to_turn(angle: u32, rate: u32) -> Int {
  var watchdog = Watchdog { steps_left: watchdog_steps }
  _ = slew(0, angle, rate, edit watchdog)
  watchdog_steps - watchdog.steps_left
}

// Sends the packets that are due, and returns a checksum of their samples.
fn Computer.downlink(edit self, edit watchdog: Watchdog) -> u32 {
  var checksum: u32 = 0
  @sweep(packets_at, edit watchdog, (memory, packet, is_due, edit _) => {
    if is_due {
      for index in 0..Int(memory.load(packet, sample_count_at)) {
        checksum = add_to_checksum(checksum, memory.load(packet, samples_at + index * word_bytes))
      }
    }
  })

  checksum
}

pub inline fn add_to_checksum(checksum: u32, sample: u32) -> u32 { (checksum *% 31) +% sample }

// Visits each item of a list, newest first, and says whether it's due. Those that are due are then
// freed, and the rest come a cycle closer.
inline fn Computer.sweep(
  edit self,
  list_at: Size,
  edit watchdog: Watchdog,
  visit: fn(Heap, Block, Bool, edit Watchdog) fails Fault,
) {
  // The link to the current item is at link_at in holder.
  var holder = @control, link_at = list_at, next = @heap.load_link(@control, list_at)
  while next is some(item) {
    invariant if next is some(block) { @heap.contains(block) }
    decreases watchdog.steps_left

    watchdog.step()
    delay = @heap.load(item, delay_at)
    is_due = delay <= 1
    visit(@heap, item, is_due, edit watchdog)
    next = @heap.load_link(item, next_at)
    if is_due {
      @heap.store_link(holder, link_at, next)
      @heap.free(item)
    } else {
      @heap.store(item, delay_at, delay - 1)
      (holder, link_at) = (item, next_at)
    }
  }
}

fn Computer.record(edit self, readings: Readings) {
  for bearing in readings.sightings {
    sighting = @push(sightings_at, sighting_bytes, sighting_delay)
    @heap.store(sighting, bearing_at, bearing)
  }

  for order in readings.turns {
    turn = @push(turns_at, turn_bytes, u32(order.delay))
    @heap.store(turn, angle_at, u32.wrap(order.rate * order.ticks))
    @heap.store(turn, rate_at, u32.wrap(order.rate))
  }

  for samples in readings.packets {
    packet = @push(packets_at, samples_at + samples.size * word_bytes, packet_delay)
    @heap.store(packet, sample_count_at, u32(samples.size))
    for index, sample in samples { @heap.store(packet, samples_at + index * word_bytes, sample) }
  }
}

// Allocates an item, and puts it at the front of a list.
inline fn Computer.push(edit self, list_at: Size, size: BlockSize, delay: u32) -> Block {
  item = @heap.allocate(size)
  @heap.store_link(item, next_at, @heap.load_link(@control, list_at))
  @heap.store(item, delay_at, delay)
  @heap.store_link(@control, list_at, item)
  item
}
