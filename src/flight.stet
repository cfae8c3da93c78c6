// The flight program. In each cycle it averages recent star sightings, makes the turns that have
// come due, and sends older science packets home.
//
// Between cycles, all that it knows is in its heap: a control block, and three linked lists that
// hang from it. It trusts what it reads there, as a real program would.
part soundness

import random
import ./allocator { Block, BlockSize, SlotCount, class_count, class_of }
import ./heap { Fault, Heap, word_bytes }
import ./ideal { Item, Probe, Reading }
import ./radiation { Burst }
import ./sensors { Readings, max_packets, max_sightings, max_turn_delay, max_turn_ticks, max_turns }

// What the replicas vote on. There's no fix until a star has been sighted.
pub data Output { fix: u32?, heading: u32, checksum: u32 }

// The heap has this many times the slots that the workload could ever need at once.
pub type Slack = Int where 1 <= it <= 1000

// How many cycles a sighting is used for, and a packet waits.
pub const sighting_delay = 8
pub const packet_delay = 4

const peak_sightings = max_sightings * sighting_delay
pub const peak_turns = max_turns * max_turn_delay
const peak_packets = max_packets * packet_delay

// The most that a healthy cycle can do is to visit every item, and make every turn at its longest.
pub const watchdog_steps = peak_sightings + peak_packets + peak_turns * (1 + max_turn_ticks)

// The control block has the head of each list, and the probe's heading.
pub const sightings_at = 0
pub const turns_at = 8
pub const packets_at = 16
pub const heading_at = 24
pub const control_bytes = 28

// The lists, with the most items that each can gain in a cycle, and hold at once.
pub table Chain | head_at: Size | per_cycle: Int | peak: Int {
  sightings     | sightings_at  | max_sightings  | peak_sightings
  turns         | turns_at      | max_turns      | peak_turns
  packets       | packets_at    | max_packets    | peak_packets
}

// Every item of a list begins with a link to the next, and the cycles left until it's due.
pub const next_at = 0
pub const delay_at = 8

// A sighting goes on with its bearing.
pub const bearing_at = 12
pub const sighting_bytes = 16

// A turn goes on with its whole angle, and how much of it to turn in each tick.
pub const angle_at = 12
pub const rate_at = 16
pub const turn_bytes = 20

// A packet goes on with the number of its samples, and then the samples.
pub const sample_count_at = 12
pub const samples_at = 16

// The control block's own place is kept in a register, which radiation doesn't reach.
pub type Computer {
  pub readonly heap: Heap,
  pub readonly control: Block,

  // What the heap holds so long as it's sound, and where.
  pub readonly ideal: ProofOnly<Probe> = proof_only(Probe {}),
  places: ProofOnly<Places> = proof_only(Places {}),
}
  claim @heap.contains(@control)

// The control block is in the turns' size class, and any packet may be in either of the last two.
pub fn slot_counts(slack: Slack) -> [SlotCount; class_count] {
  [slack * peak_sightings, slack * (peak_turns + 1), slack * peak_packets, slack * peak_packets]
}

pub fn heap_bytes(slack: Slack) -> Size { allocator.extent_for(slot_counts(slack)) }

pub fn Computer.boot(slack: Slack, layout: random.Rng) -> Computer {
  claim result.is_sound() and result.ideal == Probe {}

  var memory = Heap.new(slot_counts(slack), layout)
  control = new_control_block(edit memory) catch _ { panic("an empty heap has room for it") }
  Computer { heap: memory, control }
}

fn new_control_block(edit memory: Heap) -> Block {
  control = memory.allocate(control_bytes)
  memory.store_link(control, sightings_at, none)
  memory.store_link(control, turns_at, none)
  memory.store_link(control, packets_at, none)
  control
}

pub fn Computer.suffer(edit self, burst: Burst) {
  // A burst that lands only on vacant slots does no harm.
  claim if (old self).is_sound() and burst.misses(old @heap) {
    @is_sound() and @ideal == old @ideal
  }

  spec before = self
  burst.strike(edit @heap)
  proof if before.is_sound() and burst.misses(before.heap) {
    list_is_kept(before, @heap, :sightings)
    list_is_kept(before, @heap, :turns)
    list_is_kept(before, @heap, :packets)
  }
}

// Runs one control cycle. After a Fault, the heap may be half changed.
pub fn Computer.run_cycle(edit self, readings: Readings) -> Output {
  // Wherever its blocks are, a sound computer has no fault, does what the ideal probe does, and
  // stays sound.
  claim if (old self).is_sound() {
    succeeds
      and result == (old @ideal).output()
      and @ideal == (old @ideal).after(readings)
      and @is_sound()
  }

  spec start = self
  proof if start.is_sound() {
    aging_makes_room(:sightings, start.ideal.sightings)
    aging_makes_room(:turns, start.ideal.turns)
    aging_makes_room(:packets, start.ideal.packets)
    pace_limits_size(:sightings, start.ideal.sightings, 0)
    pace_limits_size(:turns, start.ideal.turns, 0)
    pace_limits_size(:packets, start.ideal.packets, 0)
  }

  var watchdog = Watchdog { steps_left: watchdog_steps }
  fix = @navigate(edit watchdog)
  heading = @steer(edit watchdog)
  (checksum, _) = @sweep(:packets, 0, edit watchdog)
  prove if start.is_sound() { @is_linked() and @ideal == start.ideal.swept() }
  @record(readings)
  Output { fix, heading, checksum }
}

type Watchdog { steps_left: Size }

inline fn Watchdog.step(edit self) {
  if @steps_left == 0 { fail Fault.watchdog }
  @steps_left -= 1
}

// Returns the mean bearing of the recent sightings.
fn Computer.navigate(edit self, edit watchdog: Watchdog) -> u32? {
  spec items = (old @ideal).sightings
  claim if (old self).is_ready(:sightings, old watchdog) {
    succeeds
      and result == ideal.mean(ideal.total(0, items), items.size)
      and @is_linked()
      and @ideal == Probe { ..old @ideal, sightings: ideal.aged(items) }
      and watchdog.steps_left >= old watchdog.steps_left - items.size
  }

  (sum, count) = @sweep(:sightings, 0, edit watchdog)
  if count == 0 { none } else { sum / count }
}

// Makes the turns that are due, and returns the new heading, which wraps around at a full circle.
fn Computer.steer(edit self, edit watchdog: Watchdog) -> u32 {
  spec items = (old @ideal).turns
  claim if (old self).is_ready(:turns, old watchdog) {
    succeeds
      and result == ideal.total(old @ideal.heading, items)
      and @is_linked()
      and @ideal == Probe { ..old @ideal, turns: ideal.aged(items), heading: result }
      and watchdog.steps_left >= old watchdog.steps_left - most_steps(:turns, items.size)
  }

  (heading, _) = @sweep(:turns, @heap.load(@control, heading_at), edit watchdog)
  spec before = self
  @heap.store(@control, heading_at, heading)
  @ideal = proof_only(Probe { ..@ideal, heading })
  proof if before.is_linked() {
    list_is_kept(before, @heap, :sightings)
    list_is_kept(before, @heap, :turns)
    list_is_kept(before, @heap, :packets)
  }

  heading
}

// If the angle or the rate is corrupted, this can step over its goal and go round forever.
fn slew(from: u32, angle: u32, rate: u32, edit watchdog: Watchdog) -> u32 {
  claim watchdog.steps_left <= old watchdog.steps_left
  claim if succeeds { result == from +% angle }
  claim every ticks in 0..=max_turn_ticks {
    if angle == u32.wrap(rate * ticks) and ticks <= old watchdog.steps_left {
      succeeds and watchdog.steps_left >= old watchdog.steps_left - ticks
    }
  }

  var heading = from
  while heading != from +% angle {
    spec taken = old watchdog.steps_left - watchdog.steps_left

    invariant taken >= 0 and heading == u32.wrap(from + rate * taken)
    invariant every ticks in 0..=max_turn_ticks {
      if angle == u32.wrap(rate * ticks) { taken <= ticks }
    }

    decreases watchdog.steps_left

    watchdog.step()
    heading +%= rate
  }

  heading
}

// Fails if the turn would trip the watchdog even in a cycle that did nothing else.
pub fn ticks_to_turn(angle: u32, rate: u32) -> Int {
  var watchdog = Watchdog { steps_left: watchdog_steps }
  _ = slew(0, angle, rate, edit watchdog)
  watchdog_steps - watchdog.steps_left
}

pub inline fn add_to_checksum(checksum: u32, sample: u32) -> u32 { (checksum *% 31) +% sample }

// Adds a packet's samples to a checksum.
inline fn send(memory: Heap, packet: Block, start: u32, samples: ProofOnly<List<u32>>) -> u32 {
  spec is_intact = holds_samples(memory, packet, samples)
  claim if is_intact { succeeds and result == ideal.checksum(start, samples) }

  var checksum = start
  for index in 0..Int(memory.load(packet, sample_count_at)) {
    invariant if is_intact { checksum == ideal.checksum(start, samples[..index]) }

    checksum = add_to_checksum(checksum, memory.load(packet, samples_at + index * word_bytes))
  }

  checksum
}

// Adds an item to its list's total. A sighting counts in every cycle, but a turn is only made, and
// a packet sent, when it's due.
inline fn visit(
  memory: Heap,
  chain: Chain,
  block: Block,
  is_due: Bool,
  total: u32,
  edit watchdog: Watchdog,
  item: ProofOnly<Item?>,
) -> u32 {
  claim watchdog.steps_left <= old watchdog.steps_left
  claim if item is some(held)
      and chain_of(held.reading) == chain
      and holds_item(memory, block, held)
      and is_due == (held.delay <= 1)
      and old watchdog.steps_left >= most_steps(chain, 1) - 1 {
    succeeds
      and result == held.added_to(total)
      and watchdog.steps_left >= old watchdog.steps_left - (most_steps(chain, 1) - 1)
  }

  match chain {
    :sightings => total +% memory.load(block, bearing_at)
    :turns if is_due =>
      slew(total, memory.load(block, angle_at), memory.load(block, rate_at), edit watchdog)
    :packets if is_due => send(memory, block, total, proof_only(samples_of(item)))
    else => total
  }
}

// Where a sweep has got to. The link to its next item is at link_at in holder.
data Cursor { holder: Block, link_at: Size, next: Block?, index: ProofOnly<Size> }

// Visits each item of a list, newest first, and returns their total and their number. Those that
// are due are freed, and the rest come a cycle closer.
inline fn Computer.sweep(
  edit self,
  chain: Chain,
  start: u32,
  edit watchdog: Watchdog,
) -> (u32, u32) {
  spec items = (old @ideal).items(chain)
  spec is_ready = (old self).is_ready(chain, old watchdog)
  claim if is_ready {
    succeeds
      and result.0 == ideal.total(start, items)
      and result.1 == items.size
      and @is_linked()
      and @ideal == (old @ideal).with_items(chain, ideal.aged(items))
      and watchdog.steps_left >= old watchdog.steps_left - most_steps(chain, items.size)
  }

  var cursor = @first(chain), total = start, count: u32 = 0
  while cursor.next is some(item) {
    invariant if cursor.next is some(block) { @heap.contains(block) }
    invariant if is_ready {
      count <= items.size
        and @is_at(chain, cursor)
        and total == ideal.total(start, items[..count])
        and cursor.index == ideal.aged(items[..count]).size
        and @ideal == (old @ideal).with_items(chain, ideal.aged(items[..count]) + items[count..])
        and watchdog.steps_left >= old watchdog.steps_left - most_steps(chain, count)
    }

    decreases watchdog.steps_left

    proof if is_ready { cursor_has_item(self, chain, cursor) }
    prove if is_ready {
      count < items.size and @ideal.items(chain)[cursor.index] == items[count]
    }

    watchdog.step()
    delay = @heap.load(item, delay_at)
    is_due = delay <= 1
    total = visit(@heap, chain, item, is_due, total, edit watchdog, proof_only(items.get(count)))
    if is_due {
      @unlink(chain, item, edit cursor)
    } else {
      @postpone(chain, item, delay - 1, edit cursor)
    }

    count +%= 1
  }

  proof if is_ready { cursor_has_item(self, chain, cursor) }
  (total, count)
}

inline fn Computer.first(self, chain: Chain) -> Cursor {
  claim if succeeds and result.next is some(block) { @heap.contains(block) }
  claim if @is_linked() { succeeds and result.index == 0 and @is_at(chain, result) }

  next = @heap.load_link(@control, chain.head_at)
  Cursor { holder: @control, link_at: chain.head_at, next, index: proof_only(0) }
}

// Takes the cursor's item out of its list, and frees it.
inline fn Computer.unlink(edit self, chain: Chain, item: Block, edit cursor: Cursor) {
  spec index = old cursor.index
  spec is_ready = (old self).is_at(chain, old cursor) and old cursor.next == item
  claim if succeeds and cursor.next is some(block) { @heap.contains(block) }
  claim if is_ready {
    succeeds
      and @is_at(chain, cursor)
      and cursor.index == index
      and @ideal == (old @ideal).with_items(chain, less((old @ideal).items(chain), index))
  }

  spec before = self
  proof if is_ready { cursor_has_item(self, chain, cursor) }
  cursor.next = @heap.load_link(item, next_at)
  @heap.store_link(cursor.holder, cursor.link_at, cursor.next)
  @heap.free(item)
  @ideal = proof_only(@ideal.with_items(chain, less(@ideal.items(chain), index)))
  @places = proof_only(@places.with_blocks(chain, less(@places.blocks(chain), index)))
  proof if is_ready {
    other_lists_are_kept(before, @heap, chain)
    unlinking_keeps_list(
      before.heap,
      @heap,
      @control,
      chain,
      before.places.blocks(chain),
      before.ideal.items(chain),
      old cursor,
    )
  }
}

// Gives the cursor's item a new delay, and moves on to the next.
inline fn Computer.postpone(edit self, chain: Chain, item: Block, delay: u32, edit cursor: Cursor) {
  spec index = old cursor.index
  spec is_ready =
    (old self).is_at(chain, old cursor) and old cursor.next == item and index < watchdog_steps
  claim if succeeds and cursor.next is some(block) { @heap.contains(block) }
  claim if is_ready {
    succeeds
      and @is_at(chain, cursor)
      and cursor.index == index + 1
      and @ideal == (old @ideal).with_items(chain, delayed((old @ideal).items(chain), index, delay))
  }

  spec before = self
  proof if is_ready { cursor_has_item(self, chain, cursor) }
  next = @heap.load_link(item, next_at)
  @heap.store(item, delay_at, delay)
  @ideal = proof_only(@ideal.with_items(chain, delayed(@ideal.items(chain), index, delay)))
  proof if is_ready {
    other_lists_are_kept(before, @heap, chain)
    postponing_keeps_list(
      before.heap,
      @heap,
      @control,
      chain,
      before.places.blocks(chain),
      before.ideal.items(chain),
      index,
      delay,
    )
  }

  cursor = Cursor {
    holder: item,
    link_at: next_at,
    next,
    index: proof_only(Size.of(index + 1) else 0),
  }
}

fn Computer.record(edit self, readings: Readings) {
  spec start = old @ideal
  spec is_ready = (old self).is_linked()
    and every chain: Chain { is_paced(chain, start.items(chain), chain.per_cycle) }
  claim if is_ready {
    succeeds and @is_sound() and @ideal == start.recorded(readings)
  }

  for index, bearing in readings.sightings {
    invariant if is_ready {
      @is_linked()
        and is_paced(:sightings, @ideal.sightings, max_sightings - index)
        and @ideal == Probe {
          ..start,
          sightings: ideal.with_sightings(start.sightings, readings.sightings[..index]),
        }
    }

    @record_sighting(bearing, proof_only(max_sightings - index))
  }

  spec sighted = @ideal
  for index, order in readings.turns {
    invariant if is_ready {
      @is_linked()
        and is_paced(:turns, @ideal.turns, max_turns - index)
        and @ideal
          == Probe { ..sighted, turns: ideal.with_turns(start.turns, readings.turns[..index]) }
    }

    @record_turn(order, proof_only(max_turns - index))
  }

  spec ordered = @ideal
  for index, samples in readings.packets {
    invariant if is_ready {
      @is_linked()
        and is_paced(:packets, @ideal.packets, max_packets - index)
        and @ideal == Probe {
          ..ordered,
          packets: ideal.with_packets(start.packets, readings.packets[..index]),
        }
    }

    @record_packet(samples, proof_only(max_packets - index))
  }
}

inline fn Computer.record_sighting(edit self, bearing: u16, spare: ProofOnly<Int>) {
  spec item = Item { reading: :sighting(bearing), delay: sighting_delay }
  spec is_ready = (old self).can_add(item, spare)
  claim if is_ready { succeeds and @has_added(old self, item, spare) }

  spec before = self
  sighting = @push(:sightings, sighting_bytes, sighting_delay, proof_only(item), spare)
  @heap.store(sighting, bearing_at, bearing)
  proof if is_ready { filling_adds_item(before, self, sighting, item, spare) }
}

inline fn Computer.record_turn(edit self, order: sensors.Turn, spare: ProofOnly<Int>) {
  spec item = Item { reading: :turn(order), delay: u32(order.delay) }
  spec is_ready = (old self).can_add(item, spare)
  claim if is_ready { succeeds and @has_added(old self, item, spare) }

  spec before = self
  turn = @push(:turns, turn_bytes, u32(order.delay), proof_only(item), spare)
  @heap.store(turn, angle_at, u32.wrap(order.rate * order.ticks))
  @heap.store(turn, rate_at, u32.wrap(order.rate))
  proof if is_ready { filling_adds_item(before, self, turn, item, spare) }
}

inline fn Computer.record_packet(edit self, samples: sensors.Packet, spare: ProofOnly<Int>) {
  spec item = Item { reading: :packet(samples), delay: packet_delay }
  spec is_ready = (old self).can_add(item, spare)
  claim if is_ready { succeeds and @has_added(old self, item, spare) }

  spec before = self
  packet =
    @push(:packets, samples_at + samples.size * word_bytes, packet_delay, proof_only(item), spare)
  @heap.store(packet, sample_count_at, u32(samples.size))
  for index, sample in samples {
    invariant if is_ready {
      @has_pushed(before, packet, item)
        and every at in sample_count_at..samples_at + index * word_bytes {
          at % word_bytes != 0 or @heap.word(packet, at) == word_of(item.reading, at)
        }
    }

    @heap.store(packet, samples_at + index * word_bytes, sample)
  }

  proof if is_ready { filling_adds_item(before, self, packet, item, spare) }
}

// Allocates an item, and puts it at the front of a list.
inline fn Computer.push(
  edit self,
  chain: Chain,
  size: BlockSize,
  delay: u32,
  item: ProofOnly<Item>,
  spare: ProofOnly<Int>,
) -> Block {
  spec is_ready = (old self).can_add(item, spare)
    and chain == chain_of(item.reading)
    and size == size_of(item.reading)
    and delay == item.delay
  claim if succeeds { result.size == size and @heap.contains(result) }
  claim if is_ready { succeeds and @has_pushed(old self, result, item) }

  proof if is_ready { list_has_room(self, item, spare) }
  block = @heap.allocate(size)
  @heap.store_link(block, next_at, @heap.load_link(@control, chain.head_at))
  @heap.store(block, delay_at, delay)
  @heap.store_link(@control, chain.head_at, block)
  @ideal = proof_only(@ideal.with_items(chain, [item] + @ideal.items(chain)))
  @places = proof_only(@places.with_blocks(chain, [block] + @places.blocks(chain)))
  block
}
