// All that happens to one replica in a mission, as functions of time, for proofs. The full flight
// and the shortcut are each proved to follow it, and that's how they're known to agree.
//
// The allocator's time is counted in ids. At time n it has placed every item whose id is below n. A
// cycle's frees take the spare id that comes just before its first.
import random { Rng }
import /src/allocator { Block, SizeClass, slot_bytes }
import /src/flight { Output, watchdog_steps }
import /src/heap { Fault }
import /src/manifest { Kind }
import /src/pools { Pools }
import /src/radiation { Burst, Storm }
import ./draws
import ./scars { Scar }
import ./workload { Measure, Workload, born, first_id, kind_of }

// The storm and the layout's generator are as they are before the first cycle.
pub spec data Course { work: Workload, pools: Pools, storm: Storm, cycles: u32, layout: Rng }

// This stands in where there's nothing to prove, as in a test.
pub fn no_course() -> ProofOnly<Course> {
  spec rng = random.new(0)
  proof_only(
    Course {
      work: Workload { sensors: rng },
      pools: Pools.new(1),
      storm: Storm.new(none, 0, rng),
      cycles: 1,
      layout: rng,
    }
  )
}

// A storm's next burst in a cycle that has some others after it, and the storm that's left.
pub spec fn next_burst(storm: Storm, later_cycles: u32, pools: Pools) -> (Burst?, Storm) {
  opaque

  claim result.1.bursts_left == storm.bursts_left - Int(result.0 is not none)

  var rest = storm
  burst = rest.next_burst(later_cycles, pools.heap_bytes)
  (burst, rest)
}

pub spec fn bursts_from(storm: Storm, later_cycles: u32, pools: Pools) -> [Burst] {
  decreases storm.bursts_left

  (next, rest) = next_burst(storm, later_cycles, pools)
  if next is some(burst) { [burst] + bursts_from(rest, later_cycles, pools) } else { [] }
}

pub spec fn storm_after(storm: Storm, later_cycles: u32, pools: Pools) -> Storm {
  decreases storm.bursts_left
  claim result.bursts_left <= storm.bursts_left

  (next, rest) = next_burst(storm, later_cycles, pools)
  if next is none { rest } else { storm_after(rest, later_cycles, pools) }
}

pub spec fn Course.storm_before(self, cycle: Int) -> Storm {
  opaque

  claim result.bursts_left <= @storm.bursts_left

  if cycle <= 1 { return @storm }
  storm_after(@storm_before(cycle - 1), u32.wrap(@cycles - (cycle - 1)), @pools)
}

pub spec fn Course.bursts(self, cycle: Int) -> [Burst] {
  opaque

  bursts_from(@storm_before(cycle), u32.wrap(@cycles - cycle), @pools)
}

// The bursts don't depend on the layout.
pub proof fn same_storms_strike_alike(course: Course, other: Course, cycle: Int) {
  require other == Course { ..course, layout: other.layout }
  decreases cycle
  claim course.storm_before(cycle) == other.storm_before(cycle)
    and course.bursts(cycle) == other.bursts(cycle)

  if cycle > 1 { same_storms_strike_alike(course, other, cycle - 1) }
}

// What the bursts before a cycle do to a word of an item's block.
pub spec fn Course.scar(self, id: Int, cycle: Int, at: Int) -> Scar {
  decreases (id, 4, 0)

  scars.scar_of_all(@bursts(cycle), @offset(id) + at)
}

// A pool's list of vacant slots.
pub spec fn Course.vacant(self, class: SizeClass, time: Int) -> [Int] {
  opaque

  decreases (time, 1, 0)

  pool = @pools.by_class[class]
  if time <= 0 { return range_list(pool.first, pool.first + pool.slots) }
  (id, before) = (time - 1, @vacant(class, time - 1))
  if time % 32 == 0 { return before + @freed(class, born(time), 0) }
  if not @work.has(id) or @work.class(id) != class or before.size == 0 { return before }
  swap_removed(before, draws.below(@rng(id), before.size))
}

pub spec fn swap_removed(slots: [Int], index: Int) -> [Int] {
  require 0 <= index < slots.size

  slots.with_item_at(index, slots[slots.size - 1])[..slots.size - 1]
}

pub spec fn Course.rng(self, time: Int) -> Rng {
  opaque

  decreases (time, 1, 0)

  if time <= 0 { return @layout }
  id = time - 1
  if not @work.has(id) { return @rng(id) }
  draws.after_below(@rng(id), @vacant(@work.class(id), id).size)
}

// The slots that a cycle frees, from its newest item down to this id.
pub spec fn Course.freed(self, class: SizeClass, cycle: Int, from: Int) -> [Int] {
  opaque

  decreases (first_id(cycle), 0, first_id(cycle) - from)

  if not 0 <= from < first_id(cycle) { return [] }
  newer = @freed(class, cycle, from + 1)
  if @is_due(from, cycle) and @work.class(from) == class { newer + [@slot(from)] } else { newer }
}

// Where in its pool's list an item's slot is drawn from.
pub spec fn Course.draw(self, id: Int) -> Int {
  decreases (id, 2, 0)

  draws.below(@rng(id), @vacant(@work.class(id), id).size)
}

pub spec fn Course.slot(self, id: Int) -> Int {
  opaque

  decreases (id, 2, 1)

  @vacant(@work.class(id), id).get(@draw(id)) else 0
}

pub spec fn Course.address(self, class: SizeClass, slot: Int) -> Int {
  index = slot - @pools.by_class[class].first
  @pools.by_class[class].offset + match class {
    0 => 16 * index
    1 => 32 * index
    2 => 64 * index
    else => 128 * index
  }
}

pub spec fn Course.offset(self, id: Int) -> u32 {
  opaque

  decreases (id, 3, 0)

  u32.wrap(@address(@work.class(id), @slot(id)))
}

pub spec fn Course.block(self, id: Int) -> Block {
  Block { offset: @offset(id), size: @work.size(id) }
}

// Whether every item below an id found a vacant slot.
pub spec fn Course.has_room(self, time: Int) -> Bool {
  every id in 0..time { not @work.has(id) or @vacant(@work.class(id), id).size > 0 }
}

// A word that comes after an item's link, before a cycle's bursts and after them.
pub spec fn Course.stored(self, id: Int, cycle: Int, at: Int) -> u32 {
  opaque

  decreases (id, 5, 2 * max(cycle - born(id), 0))

  if cycle <= born(id) + 1 { return @work.stored(id, born(id) + 1, at) }
  @struck(id, cycle - 1, at) -% u32(at == flight.delay_at)
}

pub spec fn Course.struck(self, id: Int, cycle: Int, at: Int) -> u32 {
  decreases (id, 5, 2 * max(cycle - born(id), 0) + 1)

  @scar(id, cycle, at).on(@stored(id, cycle, at))
}

// The cycle that frees an item, if no burst after this cycle's changes its delay.
pub spec fn Course.due(self, id: Int, cycle: Int) -> Int {
  opaque

  decreases (id, 6, max(cycle - born(id), 0))

  if id == 0 or cycle <= born(id) { return @work.due(id) }
  earlier = @due(id, cycle - 1)
  if earlier < cycle {
    earlier
  } else {
    cycle + max(Int(@struck(id, cycle, flight.delay_at)), 1) - 1
  }
}

// Whether an item is in the heap when a cycle starts.
pub spec fn Course.is_live(self, id: Int, cycle: Int) -> Bool {
  @work.has(id) and born(id) < cycle and (id == 0 or cycle <= @due(id, cycle - 1))
}

pub spec fn Course.is_due(self, id: Int, cycle: Int) -> Bool {
  decreases (id, 7, 0)

  id != 0 and @work.has(id) and born(id) < cycle and @due(id, cycle) == cycle
}

// The newest of a list's live items that's below an id, or 0.
pub spec fn Course.older(self, list: Kind, cycle: Int, id: Int) -> Int {
  opaque

  claim result == 0 or (0 < result < id and kind_of(result) == list and @is_live(result, cycle))
  claim result >= 0
    and every other in result + 1..id { kind_of(other) != list or not @is_live(other, cycle) }

  if id <= 1 { return 0 }
  if kind_of(id - 1) == list and @is_live(id - 1, cycle) {
    id - 1
  } else {
    @older(list, cycle, id - 1)
  }
}

// The offset in a link to an item, or to none for 0.
pub spec fn Course.link_to(self, id: Int) -> u32 {
  if id == 0 { heap.no_block } else { @offset(id) }
}

pub spec fn Course.amount(self, measure: Measure, cycle: Int, id: Int) -> Int {
  claim result >= 0

  if not @is_live(id, cycle) { return 0 }
  workload.amount(
    measure,
    id,
    @work.class(id),
    @is_due(id, cycle),
    @struck(id, cycle, 12),
    @struck(id, cycle, 16),
  )
}

pub spec fn Course.sum(self, measure: Measure, cycle: Int, below: Int) -> Int {
  claim result >= 0

  if below <= 0 {
    0
  } else {
    @sum(measure, cycle, below - 1) + @amount(measure, cycle, below - 1)
  }
}

pub spec fn Course.total(self, measure: Measure, cycle: Int) -> Int {
  @sum(measure, cycle, first_id(cycle))
}

// Adds a measure up from the newest item down to an id, as a sweep does.
pub spec fn Course.swept(self, measure: Measure, cycle: Int, from: Int) -> Int {
  @total(measure, cycle) - @sum(measure, cycle, from)
}

// Adds a packet's first few samples to a checksum.
pub spec fn Course.add_samples(self, checksum: u32, id: Int, cycle: Int, count: Int) -> u32 {
  if count <= 0 { return checksum }
  (@add_samples(checksum, id, cycle, count - 1) *% 31)
    +% @struck(id, cycle, flight.samples_at + 4 * (count - 1))
}

pub spec fn Course.checksum(self, cycle: Int, from: Int) -> u32 {
  decreases first_id(cycle) - from

  if from >= first_id(cycle) { return 0 }
  newer = @checksum(cycle, from + 1)
  if kind_of(from) is not :packet or not @is_due(from, cycle) { return newer }
  @add_samples(newer, from, cycle, @struck(from, cycle, flight.sample_count_at))
}

// The heading when a cycle ends.
pub spec fn Course.heading(self, cycle: Int) -> u32 {
  opaque

  if cycle <= 0 { return 0 }
  u32.wrap(
    @scar(0, cycle, flight.heading_at).on(@heading(cycle - 1)) + @total(:value(:turn), cycle)
  )
}

pub spec fn Course.output(self, cycle: Int) -> Output {
  Output {
    fix: workload.mean(@total(:value(:sighting), cycle), @total(:steps(:sighting), cycle)),
    heading: @heading(cycle),
    checksum: @checksum(cycle, 0),
  }
}

// A link is followed only if the bursts left it just as it was written.
pub spec fn link_trouble(target: u32, offset_scar: Scar, seal_scar: Scar) -> Fault? {
  is_intact = offset_scar.on(target) == target and seal_scar.on(~target) == ~target
  if is_intact { none } else { :bad_link }
}

// Where the control block has the head of a list.
pub spec fn head_at(list: Kind) -> Int {
  if list is :packet { 16 } else if list is :turn { 8 } else { 0 }
}

pub spec fn Course.head_trouble(self, list: Kind, cycle: Int) -> Fault? {
  target = @link_to(@older(list, cycle, first_id(cycle)))
  link_trouble(target, @scar(0, cycle, head_at(list)), @scar(0, cycle, head_at(list) + 4))
}

// The watchdog's steps that a cycle has taken, once it has swept a list down to an id.
pub spec fn Course.steps(self, list: Kind, cycle: Int, from: Int) -> Int {
  @swept(:steps(list), cycle, from)
    + (if list is :turn | :packet { @total(:steps(:sighting), cycle) } else { 0 })
    + if list is :packet { @total(:steps(:turn), cycle) } else { 0 }
}

pub spec fn Course.item_trouble(self, id: Int, cycle: Int) -> Fault? {
  opaque

  list = kind_of(id)
  if @steps(list, cycle, id) > watchdog_steps { return :watchdog }
  samples_end = flight.samples_at + 4 * @struck(id, cycle, flight.sample_count_at)
  if list is :packet and @is_due(id, cycle) and samples_end > @work.size(id) { return :overrun }

  link_trouble(@link_to(@older(list, cycle, id)), @scar(id, cycle, 0), @scar(id, cycle, 4))
}

// The first trouble that a sweep meets among a list's items below an id.
pub spec fn Course.trouble_below(self, list: Kind, cycle: Int, id: Int) -> Fault? {
  if id <= 1 { return none }
  is_visited = kind_of(id - 1) == list and @is_live(id - 1, cycle)
  if is_visited and @item_trouble(id - 1, cycle) is some(trouble) { return trouble }
  @trouble_below(list, cycle, id - 1)
}

pub spec fn Course.list_trouble(self, list: Kind, cycle: Int) -> Fault? {
  @head_trouble(list, cycle) else @trouble_below(list, cycle, first_id(cycle))
}

pub spec fn Course.sweep_trouble(self, cycle: Int) -> Fault? {
  @list_trouble(:sighting, cycle)
    else @list_trouble(:turn, cycle)
    else @list_trouble(:packet, cycle)
}

pub spec fn Course.trouble(self, cycle: Int) -> Fault? {
  if @sweep_trouble(cycle) is some(trouble) { return trouble }
  if @has_room(first_id(cycle + 1)) { none } else { :out_of_memory }
}

// What has stopped the replica by the end of a cycle, if anything.
pub spec fn Course.stopped_by(self, cycle: Int) -> Fault? {
  opaque

  if cycle <= 0 { none } else { @stopped_by(cycle - 1) else @trouble(cycle) }
}

pub spec fn Course.ballot(self, cycle: Int) -> Output? {
  if @stopped_by(cycle) is none { @output(cycle) } else { none }
}
