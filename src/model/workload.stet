// What the flight program does when nothing is damaged, for proofs. It has no heap, so nothing here
// depends on a layout.
//
// Every item that a mission could record has an id. A cycle has 32 of them, in the order that it
// allocates: 20 for sightings, 3 for turns, 8 for packets and one spare. The control block is 0.
import random { Rng }
import /src/allocator { SizeClass, class_of }
import /src/flight { Output, packet_delay, sighting_delay, watchdog_steps }
import /src/manifest { Item, Kind, Manifest, Order }
import /src/sensors { Readings, max_turn_ticks }
import ./outline

pub spec fn born(id: Int) -> Int { id.floor_div(32) }

pub spec fn first_id(cycle: Int) -> Int { 32 * cycle }

pub spec fn first_row(kind: Kind) -> Int {
  match kind {
    :control | :sighting => 0
    :turn => 20
    :packet => 23
  }
}

pub spec fn rows(kind: Kind) -> Int {
  match kind {
    :control => 1
    :sighting => 20
    :turn => 3
    :packet => 8
  }
}

pub spec fn kind_of(id: Int) -> Kind {
  row = id.floor_mod(32)
  if id == 0 { :control } else if row < 20 { :sighting } else if row < 23 { :turn } else { :packet }
}

pub spec fn index_of(id: Int) -> Int { id.floor_mod(32) - first_row(kind_of(id)) }

pub spec fn id_of(item: Item) -> Int { first_id(item.born) + first_row(item.kind) + item.index }

// The list whose items go in a pool. The control block shares the turns'.
pub spec fn list_of(class: Int) -> Kind {
  if class == 0 { :sighting } else if class == 1 { :turn } else { :packet }
}

// The sensors' generator, before the first cycle.
pub spec data Workload { sensors: Rng }

pub spec fn Workload.instruments(self, cycle: Int) -> Rng {
  opaque

  if cycle <= 1 { @sensors } else { outline.next_cycle(@instruments(cycle - 1)) }
}

pub spec fn Workload.manifest(self, cycle: Int) -> Manifest {
  opaque

  claim result.is_possible()

  Manifest.of(@instruments(cycle))
}

pub spec fn Workload.readings(self, cycle: Int) -> Readings {
  opaque

  claim result.has_outline(@instruments(cycle))

  var rng = @instruments(cycle)
  sensors.read(edit rng)
}

pub spec fn Workload.has(self, id: Int) -> Bool {
  id == 0 or (id >= 32 and index_of(id) < @manifest(born(id)).count(kind_of(id)))
}

pub spec fn Workload.class(self, id: Int) -> SizeClass {
  opaque

  claim if id == 0 { result == 1 } else { list_of(result) == kind_of(id) }

  @manifest(born(id)).class(kind_of(id), index_of(id))
}

// The cycle that frees an item.
pub spec fn Workload.due(self, id: Int) -> Int {
  match kind_of(id) {
    :control => Int.max_value()
    :sighting => born(id) + sighting_delay
    :turn => born(id) + @manifest(born(id)).turn_delay(index_of(id))
    :packet => born(id) + packet_delay
  }
}

pub spec fn Workload.has_order(self, order: Order) -> Bool {
  id = id_of(order.item)
  @has(id)
    and order.item == Item { ..order.item, kind: kind_of(id) }
    and 0 <= order.item.index < rows(order.item.kind)
    and order.item.born == born(id)
    and order.class == @class(id)
    and order.due == @due(id)
}

pub spec fn Workload.size(self, id: Int) -> Int {
  claim 16 <= result <= 128 and result % 4 == 0

  match kind_of(id) {
    :control => flight.control_bytes
    :sighting => flight.sighting_bytes
    :turn => flight.turn_bytes
    :packet => flight.samples_at + 4 * @samples(id).size
  }
}

pub spec fn Workload.samples(self, id: Int) -> [u32] {
  claim sensors.min_samples <= result.size <= sensors.max_samples

  @readings(born(id)).packets.get(index_of(id)) else [0, 0, 0, 0, 0]
}

// A word of an item's block that comes after its link and its delay.
pub spec fn Workload.word(self, id: Int, at: Int) -> u32 {
  opaque

  readings = @readings(born(id))
  match kind_of(id) {
    :control => 0
    :sighting => u32(readings.sightings.get(index_of(id)) else 0)
    :turn => {
      turn = readings.turns.get(index_of(id)) else return 0
      u32.wrap(if at == flight.angle_at { turn.rate * turn.ticks } else { turn.rate })
    }
    :packet => @samples(id).get((at - flight.samples_at).floor_div(4)) else u32(@samples(id).size)
  }
}

// A word that comes after an item's link, when a cycle starts.
pub spec fn Workload.stored(self, id: Int, cycle: Int, at: Int) -> u32 {
  if at == flight.delay_at { u32.wrap(@due(id) - cycle + 1) } else { @word(id, at) }
}

// Whether an item is in the heap when a cycle starts.
pub spec fn Workload.is_live(self, id: Int, cycle: Int) -> Bool {
  @has(id) and born(id) < cycle and (id == 0 or cycle <= @due(id))
}

pub spec fn Workload.is_due(self, id: Int, cycle: Int) -> Bool {
  id != 0 and @has(id) and @due(id) == cycle
}

// How many ticks a turn takes, or one more than the watchdog allows.
pub spec fn ticks(angle: u32, rate: u32) -> Int { ticks_from(angle, rate, 0) }

pub spec fn ticks_from(angle: u32, rate: u32, first: Int) -> Int {
  opaque

  decreases watchdog_steps + 1 - first
  claim first <= result <= max(first, watchdog_steps + 1)
  claim result > watchdog_steps or u32.wrap(rate * result) == angle
  claim every fewer in first..result { u32.wrap(rate * fewer) != angle }

  if first > watchdog_steps or u32.wrap(rate * first) == angle { return first }
  ticks_from(angle, rate, first + 1)
}

// Something to add up over a cycle's items. A list's value is the sum of the live sightings'
// bearings, or of the angles of the turns that are due.
pub spec type Measure = value(Kind) | steps(Kind) | live(SizeClass) | due(SizeClass)

// What a live item adds to a measure.
pub spec fn amount(
  measure: Measure,
  id: Int,
  class: Int,
  is_due: Bool,
  first_word: u32,
  second_word: u32,
) -> Int {
  claim result >= 0

  is_turning = kind_of(id) is :turn and is_due
  match measure {
    :value(list) => if list == kind_of(id) and (list is :sighting or is_turning) {
      first_word
    } else {
      0
    }
    :steps(list) if list != kind_of(id) => 0
    :steps(_) => 1 + if is_turning { ticks(first_word, second_word) } else { 0 }
    :live(pool) => Int(pool == class)
    :due(pool) => Int(pool == class and is_due)
  }
}

pub spec fn Workload.amount(self, measure: Measure, cycle: Int, id: Int) -> Int {
  claim result >= 0

  if not @is_live(id, cycle) { return 0 }
  amount(measure, id, @class(id), @is_due(id, cycle), @word(id, 12), @word(id, 16))
}

// Adds a measure up over the ids below one.
pub spec fn Workload.sum(self, measure: Measure, cycle: Int, below: Int) -> Int {
  claim result >= 0

  if below <= 0 {
    0
  } else {
    @sum(measure, cycle, below - 1) + @amount(measure, cycle, below - 1)
  }
}

pub spec fn Workload.total(self, measure: Measure, cycle: Int) -> Int {
  @sum(measure, cycle, first_id(cycle))
}

pub spec fn add_samples(checksum: u32, samples: [u32]) -> u32 {
  sample = samples.last() else return checksum
  (add_samples(checksum, samples[..samples.size - 1]) *% 31) +% sample
}

// The checksum of the packets that are due, from the newest down to this id.
pub spec fn Workload.checksum(self, cycle: Int, from: Int) -> u32 {
  decreases first_id(cycle) - from

  if from >= first_id(cycle) { return 0 }
  newer = @checksum(cycle, from + 1)
  if kind_of(from) is :packet and @is_due(from, cycle) {
    add_samples(newer, @samples(from))
  } else {
    newer
  }
}

// The heading when a cycle ends.
pub spec fn Workload.heading(self, cycle: Int) -> u32 {
  opaque

  if cycle <= 0 { 0 } else { u32.wrap(@heading(cycle - 1) + @total(:value(:turn), cycle)) }
}

pub spec fn mean(sum: Int, count: Int) -> u32? {
  if count <= 0 { none } else { u32(u32.wrap(sum) / count) }
}

// The right answer.
pub spec fn Workload.output(self, cycle: Int) -> Output {
  Output {
    fix: mean(@total(:value(:sighting), cycle), @total(:steps(:sighting), cycle)),
    heading: @heading(cycle),
    checksum: @checksum(cycle, 0),
  }
}

pub proof fn item_is_well_made(work: Workload, id: Int) {
  require work.has(id)

  spec readings = work.readings(born(id))
  claim class_of(work.size(id)) == work.class(id)
  claim id == 0 or 1 <= work.due(id) - born(id) <= sensors.max_turn_delay
  claim if kind_of(id) is :sighting {
    readings.sightings.get(index_of(id)) is some(bearing) and work.word(id, 12) == bearing
  }

  claim if kind_of(id) is :turn {
    readings.turns.get(index_of(id)) is some(turn)
      and work.due(id) == born(id) + turn.delay
      and work.word(id, 12) == u32.wrap(turn.rate * turn.ticks)
      and work.word(id, 16) == u32.wrap(turn.rate)
      and ticks(work.word(id, 12), work.word(id, 16)) <= max_turn_ticks
  }

  claim if kind_of(id) is :packet {
    readings.packets.get(index_of(id)) == work.samples(id)
      and work.word(id, 12) == work.samples(id).size
      and every at in 16..work.size(id) { work.word(id, at) == work.samples(id)[(at - 16) / 4] }
  }

  rng = work.instruments(born(id))
  prove work.manifest(born(id)).describes(rng)
  manifest.large_packets_has_bits(rng, outline.packets(rng))
  if kind_of(id) is :turn and readings.turns.get(index_of(id)) is some(turn) {
    turn_takes_its_ticks(turn)
  }
}

proof fn turn_takes_its_ticks(turn: sensors.Turn) {
  claim ticks(u32.wrap(turn.rate * turn.ticks), u32.wrap(turn.rate)) <= turn.ticks

  ticks_are_fewest(u32.wrap(turn.rate * turn.ticks), u32.wrap(turn.rate), turn.ticks)
}

pub proof fn ticks_are_fewest(angle: u32, rate: u32, count: Int) {
  require count >= 0, u32.wrap(rate * count) == angle
  claim ticks(angle, rate) <= count
}

pub proof fn readings_fit_manifest(work: Workload, cycle: Int) {
  claim work.readings(cycle).sightings.size == work.manifest(cycle).count(:sighting)
  claim work.readings(cycle).turns.size == work.manifest(cycle).count(:turn)
  claim work.readings(cycle).packets.size == work.manifest(cycle).count(:packet)
}

// How many ids of a list are below one, from the first cycle whose items could still be live.
spec fn window(list: Kind, cycle: Int, below: Int) -> Int {
  row = (below.floor_mod(32) - first_row(list)).clamp(0, rows(list))
  match list {
    :control | :sighting => max(20 * (born(below) - cycle + 8) + row, 0)
    :turn => max(3 * (born(below) - cycle + 16) + row, 0)
    :packet => max(8 * (born(below) - cycle + 4) + row, 0)
  }
}

// The most that a pool can hold, which is what it has room for at slack 1.
pub spec fn peak(class: Int) -> Int {
  if class == 0 { 160 } else if class == 1 { 49 } else { 32 }
}

proof fn pool_is_within_window(work: Workload, class: SizeClass, cycle: Int, below: Int) {
  require 0 <= below
  decreases below
  claim work.sum(:live(class), cycle, below)
    <= window(list_of(class), cycle, below) + Int(class == 1 and below > 0)
  claim work.sum(:due(class), cycle, below) <= window(list_of(class), cycle, below)

  if below > 0 { pool_is_within_window(work, class, cycle, below - 1) }
}

// There's room at slack 1 for every item, including this one if it's recorded in the last cycle.
pub proof fn pool_is_within_peak(work: Workload, class: SizeClass, cycle: Int, below: Int) {
  require 0 <= below <= first_id(cycle)
  claim work.sum(:live(class), cycle, below) <= peak(class)
  claim work.sum(:due(class), cycle, below) <= peak(class) - Int(class == 1)

  pool_is_within_window(work, class, cycle, below)
}

proof fn steps_are_within_window(work: Workload, list: Kind, cycle: Int, below: Int) {
  require 0 <= below, list is not :control
  decreases below
  claim work.sum(:steps(list), cycle, below)
    <= window(list, cycle, below)
      + if list is :turn { max_turn_ticks * work.sum(:due(1), cycle, below) } else { 0 }

  if below > 0 {
    steps_are_within_window(work, list, cycle, below - 1)
    if work.has(below - 1) { item_is_well_made(work, below - 1) }
  }
}

// The steps that a cycle is sure to leave the watchdog.
pub spec fn Workload.spare_steps(self, cycle: Int) -> Int {
  (flight.peak_turns - @total(:due(1), cycle)) * max_turn_ticks
}

pub proof fn watchdog_never_fires(work: Workload, cycle: Int) {
  require cycle >= 1
  claim work.spare_steps(cycle) >= 0 and work.total(:steps(:sighting), cycle) <= 160
  claim work.total(:steps(:sighting), cycle)
      + work.total(:steps(:turn), cycle)
      + work.total(:steps(:packet), cycle)
      + work.spare_steps(cycle)
    <= watchdog_steps

  pool_is_within_peak(work, 1, cycle, first_id(cycle))
  steps_are_within_window(work, :turn, cycle, first_id(cycle))
  steps_are_within_window(work, :packet, cycle, first_id(cycle))
}

pub proof fn sums_grow(work: Workload, measure: Measure, cycle: Int, from: Int, below: Int) {
  require from <= below
  decreases below - from
  claim work.sum(measure, cycle, from) <= work.sum(measure, cycle, below)

  if from < below { sums_grow(work, measure, cycle, from, below - 1) }
}

// The items that are live in one cycle are due in it, or live in the next.
pub proof fn due_items_leave(work: Workload, class: SizeClass, cycle: Int, below: Int) {
  require below <= first_id(cycle)
  decreases below
  claim work.sum(:live(class), cycle, below)
    == work.sum(:live(class), cycle + 1, below) + work.sum(:due(class), cycle, below)

  if below > 0 { due_items_leave(work, class, cycle, below - 1) }
}

// How many of a list's first rows in a cycle are items.
pub spec fn items_before(manifest: Manifest, list: Kind, row: Int) -> Size {
  Size((row - first_row(list)).clamp(0, manifest.count(list)))
}

// How many of a pool's items come before a row.
pub spec fn taken_before(manifest: Manifest, class: SizeClass, row: Int) -> Int {
  require manifest.is_possible()

  manifest.count_in_pool(class, items_before(manifest, list_of(class), row))
}

// How many of those are due after a delay.
pub spec fn due_before(manifest: Manifest, class: SizeClass, row: Int, delay: Int) -> Int {
  require manifest.is_possible()

  if class == 1 {
    Int(delay >= 1) * (
      Int(row > 20 and manifest.turn_delay(0) == delay)
        + Int(row > 21 and manifest.turn_delay(1) == delay)
        + Int(row > 22 and manifest.turn_delay(2) == delay)
    )
  } else if delay == (if class == 0 { sighting_delay } else { packet_delay }) {
    taken_before(manifest, class, row)
  } else {
    0
  }
}

pub proof fn row_adds_its_item(work: Workload, class: SizeClass, cycle: Int, row: Int) {
  require cycle >= 1, 0 <= row < 32

  spec id = first_id(cycle) + row
  claim taken_before(work.manifest(cycle), class, row + 1)
    == taken_before(work.manifest(cycle), class, row)
      + Int(work.has(id) and work.class(id) == class)

  prove born(id) == cycle
  unfold work.class(id)
  if 23 <= row < 31 {
    manifest.packet_joins_one_pool(work.manifest(cycle).bits, row - 23)
  }
}

// A cycle's rows add what its manifest says to the items that are live, or due, in a later cycle.
pub proof fn rows_add_up(work: Workload, class: SizeClass, cycle: Int, row: Int, later: Int) {
  require cycle >= 1, 0 <= row <= 32
  decreases row

  spec first = first_id(cycle)
  spec manifest = work.manifest(cycle)
  claim work.sum(:live(class), cycle + 1, first + row)
    == work.sum(:live(class), cycle + 1, first) + taken_before(manifest, class, row)
  claim work.sum(:due(class), later, first + row)
    == work.sum(:due(class), later, first) + due_before(manifest, class, row, later - cycle)

  if row > 0 {
    rows_add_up(work, class, cycle, row - 1, later)
    row_adds_its_item(work, class, cycle, row - 1)
    prove born(first + row - 1) == cycle
    cases class
  }
}

pub proof fn whole_cycle_is_its_manifest(manifest: Manifest, class: SizeClass, delay: Int) {
  require manifest.is_possible(), delay >= 1
  claim taken_before(manifest, class, 31) == manifest.taken(class)
  claim taken_before(manifest, class, 32) == manifest.taken(class)
  claim due_before(manifest, class, 32, delay) == manifest.due_after(class, delay)
}

// Whether no item of a pool is due in a cycle, between two ids.
pub proof fn none_are_due(work: Workload, class: SizeClass, cycle: Int, from: Int, below: Int) {
  require from <= below
  require every id in from..below { not work.is_due(id, cycle) or work.class(id) != class }
  decreases below - from
  claim work.sum(:due(class), cycle, from) == work.sum(:due(class), cycle, below)

  if from < below { none_are_due(work, class, cycle, from, below - 1) }
}
