import sim
import ./allocator { Block }
import ./flight { Computer }
import ./manifest { Manifest }
import ./pools { Pools }
import ./radiation { Damage }
import ./survey { Survey }
import ./tracker { Change }

// One replica's wounds, with all that they look up.
type Patient {
  wounds: Wounds = Wounds {},
  pools: Pools,
  origin: Origin,
  survey: Survey,
  changes: List<Change> = [],
  cycle: u32 = 1,
}

fn Patient.new(seed: u64) -> Patient {
  pools = Pools.new(2)
  var layout = random.new(seed), survey = Survey.new()
  control_slot = pools.by_class[1].first + u32(layout.below(pools.by_class[1].slots))
  origin = Origin { instruments: random.stream(seed, 1), layout, control_slot }
  survey.start(0, origin.instruments)
  Patient { pools, origin, survey }
}

// Returns the cycle that will now free the item.
fn Patient.strike(edit self, order: Order, offset: Size, burst: Burst) -> Int {
  logbook = Logbook { survey: @survey, lane: 0, origin: 0 }
  @wounds.strike(order, offset, burst, @cycle, @origin, logbook, proof_only([]), no_course())
  due = @wounds.due_of(order, @cycle)
  @changes.retain(change => change.order != order)
  if due != order.due { @changes.push(Change { order, due }) }
  due
}

fn Patient.run_cycle(edit self, turns_due: Int = 0) -> Output {
  logbook = Logbook { survey: @survey, lane: 0, origin: 0 }
  past = Past { origin: @origin, changes: @changes, pools: @pools }
  error = @wounds.run_cycle(@cycle, turns_due, logbook, past, no_course())
  @survey.read(@cycle, 1)
  @cycle += 1
  error
}

// An item in a real computer's heap.
data Live { order: Order, block: Block, due: Int }

fn list_of(computer: Computer, head_at: Size) -> List<Block> {
  var blocks = List<Block>(), next = computer.heap.load_link(computer.control, head_at)
  while next is some(block) {
    blocks.push(block)
    next = computer.heap.load_link(block, flight.next_at)
  }

  blocks
}

// Most of a real storm's hits on live blocks are fatal, so these favor the other fields and small
// changes to them.
fn burst_within(block: Block, is_wipe: Bool) -> Burst {
  at = if Sim.below(8) == 0 {
    Sim.below(block.size)
  } else {
    sim.one_of([8, 8, 12, block.size - 4])
  }

  damage: Damage = if is_wipe { :zero } else { :flip(u8(1) << Sim.below(4)) }
  hits = if is_wipe { 1 + Sim.below(min(block.size - at, 6)) } else { 1 }
  Burst { start: Int(block.offset) + at, hits, stride: 1, heap_bytes: flight.heap_bytes(2), damage }
}

fn error_in(output: Output, right: Output) -> Output {
  Output {
    fix: if output.fix == right.fix { 0 } else { output.fix.map(fix => fix -% (right.fix else 0)) },
    heading: output.heading -% right.heading,
    checksum: output.checksum -% right.checksum,
  }
}

test "wounds give the errors and the fault of a real computer" (seed: u64, is_wipe: Bool) {
  var computer = Computer.boot(2, random.new(seed)), reference = Computer.boot(1, random.new(1))
  var patient = Patient.new(seed), planned = List<Order>(), instruments = random.stream(seed, 1)
  var live: List<Live> = [Live { order: manifest.control_order, block: computer.control, due: 99 }]
  for cycle in 1..=30 {
    for _ in 0..Sim.below(3) {
      kind = sim.one_of([Kind.sighting, Kind.turn, Kind.packet, Kind.packet])
      victim = live.filter(one => one.order.item.kind == kind).get(Sim.below(12)) else live[0]
      if victim == live[0] and Sim.below(8) != 0 { continue }
      burst = burst_within(victim.block, is_wipe)
      computer.suffer(burst)
      due = patient.strike(victim.order, victim.block.offset, burst)
      for edit one in live {
        if one.order == victim.order { one.due = due }
      }
    }

    var skimmed = copy instruments, fault: Fault? = none
    readings = sensors.read(edit instruments)
    right = reference.run_cycle(readings)
    output = computer.run_cycle(readings) catch e {
      fault = e
      right
    }

    had_healed = patient.wounds.have_healed()
    turns_due = planned.count(order => order.item.kind is :turn and order.due == cycle)
    found = patient.run_cycle(turns_due) catch e {
      match e {
        Fault(found_fault) => expect fault == found_fault
        NoShortcut(_) => {}  // It gives no answer to compare.
      }

      return
    }

    expect fault is none and found == error_in(output, right)
    if had_healed { expect found == patient.wounds.lasting_error() }

    live.retain(one => one.due != cycle)
    added = Manifest.read(edit skimmed)
    for (kind, head_at) in [
      (Kind.sighting, flight.sightings_at),
      (Kind.turn, flight.turns_at),
      (Kind.packet, flight.packets_at),
    ] {
      blocks = list_of(computer, head_at)
      expect blocks.size == live.count(one => one.order.item.kind == kind) + added.count(kind)
      for index in 0..added.count(kind) {
        order = added.order(Item { kind, born: cycle, index })
        planned.push(order)
        live.push(Live { order, block: blocks[added.count(kind) - 1 - index], due: order.due })
      }
    }
  }
}

test "a wipe that left a link as it was isn't held against its next value" {
  var patient = Patient.new(1)
  _ = patient.run_cycle()

  // The link's third byte is zero until the item that it leads to is freed early.
  patient.changes.push(Change {
    order: Order { item: Item { kind: :sighting, born: 1, index: 0 }, class: 0, due: 9 },
    due: 2,
  })

  order = Order { item: Item { kind: :sighting, born: 1, index: 1 }, class: 0, due: 9 }
  burst = Burst { start: 2, hits: 1, stride: 1, heap_bytes: 1024, damage: :zero }
  expect patient.strike(order, 0, burst) == 9
  expect patient.run_cycle() == no_error
  expect Past { origin: patient.origin, changes: patient.changes, pools: patient.pools }.link(
    order.item,
    :sighting,
    3,
  ) == heap.no_block
  expect patient.run_cycle() == no_error
}

test "a second hit on the heading can undo the first" {
  var patient = Patient.new(1)
  burst = Burst { start: heading_at, hits: 1, stride: 1, heap_bytes: 1024, damage: :flip(4) }
  for heading in [u32(4), 0] {
    // No turn is due before the second cycle, so the right heading is 0.
    _ = patient.strike(manifest.control_order, 0, burst)
    expect patient.run_cycle() == Output { ..no_error, heading }
  }
}

const first_turn = Order { item: Item { kind: :turn, born: 1, index: 0 }, class: 1, due: 2 }

test "the same flips in an offset and its seal are a fault" {
  var patient = Patient.new(1)
  _ = patient.run_cycle()
  burst = Burst { start: 0, hits: 2, stride: 4, heap_bytes: 1024, damage: :flip(32) }
  _ = patient.strike(first_turn, 0, burst)
  expect patient.run_cycle(1) fails Fault.bad_link
}

test "a cycle that might just trip the watchdog has no shortcut" {
  var patient = Patient.new(1)
  _ = patient.run_cycle()
  burst = Burst { start: 31, hits: 1, stride: 1, heap_bytes: 1024, damage: :flip(1) }
  _ = patient.strike(first_turn, 0, burst)
  expect patient.run_cycle(flight.peak_turns) fails NoShortcut {}
}
