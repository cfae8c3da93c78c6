import sim
import ./allocator { Block }
import ./flight { Computer }
import ./manifest { Manifest }
import ./radiation { Damage }

// An item in a real computer's heap.
data Live { order: Order, block: Block, due: Int }

fn list_of(computer: Computer, head_at: Size) -> List<Block> {
  var blocks = List<Block>(), next = computer.heap.load_link(computer.control, head_at)
  while next is some(block) {
    blocks.push(block)
    next = computer.heap.load_link(block, flight.next_at)
  }

  blocks
}

// Most of a real storm's hits on live blocks are fatal, so these favor the other fields and small
// changes to them.
fn burst_within(block: Block, is_wipe: Bool) -> Burst {
  at = if Sim.below(8) == 0 {
    Sim.below(block.size)
  } else {
    sim.one_of([8, 8, 12, block.size - 4])
  }

  damage: Damage = if is_wipe { :zero } else { :flip(u8(1) << Sim.below(4)) }
  hits = if is_wipe { 1 + Sim.below(min(block.size - at, 6)) } else { 1 }
  Burst { start: Int(block.offset) + at, hits, stride: 1, heap_bytes: flight.heap_bytes(2), damage }
}

fn error_in(output: Output, right: Output) -> Output {
  Output {
    fix: if output.fix == right.fix { 0 } else { output.fix.map(fix => fix -% (right.fix else 0)) },
    heading: output.heading -% right.heading,
    checksum: output.checksum -% right.checksum,
  }
}

test "the errors and the fault are those of a real computer" (seed: u64, is_wipe: Bool) {
  var computer = Computer.boot(2, random.new(seed)), reference = Computer.boot(1, random.new(1))
  var wounds = Wounds {}, planned = List<Order>()
  var logbook: List<random.Rng> = [random.stream(seed, 1)]
  var live: List<Live> = [Live { order: manifest.control_order, block: computer.control, due: 99 }]
  for cycle in 1..=30 {
    before = copy computer
    for _ in 0..Sim.below(3) {
      kind = sim.one_of([Kind.sighting, Kind.turn, Kind.packet, Kind.packet])
      victim = live.filter(one => one.order.item.kind == kind).get(Sim.below(12)) else live[0]
      if victim == live[0] and Sim.below(8) != 0 { continue }
      burst = burst_within(victim.block, is_wipe)
      computer.suffer(burst)
      due = wounds.strike(victim.order, victim.block.offset, burst, cycle, at => logbook[at - 1])
      for edit one in live {
        if one.order == victim.order { one.due = due }
      }
    }

    var instruments = logbook[cycle - 1], skimmed = copy instruments, fault: Fault? = none
    readings = sensors.read(edit instruments)
    right = reference.run_cycle(readings)
    output = computer.run_cycle(readings) catch e {
      fault = e
      right
    }

    had_healed = wounds.have_healed()
    turns_due = planned.count(order => order.item.kind is :turn and order.due == cycle)
    found = wounds.run_cycle(
      cycle,
      turns_due,
      at => logbook[at - 1],
      link => {
        holder = live.first_where(one => one.order.item == link.holder) else panic("it's live")
        at = if link.holder.kind is :control { 8 * (Int(link.list) - 1) } else { 0 }
        (before.heap.load_link(holder.block, at) catch _ { panic("it was intact") })?.offset
      },
    ) catch e {
      match e {
        Fault(found_fault) => expect fault == found_fault
        NoShortcut(_) => {}  // It gives no answer to compare.
      }

      return
    }

    expect fault is none and found == error_in(output, right)
    if had_healed { expect found == wounds.lasting_error() }

    logbook.push(instruments)
    live.retain(one => one.due != cycle)
    added = Manifest.read(edit skimmed)
    for (kind, head_at) in flight_lists {
      blocks = list_of(computer, head_at)
      expect blocks.size == live.count(one => one.order.item.kind == kind) + added.count(kind)
      for index in 0..added.count(kind) {
        order = added.order(Item { kind, born: cycle, index })
        planned.push(order)
        live.push(Live { order, block: blocks[added.count(kind) - 1 - index], due: order.due })
      }
    }
  }
}

test "a wipe that left a link as it was isn't held against its next value" {
  var wounds = Wounds {}
  order = Order { item: Item { kind: :sighting, born: 1, index: 1 }, class: 0, due: 9 }
  burst = Burst { start: 2, hits: 1, stride: 1, heap_bytes: 1024, damage: :zero }
  expect wounds.strike(order, 0, burst, 2, _ => random.new(1)) == 9
  expect wounds.run_cycle(2, 0, _ => random.new(1), _ => u32(16)) == no_error
  expect wounds.run_cycle(3, 0, _ => random.new(1), _ => none) == no_error
}

test "a second hit on the heading can undo the first" {
  var wounds = Wounds {}
  burst = Burst { start: heading_at, hits: 1, stride: 1, heap_bytes: 1024, damage: :flip(4) }
  for cycle, heading in [u32(4), 0] {
    // No turn is due before the second cycle, so the right heading is 0.
    _ = wounds.strike(manifest.control_order, 0, burst, 1 + cycle, _ => random.new(1))
    expect wounds.run_cycle(1 + cycle, 0, _ => random.new(1), _ => none)
      == Output { ..no_error, heading }
  }
}

const first_turn = Order { item: Item { kind: :turn, born: 1, index: 0 }, class: 1, due: 2 }

test "the same flips in an offset and its seal have no shortcut" {
  var wounds = Wounds {}
  burst = Burst { start: 0, hits: 2, stride: 4, heap_bytes: 1024, damage: :flip(32) }
  _ = wounds.strike(first_turn, 0, burst, 2, _ => random.new(1))
  expect wounds.run_cycle(2, 1, _ => random.new(1), _ => none) fails NoShortcut {}
}

test "a cycle that might just trip the watchdog has no shortcut" {
  var wounds = Wounds {}
  burst = Burst { start: 31, hits: 1, stride: 1, heap_bytes: 1024, damage: :flip(1) }
  _ = wounds.strike(first_turn, 0, burst, 2, _ => random.new(1))
  expect wounds.run_cycle(2, flight.peak_turns, _ => random.new(1), _ => none) fails NoShortcut {}
}
