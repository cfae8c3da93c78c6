// Lists a cycle's orders in the sequence that the flight program allocates them.
pub fn orders_of(manifest: Manifest, cycle: Int) -> List<Order> {
  [Kind.sighting, Kind.turn, Kind.packet].flat_map(kind => {
    List.filled_by(manifest.count(kind), index => manifest.order(Item { kind, born: cycle, index }))
  })
}

fn plain_orders(cycle: Int, readings: sensors.Readings) -> List<Order> {
  var orders = List<Order>()
  for index in 0..readings.sightings.size {
    orders.push(Order {
      item: Item { kind: :sighting, born: cycle, index },
      class: 0,
      due: cycle + 8,
    })
  }

  for index, turn in readings.turns {
    item = Item { kind: :turn, born: cycle, index }
    orders.push(Order { item, class: allocator.class_of(20), due: cycle + turn.delay })
  }

  for index, samples in readings.packets {
    item = Item { kind: :packet, born: cycle, index }
    orders.push(Order { item, class: allocator.class_of(16 + 4 * samples.size), due: cycle + 4 })
  }

  orders
}

test "a manifest has an order for each reading, and uses up the same draws" (seed: u64) {
  var skimmed = random.new(seed), read_in_full = random.new(seed)
  for cycle in 1..=10 {
    orders = orders_of(Manifest.read(edit skimmed), cycle)
    expect orders == plain_orders(cycle, sensors.read(edit read_in_full))
    expect skimmed.stand_in() == read_in_full.stand_in()
  }
}
