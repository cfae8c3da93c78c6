type Step = add(u8) | forget(u8) | clear

// In the roomy heap, these positions share their flags in fours.
fn position_of(pick: u8, is_roomy: Bool) -> Position {
  if is_roomy { u32(pick % 4) * 65_536 + u32(pick / 4 % 2) } else { pick % 8 }
}

test "it never misses a position, and is exact unless flags are shared" (
  steps: List<Step>,
  is_roomy: Bool,
) {
  var watchlist = Watchlist.new(Pools.new(if is_roomy { 1000 } else { 16 }))
  var plain = Set<Position>()
  for step in steps {
    match step {
      :add(pick) => {
        watchlist.add(position_of(pick, is_roomy), 0, 1)
        plain.add(position_of(pick, is_roomy))
      }
      :forget(pick) => {
        watchlist.forget(position_of(pick, is_roomy), 0, 1)
        _ = plain.swap_remove(position_of(pick, is_roomy))
      }
      :clear => {
        watchlist.clear()
        plain = Set()
      }
    }

    for pick in 0..8 {
      position = position_of(u8(pick), is_roomy)
      expect not watchlist.has(position, 0, 0) and not watchlist.has(position, 0, 2)
      expect not watchlist.has(position, 1, 1)
      if plain.has(position) or plain.is_empty() and step is :clear or not is_roomy {
        expect watchlist.has(position, 0, 1) == plain.has(position)
      }
    }
  }
}
