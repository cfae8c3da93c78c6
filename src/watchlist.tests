data Pick { lane: Bool, replica: Bool, page: Bool, index: Bool }

type Step = add(Pick) | add_for_all(Pick) | forget(Pick) | clear(Bool)

// In the roomy heap, these positions share their flags in pairs.
fn place_of(pick: Pick, is_roomy: Bool) -> (Watcher, Position) {
  watcher = Watcher { lane: 7 * Int(pick.lane), replica: 2 * Int(pick.replica), class: 0 }
  (watcher, u32(pick.index) + u32(pick.page) * if is_roomy { 65_536 } else { 2 })
}

test "a watchlist never misses a position, and is exact unless flags are shared" (
  steps: List<Step>,
  is_roomy: Bool,
) {
  var watchlist = Watchlist.new(Pools.new(if is_roomy { 1000 } else { 16 }))
  var plain = Set<(Watcher, Position)>(), has_added = [false; lane_count]
  for step in steps {
    match step {
      :add(pick) | :add_for_all(pick) => {
        (watcher, position) = place_of(pick, is_roomy)
        has_added[watcher.lane] = true
        if step is :add(_) {
          watchlist.add(watcher, position)
          plain.add((watcher, position))
        } else {
          watchlist.add_for_all(watcher.lane, 0, position)
          for replica in 0..3 { plain.add((Watcher { ..watcher, replica }, position)) }
        }
      }
      :forget(pick) => {
        (watcher, position) = place_of(pick, is_roomy)
        watchlist.forget(watcher, position)
        _ = plain.swap_remove((watcher, position))
      }
      :clear(is_last) => {
        lane = 7 * Int(is_last)
        watchlist.clear(lane)
        plain.retain(place => place.0.lane != lane)
        has_added[lane] = false
      }
    }

    for n in 0..16 {
      pick = Pick { lane: n >= 8, replica: n % 8 >= 4, page: n % 4 >= 2, index: n % 2 == 1 }
      (watcher, position) = place_of(pick, is_roomy)
      is_watched = plain.has((watcher, position))
      if is_watched or not is_roomy or not has_added[watcher.lane] {
        expect watchlist.has(watcher, position) == is_watched
      }
    }
  }
}

test "a lane clears all of its flags, and no others" {
  var watchlist = Watchlist.new(Pools.new(1000))
  for lane in 0..2 {
    for position in 0..20_000 { watchlist.add_for_all(lane, 0, u32(position)) }
  }

  watchlist.clear(0)
  expect watchlist.page(0, 0)[..20_000].all(flag => flag == 0b10)
}
