// Goes back over a mission from its start, to recover a value that's too seldom needed to keep.
import random
import ./flight
import ./manifest { Item, Kind, Manifest, Order }
import ./pools { Pools, Position, Slot }
import ./sensors
import ./tracker { Change }

// Returns the heading that an undamaged replica has when this cycle starts.
pub fn heading(first_instruments: random.Rng, cycle: Int) -> u32 {
  var instruments = copy first_instruments, total: u32 = 0
  for born in 1..cycle {
    for turn in sensors.read(edit instruments).turns {
      if born + turn.delay < cycle { total +%= u32.wrap(turn.rate * turn.ticks) }
    }
  }

  total
}

// The link to the next item of a list, which is in another item or in the control block.
pub data Link { holder: Item, list: Kind }

data Placed { order: Order, due: Int, slot: Slot }

// Returns the offset that a link holds when this cycle starts, or none at the end of its list.
// The layout has made the control block's draw, and none of its later ones may have been rejected.
pub fn offset(
  link: Link,
  cycle: Int,
  first_instruments: random.Rng,
  first_layout: random.Rng,
  control_slot: Slot,
  changes: [Change],
  pools: Pools,
) -> u32? {
  var instruments = copy first_instruments, layout = copy first_layout
  var vacant = VacantLists.new(pools), live = List<Placed>()
  _ = vacant.remove(manifest.control_order, control_slot)
  for now in 1..cycle {
    for placed in reverse live {
      if placed.due == now { vacant.push(placed.order, placed.slot) }
    }

    live.retain(placed => placed.due != now)
    Manifest.read(edit instruments).each_order(now, order => {
      // No two lists share a pool.
      if order.item.kind != link.list {
        _ = layout.next()
        return
      }

      first = pools.by_class[order.class].first
      slot = vacant.remove(order, first + u32(layout.below(vacant.ends[order.class] - first)))
      due = changes.first_where(change => change.order.item == order.item)?.due else order.due
      live.push(Placed { order, due, slot })
    })
  }

  next = try live.last_where(placed => {
    link.holder.kind is :control or placed.order.item.is_older_than(link.holder)
  })

  u32(pools.offset_of(next.order.class, next.slot))
}

// The allocator's lists. Only the slots that have left home take any memory.
type VacantLists { moved: Map<Position, Slot> = Map(), ends: [Position; 4] = [0; 4] }

fn VacantLists.new(pools: Pools) -> VacantLists {
  var lists = VacantLists {}
  for class, pool in pools.by_class { lists.ends[class] = pool.first + pool.slots }
  lists
}

fn VacantLists.remove(edit self, order: Order, position: Position) -> Slot {
  @ends[order.class] -= 1
  last = @ends[order.class]
  filler = @moved.get(last) else last
  replace(edit @moved.get_or_insert(position, position), filler)
}

fn VacantLists.push(edit self, order: Order, slot: Slot) {
  @moved[@ends[order.class]] = slot
  @ends[order.class] += 1
}
