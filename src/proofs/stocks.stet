// Why the stocks are those of each lane's workload.
part of stocks

// How many of a pool's items are due in a coming cycle, where the next is 1.
pub spec fn Stocks.due_in(self, lane: Lane, class: SizeClass, cycles: Int) -> Int {
  due_in_calendar(@calendars[class][lane], if class == 1 { @later_turns[lane] } else { 0 }, cycles)
}

spec fn due_in_calendar(sooner: u64, later: u64, cycles: Int) -> Int {
  if not 1 <= cycles <= 16 { return 0 }
  if cycles <= 8 { byte(sooner, 8 * (cycles - 1)) } else { byte(later, 8 * (cycles - 9)) }
}

// Whether the calendars are within what the workload could fill them with, so that no byte carries.
pub spec fn Stocks.is_paced(self, lane: Lane) -> Bool {
  turns_are_paced(@calendars[1][lane], @later_turns[lane])
    and @calendars[2][lane] < 1 << (8 * packet_delay)
    and @calendars[3][lane] < 1 << (8 * packet_delay)
}

spec fn turns_are_paced(sooner: u64, later: u64) -> Bool {
  every cycles in 1..17 {
    due_in_calendar(sooner, later, cycles) <= max_turns * (17 - cycles)
  }
}

proof fn lane_follows_manifest(was: Stocks, now: Stocks, lane: Lane, bits: u64) {
  require now.calendars[0][lane]
    == a_cycle_on(was.calendars[0][lane], taken_from(bits, 0), sighting_delay)
  require (now.calendars[1][lane], now.later_turns[lane])
    == with_turns(was.calendars[1][lane], was.later_turns[lane], bits)
  require now.calendars[2][lane]
    == a_cycle_on(was.calendars[2][lane], taken_from(bits, 2), packet_delay)
  require now.calendars[3][lane]
    == a_cycle_on(was.calendars[3][lane], taken_from(bits, 3), packet_delay)

  spec manifest = Manifest { bits }
  claim if was.is_paced(lane) and manifest.is_possible() {
    now.is_paced(lane) and every class in 0..class_count {
      taken_from(bits, class) == manifest.taken(class) and every cycles in 1..17 {
        now.due_in(lane, class, cycles)
          == was.due_in(lane, class, cycles + 1) + manifest.due_after(class, cycles)
      }
    }
  }

  if was.is_paced(lane) and manifest.is_possible() {
    counts_are_the_manifests(bits)
    calendar_moves_on(was.calendars[0][lane], taken_from(bits, 0), sighting_delay)
    turns_move_on(was.calendars[1][lane], was.later_turns[lane], bits)
    calendar_moves_on(was.calendars[2][lane], taken_from(bits, 2), packet_delay)
    calendar_moves_on(was.calendars[3][lane], taken_from(bits, 3), packet_delay)
  }
}

proof fn counts_are_the_manifests(bits: u64) {
  spec manifest = Manifest { bits }

  require manifest.is_possible()

  claim every class in 0..4 { taken_from(bits, class) == manifest.taken(class) < 256 }
}

proof fn calendar_moves_on(calendar: u64, items: u64, delay: Int) {
  require items < 256, delay == 8 or (delay == 4 and calendar < 1 << 32)

  spec after = a_cycle_on(calendar, items, delay)
  claim delay == 8 or after < 1 << 32
  claim every cycles in 1..17 {
    due_in_calendar(after, 0, cycles)
      == due_in_calendar(calendar, 0, cycles + 1) + if cycles == delay { items } else { 0 }
  }
}

proof fn turns_move_on(sooner: u64, later: u64, bits: u64) {
  spec manifest = Manifest { bits }
  spec after = with_turns(sooner, later, bits)

  require turns_are_paced(sooner, later), manifest.is_possible()

  claim every cycles in 1..17 {
    due_in_calendar(after.0, after.1, cycles)
      == due_in_calendar(sooner, later, cycles + 1) + manifest.due_after(1, cycles)
  }

  claim turns_are_paced(after.0, after.1)

  none_added = (a_cycle_on(sooner, later, 8), later >> 8)
  prove every cycles in 1..17 {
    due_in_calendar(none_added.0, none_added.1, cycles)
      == due_in_calendar(sooner, later, cycles + 1)
  }

  one_added = with_turn(none_added, bits, 0)
  turn_is_added(none_added, bits, 0)
  turn_is_added(one_added, bits, 1)
  turn_is_added(with_turn(one_added, bits, 1), bits, 2)
}

proof fn turn_is_added(calendar: (u64, u64), bits: u64, turn: Int) {
  require 0 <= turn < max_turns
  require every cycles in 1..17 { due_in_calendar(calendar.0, calendar.1, cycles) < 255 }

  spec after = with_turn(calendar, bits, turn)
  claim every cycles in 1..17 {
    due_in_calendar(after.0, after.1, cycles)
      == due_in_calendar(calendar.0, calendar.1, cycles)
        + Int(Manifest { bits }.turn_delay(turn) == cycles)
  }

  cases turn
}

// How many slots an undamaged replica has vacant, once it has freed what's due in a cycle.
spec fn vacant_in(work: Workload, pools: Pools, class: SizeClass, cycle: Int) -> Int {
  pools.by_class[class].slots - work.sum(:live(class), cycle + 1, first_id(cycle))
}

// Whether a lane has followed its workload up to a cycle's allocations.
pub spec fn Stocks.is_before(self, lane: Lane, work: Workload, pools: Pools, cycle: Int) -> Bool {
  opaque

  @is_paced(lane) and every class in 0..class_count {
    @next[class][lane] == vacant_in(work, pools, class, cycle) and every cycles in 1..17 {
      @due_in(lane, class, cycles) == work.sum(:due(class), cycle + cycles - 1, first_id(cycle))
    }
  }
}

pub spec fn Stocks.has_run(self, lane: Lane, work: Workload, pools: Pools, cycle: Int) -> Bool {
  @is_before(lane, work, pools, cycle + 1) and every class in 0..class_count {
    @before[class][lane] == vacant_in(work, pools, class, cycle) <= pools.by_class[class].slots
      and @after[class][lane] == @before[class][lane] - work.manifest(cycle).taken(class)
  }
}

pub spec fn Stocks.has_kept(self, was: Stocks, lane: Lane) -> Bool {
  @later_turns[lane] == was.later_turns[lane] and every class in 0..class_count {
    @next[class][lane] == was.next[class][lane]
      and @calendars[class][lane] == was.calendars[class][lane]
  }
}

// Whether each of a manifest's items has taken a slot from its pool, and will give it back when
// it's due.
pub spec fn Stocks.has_moved_on(self, was: Stocks, lane: Lane, manifest: Manifest) -> Bool {
  not was.is_paced(lane)
    or not manifest.is_possible()
    or (@is_paced(lane) and every class in 0..class_count {
      @before[class][lane] == was.next[class][lane]
        and @after[class][lane] == u64.wrap(@before[class][lane] - manifest.taken(class))
        and @next[class][lane] == u64.wrap(@after[class][lane] + @due_in(lane, class, 1))
        and every cycles in 1..17 {
          @due_in(lane, class, cycles)
            == was.due_in(lane, class, cycles + 1) + manifest.due_after(class, cycles)
        }
    })
}

pub proof fn first_cycle_is_next(stocks: Stocks, lane: Lane, work: Workload, pools: Pools) {
  require stocks.is_paced(lane),
    every class in 0..class_count {
      stocks.next[class][lane] == pools.by_class[class].slots - Int(class == control_order.class)
        and every cycles in 1..17 { stocks.due_in(lane, class, cycles) == 0 }
    }

  claim stocks.is_before(lane, work, pools, 1)

  prove every class in 0..class_count {
    every cycle in 1..17 {
      work.sum(:live(class), 2, 32) == Int(class == 1) and work.sum(:due(class), cycle, 32) == 0
    }
  }
}

pub proof fn stock_is_kept(
  was: Stocks,
  now: Stocks,
  lane: Lane,
  work: Workload,
  pools: Pools,
  cycle: Int,
) {
  require was.is_before(lane, work, pools, cycle), now.has_kept(was, lane)
  claim now.is_before(lane, work, pools, cycle)
}

pub proof fn stock_is_the_courses(stocks: Stocks, lane: Lane, course: Course, cycle: Int) {
  require stocks.is_before(lane, course.work, course.pools, cycle)
  claim stocks.next_stock(lane).is_of(course, cycle)
}

proof fn dues_move_on(work: Workload, class: SizeClass, cycle: Int, cycles: Int) {
  require cycle >= 1, 1 <= cycles <= 16
  claim work.sum(:due(class), cycle + cycles, first_id(cycle + 1))
    == (if cycles < 16 { work.sum(:due(class), cycle + cycles, first_id(cycle)) } else { 0 })
      + work.manifest(cycle).due_after(class, cycles)

  workload.rows_add_up(work, class, cycle, 32, cycle + cycles)
  workload.whole_cycle_is_its_manifest(work.manifest(cycle), class, cycles)
  if cycles == 16 {
    prove every id in 0..first_id(cycle) { not work.is_due(id, cycle + 16) }
  }
}

proof fn pool_moves_on(work: Workload, pools: Pools, class: SizeClass, cycle: Int) {
  require cycle >= 1

  spec after = vacant_in(work, pools, class, cycle) - work.manifest(cycle).taken(class)
  claim after >= 0
    and vacant_in(work, pools, class, cycle + 1) == after + work.total(:due(class), cycle + 1)

  workload.rows_add_up(work, class, cycle, 32, cycle)
  workload.whole_cycle_is_its_manifest(work.manifest(cycle), class, 1)
  workload.pool_is_within_peak(work, class, cycle + 1, first_id(cycle + 1))
  workload.due_items_leave(work, class, cycle + 1, first_id(cycle + 1))
}

pub proof fn cycle_is_run(
  was: Stocks,
  now: Stocks,
  lane: Lane,
  work: Workload,
  pools: Pools,
  cycle: Int,
) {
  require cycle >= 1,
    was.is_before(lane, work, pools, cycle),
    now.has_moved_on(was, lane, work.manifest(cycle))
  claim now.has_run(lane, work, pools, cycle)

  prove every class in 0..class_count {
    every cycles in 1..17 {
      now.due_in(lane, class, cycles) == work.sum(:due(class), cycle + cycles, first_id(cycle + 1))
    }
  } by {
    dues_move_on(work, class, cycle, cycles)
  }

  prove every class in 0..class_count {
    now.after[class][lane] == now.before[class][lane] - work.manifest(cycle).taken(class)
      and now.next[class][lane] == vacant_in(work, pools, class, cycle + 1)
  } by {
    pool_moves_on(work, pools, class, cycle)
    prove now.due_in(lane, class, 1) == work.total(:due(class), cycle + 1)
  }
}
