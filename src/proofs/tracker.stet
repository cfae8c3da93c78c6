// What a tracker knows of its course's allocator.
part of tracker

// Whether it knows where every slot that's struck after `now` is, at one of the allocator's times.
pub spec fn Tracker.follows(self, course: Course, forecast: Forecast, time: Int, now: Int) -> Bool {
  0 <= time
    and 0 <= now <= course.cycles
    and course.has_room(time)
    and @has_tops(course.pools)
    and has_vacancies(@vacancies, @tops, course, forecast, time, now)
    and has_tenants(@tenants, @next_event, course, forecast, time, now)
    and @covers(course, forecast, time, now)
    and are_changes(@changes, course, now)
    and has_surplus(@surplus, course, time)
}

pub spec fn Tracker.has_tops(self, pools: Pools) -> Bool {
  every class in 0..class_count {
    pool = pools.by_class[class]
    pool.shoreline <= @tops[class] <= pool.first + pool.slots
  }
}

// Once a pool has had its last burst, a tracker needn't hear of its allocations.
pub spec fn is_active(forecast: Forecast, class: SizeClass, now: Int) -> Bool {
  forecast.last_cycles[class] > now
}

spec fn slot_at(course: Course, class: SizeClass, time: Int, position: Int) -> Int? {
  course.vacant(class, time).get(position - course.pools.by_class[class].first)
}

pub spec fn is_in_heap(vacancy: Vacancy, pools: Pools) -> Bool {
  class = pools.class_of(vacancy.slot)
  pools.has_slot(class, vacancy.slot) and pools.has_slot(class, vacancy.position)
}

spec fn is_vacancy(
  vacancy: Vacancy,
  tops: [Position; 4],
  course: Course,
  forecast: Forecast,
  time: Int,
  now: Int,
) -> Bool {
  class = course.pools.class_of(vacancy.slot)
  is_in_heap(vacancy, course.pools)
    and (not is_active(forecast, class, now)
      or (slot_at(course, class, time, vacancy.position) == vacancy.slot
        and vacancy.position < tops[class]))
}

spec fn has_vacancies(
  vacancies: [Vacancy],
  tops: [Position; 4],
  course: Course,
  forecast: Forecast,
  time: Int,
  now: Int,
) -> Bool {
  opaque

  (every vacancy in vacancies { is_vacancy(vacancy, tops, course, forecast, time, now) })
    and every i in 0..vacancies.size {
      every j in 0..i { vacancies[i].slot != vacancies[j].slot }
    }
}

spec fn is_tenant(tenant: Tenant, course: Course, forecast: Forecast, time: Int, now: Int) -> Bool {
  id = id_of(tenant.order.item)
  course.work.has_order(tenant.order)
    and is_placed(course, id, time)
    and tenant.slot == course.slot(id)
    and tenant.due == course.due(id, now)
    and now < tenant.struck_in
    and forecast.spares(tenant.slot, now, tenant.struck_in)
    and forecast.strikes_later(tenant.slot, now)
}

spec fn has_tenants(
  tenants: [Tenant],
  next_event: Int,
  course: Course,
  forecast: Forecast,
  time: Int,
  now: Int,
) -> Bool {
  opaque

  (every tenant in tenants {
    is_tenant(tenant, course, forecast, time, now)
      and next_event <= min(tenant.due, tenant.struck_in)
  })
    and every i in 0..tenants.size {
      every j in 0..i { tenants[i].slot != tenants[j].slot }
    }
}

spec fn Tracker.lists(self, slot: Int) -> Bool {
  (any vacancy in @vacancies { vacancy.slot == slot })
    or any tenant in @tenants { tenant.slot == slot }
}

spec fn is_at_home(course: Course, time: Int, slot: Int) -> Bool {
  any class in 0..class_count {
    pool = course.pools.by_class[class]
    pool.first <= slot < pool.shoreline and slot_at(course, class, time, slot) == slot
  }
}

spec fn Tracker.covers(self, course: Course, forecast: Forecast, time: Int, now: Int) -> Bool {
  opaque

  every hit in forecast.hits {
    hit.cycle <= now or @lists(hit.slot) or is_at_home(course, time, hit.slot)
  }
}

// Whether it has to hear of an allocation that draws a position.
pub spec fn Tracker.needs(
  self,
  forecast: Forecast,
  class: SizeClass,
  now: Int,
  position: Int,
) -> Bool {
  is_active(forecast, class, now)
    and ((any vacancy in @vacancies { vacancy.position == position })
      or (forecast.strikes_later(position, now) and not @lists(position)))
}

// Whether the changes give an item this due cycle.
pub spec fn gives_due(changes: [Change], work: Workload, id: Int, due: Int) -> Bool {
  (every change in changes { id_of(change.order.item) != id or change.due == due })
    and (due == work.due(id) or any change in changes { id_of(change.order.item) == id })
}

spec fn are_tidy(changes: [Change], work: Workload, now: Int) -> Bool {
  (every change in changes {
    work.has_order(change.order) and 1 <= change.order.item.born < now
  })
    and every i in 0..changes.size {
      every j in 0..i { changes[i].order.item != changes[j].order.item }
    }
}

pub spec fn are_changes(changes: [Change], course: Course, now: Int) -> Bool {
  opaque

  are_tidy(changes, course.work, now) and every id in 1..first_id(now + 1) {
    not course.work.has(id) or gives_due(changes, course.work, id, course.due(id, now))
  }
}

pub proof fn changes_give_due(changes: [Change], course: Course, now: Int, order: Order) {
  spec id = id_of(order.item)

  require are_changes(changes, course, now),
    course.work.has_order(order),
    1 <= order.item.born <= now

  claim every change in changes {
    change.order.item != order.item or change.due == course.due(id, now)
  }

  claim order.due == course.due(id, now)
    or any change in changes { change.order.item == order.item }
}

// How many slots an undamaged replica has vacant.
pub spec fn stock(course: Course, class: SizeClass, time: Int) -> Int {
  course.pools.by_class[class].slots - course.work.sum(:live(class), born(time) + 1, time)
}

pub spec fn has_surplus(surplus: [Int; 4], course: Course, time: Int) -> Bool {
  every class in 0..class_count {
    course.vacant(class, time).size == stock(course, class, time) + surplus[class]
  }
}

pub proof fn counts_are_bounded(course: Course, time: Int) {
  require time >= 0, course.has_room(time)
  claim every class in 0..class_count {
    slots = course.pools.by_class[class].slots
    course.vacant(class, time).size <= slots and 0 <= stock(course, class, time) <= slots
  } by {
    placement.slots_are_counted(course, class, time)
    workload.pool_is_within_peak(course.work, class, born(time) + 1, time)
  }
}

// Every item in a slot that's yet to be struck is a tenant. So the tracker finds the very item that
// the allocator put under each burst.
pub proof fn struck_item_is_a_tenant(
  tracker: Tracker,
  course: Course,
  forecast: Forecast,
  time: Int,
  now: Int,
  id: Int,
) {
  require tracker.follows(course, forecast, time, now),
    forecast.is_of(course),
    is_placed(course, id, time)
  require forecast.strikes_later(course.slot(id), now)
  claim any tenant in tracker.tenants {
    id_of(tenant.order.item) == id and tenant.slot == course.slot(id)
  }

  (class, slot) = (course.work.class(id), course.slot(id))
  placement.placed_slots_differ(course, id, time)
  prove every index in 0..course.vacant(class, time).size {
    course.vacant(class, time)[index] != slot
  } by {
    placement.vacant_slots_differ(course, class, time, index)
  }

  unfold has_vacancies(tracker.vacancies, tracker.tops, course, forecast, time, now)
  unfold tracker.covers(course, forecast, time, now)
  prove every vacancy in tracker.vacancies { vacancy.slot != slot }
}

pub proof fn tenants_are_placed(
  tracker: Tracker,
  course: Course,
  forecast: Forecast,
  time: Int,
  now: Int,
) {
  require tracker.follows(course, forecast, time, now)
  claim every tenant in tracker.tenants {
    id = id_of(tenant.order.item)
    course.work.has_order(tenant.order)
      and is_placed(course, id, time)
      and tenant.slot == course.slot(id)
  }

  claim every vacancy in tracker.vacancies { is_in_heap(vacancy, course.pools) }
}

// What placing an item does to all that isn't about its own slot.
proof fn placing_keeps_the_rest(tracker: Tracker, course: Course, forecast: Forecast, id: Int) {
  spec now = born(id)

  require tracker.follows(course, forecast, id, now),
    course.work.has(id),
    course.vacant(course.work.class(id), id).size > 0

  claim course.has_room(id + 1) and born(id + 1) == now and is_placed(course, id, id + 1)
  claim has_surplus(tracker.surplus, course, id + 1)
  claim has_tenants(tracker.tenants, tracker.next_event, course, forecast, id + 1, now)
  claim course.due(id, now) == course.work.due(id) > now
  claim every tenant in tracker.tenants { tenant.slot != course.slot(id) }

  workload.item_is_well_made(course.work, id)
  placement.item_is_placed(course, id)
  placement.vacant_slots_differ(course, course.work.class(id), id, course.draw(id))
  unfold has_tenants(tracker.tenants, tracker.next_event, course, forecast, id, now)
}

pub spec fn position_of(course: Course, id: Int) -> Int {
  course.pools.by_class[course.work.class(id)].first + course.draw(id)
}

pub spec fn last_position(course: Course, id: Int) -> Int {
  class = course.work.class(id)
  course.pools.by_class[class].first + course.vacant(class, id).size - 1
}

// What a draw does to a position in any pool's list.
proof fn draw_moves_one_slot(course: Course, id: Int, class: SizeClass, position: Int) {
  require course.work.has(id), course.vacant(course.work.class(id), id).size > 0

  spec last = last_position(course, id)
  claim slot_at(course, class, id + 1, position)
    == if class != course.work.class(id) {
      slot_at(course, class, id, position)
    } else if position >= last {
      none
    } else {
      slot_at(course, class, id, if position == position_of(course, id) { last } else { position })
    }

  claim slot_at(course, course.work.class(id), id, position_of(course, id)) == course.slot(id)
}

proof fn other_homes_are_kept(course: Course, forecast: Forecast, id: Int) {
  spec class = course.work.class(id)

  require course.work.has(id), course.vacant(class, id).size > 0, forecast.is_of(course)
  require not is_active(forecast, class, born(id))
    or last_position(course, id) >= course.pools.by_class[class].shoreline

  claim every hit in forecast.hits {
    hit.cycle <= born(id)
      or not is_at_home(course, id, hit.slot)
      or is_at_home(course, id + 1, hit.slot)
      or (hit.slot == position_of(course, id)
        and hit.slot == course.slot(id)
        and is_active(forecast, class, born(id)))
  } by {
    draw_moves_one_slot(course, id, 2, hit.slot)
    draw_moves_one_slot(course, id, 3, hit.slot)
  }
}

// Whether a tracker needn't hear of an item's allocation.
pub spec fn Tracker.can_ignore(self, course: Course, forecast: Forecast, id: Int) -> Bool {
  class = course.work.class(id)
  not is_active(forecast, class, born(id))
    or (not @needs(forecast, class, born(id), position_of(course, id))
      and last_position(course, id) >= @tops[class])
}

proof fn draw_is_ignored(tracker: Tracker, course: Course, forecast: Forecast, id: Int) {
  spec now = born(id)

  require tracker.follows(course, forecast, id, now), forecast.is_of(course), course.work.has(id)
  require course.vacant(course.work.class(id), id).size > 0,
    tracker.can_ignore(course, forecast, id)

  claim tracker.follows(course, forecast, id + 1, now)

  placing_keeps_the_rest(tracker, course, forecast, id)
  other_homes_are_kept(course, forecast, id)
  unfold has_vacancies(tracker.vacancies, tracker.tops, course, forecast, id, now)
  prove every vacancy in tracker.vacancies {
    is_vacancy(vacancy, tracker.tops, course, forecast, id + 1, now)
  }
}

proof fn empty_row_is_ignored(tracker: Tracker, course: Course, forecast: Forecast, id: Int) {
  spec now = born(id)

  require tracker.follows(course, forecast, id, now), not course.work.has(id), born(id + 1) == now

  claim tracker.follows(course, forecast, id + 1, now)

  unfold tracker.covers(course, forecast, id + 1, now)
}

pub proof fn rows_are_ignored(
  tracker: Tracker,
  course: Course,
  forecast: Forecast,
  from: Int,
  time: Int,
) {
  require tracker.follows(course, forecast, from, born(from)),
    forecast.is_of(course),
    course.has_room(time)
  require from <= time, born(time) == born(from)
  require every id in from..time {
    not course.work.has(id) or tracker.can_ignore(course, forecast, id)
  }

  decreases time - from
  claim tracker.follows(course, forecast, time, born(from))

  if from < time {
    rows_are_ignored(tracker, course, forecast, from, time - 1)
    if course.work.has(time - 1) {
      draw_is_ignored(tracker, course, forecast, time - 1)
    } else {
      empty_row_is_ignored(tracker, course, forecast, time - 1)
    }
  }
}

// Whether these are the vacancies once a position has been drawn, and the last one has filled it.
spec fn are_redrawn(
  before: [Vacancy],
  after: [Vacancy],
  search: Search,
  position: Position,
  last: Position,
) -> Bool {
  after.size == before.size - Int(search.drawn >= 0) and every at in 0..after.size {
    source = if at == search.drawn { before.size - 1 } else { at }
    after[at]
      == if source == search.moved and position != last {
        Vacancy { ..before[source], position }
      } else {
        before[source]
      }
  }
}

spec fn Search.is_of(
  self,
  vacancies: [Vacancy],
  position: Position,
  last: Position,
  shoreline: Position,
) -> Bool {
  -1 <= @drawn < vacancies.size
    and -1 <= @moved < vacancies.size
    and (if @drawn >= 0 {
      vacancies[@drawn].position == position
    } else {
      every vacancy in vacancies { vacancy.position != position }
    })
    and (if @moved >= 0 {
      vacancies[@moved].position == last
    } else {
      every vacancy in vacancies { vacancy.position != last }
    })
    and @is_away == (any vacancy in vacancies { vacancy.slot == position })
    and shoreline <= @top <= max(shoreline, last)
    and every vacancy in vacancies {
      vacancy.position >= last or vacancy.position == position or vacancy.position < @top
    }
}

proof fn vacancies_follow_draw(
  was: Tracker,
  now: Tracker,
  course: Course,
  forecast: Forecast,
  id: Int,
  search: Search,
  position: Position,
  last: Position,
) {
  spec class = course.work.class(id)
  spec cycle = born(id)

  require was.follows(course, forecast, id, cycle),
    course.work.has(id),
    course.vacant(class, id).size > 0
  require position == position_of(course, id), last == last_position(course, id)
  require search.is_of(was.vacancies, position, last, course.pools.by_class[class].shoreline)
  require are_redrawn(was.vacancies, now.vacancies, search, position, last)
  require now.tops[class] >= search.top,
    search.moved < 0 or position == last or now.tops[class] > position
  require every other in 0..class_count { other == class or now.tops[other] == was.tops[other] }

  claim has_vacancies(now.vacancies, now.tops, course, forecast, id + 1, cycle)
  claim every at, vacancy in was.vacancies {
    at == search.drawn or any other in now.vacancies { other.slot == vacancy.slot }
  } by {
    prove now.vacancies[
      if at == was.vacancies.size - 1 {
        if search.drawn >= 0 { search.drawn } else { at }
      } else {
        at
      }
    ].slot == vacancy.slot
  }

  claim search.drawn < 0
    or (course.pools.has_slot(class, was.vacancies[search.drawn].slot)
      and (not is_active(forecast, class, cycle)
        or was.vacancies[search.drawn].slot == course.slot(id)))
  claim not is_active(forecast, class, cycle) or every vacancy in now.vacancies {
    vacancy.position != last and (vacancy.position != position or search.moved >= 0)
  }

  counts_are_bounded(course, id)
  unfold has_vacancies(was.vacancies, was.tops, course, forecast, id, cycle)
  draw_moves_one_slot(course, id, class, position)
  prove every at, vacancy in was.vacancies {
    not is_active(forecast, class, cycle)
      or ((vacancy.position != position or at == search.drawn)
        and (vacancy.position != last or at == search.moved))
  }

  prove every at, vacancy in now.vacancies {
    is_vacancy(vacancy, now.tops, course, forecast, id + 1, cycle)
  } by {
    source = if at == search.drawn { was.vacancies.size - 1 } else { at }
    prove is_vacancy(was.vacancies[source], was.tops, course, forecast, id, cycle)
    draw_moves_one_slot(course, id, course.pools.class_of(vacancy.slot), vacancy.position)
    cases course.pools.class_of(vacancy.slot) == class, source == search.moved
  }

  unfold has_vacancies(now.vacancies, now.tops, course, forecast, id + 1, cycle)
}

// Whether a slot has been found for an item, as it has to be if that slot is yet to be struck.
spec fn Tracker.has_found(self, slot: Slot?, search: Search, position: Position) -> Bool {
  if search.drawn >= 0 {
    @vacancies.get(search.drawn) is some(vacancy) and slot == vacancy.slot
  } else if @lists(position) {
    slot is none
  } else {
    slot == position
  }
}

proof fn draw_is_followed(
  was: Tracker,
  now: Tracker,
  course: Course,
  forecast: Forecast,
  order: Order,
  search: Search,
  position: Position,
  last: Position,
  slot: Slot?,
) {
  spec id = id_of(order.item)
  spec class = order.class
  spec cycle = order.item.born
  spec is_struck = slot is some(found) and forecast.strikes_later(found, cycle)

  require course.work.has_order(order),
    was.follows(course, forecast, id, cycle),
    forecast.is_of(course)
  require course.vacant(class, id).size > 0,
    position == position_of(course, id),
    last == last_position(course, id)
  require last >= course.pools.by_class[class].shoreline
  require search.is_of(was.vacancies, position, last, course.pools.by_class[class].shoreline)
  require are_redrawn(was.vacancies, now.vacancies, search, position, last)
  require now.tops[class]
    == if search.moved >= 0 and position != last {
      max(search.top, position + 1)
    } else {
      search.top
    }

  require every other in 0..class_count { other == class or now.tops[other] == was.tops[other] }
  require now.changes == was.changes,
    now.surplus == was.surplus,
    was.has_found(slot, search, position)
  require if is_struck {
    now.tenants.last() is some(tenant)
      and now.tenants == was.tenants + [tenant]
      and tenant.order == order
      and tenant.due == order.due
      and tenant.slot == slot
      and tenant.struck_in > cycle
      and forecast.spares(tenant.slot, cycle, tenant.struck_in)
      and now.next_event == min(was.next_event, min(order.due, tenant.struck_in))
  } else {
    now.tenants == was.tenants and now.next_event == was.next_event
  }

  claim now.follows(course, forecast, id + 1, cycle)
  claim was.next_event <= cycle or now.next_event > cycle
  claim now.needs_less(
    was,
    course.pools,
    forecast,
    cycle,
    position,
    last,
    search.moved >= 0 and position != last,
  )

  placing_keeps_the_rest(was, course, forecast, id)
  counts_are_bounded(course, id)
  vacancies_follow_draw(was, now, course, forecast, id, search, position, last)
  other_homes_are_kept(course, forecast, id)
  draw_moves_one_slot(course, id, class, position)
  unfold was.covers(course, forecast, id, cycle)
  prove course.pools.has_slot(class, position)
  prove not is_struck or (is_active(forecast, class, cycle) and slot == course.slot(id))
  unfold has_tenants(was.tenants, was.next_event, course, forecast, id + 1, cycle)
  prove has_tenants(now.tenants, now.next_event, course, forecast, id + 1, cycle) by {
    unfold has_tenants(now.tenants, now.next_event, course, forecast, id + 1, cycle)
  }

  prove every hit in forecast.hits {
    hit.cycle <= cycle or not was.lists(hit.slot) or now.lists(hit.slot)
  }

  prove not forecast.strikes_later(position, cycle) or now.lists(position) by {
    prove was.lists(position)
      or is_at_home(course, id, position)
      or not forecast.strikes_later(position, cycle)
  }

  prove now.covers(course, forecast, id + 1, cycle) by {
    unfold now.covers(course, forecast, id + 1, cycle)
  }

  prove every vacancy in now.vacancies {
    vacancy.position == position
      or any other in was.vacancies { other.position == vacancy.position }
  }

  prove not forecast.strikes_later(last, cycle) or was.lists(last)
}

// Whether it needs no positions that it didn't, and neither of two, unless a vacancy has moved to
// the first.
pub spec fn Tracker.needs_less(
  self,
  was: Tracker,
  pools: Pools,
  forecast: Forecast,
  now: Int,
  position: Int,
  last: Int,
  has_moved: Bool,
) -> Bool {
  every class in 0..class_count {
    every at: Position {
      not pools.has_slot(class, at)
        or not @needs(forecast, class, now, at)
        or (at == position and has_moved)
        or (at != position and at != last and was.needs(forecast, class, now, at))
    }
  }
}

// Whether it needs no positions that it didn't a cycle ago, but for its latest vacancies'.
pub spec fn Tracker.needs_only_new(
  self,
  was: Tracker,
  forecast: Forecast,
  before: Int,
  now: Int,
) -> Bool {
  @vacancies.size >= was.vacancies.size and every class in 0..class_count {
    every at: Position {
      not @needs(forecast, class, now, at)
        or was.needs(forecast, class, before, at)
        or any index in was.vacancies.size..@vacancies.size { @vacancies[index].position == at }
    }
  }
}

// An item that isn't a struck tenant keeps its due cycle.
proof fn others_keep_their_dues(
  tracker: Tracker,
  course: Course,
  forecast: Forecast,
  cycle: Int,
  id: Int,
) {
  require 1 <= cycle <= course.cycles,
    forecast.is_of(course),
    tracker.follows(course, forecast, first_id(cycle) - 1, cycle - 1)
  require id >= 0,
    every tenant in tracker.tenants { id_of(tenant.order.item) != id or tenant.struck_in > cycle }
  claim calm.is_spared(course, id, cycle)
  claim not course.work.has(id) or course.due(id, cycle) == course.due(id, cycle - 1)

  time = first_id(cycle) - 1
  if course.is_live(id, cycle) and forecast.strikes_later(course.slot(id), cycle - 1) {
    struck_item_is_a_tenant(tracker, course, forecast, time, cycle - 1, id)
  }

  missed_item_is_spared(forecast, course, id, cycle)
  if course.work.has(id) { calm.spared_item_keeps_its_due(course, id, cycle) }
}

// Whether the changes have this cycle's dues for the first few tenants, and for every item that
// isn't a later one.
spec fn have_noted(
  changes: [Change],
  tenants: [Tenant],
  done: Int,
  course: Course,
  cycle: Int,
) -> Bool {
  are_tidy(changes, course.work, cycle) and every id in 1..first_id(cycle + 1) {
    is_waiting = any at in max(done, 0)..tenants.size { id_of(tenants[at].order.item) == id }
    not course.work.has(id)
      or gives_due(
        changes,
        course.work,
        id,
        course.due(id, if is_waiting { cycle - 1 } else { cycle }),
      )
  }
}

proof fn noting_starts(tracker: Tracker, course: Course, forecast: Forecast, cycle: Int) {
  require 1 <= cycle <= course.cycles,
    forecast.is_of(course),
    tracker.follows(course, forecast, first_id(cycle) - 1, cycle - 1)
  claim have_noted(tracker.changes, tracker.tenants, 0, course, cycle)
  claim every tenant in tracker.tenants {
    id = id_of(tenant.order.item)
    is_tenant(tenant, course, forecast, first_id(cycle) - 1, cycle - 1)
      and tracker.next_event <= min(tenant.due, tenant.struck_in)
      and course.due(id, cycle) >= cycle
      and (id != 0 or course.due(id, cycle) == tenant.due)
      and (tenant.struck_in == cycle or course.due(id, cycle) == tenant.due)
  } by {
    id = id_of(tenant.order.item)

    if tenant.struck_in > cycle { others_keep_their_dues(tracker, course, forecast, cycle, id) }
  }

  claim every i in 0..tracker.tenants.size {
    every j in 0..i { tracker.tenants[i].slot != tracker.tenants[j].slot }
  }

  prove every id in 1..first_id(cycle + 1) {
    not course.work.has(id)
      or (any tenant in tracker.tenants { id_of(tenant.order.item) == id })
      or course.due(id, cycle) == course.due(id, cycle - 1)
  } by {
    others_keep_their_dues(tracker, course, forecast, cycle, id)
  }
}

// Whether a tenant has its due cycle and its next strike as they are after a cycle's bursts.
spec fn is_noted(
  was: Tenant,
  tenant: Tenant,
  course: Course,
  forecast: Forecast,
  cycle: Int,
) -> Bool {
  tenant.order == was.order
    and tenant.slot == was.slot
    and tenant.due == course.due(id_of(was.order.item), cycle)
    and if tenant.struck_in > cycle {
      forecast.spares(tenant.slot, cycle, tenant.struck_in)
        and forecast.strikes_later(tenant.slot, cycle)
    } else {
      not forecast.strikes_later(tenant.slot, cycle)
    }
}

proof fn noting_ends(
  was: Tracker,
  now: Tracker,
  noted: [Tenant],
  course: Course,
  forecast: Forecast,
  cycle: Int,
) {
  spec time = first_id(cycle) - 1

  require 1 <= cycle <= course.cycles,
    forecast.is_of(course),
    was.follows(course, forecast, time, cycle - 1)
  require now == Tracker { ..was, tenants: now.tenants, changes: now.changes }
  require was.next_event == cycle or noted == was.tenants
  require have_noted(now.changes, was.tenants, was.tenants.size, course, cycle)
  require noted.size == was.tenants.size,
    every at in 0..noted.size {
      is_noted(was.tenants[at], noted[at], course, forecast, cycle)
    }

  require every tenant in now.tenants {
    tenant.struck_in > cycle and any other in noted { other == tenant }
  }

  require every tenant in noted {
    tenant.struck_in <= cycle or any other in now.tenants { other == tenant }
  }

  require every i in 0..now.tenants.size {
    every j in 0..i { now.tenants[i].slot != now.tenants[j].slot }
  }

  claim now.follows(course, forecast, time, cycle)
  claim now.needs_only_new(was, forecast, cycle - 1, cycle)

  noting_starts(was, course, forecast, cycle)

  prove every hit in forecast.hits {
    hit.cycle <= cycle or not was.lists(hit.slot) or now.lists(hit.slot)
  }
}

// A cycle that has no event strikes no live item.
pub proof fn no_tenant_is_struck(tracker: Tracker, course: Course, forecast: Forecast, cycle: Int) {
  spec time = first_id(cycle) - 1

  require 1 <= cycle <= course.cycles,
    forecast.is_of(course),
    tracker.follows(course, forecast, time, cycle - 1)
  require tracker.next_event > cycle

  claim tracker.follows(course, forecast, time, cycle) and calm.is_quiet(course, cycle)
  claim tracker.needs_only_new(tracker, forecast, cycle - 1, cycle)

  prove every id in 0..first_id(cycle + 1) {
    calm.is_spared(course, id, cycle)
      and (not course.work.has(id) or course.due(id, cycle) == course.due(id, cycle - 1))
  } by {
    others_keep_their_dues(tracker, course, forecast, cycle, id)
  }
}

// How many more of a pool's items below an id are freed in a cycle than would have been.
spec fn extra_frees(changes: [Change], class: Int, cycle: Int, below: Int) -> Int {
  claim -changes.size <= result <= changes.size

  change = changes.last() else return 0
  is_counted = change.order.class == class and id_of(change.order.item) < below
  extra_frees(changes[..changes.size - 1], class, cycle, below)
    + if is_counted { change.extra_frees(cycle) } else { 0 }
}

proof fn one_id_has_one_change(
  changes: [Change],
  work: Workload,
  class: Int,
  cycle: Int,
  id: Int,
  due: Int,
) {
  require are_tidy(changes, work, cycle),
    every change in changes { id_of(change.order.item) != id or change.due == due }
  decreases changes.size
  claim extra_frees(changes, class, cycle, id + 1)
    == extra_frees(changes, class, cycle, id)
      + if work.class(id) == class and any change in changes { id_of(change.order.item) == id } {
        Int(due == cycle) - Int(work.due(id) == cycle)
      } else {
        0
      }

  if changes.size > 0 {
    one_id_has_one_change(changes[..changes.size - 1], work, class, cycle, id, due)
  }
}

proof fn changes_account_for_frees(
  changes: [Change],
  course: Course,
  class: SizeClass,
  cycle: Int,
  below: Int,
) {
  require are_changes(changes, course, cycle), 0 <= below <= first_id(cycle)
  decreases below
  claim course.sum(:due(class), cycle, below)
    == course.work.sum(:due(class), cycle, below) + extra_frees(changes, class, cycle, below)

  if below > 0 {
    id = below - 1
    changes_account_for_frees(changes, course, class, cycle, id)

    one_id_has_one_change(changes, course.work, class, cycle, id, course.due(id, cycle))
  }
}

// Where a freed item's slot ends up.
proof fn freed_slot_is_listed(course: Course, cycle: Int, id: Int) {
  spec class = course.work.class(id)
  spec time = first_id(cycle)
  spec position = course.pools.by_class[class].first
    + course.vacant(class, time).size
    - 1
    - course.sum(:due(class), cycle, id)

  require cycle >= 1, id >= 0, course.has_room(time - 1), course.is_due(id, cycle)

  claim slot_at(course, class, time, position) == course.slot(id)
  claim course.pools.has_slot(class, position) and course.pools.has_slot(class, course.slot(id))

  placement.items_are_freed(course, cycle)
  placement.freed_in_order(course, class, cycle, 0)
  placement.due_follows_life(course, id, cycle)
  placement.placed_slots_differ(course, id, time - 1)
  counts_are_bounded(course, time)
  prove course.freed(class, cycle, 0).get(course.swept(:due(class), cycle, id + 1))
    == course.slot(id)
}

// Whether the new vacancies are those of the first few tenants that are due.
spec fn Tracker.has_released(self, was: Tracker, done: Int, course: Course, cycle: Int) -> Bool {
  @vacancies.size >= was.vacancies.size
    and @vacancies[..was.vacancies.size] == was.vacancies
    and @has_tops(course.pools)
    and (every class in 0..class_count { @tops[class] >= was.tops[class] })
    and (every at in was.vacancies.size..@vacancies.size {
      vacancy = @vacancies[at]
      class = course.pools.class_of(vacancy.slot)
      is_in_heap(vacancy, course.pools)
        and slot_at(course, class, first_id(cycle), vacancy.position) == vacancy.slot
        and vacancy.position < @tops[class]
        and (any index in 0..min(done, was.tenants.size) {
          was.tenants[index].slot == vacancy.slot
        })
        and every other in was.vacancies.size..at { @vacancies[other].slot != vacancy.slot }
    })
    and every index in 0..min(done, was.tenants.size) {
      was.tenants[index].due != cycle
        or any vacancy in @vacancies { vacancy.slot == was.tenants[index].slot }
    }
}

proof fn releasing_ends(
  was: Tracker,
  now: Tracker,
  course: Course,
  forecast: Forecast,
  cycle: Int,
) {
  spec time = first_id(cycle)

  require 1 <= cycle, forecast.is_of(course), was.follows(course, forecast, time - 1, cycle)
  require now.has_released(was, was.tenants.size, course, cycle),
    now.changes == was.changes,
    has_surplus(now.surplus, course, time)
  require every tenant in now.tenants {
    tenant.due != cycle
      and now.next_event <= min(tenant.due, tenant.struck_in)
      and any other in was.tenants { other == tenant }
  }

  require every tenant in was.tenants {
    tenant.due == cycle or any other in now.tenants { other == tenant }
  }

  require every i in 0..now.tenants.size {
    every j in 0..i { now.tenants[i].slot != now.tenants[j].slot }
  }

  claim now.follows(course, forecast, time, cycle)
  claim now.needs_only_new(was, forecast, cycle, cycle)

  tenants_can_leave(was, course, forecast, cycle)

  prove every vacancy in was.vacancies {
    every tenant in was.tenants { vacancy.slot != tenant.slot }
  } by {
    tenant_is_not_vacant(tenant, vacancy, was.tops, course, forecast, time - 1, cycle)
  }

  prove every hit in forecast.hits { not was.lists(hit.slot) or now.lists(hit.slot) }
  prove every hit in forecast.hits {
    not is_at_home(course, time - 1, hit.slot) or is_at_home(course, time, hit.slot)
  }
}

proof fn tenant_is_not_vacant(
  tenant: Tenant,
  vacancy: Vacancy,
  tops: [Position; 4],
  course: Course,
  forecast: Forecast,
  time: Int,
  now: Int,
) {
  require forecast.is_of(course), course.has_room(time)
  require is_tenant(tenant, course, forecast, time, now),
    is_vacancy(vacancy, tops, course, forecast, time, now)
  claim vacancy.slot != tenant.slot

  class = course.pools.class_of(vacancy.slot)
  if vacancy.slot == tenant.slot {
    placement.vacant_slots_differ(
      course,
      class,
      time,
      vacancy.position - course.pools.by_class[class].first,
    )
  }
}

proof fn tenants_can_leave(tracker: Tracker, course: Course, forecast: Forecast, cycle: Int) {
  spec time = first_id(cycle)

  require 1 <= cycle, tracker.follows(course, forecast, time - 1, cycle)

  claim every tenant in tracker.tenants {
    id = id_of(tenant.order.item)
    course.work.has_order(tenant.order)
      and tenant.slot == course.slot(id)
      and born(id) < cycle
      and tenant.struck_in > cycle
      and tenant.due >= cycle
      and tracker.next_event <= min(tenant.due, tenant.struck_in)
      and if tenant.due == cycle {
        course.is_due(id, cycle)
      } else {
        is_tenant(tenant, course, forecast, time, cycle)
      }
  }

  claim every i in 0..tracker.tenants.size {
    every j in 0..i { tracker.tenants[i].slot != tracker.tenants[j].slot }
  }
}

// A cycle that has no event, in a replica that has healed, frees nothing that it follows.
pub proof fn no_tenant_is_freed(tracker: Tracker, course: Course, forecast: Forecast, cycle: Int) {
  spec time = first_id(cycle)

  require 1 <= cycle,
    forecast.is_of(course),
    tracker.follows(course, forecast, time - 1, cycle),
    tracker.next_event > cycle
  require calm.has_healed(course, cycle), calm.has_healed(course, cycle + 1)

  claim tracker.follows(course, forecast, time, cycle)

  prove has_surplus(tracker.surplus, course, time) by {
    prove every class in 0..class_count {
      tracker.surplus[class] == 0 and course.vacant(class, time).size == stock(course, class, time)
    } by {
      placement.slots_are_counted(course, class, time)
      calm.same_items_are_live(course, class, cycle, time - 1)
    }
  }

  releasing_ends(tracker, tracker, course, forecast, cycle)
}

// Whether it lists the first few targets' slots, where they start out.
spec fn Tracker.has_started(self, pools: Pools, forecast: Forecast, done: Int) -> Bool {
  self == Tracker { vacancies: @vacancies, tops: @tops }
    and @has_tops(pools)
    and (every at, vacancy in @vacancies {
      is_in_heap(vacancy, pools)
        and vacancy.position == vacancy.slot
        and vacancy.slot < @tops[pools.class_of(vacancy.slot)]
        and every other in 0..at { @vacancies[other].slot != vacancy.slot }
    })
    and every number in 0..min(done, forecast.slots.size) {
      slot = forecast.slots[number]
      slot < pools.by_class[pools.class_of(slot)].shoreline
        or any vacancy in @vacancies { vacancy.slot == slot }
    }
}

pub spec fn Tracker.is_new(self, pools: Pools, forecast: Forecast) -> Bool {
  @has_started(pools, forecast, forecast.slots.size)
}

pub proof fn new_tracker_follows(tracker: Tracker, course: Course, forecast: Forecast) {
  require tracker.is_new(course.pools, forecast), forecast.is_of(course)
  claim tracker.follows(course, forecast, 0, 0) and tracker.next_event > 0
}

spec fn is_rescheduled(before: [Change], after: [Change], id: Int, due: Int) -> Bool {
  (any change in after { id_of(change.order.item) == id })
    and (every change in after {
      if id_of(change.order.item) == id {
        change.due == due
      } else {
        any other in before { other == change }
      }
    })
    and after.size >= before.size
    and every at in 0..before.size { after[at].order == before[at].order }
}

proof fn one_more_is_noted(
  before: [Change],
  after: [Change],
  tenants: [Tenant],
  done: Int,
  course: Course,
  cycle: Int,
) {
  require 0 <= done < tenants.size,
    have_noted(before, tenants, done, course, cycle),
    are_tidy(after, course.work, cycle)

  spec item = id_of(tenants[done].order.item)

  require every at in done + 1..tenants.size { id_of(tenants[at].order.item) != item }
  require if course.due(item, cycle) == course.due(item, cycle - 1) {
    after == before
  } else {
    is_rescheduled(before, after, item, course.due(item, cycle))
  }

  claim have_noted(after, tenants, done + 1, course, cycle)

  prove every id in 1..first_id(cycle + 1) {
    is_waiting = any at in done + 1..tenants.size { id_of(tenants[at].order.item) == id }
    not course.work.has(id)
      or gives_due(
        after,
        course.work,
        id,
        course.due(id, if is_waiting { cycle - 1 } else { cycle }),
      )
  } by {
    was_waiting = any at in done..tenants.size { id_of(tenants[at].order.item) == id }
    prove gives_due(
      before,
      course.work,
      id,
      course.due(id, if was_waiting { cycle - 1 } else { cycle }),
    )
  }
}
