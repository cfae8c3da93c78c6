// What a sortie knows of its mission.
part of sortie

// A cycle's progress counts the rows of one replica's allocations, and then the next's.
pub const replica_rows = 31
pub const all_rows = 3 * replica_rows

pub spec fn row_of(index: Int, progress: Int) -> Int {
  (progress - replica_rows * index).clamp(0, replica_rows)
}

pub spec fn Sortie.mission(self) -> Mission { Mission { seed: @seed, settings: @settings } }

pub spec fn Sortie.course(self, index: Int) -> Course { @mission().course(index) }

// Whether it has followed the mission through a cycle's sweeps, and some of its allocations. A
// replica that runs out of memory in the rest would make this cycle's vote another.
pub spec fn Sortie.is_at(self, cycle: Int, progress: Int) -> Bool {
  opaque

  @is_sound(cycle, progress)
    and @tally.errors == @steady_errors()
    and (not @has_room(cycle) or @tally.is_of(@mission(), cycle))
}

spec fn Sortie.is_sound(self, cycle: Int, progress: Int) -> Bool {
  0 <= cycle <= @settings.cycles
    and @pools == @course(0).pools
    and @shape == @course(0).storm.shape
    and @tally.is_within(cycle)
    and every index in 0..3 {
      @forecast.is_of(@course(index))
        and @replicas[index].is_at(@course(index), @forecast, cycle, row_of(index, progress))
    }
}

spec fn Sortie.has_room(self, cycle: Int) -> Bool {
  every index in 0..3 { @replicas[index].has_room(@course(index), cycle) }
}

pub proof fn sortie_is_sound(sortie: Sortie, cycle: Int, progress: Int) {
  require sortie.is_at(cycle, progress)
  claim sortie.is_sound(cycle, progress)
  claim every index, replica in sortie.replicas {
    course = sortie.course(index)
    replica.fault is not none
      or (course.has_room(first_id(cycle) + row_of(index, progress))
        and replica.tracker.has_tops(course.pools)
        and replica.tracker.next_event > cycle
        and (every vacancy in replica.tracker.vacancies {
          tracker.is_in_heap(vacancy, course.pools)
        })
        and every class in 0..class_count {
          -(1 << 32) < replica.tracker.surplus[class] < 1 << 32
            and (cycle == 0
              or course.vacant(class, first_id(cycle)).size
                == tracker.stock(course, class, first_id(cycle)) + replica.tracker.surplus[class])
        })
  } by {
    replica_has_its_surplus(
      replica,
      sortie.course(index),
      sortie.forecast,
      cycle,
      row_of(index, progress),
    )
  }
}

pub spec fn Sortie.is_same_mission(self, was: Sortie) -> Bool {
  @seed == was.seed
    and @settings == was.settings
    and @lane == was.lane
    and identical(@forecast, was.forecast)
}

// Whether nothing has changed but what one replica's allocations for a list can.
pub spec fn Sortie.has_only_placed(self, was: Sortie, index: ReplicaIndex, list: Kind) -> Bool {
  self == Sortie { ..was, replicas: @replicas, max_flags: @max_flags }
    and @replicas[index].has_only_placed(was.replicas[index], list)
    and every other in 0..3 { other == index or @replicas[other] == was.replicas[other] }
}

proof fn replica_goes_on(
  was: Sortie,
  now: Sortie,
  cycle: Int,
  index: ReplicaIndex,
  list: Kind,
  progress: Int,
  later: Int,
) {
  require was.is_at(cycle, progress), now.has_only_placed(was, index, list)
  require replica_rows * index <= progress <= later <= replica_rows * (index + 1)
  require now.replicas[index].is_at(now.course(index), now.forecast, cycle, row_of(index, later))
  claim now.is_at(cycle, later)

  prove now.steady_errors() == was.steady_errors() and now.has_room(cycle) == was.has_room(cycle)
}

proof fn launch_goes_on(sortie: Sortie, index: ReplicaIndex) {
  require sortie.is_at(0, replica_rows * index + 1), sortie.replicas[index].fault is none
  claim sortie.is_at(0, replica_rows * (index + 1))

  unfold sortie.is_at(0, replica_rows * index + 1)
  tracked_replica.control_block_is_alone(
    sortie.replicas[index],
    sortie.course(index),
    sortie.forecast,
  )
}

// Whether every position that a replica has to hear of is flagged.
pub spec fn Sortie.is_watched(self, watchlist: Watchlist, cycle: Int) -> Bool {
  opaque

  every index in 0..3 {
    every class in 0..class_count {
      every at: Position {
        not @pools.has_slot(class, at)
          or not @replicas[index].needs(@forecast, class, cycle, at)
          or watchlist.has(Watcher { lane: @lane, replica: index, class }, at)
      }
    }
  }
}

// Another lane's sortie takes none of its flags away.
pub proof fn flags_are_kept(
  sortie: Sortie,
  before: Watchlist,
  after: Watchlist,
  cycle: Int,
  lane: Lane,
) {
  require sortie.is_watched(before, cycle), after.has_kept(before, lane), sortie.lane != lane
  claim sortie.is_watched(after, cycle)
}

spec fn Sortie.has_flagged_targets(self, watchlist: Watchlist, count: Int) -> Bool {
  every number in 0..min(count, @forecast.slots.size) {
    slot = @forecast.slots[number]
    every index in 0..3 {
      watchlist.has(Watcher { lane: @lane, replica: index, class: @pools.class_of(slot) }, slot)
    }
  }
}

spec fn Sortie.has_flagged(
  self,
  watchlist: Watchlist,
  index: ReplicaIndex,
  vacancy: tracker.Vacancy,
) -> Bool {
  watchlist.has(
    Watcher { lane: @lane, replica: index, class: @pools.class_of(vacancy.slot) },
    vacancy.position,
  )
}

spec fn Sortie.has_flagged_vacancies(
  self,
  watchlist: Watchlist,
  index: ReplicaIndex,
  first: Size,
) -> Bool {
  vacancies = @replicas[index].tracker.vacancies
  every at in first..vacancies.size { @has_flagged(watchlist, index, vacancies[at]) }
}

proof fn all_is_flagged(was: Sortie, now: Sortie, watchlist: Watchlist, cycle: Int, progress: Int) {
  require was.is_at(cycle, progress), now == Sortie { ..was, max_flags: now.max_flags }
  require was.has_flagged_targets(watchlist, was.forecast.slots.size),
    every index in 0..3 { was.has_flagged_vacancies(watchlist, index, 0) }
  claim now.is_at(cycle, progress)
  claim now.is_watched(watchlist, cycle)

  // Without this step, the first claim needs the prover's longer search.
  prove now.steady_errors() == was.steady_errors()

  sortie_is_sound(was, cycle, progress)
  unfold was.is_at(cycle, progress)
  unfold now.is_at(cycle, progress)
  prove every number, hit in was.forecast.hits { hit.slot == was.forecast.slots[number] }
  unfold now.is_watched(watchlist, cycle)
}

proof fn flags_follow_draw(
  was: Sortie,
  now: Sortie,
  before: Watchlist,
  after: Watchlist,
  cycle: Int,
  index: ReplicaIndex,
  class: SizeClass,
  position: Position,
  last: Position,
  has_moved: Bool,
) {
  require was.is_watched(before, cycle), now.has_only_placed(was, index, list_of(class))
  require now.replicas[index].tracker.needs_less(
    was.replicas[index].tracker,
    was.pools,
    was.forecast,
    cycle,
    position,
    last,
    has_moved,
  )
  require was.pools.has_slot(class, position),
    not has_moved or after.has(Watcher { lane: was.lane, replica: index, class }, position)
  require every other: Watcher {
    every at: Position {
      at >= was.pools.slot_count()
        or (other.replica == index and (at == position or at == last))
        or after.has(other, at)
        or not before.has(other, at)
    }
  }

  claim now.is_watched(after, cycle)
}

// Whether a replica's tracker needn't hear of an allocation, going by the watchlist.
pub spec fn Sortie.can_pass(
  self,
  watchlist: Watchlist,
  cycle: Int,
  index: ReplicaIndex,
  kind: Kind,
  row: Size,
) -> Bool {
  course = @course(index)
  manifest = course.work.manifest(cycle)
  class = manifest.class(kind, row)
  tracked = @replicas[index].tracker
  spare = course.pools.by_class[class].first
    + tracker.stock(course, class, first_id(cycle))
    + tracked.surplus[class]
    - tracked.tops[class]
  position = u32.wrap(position_of(course, first_id(cycle) + first_row(kind) + row))
  row >= manifest.count(kind)
    or not is_active(@forecast, class, cycle)
    or ((row < spare
        or manifest.count_in_pool(class, row) < spare
        or manifest.taken(class) <= spare)
      and not watchlist.has(
        Watcher { lane: @lane, replica: index, class: min(class, 2) },
        position,
      ))
}

pub proof fn rows_pass_by(
  sortie: Sortie,
  watchlist: Watchlist,
  cycle: Int,
  index: ReplicaIndex,
  kind: Kind,
  from: Int,
  until: Int,
) {
  spec start = replica_rows * index + first_row(kind)
  spec course = sortie.course(index)
  spec flier = sortie.replicas[index]

  require cycle >= 1, kind is not :control, 0 <= from <= until <= rows(kind)
  require sortie.is_at(cycle, start + from),
    sortie.is_watched(watchlist, cycle),
    flier.has_room(course, cycle)
  require flier.fault is not none
    or every row in from..until { sortie.can_pass(watchlist, cycle, index, kind, row) }

  claim sortie.is_at(cycle, start + until)

  unfold sortie.is_at(cycle, start + from)
  if flier.fault is none {
    prove every row in from..until {
      flier.can_skip(course, sortie.forecast, cycle, kind, row)
    } by {
      prove sortie.can_pass(watchlist, cycle, index, kind, row)
      if row < course.work.manifest(cycle).count(kind) {
        item_has_its_place(course, cycle, kind, row)
        id = first_id(cycle) + first_row(kind) + row
        tracker.counts_are_bounded(course, id)
        prove course.pools.has_slot(course.work.class(id), position_of(course, id))
        needed_position_is_flagged(
          sortie,
          watchlist,
          cycle,
          index,
          course.work.class(id),
          u32.wrap(position_of(course, id)),
        )
      }
    }
  }

  rows_are_skipped(flier, course, sortie.forecast, cycle, kind, from, until)
  replica_goes_on(sortie, sortie, cycle, index, kind, start + from, start + until)
}

proof fn needed_position_is_flagged(
  sortie: Sortie,
  watchlist: Watchlist,
  cycle: Int,
  index: ReplicaIndex,
  class: SizeClass,
  at: Position,
) {
  require sortie.is_watched(watchlist, cycle), sortie.pools.has_slot(class, at)
  claim not sortie.replicas[index].needs(sortie.forecast, class, cycle, at)
    or watchlist.has(Watcher { lane: sortie.lane, replica: index, class: min(class, 2) }, at)
}

spec fn has_bit(bits: u32, at: Int) -> Bool { 0 <= at < 32 and ((bits >> at) & 1) != 0 }

// Whether start_cycle can be left out for the cycles between these two.
pub spec fn Sortie.can_rest(self, cycle: Int, until: Int) -> Bool {
  until == cycle + 1
    or (cycle < until <= @forecast.last_cycle
      and every index in 0..3 { @replicas[index].is_resting(until - 1) })
}

proof fn cycle_is_over(sortie: Sortie, cycle: Int) {
  require sortie.is_at(cycle, all_rows)
  claim sortie.is_sound(cycle, all_rows)
    and sortie.tally.errors == sortie.steady_errors()
    and sortie.tally.is_of(sortie.mission(), cycle)

  sortie_is_sound(sortie, cycle, all_rows)
  prove every index in 0..3 { sortie.replicas[index].has_room(sortie.course(index), cycle) }
}

pub proof fn sortie_rests(sortie: Sortie, watchlist: Watchlist, cycle: Int, until: Int) {
  require 1 <= cycle < until,
    sortie.is_at(cycle - 1, all_rows),
    sortie.is_watched(watchlist, cycle - 1),
    sortie.can_rest(cycle - 1, until)
  claim sortie.is_at(cycle, 0)
    and sortie.is_watched(watchlist, cycle)
    and sortie.can_rest(cycle, until)
    and cycle < sortie.settings.cycles

  cycle_is_over(sortie, cycle - 1)
  prove every index in 0..3 {
    sortie.has_started(sortie, watchlist, cycle, index, sortie.tally.errors[index])
  } by {
    tracked_replica.replica_rests(
      sortie.replicas[index],
      sortie.course(index),
      sortie.forecast,
      cycle,
    )
  }

  if sortie.has_room(cycle) {
    tally.cycle_is_counted(sortie.tally, sortie.mission(), cycle)
  }

  cycle_has_started(sortie, sortie, watchlist, watchlist, cycle, sortie.tally.errors)
}

// Whether a replica has made a cycle's sweep, with this error.
spec fn Sortie.has_started(
  self,
  was: Sortie,
  watchlist: Watchlist,
  cycle: Int,
  index: ReplicaIndex,
  error: flight.Output?,
) -> Bool {
  (flier, course) = (@replicas[index], @course(index))
  flier.is_at(course, @forecast, cycle, 0)
    and flier.needs_only_new(was.replicas[index], @forecast, cycle)
    and (not flier.has_room(course, cycle) or is_ballot_error(error, course, cycle))
    and @has_flagged_vacancies(watchlist, index, was.replicas[index].tracker.vacancies.size)
}

proof fn cycle_has_started(
  was: Sortie,
  now: Sortie,
  before: Watchlist,
  after: Watchlist,
  cycle: Int,
  errors: Ballots,
) {
  require 1 <= cycle <= was.settings.cycles,
    was.is_sound(cycle - 1, all_rows),
    was.is_watched(before, cycle - 1),
    after.covers(before)
  require now == Sortie { ..was, replicas: now.replicas, tally: now.tally }
  require every index in 0..3 { now.has_started(was, after, cycle, index, errors[index]) }
  require now.tally.is_within(cycle),
    now.tally.errors == now.steady_errors(),
    not now.has_room(cycle) or now.tally.is_of(now.mission(), cycle)
  claim now.is_at(cycle, 0) and now.is_sound(cycle, 0) and now.is_watched(after, cycle)

  sortie_is_sound(now, cycle, 0)
  prove every index in 0..3 {
    every class in 0..class_count {
      every at: Position {
        not now.pools.has_slot(class, at)
          or not now.replicas[index].needs(now.forecast, class, cycle, at)
          or after.has(Watcher { lane: now.lane, replica: index, class }, at)
      }
    }
  } by {
    (known, vacancies) =
      (was.replicas[index].tracker.vacancies.size, now.replicas[index].tracker.vacancies)
    if was.replicas[index].needs(now.forecast, class, cycle - 1, at) {
      prove before.has(Watcher { lane: now.lane, replica: index, class }, at)
    } else {
      prove any new in known..vacancies.size { vacancies[new].position == at }
      prove every new in known..vacancies.size {
        vacancies[new].position != at or now.pools.class_of(vacancies[new].slot) == class
      } by {
        prove tracker.is_in_heap(vacancies[new], now.pools)
      }
    }
  }
}

// Whether its votes and its faults are the mission's, at the end of a cycle.
spec fn Sortie.is_done(self, cycle: Int) -> Bool {
  @tally.is_within(cycle)
    and @tally.is_of(@mission(), cycle)
    and every index in 0..3 { @replicas[index].has_fault_of(@course(index), cycle) }
}

proof fn settled_sortie_is_done(sortie: Sortie, cycle: Int, later: Int) {
  require 1 <= cycle <= later <= sortie.settings.cycles, sortie.is_at(cycle, 0)
  require every index in 0..3 { sortie.replicas[index].is_settled(cycle, sortie.forecast) }
  decreases later
  claim sortie.is_done(later)

  prove every index in 0..3 {
    (flier, course) = (sortie.replicas[index], sortie.course(index))
    flier.has_room(course, later)
      and flier.has_fault_of(course, later)
      and (later == cycle or is_ballot_error(sortie.tally.errors[index], course, later))
  } by {
    tracked_replica.settled_replica_is_steady(
      sortie.replicas[index],
      sortie.course(index),
      sortie.forecast,
      cycle,
      later,
    )
  }

  if later > cycle {
    settled_sortie_is_done(sortie, cycle, later - 1)
    tally.cycle_is_counted(sortie.tally, sortie.mission(), later)
  }
}
