// What a fleet knows of the mission in each of its lanes.
part of fleet

import ../tracked_replica

// Whether a mission is yet to land.
spec fn Roster.awaits(self, seed: u64) -> Bool {
  @first_seed + @launched <= seed < @first_seed + @missions
    or any lane in 0..lane_count { has(@taken, lane) and @seeds[lane] == seed }
}

spec fn Roster.is_tidy(self) -> Bool {
  @first_seed + @missions <= 1 << 64
    and @launched <= @missions
    and @taken <= all_lanes
    and every lane in 0..lane_count {
      not has(@taken, lane)
        or (@seeds[lane] < @first_seed + @launched
          and every other in 0..lane { not has(@taken, other) or @seeds[other] != @seeds[lane] })
    }
}

spec fn Fleet.work_left(self) -> (Int, Int, Int, Int) {
  (@roster.missions - @roster.launched, max(@roster.deadline - @tick, 0), @awake, @roster.taken)
}

spec fn Fleet.has_less_work(self, was: Fleet) -> Bool {
  (now, before) = (@work_left(), was.work_left())
  now.0 < before.0
    or (now.0 == before.0
      and (now.1 < before.1
        or (now.1 == before.1 and (now.2 < before.2 or (now.2 == before.2 and now.3 < before.3)))))
}

spec fn Fleet.is_in_order(self) -> Bool {
  @roster.is_tidy()
    and @pools == Pools.new(@settings.slack)
    and @watchlist.is_for(@pools)
    and @berths.size == lane_count
    and @tick >= 1
    and @busy <= all_lanes
    and @awake <= all_lanes
    and every lane in 0..lane_count {
      (has(@busy, lane) or not has(@awake, lane))
        and (has(@roster.taken, lane) or not has(@busy, lane))
    }
}

// Whether every sortie is where its mission's courses are, between two ticks.
spec fn Fleet.is_sound(self) -> Bool {
  @is_in_order() and every lane in 0..lane_count { not has(@busy, lane) or @waits(lane) }
}

spec fn Fleet.mission(self, lane: Lane) -> Mission {
  Mission { seed: @roster.seeds[lane], settings: @settings }
}

spec fn Fleet.berth(self, lane: Lane) -> Berth { @berths.get(lane) else Berth {} }

spec fn Fleet.cycle(self, lane: Lane) -> Int { @tick - @berth(lane).origin }

spec fn Fleet.has_berth(self, lane: Lane) -> Bool {
  berth = @berth(lane)
  sortie = berth.sortie else return false
  sortie.mission() == @mission(lane)
    and sortie.lane == lane
    and berth.origin < last_tick
    and berth.origin + @settings.cycles <= @roster.deadline
    and 1 <= @cycle(lane) <= @settings.cycles
    and every class in 0..class_count {
      @last_bursts[min(class, 2)][lane] >= berth.origin + sortie.forecast.last_cycles[class]
    }
}

spec fn Fleet.follows_replica(self, lane: Lane, sortie: Sortie, index: ReplicaIndex) -> Bool {
  replica = sortie.replicas[index]
  has(@running[index], lane) == (replica.fault is none)
    and (replica.fault is not none
      or @layouts[index].is_following(lane, replica.tracker.surplus, replica.tracker.tops, @pools))
}

spec fn Fleet.is_following(self, lane: Lane) -> Bool {
  @berth(lane).sortie is some(sortie)
    and every index in 0..3 { @follows_replica(lane, sortie, index) }
}

// Whether a sortie has no event after a cycle, until its lane wakes.
spec fn Fleet.can_sleep(self, lane: Lane, cycle: Int) -> Bool {
  @berth(lane).sortie is some(sortie) and sortie.can_rest(cycle, @wakes[lane] - @berth(lane).origin)
}

// Whether the first few replicas have made this tick's draws, and the rest are about to.
spec fn Fleet.has_draws(self, lane: Lane, drawn: Int) -> Bool {
  every index in 0..3 {
    not has(@running[index], lane)
      or is_drawn_until(
        @mission(lane).course(index),
        @layouts[index].rng(lane),
        @cycle(lane) + Int(index < drawn),
      )
  }
}

// Whether a lane is ready for this tick's cycle, and has started it unless it's awake.
spec fn Fleet.waits(self, lane: Lane) -> Bool {
  opaque

  (cycle, work) = (@cycle(lane), @mission(lane).work())
  sortie = @berth(lane).sortie else return false
  @has_berth(lane)
    and @is_following(lane)
    and @has_draws(lane, 0)
    and @survey.has_read(lane, @berth(lane).origin, work, cycle)
    and @stocks.is_before(lane, work, @pools, cycle)
    and if has(@awake, lane) {
      sortie.is_at(cycle - 1, all_rows) and sortie.is_watched(@watchlist, cycle - 1)
    } else {
      cycle < @settings.cycles
        and sortie.is_at(cycle, 0)
        and sortie.is_watched(@watchlist, cycle)
        and @can_sleep(lane, cycle)
    }
}

// Whether a lane is part of the way through this tick's allocations.
spec fn Fleet.records(self, lane: Lane, progress: Int, drawn: Int) -> Bool {
  opaque

  (cycle, work) = (@cycle(lane), @mission(lane).work())
  sortie = @berth(lane).sortie else return false
  @has_berth(lane)
    and @is_following(lane)
    and @has_draws(lane, drawn)
    and @survey.has_read(lane, @berth(lane).origin, work, cycle + 1)
    and @survey.manifest(@tick, lane) == work.manifest(cycle)
    and @stocks.has_run(lane, work, @pools, cycle)
    and cycle < @settings.cycles
    and sortie.is_at(cycle, progress)
    and sortie.is_watched(@watchlist, cycle)
    and @can_sleep(lane, cycle)
}

// Whether a lane has a replica's draws, and its sortie has been through some rows of them.
spec fn Fleet.has_news(self, lane: Lane, index: ReplicaIndex, row: Int, alerts: Alerts) -> Bool {
  opaque

  (cycle, course) = (@cycle(lane), @mission(lane).course(index))
  sortie = @berth(lane).sortie else return false
  tracked = sortie.replicas[index].tracker
  @records(lane, replica_rows * index + row, index + 1)
    and (not has(@running[index], lane)
      or (@layouts[index].has_positions(lane, course, cycle, replica_rows)
        and every class in 0..class_count {
          spare = @pools.by_class[class].first
            + tracker.stock(course, class, first_id(cycle))
            + tracked.surplus[class]
            - tracked.tops[class]
          first_row(workload.list_of(class)) < row
            or has(alerts.reached_top[min(class, 2)], lane)
            or course.work.manifest(cycle).taken(class) <= spare
        }))
}

spec fn Fleet.has_same_missions(self, was: Fleet) -> Bool {
  @settings == was.settings and @roster == was.roster
}

// Whether only what changes during a tick's allocations has.
spec fn Fleet.is_in_tick(self, was: Fleet) -> Bool {
  identical(self, Fleet {
    ..was,
    layouts: @layouts,
    watchlist: @watchlist,
    berths: @berths,
    wakes: @wakes,
    busy: @busy,
  }) and every lane in 0..lane_count { has(was.busy, lane) or not has(@busy, lane) }
}

spec fn Fleet.has_only_drawn(self, was: Fleet, index: ReplicaIndex) -> Bool {
  identical(self, Fleet { ..was, layouts: @layouts, busy: @busy }) and every other in 0..3 {
    other == index or identical(@layouts[other], was.layouts[other])
  }
}

spec fn Fleet.has_only_followed(self, was: Fleet, lane: Lane) -> Bool {
  (every index in 0..3 { @layouts[index].has_only_followed(was.layouts[index], lane) })
    and every other in 0..lane_count {
      other == lane
        or (@wakes[other] == was.wakes[other] and every index in 0..3 {
          has(@running[index], other) == has(was.running[index], other)
        })
    }
}

// Whether one lane is as it was, though another may have changed its flags.
spec fn Fleet.has_kept(self, was: Fleet, lane: Lane, changed: Lane) -> Bool {
  lane != changed
    and @settings == was.settings
    and @pools == was.pools
    and @tick == was.tick
    and @roster.seeds[lane] == was.roster.seeds[lane]
    and @roster.deadline >= was.berth(lane).origin + @settings.cycles
    and identical(@berth(lane), was.berth(lane))
    and @wakes[lane] == was.wakes[lane]
    and has(@awake, lane) == has(was.awake, lane)
    and @watchlist.has_kept(was.watchlist, changed)
    and @survey.has_kept(was.survey, lane)
    and @stocks.has_kept(was.stocks, lane)
    and every index in 0..3 {
      has(@running[index], lane) == has(was.running[index], lane)
        and @last_bursts[index][lane] == was.last_bursts[index][lane]
        and @layouts[index].has_kept(was.layouts[index], lane)
    }
}

spec fn Fleet.has_only_touched(self, was: Fleet, lane: Lane) -> Bool {
  @watchlist.has_kept(was.watchlist, lane)
    and (every index in 0..3 { @layouts[index].has_only_followed(was.layouts[index], lane) })
    and every other in 0..lane_count {
      other == lane
        or (identical(@berth(other), was.berth(other))
          and @wakes[other] == was.wakes[other]
          and has(@busy, other) == has(was.busy, other))
    }
}

// No mission disturbs another.
proof fn lane_still_waits(was: Fleet, now: Fleet, lane: Lane, changed: Lane) {
  require was.waits(lane), now.has_kept(was, lane, changed)
  claim now.waits(lane)

  unfold was.waits(lane)
  cycle = was.cycle(lane)
  if was.berth(lane).sortie is some(sortie) {
    flags_are_kept(sortie, was.watchlist, now.watchlist, cycle - Int(has(was.awake, lane)), changed)
  }

  survey.reading_is_kept(
    was.survey,
    now.survey,
    lane,
    was.berth(lane).origin,
    was.mission(lane).work(),
    cycle,
  )
  stocks.stock_is_kept(was.stocks, now.stocks, lane, was.mission(lane).work(), was.pools, cycle)
  unfold now.waits(lane)
}

proof fn other_lanes_wait(was: Fleet, now: Fleet, changed: Lane) {
  require every lane in 0..lane_count {
    lane == changed
      or not has(now.busy, lane)
      or (was.waits(lane) and now.has_kept(was, lane, changed))
  }

  claim every lane in 0..lane_count {
    lane == changed or not has(now.busy, lane) or now.waits(lane)
  } by {
    lane_still_waits(was, now, lane, changed)
  }
}

// Whether the busy lanes' sorties end by a tick.
spec fn Fleet.ends_by(self, deadline: Int) -> Bool {
  every lane in 0..lane_count {
    not has(@busy, lane) or @berth(lane).origin + @settings.cycles <= deadline
  }
}

proof fn sorties_end_in_time(fleet: Fleet) {
  require fleet.is_sound()
  claim fleet.ends_by(
    min(fleet.roster.deadline, min(fleet.tick, last_tick) + fleet.settings.cycles)
  )
}

proof fn lane_is_launched(fleet: Fleet, lane: Lane) {
  spec work = fleet.mission(lane).work()

  require fleet.has_berth(lane),
    fleet.is_following(lane),
    fleet.cycle(lane) == 1,
    fleet.can_sleep(lane, 0)
  require fleet.survey.has_read(lane, fleet.berth(lane).origin, work, 1),
    fleet.stocks.is_before(lane, work, fleet.pools, 1)
  require fleet.berth(lane).sortie is some(sortie)
    and sortie.is_at(0, all_rows)
    and sortie.is_watched(fleet.watchlist, 0)
  require every index in 0..3 {
    fleet.layouts[index].rng(lane) == fleet.mission(lane).course(index).rng(1)
  }

  require has(fleet.awake, lane) == (fleet.wakes[lane] == fleet.tick)

  claim fleet.waits(lane)

  prove every index in 0..3 {
    is_drawn_until(fleet.mission(lane).course(index), fleet.layouts[index].rng(lane), 1)
  } by {
    layouts.control_block_is_drawn(fleet.mission(lane).course(index))
  }

  if fleet.berth(lane).sortie is some(sortie) and not has(fleet.awake, lane) {
    sortie_rests(sortie, fleet.watchlist, 1, fleet.wakes[lane] - fleet.berth(lane).origin)
  }
}

proof fn lane_has_read(was: Fleet, now: Fleet, lane: Lane) {
  require was.waits(lane),
    not has(was.awake, lane),
    identical(now, Fleet { ..was, survey: now.survey, stocks: now.stocks })
  require now.survey.has_moved_on(was.survey, lane, was.tick),
    now.stocks.has_moved_on(was.stocks, lane, now.survey.manifest(was.tick, lane))
  claim now.records(lane, 0, 0)

  survey.cycle_is_read(
    was.survey,
    now.survey,
    lane,
    was.berth(lane).origin,
    was.mission(lane).work(),
    was.cycle(lane),
  )
  stocks.cycle_is_run(
    was.stocks,
    now.stocks,
    lane,
    was.mission(lane).work(),
    was.pools,
    was.cycle(lane),
  )
}

proof fn lane_moves_on(was: Fleet, now: Fleet, lane: Lane) {
  require was.records(lane, all_rows, 3),
    identical(now, Fleet { ..was, tick: now.tick, awake: now.awake }),
    now.tick == was.tick + 1
  require has(now.awake, lane) == (now.wakes[lane] == now.tick)
  claim now.waits(lane)

  if was.berth(lane).sortie is some(sortie) and not has(now.awake, lane) {
    sortie_rests(sortie, was.watchlist, now.cycle(lane), was.wakes[lane] - was.berth(lane).origin)
  }
}

// Whether a replica's layout knows how many slots its course has vacant.
spec fn Fleet.has_vacant(self, lane: Lane, index: ReplicaIndex) -> Bool {
  @layouts[index].is_flying(lane, @survey.manifest(@tick, lane), @stocks, @pools)
    and every class in 0..class_count {
      @layouts[index].vacant_in(lane, class, @stocks)
        == @mission(lane).course(index).vacant(class, first_id(@cycle(lane))).size
    }
}

proof fn lane_has_vacant(fleet: Fleet, lane: Lane, index: ReplicaIndex) {
  require fleet.is_in_order(),
    fleet.records(lane, replica_rows * index, index),
    has(fleet.running[index], lane)
  claim fleet.has_vacant(lane, index)

  unfold fleet.records(lane, replica_rows * index, index)
  if fleet.berth(lane).sortie is some(sortie) {
    prove fleet.follows_replica(lane, sortie, index)
    sortie_is_sound(sortie, fleet.cycle(lane), replica_rows * index)
    tracker.counts_are_bounded(sortie.course(index), first_id(fleet.cycle(lane)))
  }
}

proof fn lane_has_drawn(was: Fleet, now: Fleet, lane: Lane, index: ReplicaIndex, alerts: Alerts) {
  spec manifest = was.survey.manifest(was.tick, lane)
  spec drawn = now.layouts[index]

  require was.is_in_order(),
    was.records(lane, replica_rows * index, index),
    now.has_only_drawn(was, index)
  require drawn.has_same_gauges(was.layouts[index]), drawn.has_alerted(lane, alerts, was.stocks)
  require not has(was.running[index], lane)
    or (drawn.has_skipped(lane, was.layouts[index].rng(lane), manifest)
      and drawn.has_drawn_all(lane, manifest, was.stocks, was.pools))

  claim now.has_news(lane, index, 0, alerts)

  (cycle, course) = (was.cycle(lane), was.mission(lane).course(index))
  unfold was.records(lane, replica_rows * index, index)
  if has(was.running[index], lane) and was.berth(lane).sortie is some(sortie) {
    prove was.follows_replica(lane, sortie, index)
    lane_has_vacant(was, lane, index)
    layouts.cycle_is_drawn(drawn, lane, was.layouts[index].rng(lane), was.stocks, course, cycle)
  }
}

// Whether none of a section's first few positions is on the watchlist.
spec fn Fleet.is_unflagged(
  self,
  lane: Lane,
  index: ReplicaIndex,
  section: Section,
  count: Int,
) -> Bool {
  every row in 0..min(count, section.rows) {
    not @watchlist.has(
      Watcher { lane, replica: index, class: section.first_class },
      @layouts[index].position(section, row, lane),
    )
  }
}

proof fn lane_can_be_told(
  fleet: Fleet,
  lane: Lane,
  index: ReplicaIndex,
  section: Section,
  alerts: Alerts,
) {
  spec cycle = fleet.cycle(lane)
  spec course = fleet.mission(lane).course(index)
  spec manifest = course.work.manifest(cycle)

  require fleet.is_in_order(),
    fleet.has_news(lane, index, section.first_row, alerts),
    has(fleet.running[index], lane)

  claim fleet.has_berth(lane)
    and fleet.can_sleep(lane, cycle)
    and fleet.survey.manifest(fleet.tick, lane) == manifest
  claim fleet.berth(lane).sortie is some(sortie)
    and sortie.is_at(cycle, replica_rows * index + section.first_row)
    and sortie.is_watched(fleet.watchlist, cycle)
    and sortie.replicas[index].fault is none
  claim course.has_room(first_id(cycle + 1))
    and tracked_replica.is_stock(fleet.stocks.vacant_before(lane), course, cycle)
  claim every row in 0..manifest.count(section.kind) {
    fleet.layouts[index].position(section, row, lane)
      == tracker.position_of(course, first_id(cycle) + section.first_row + row)
  } by {
    prove course.work.has(first_id(cycle) + section.first_row + row)
  }

  unfold fleet.has_news(lane, index, section.first_row, alerts)
  unfold fleet.records(lane, replica_rows * index + section.first_row, index + 1)
  unfold is_drawn_until(course, fleet.layouts[index].rng(lane), cycle + 1)
  if fleet.berth(lane).sortie is some(sortie) { prove fleet.follows_replica(lane, sortie, index) }
}

// A sortie that isn't told of a section had no need to be.
proof fn lane_passes_by(
  fleet: Fleet,
  lane: Lane,
  index: ReplicaIndex,
  section: Section,
  alerts: Alerts,
) {
  spec start = section.first_row
  spec end = start + section.rows

  require fleet.is_in_order(), fleet.has_news(lane, index, start, alerts)
  require not has(fleet.running[index], lane)
    or (not has(alerts.reached_top[Int(section)], lane)
      and (fleet.last_bursts[Int(section)][lane] <= fleet.tick
        or fleet.is_unflagged(lane, index, section, section.rows)))

  claim fleet.has_news(lane, index, end, alerts)

  cycle = fleet.cycle(lane)
  unfold fleet.has_news(lane, index, start, alerts)
  unfold fleet.records(lane, replica_rows * index + start, index + 1)
  if fleet.berth(lane).sortie is some(sortie) {
    if has(fleet.running[index], lane) {
      lane_can_be_told(fleet, lane, index, section, alerts)
      prove every row in 0..section.rows {
        sortie.can_pass(fleet.watchlist, cycle, index, section.kind, row)
      }
    }

    rows_pass_by(sortie, fleet.watchlist, cycle, index, section.kind, 0, section.rows)
  }
}

proof fn lane_is_told(
  was: Fleet,
  now: Fleet,
  lane: Lane,
  index: ReplicaIndex,
  section: Section,
  alerts: Alerts,
) {
  spec start = section.first_row
  spec end = start + section.rows
  spec cycle = was.cycle(lane)

  require was.has_news(lane, index, start, alerts),
    now.is_in_tick(was),
    now.berth(lane).origin == was.berth(lane).origin
  require now.layouts[index].has_only_followed(was.layouts[index], lane)
  require every other in 0..3 {
    other == index or identical(now.layouts[other], was.layouts[other])
  }

  require was.berth(lane).sortie is some(before)
    and now.berth(lane).sortie is some(sortie)
    and sortie.has_only_placed(before, index, section.kind)
    and sortie.is_at(cycle, replica_rows * index + end)
    and sortie.is_watched(now.watchlist, cycle)
    and now.follows_replica(lane, sortie, index)
    and sortie.replicas[index].tracker.next_event > cycle
    and now.wakes[lane]
      == min(was.wakes[lane], was.berth(lane).origin + sortie.replicas[index].tracker.next_event)

  claim now.has_news(lane, index, end, alerts)

  unfold was.has_news(lane, index, start, alerts)
  prove now.has_berth(lane)
    and now.is_following(lane)
    and now.has_draws(lane, index + 1)
    and now.can_sleep(lane, cycle)
}

proof fn news_is_kept(
  was: Fleet,
  now: Fleet,
  changed: Lane,
  lane: Lane,
  index: ReplicaIndex,
  row: Int,
  alerts: Alerts,
) {
  require was.has_news(lane, index, row, alerts),
    now.is_in_tick(was),
    now.has_only_touched(was, changed),
    lane != changed
  claim now.has_news(lane, index, row, alerts)

  unfold was.has_news(lane, index, row, alerts)
  unfold was.records(lane, replica_rows * index + row, index + 1)
  prove identical(now.berth(lane), was.berth(lane))
  if was.berth(lane).sortie is some(sortie) {
    flags_are_kept(sortie, was.watchlist, now.watchlist, was.cycle(lane), changed)
  }

  // Without this step, the claim needs the prover's longer search.
  prove now.records(lane, replica_rows * index + row, index + 1) by {
    unfold now.records(lane, replica_rows * index + row, index + 1)
  }
}
