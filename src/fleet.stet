// Flies sorties eight at a time, one in each lane of a vector. A tick takes each lane through one
// cycle. The vectors make every draw, and a sortie only hears of the few that it may care about.
// When a sortie is settled, the next mission takes its lane.
part proofs/fleet

import ./allocator { class_count }
import ./lanes { Generators, Lane, Lanes, has, lane_count, take_lowest }
import ./layouts { Alerts, Layouts, Section, is_drawn_until }
import ./manifest { Manifest }
import ./mission { Outcome, Settings }
import ./model/prediction { Mission }
import ./model/workload { first_id, first_row, rows }
import ./pools { Pools }
import ./probe
import ./sortie {
  Sortie, all_rows, flags_are_kept, replica_rows, rows_pass_by, sortie_is_sound, sortie_rests,
}
import ./stocks { Stocks }
import ./survey { Logbook, Survey }
import ./tracker { NoShortcut }
import ./trio { three }
import ./vote { ReplicaIndex }
import ./watchlist { Watcher, Watchlist }
import ./retrace

// Passes each mission's seed and outcome to report, in the order that they're settled.
pub fn fly(first_seed: u64, missions: Size, settings: Settings, report: fn(u64, Outcome)) {
  require missions == 0 or first_seed <= u64.max_value() - u64(missions - 1)
  claim terminates

  // It doesn't return until every one of the missions has landed.
  claim every seed: u64 {
    if first_seed <= seed < first_seed + missions {
      any Fleet.step(_) returned landed { landed?.seed == seed }
    }
  }

  // No other mission lands, and each has the outcome of its full flight with these settings.
  claim every Fleet.step(_) returned landed {
    if landed is some(landing) and probe.outcome_of(landing.seed, settings) returns in_full {
      first_seed <= landing.seed < first_seed + missions and landing.outcome == in_full
    }
  }

  var fleet = Fleet.new(first_seed, missions, settings)
  while not fleet.is_done() {
    // Each step's claims start from this.
    invariant fleet.is_sound() and fleet.settings == settings
    invariant every seed: u64 {
      (first_seed <= seed < first_seed + missions)
        == (fleet.roster.awaits(seed) or any Fleet.step(_) returned landed { landed?.seed == seed })
    }

    decreases (fleet.work_left().0, fleet.work_left().1, fleet.work_left().2, fleet.work_left().3)

    if fleet.step() is some(landing) { report(landing.seed, landing.outcome) }
  }
}

data Landing { seed: u64, outcome: Outcome }

type Berth {
  sortie: Sortie? = none,

  // The tick that was the sortie's cycle 0.
  origin: Size = 0,
}

// Which missions are yet to land.
data Roster {
  first_seed: u64,
  missions: Size,
  launched: Size = 0,

  // The lanes that have a mission, and their seeds.
  taken: Lanes = 0,
  seeds: [u64; lane_count] = [0; lane_count],

  // Every sortie will have ended by this tick.
  deadline: Int = 0,
}

type Fleet {
  settings: Settings,
  pools: Pools,
  roster: Roster,
  survey: Survey,
  stocks: Stocks,
  layouts: [Layouts; 3],
  watchlist: Watchlist,
  berths: List<Berth>,
  tick: Size = 1,

  // The lanes that have a sortie. Any other that's taken has a mission with no shortcut.
  busy: Lanes = 0,

  // The busy lanes that have an event in this tick, and are yet to start their cycle.
  awake: Lanes = 0,

  // Among the busy lanes, those in which each replica is still running.
  running: [Lanes; 3] = [0; 3],

  // For each lane, the tick of its next event, and the tick of the last burst in each section's
  // pools.
  wakes: [Int; lane_count] = [0; lane_count],
  last_bursts: [[Int; lane_count]; 3] = [[0; lane_count]; 3],
}

fn Fleet.new(first_seed: u64, missions: Size, settings: Settings) -> Fleet {
  proved require first_seed + missions <= 1 << 64
  claim never panics
  claim terminates
  claim result.is_sound() and result.settings == settings
  claim every seed: u64 {
    result.roster.awaits(seed) == (first_seed <= seed < first_seed + missions)
  }

  pools = Pools.new(settings.slack)
  Fleet {
    settings,
    pools,
    roster: Roster { first_seed, missions },
    survey: Survey.new(),
    stocks: Stocks.new(),
    layouts: three(_ => Layouts.new()),
    watchlist: Watchlist.new(pools),
    berths: List.filled_by(lane_count, _ => Berth {}),
  }
}

fn Fleet.is_done(self) -> Bool {
  claim if result {
    every seed: u64 { not @roster.awaits(seed) }
  }

  @roster.launched >= @roster.missions and @roster.taken == 0
}

// Does the next thing that's to be done, which may land a mission.
inline fn Fleet.step(edit self) -> Landing? {
  proved require @is_sound() and not @is_done()
  claim never panics except [Generators.get]
  claim terminates
  claim @is_sound() and @settings == old @settings and @has_less_work(old self)

  // A mission has just the outcome that it has when it's flown alone and in full, whichever lane it
  // takes, and whatever is in the others.
  claim if result is some(landing) and probe.outcome_of(landing.seed, @settings) returns in_full {
    landing.outcome == in_full
  }

  // Each mission lands once, and no others do.
  claim if result is some(landing) { (old @roster).awaits(landing.seed) }
  claim every seed: u64 {
    @roster.awaits(seed) == ((old @roster).awaits(seed) and result?.seed != seed)
  }

  if (@roster.taken & ~@busy) != 0 {
    lane = lanes.first_of(@roster.taken, @busy)
    seed = @dismiss(lane)
    return Landing { seed, outcome: probe.outcome_of(seed, @settings) }
  }

  // A lane that has just been freed is better off with a new mission than idle for this tick.
  if @roster.launched < @roster.missions and (all_lanes & ~@busy) != 0 {
    @launch(lanes.first_of(all_lanes, @busy))
    return none
  }

  if @awake == 0 {
    @allocate()
    return none
  }

  lane = lanes.first_of(@awake, 0)
  outcome = try @start_cycle(lane)
  seed = @dismiss(lane)

  // The model has only one outcome for a mission, and its full flight has that one too.
  prove Mission { seed, settings: @settings }.predicts(outcome)
  Landing { seed, outcome }
}

const all_lanes: Lanes = (1 << lane_count) - 1

// Frees a lane, and returns the seed of the mission that had it.
inline fn Fleet.dismiss(edit self, lane: Lane) -> u64 {
  proved require @is_sound() and has(@roster.taken, lane) and not has(@busy, lane)
  claim never panics
  claim @is_sound() and identical(self, Fleet {
    ..old self,
    roster: Roster { ..old @roster, taken: @roster.taken },
  })

  claim @roster.taken < old @roster.taken
    and result == @roster.seeds[lane]
    and (old @roster).awaits(result)
  claim every seed: u64 {
    @roster.awaits(seed) == ((old @roster).awaits(seed) and seed != result)
  }

  lanes.remove(edit @roster.taken, lane)
  proof other_lanes_wait(old self, self, lane)
  @roster.seeds[lane]
}

fn Roster.admit(edit self, lane: Lane, deadline: Int) -> u64 {
  proved require @is_tidy() and @launched < @missions and not has(@taken, lane)
  claim never panics
  claim @is_tidy()
    and @launched == old @launched + 1
    and @missions == old @missions
    and @deadline == deadline
  claim @seeds[lane] == result and every other in 0..lane_count {
    has(@taken, other) == (other == lane or has(old @taken, other))
      and (other == lane or @seeds[other] == old @seeds[other])
  }

  claim every seed: u64 { @awaits(seed) == (old self).awaits(seed) }

  @seeds[lane] = @first_seed + u64(@launched)
  @launched += 1
  @deadline = deadline
  lanes.add(edit @taken, lane)
  @seeds[lane]
}

// No computer will get this far, but past it a mission would be flown in full.
const last_tick = 1 << 55

fn Fleet.launch(edit self, lane: Lane) {
  proved require @is_sound()
    and @roster.launched < @roster.missions
    and not has(@roster.taken, lane)
  claim never panics
  claim terminates
  claim @is_sound() and @settings == old @settings
  claim @roster.launched == old @roster.launched + 1 and @roster.missions == old @roster.missions
  claim every seed: u64 { @roster.awaits(seed) == (old @roster).awaits(seed) }

  spec was = self
  proof sorties_end_in_time(self)
  seed = @roster.admit(lane, min(@tick, last_tick) + @settings.cycles)
  if @tick > last_tick {
    proof other_lanes_wait(was, self, lane)
    return
  }

  launched = Sortie.launch(seed, @settings, @pools, lane, edit @watchlist) catch _ {
    proof other_lanes_wait(was, self, lane)
    return
  }

  spec work = Mission { seed, settings: @settings }.work()
  origin = @tick - 1
  @survey.start(lane, mission.generator(seed, :sensors))
  @stocks.start(lane, @pools)
  @layouts[0].start(lane, launched.replicas[0].origin.layout)
  @layouts[1].start(lane, launched.replicas[1].origin.layout)
  @layouts[2].start(lane, launched.replicas[2].origin.layout)
  last_cycles = launched.forecast.last_cycles
  @last_bursts[Int(Section.sightings)][lane] = origin + last_cycles[0]
  @last_bursts[Int(Section.turns)][lane] = origin + last_cycles[1]
  @last_bursts[Int(Section.packets)][lane] = origin + max(last_cycles[2], last_cycles[3])
  @berths[lane] = Berth { sortie: launched, origin }
  @follow(lane, 0, proof_only(all_rows))
  lanes.add(edit @busy, lane)
  if @wakes[lane] == @tick { lanes.add(edit @awake, lane) }
  proof {
    survey.first_cycle_is_next(@survey, lane, origin, work)
    stocks.first_cycle_is_next(@stocks, lane, work, @pools)
    lane_is_launched(self, lane)
    other_lanes_wait(was, self, lane)
  }
}

// Brings the vectors up to date with a sortie, which has been told of everything up to a cycle.
fn Fleet.follow(edit self, lane: Lane, cycle: u32, progress: ProofOnly<Int>) {
  proved require @has_berth(lane)
    and @berth(lane).sortie is some(sortie)
    and sortie.is_at(cycle, progress)
  claim never panics
  claim terminates
  claim identical(self, Fleet { ..old self, wakes: @wakes, running: @running, layouts: @layouts })
  claim @has_only_followed(old self, lane) and @is_following(lane) and @can_sleep(lane, cycle)

  berth = @berths[lane]
  sortie = berth.sortie else panic("the lane is busy")
  proof sortie_is_sound(sortie, cycle, progress)
  @wakes[lane] = berth.origin + sortie.next_event(cycle)
  for index, replica in sortie.replicas {
    invariant @has_only_followed(old self, lane) and @can_sleep(lane, cycle)

    if replica.fault is none {
      @layouts[index].follow(lane, replica.tracker.surplus, replica.tracker.tops, @pools)
      lanes.add(edit @running[index], lane)
    } else {
      lanes.remove(edit @running[index], lane)
    }
  }
}

// Returns the outcome, if that's now settled.
fn Fleet.start_cycle(edit self, lane: Lane) -> Outcome? {
  proved require @is_sound() and has(@awake, lane)
  claim never panics except [Generators.get]
  claim terminates
  claim @is_sound() and @has_same_missions(old self) and @tick == old @tick and @awake < old @awake
  claim if result is some(outcome) {
    not has(@busy, lane) and @mission(lane).predicts(outcome) and not @mission(lane).may_repair()
  }

  spec was = self
  proof {
    unfold @waits(lane)
    stocks.stock_is_the_courses(@stocks, lane, @mission(lane).course(0), @cycle(lane))
  }

  prove every index in 0..3 {
    not has(@running[index], lane)
      or retrace.is_smooth(@mission(lane).course(index), first_id(@cycle(lane)))
  }

  lanes.remove(edit @awake, lane)
  origin = @berths[lane].origin
  cycle = u32(@tick - origin)
  edit sortie = @berths[lane].sortie else panic("the lane is busy")
  logbook = Logbook { survey: @survey, lane, origin }
  outcome = sortie.start_cycle(cycle, @stocks.next_stock(lane), logbook, edit @watchlist) catch _ {
    lanes.remove(edit @busy, lane)
    proof other_lanes_wait(was, self, lane)
    return none
  }

  if outcome is none { @follow(lane, cycle, proof_only(0)) } else { lanes.remove(edit @busy, lane) }

  proof other_lanes_wait(was, self, lane)
  outcome
}

// Makes this tick's allocations, and moves on to the next.
fn Fleet.allocate(edit self) {
  proved require @is_sound() and @awake == 0 and @busy != 0
  claim never panics except [Generators.get]
  claim terminates
  claim @is_sound()
    and @has_same_missions(old self)
    and @tick == old @tick + 1
    and @tick <= @roster.deadline

  spec was = self
  spec some_lane = lanes.first_of(@busy, 0)
  proof unfold @waits(some_lane)
  @survey.read(@tick, @busy)
  manifests = copy @survey.manifests(@tick)
  @stocks.run_cycle(manifests)
  prove every lane in 0..lane_count { not has(@busy, lane) or @records(lane, 0, 0) } by {
    lane_has_read(was, self, lane)
  }

  var watched: [Lanes; 3] = [0; 3]
  watched[0] = lanes.lanes_where(lane => @last_bursts[0][lane] > @tick)
  watched[1] = lanes.lanes_where(lane => @last_bursts[1][lane] > @tick)
  watched[2] = lanes.lanes_where(lane => @last_bursts[2][lane] > @tick)
  for index in 0..3 {
    // Each lane has recorded the earlier replicas' allocations, and none of this one's.
    invariant every lane in 0..lane_count {
      not has(@busy, lane) or @records(lane, replica_rows * index, index)
    }

    alerts = @draw(index, manifests)
    @tell(index, :sightings, watched[0], alerts)
    @tell(index, :turns, watched[1], alerts)
    @tell(index, :packets, watched[2], alerts)
    prove every lane in 0..lane_count {
      not has(@busy, lane) or @records(lane, replica_rows * (index + 1), index + 1)
    }
  }

  spec recorded = self
  @tick += 1
  @awake = lanes.lanes_where(lane => @wakes[lane] == @tick) & @busy
  prove every lane in 0..lane_count { not has(@busy, lane) or @waits(lane) } by {
    lane_moves_on(recorded, self, lane)
  }
}

// Makes one replica's draws in every lane.
inline fn Fleet.draw(edit self, index: ReplicaIndex, manifests: lanes.Row) -> Alerts {
  proved require @is_in_order() and @awake == 0 and manifests == @survey.manifests(@tick)
  proved require every lane in 0..lane_count {
    not has(@busy, lane) or @records(lane, replica_rows * index, index)
  }

  claim never panics except [Generators.get]
  claim terminates
  claim @is_in_order() and @is_in_tick(old self)
  claim every lane in 0..lane_count { not has(@busy, lane) or @has_news(lane, index, 0, result) }

  spec was = self
  prove every lane in 0..lane_count {
    not has(@busy, lane) or not has(@running[index], lane) or @has_vacant(lane, index)
  } by {
    lane_has_vacant(self, lane, index)
  }

  alerts = @layouts[index].draw(manifests, @stocks, @pools)
  var doubts = alerts.doubts & @running[index] & @busy
  while doubts != 0 {
    invariant doubts <= all_lanes
      and @is_in_order()
      and @is_in_tick(was)
      and @has_only_drawn(was, index)
    invariant every lane in 0..lane_count {
      not has(@busy, lane)
        or not has(@running[index], lane)
        or has(doubts, lane)
        or @layouts[index].has_drawn_all(lane, Manifest { bits: manifests[lane] }, @stocks, @pools)
    }

    decreases doubts

    lane = take_lowest(edit doubts)
    @layouts[index].settle(lane, Manifest { bits: manifests[lane] }, @stocks, @pools) catch _ {
      lanes.remove(edit @busy, lane)
    }
  }

  prove every lane in 0..lane_count {
    not has(@busy, lane) or @has_news(lane, index, 0, alerts)
  } by {
    lane_has_drawn(was, self, lane, index, alerts)
  }

  alerts
}

// Tells each sortie that may care of a replica's allocations in one section.
inline fn Fleet.tell(
  edit self,
  index: ReplicaIndex,
  section: Section,
  watched: Lanes,
  alerts: Alerts,
) {
  spec start = section.first_row
  spec end = start + section.rows
  proved require @is_in_order() and @awake == 0
  proved require every lane in 0..lane_count {
    has(watched, lane) == (@last_bursts[Int(section)][lane] > @tick)
  }

  proved require every lane in 0..lane_count {
    not has(@busy, lane) or @has_news(lane, index, start, alerts)
  }

  claim never panics
  claim terminates
  claim @is_in_order() and @is_in_tick(old self)
  claim every lane in 0..lane_count { not has(@busy, lane) or @has_news(lane, index, end, alerts) }

  running = @running[index] & @busy
  var noticed =
    (@flagged(index, section, watched & running) | alerts.reached_top[Int(section)]) & running
  prove every lane in 0..lane_count {
    not has(@busy, lane) or has(noticed, lane) or @has_news(lane, index, end, alerts)
  } by {
    lane_passes_by(self, lane, index, section, alerts)
  }

  while noticed != 0 {
    invariant noticed <= all_lanes and @is_in_order() and @is_in_tick(old self)
    invariant every lane in 0..lane_count {
      not has(noticed, lane) or (has(@busy, lane) and has(@running[index], lane))
    }

    invariant every lane in 0..lane_count {
      not has(@busy, lane)
        or @has_news(lane, index, if has(noticed, lane) { start } else { end }, alerts)
    }

    decreases noticed

    spec before = self
    lane = take_lowest(edit noticed)
    @tell_lane(lane, index, section, proof_only(alerts))
    prove every other in 0..lane_count {
      other == lane
        or not has(@busy, other)
        or @has_news(other, index, if has(noticed, other) { start } else { end }, alerts)
    } by {
      news_is_kept(
        before,
        self,
        lane,
        other,
        index,
        if has(noticed, other) { start } else { end },
        alerts,
      )
    }
  }
}

inline fn Fleet.tell_lane(
  edit self,
  lane: Lane,
  index: ReplicaIndex,
  section: Section,
  alerts: ProofOnly<Alerts>,
) {
  proved require @is_in_order()
    and @awake == 0
    and has(@running[index], lane)
    and @has_news(lane, index, section.first_row, alerts)
  claim never panics
  claim terminates
  claim @is_in_order() and @is_in_tick(old self) and @has_only_touched(old self, lane)
  claim not has(@busy, lane) or @has_news(lane, index, section.first_row + section.rows, alerts)

  spec was = self
  proof lane_can_be_told(self, lane, index, section, alerts)
  origin = @berths[lane].origin
  edit sortie = @berths[lane].sortie else panic("the lane is busy")
  sortie.allocate(
    index,
    section.kind,
    u32(@tick - origin),
    @survey.manifest(@tick, lane),
    @stocks.vacant_before(lane),
    @layouts[index].rows(section),
    edit @watchlist,
  ) catch _ {
    lanes.remove(edit @busy, lane)
    return
  }

  proof sortie_is_sound(
    sortie,
    @tick - origin,
    replica_rows * index + section.first_row + section.rows,
  )
  tracker = sortie.replicas[index].tracker
  @wakes[lane] = origin + min(@wakes[lane] - origin, tracker.next_event)
  @layouts[index].follow(lane, tracker.surplus, tracker.tops, @pools)
  proof lane_is_told(was, self, lane, index, section, alerts)
}

// Returns those of the lanes in which a section drew a position that's on the watchlist.
inline fn Fleet.flagged(self, index: ReplicaIndex, section: Section, among: Lanes) -> Lanes {
  proved require among <= all_lanes
  claim never panics
  claim terminates
  claim every lane in 0..lane_count {
    not has(among, lane) or has(result, lane) or @is_unflagged(lane, index, section, section.rows)
  }

  page = @watchlist.page(index, section.first_class)
  var found: Lanes = 0, left = among
  while left != 0 {
    invariant every lane in 0..lane_count {
      not has(among, lane)
        or has(left, lane)
        or has(found, lane)
        or @is_unflagged(lane, index, section, section.rows)
    }

    decreases left

    lane = take_lowest(edit left)
    var flags: u8 = 0
    for row in 0..section.rows {
      invariant has(flags, lane) or @is_unflagged(lane, index, section, row)

      flags |= page[u16.wrap(@layouts[index].position(section, row, lane))]
    }

    found |= flags & lanes.only(lane)
  }

  found
}
