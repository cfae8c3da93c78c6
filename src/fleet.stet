// Flies sorties eight at a time, one in each lane of a vector. A tick takes each lane through one
// cycle. The vectors make every draw, and a sortie only hears of the few that it may care about.
// When a sortie is settled, the next mission takes its lane.
import ./allocator { class_count }
import ./lanes { Lane, Lanes, each_lane, lane_count }
import ./layouts { Alerts, Layouts, Section }
import ./manifest { Manifest }
import ./mission { Outcome, Settings }
import ./pools { Pools }
import ./sortie { Sortie }
import ./stocks { Stocks }
import ./survey { Survey }
import ./trio { three }
import ./watchlist { ReplicaIndex, Watchlist }

// Passes each mission's seed and outcome to report, in the order that they're settled.
pub fn fly(first_seed: u64, missions: Size, settings: Settings, report: fn(u64, Outcome)) {
  var fleet = Fleet.new(settings), launched = 0
  loop {
    while launched < missions and fleet.free_lane() is some(lane) {
      seed = first_seed + u64(launched)
      launched += 1
      fleet.launch(lane, seed) catch _ { report(seed, fly_in_full(seed, settings)) }
    }

    if fleet.busy == 0 { return }
    each_lane(fleet.waking(), lane => {
      if fleet.start_cycle(lane) is some(outcome) { report(fleet.dismiss(lane), outcome) }
    })

    // A lane that has just been freed is better off with a new mission than idle for this tick.
    if fleet.busy == 0 or (launched < missions and fleet.free_lane() is not none) { continue }
    each_lane(fleet.allocate(), lane => {
      seed = fleet.dismiss(lane)
      report(seed, fly_in_full(seed, settings))
    })
  }
}

fn fly_in_full(seed: u64, settings: Settings) -> Outcome {
  mission.fly(seed, settings, _ => {})
}

type Berth {
  sortie: Sortie? = none,

  // The tick that was the sortie's cycle 0.
  origin: Int = 0,
}

type Fleet {
  settings: Settings,
  pools: Pools,
  survey: Survey,
  stocks: Stocks,
  layouts: [Layouts; 3],
  watchlist: Watchlist,
  berths: List<Berth>,
  tick: Int = 1,

  // The lanes that have a sortie, and those in which each replica is still running.
  busy: Lanes = 0,
  running: [Lanes; 3] = [0; 3],

  // For each lane, the tick of its next event, and the tick of the last burst in each section's
  // pools.
  wakes: [Int; lane_count] = [0; lane_count],
  last_bursts: [[Int; lane_count]; 3] = [[0; lane_count]; 3],
}

fn Fleet.new(settings: Settings) -> Fleet {
  pools = Pools.new(settings.slack)
  Fleet {
    settings,
    pools,
    survey: Survey.new(),
    stocks: Stocks.new(),
    layouts: three(_ => Layouts.new()),
    watchlist: Watchlist.new(pools),
    berths: List.filled_by(lane_count, _ => Berth {}),
  }
}

fn Fleet.free_lane(self) -> Lane? { Lane.of((~@busy).trailing_zeros()) }

fn Fleet.waking(self) -> Lanes { lanes.lanes_where(lane => @wakes[lane] == @tick) & @busy }

fn Fleet.launch(edit self, lane: Lane, seed: u64) {
  edit berth = @berths[lane]
  launched = Sortie.launch(seed, @settings, @pools, lane, edit @watchlist)
  berth.origin = @tick - 1
  @survey.start(lane, mission.generator(seed, :sensors))
  @stocks.start(lane, @pools)
  for index in 0..3 {
    @layouts[index].start(lane, launched.replicas[index].layout)
    @running[index] |= lanes.only(lane)
  }

  last_cycles = launched.forecast.last_cycles
  @last_bursts[Int(Section.sightings)][lane] = berth.origin + last_cycles[0]
  @last_bursts[Int(Section.turns)][lane] = berth.origin + last_cycles[1]
  @last_bursts[Int(Section.packets)][lane] = berth.origin + max(last_cycles[2], last_cycles[3])
  berth.sortie = launched
  @busy |= lanes.only(lane)
  @follow(lane, @tick - 1)
}

// Frees a lane, and returns the seed of the mission that had it.
fn Fleet.dismiss(edit self, lane: Lane) -> u64 {
  @busy &= ~lanes.only(lane)
  for edit running in @running { running &= @busy }
  @berths[lane].sortie.take()?.seed else panic("the lane was busy")
}

// Brings the vectors up to date with a sortie, which has been told of everything up to this tick.
fn Fleet.follow(edit self, lane: Lane, tick: Int) {
  berth = @berths[lane]
  flown = berth.sortie else panic("the lane is busy")
  @wakes[lane] = berth.origin + flown.next_event(tick - berth.origin)
  for index, replica in flown.replicas {
    @layouts[index].follow(lane, replica.tracker.surplus, replica.tracker.tops, @pools)
    if replica.fault is not none { @running[index] &= ~lanes.only(lane) }
  }
}

// Returns the outcome, if that's now settled.
fn Fleet.start_cycle(edit self, lane: Lane) -> Outcome? {
  edit berth = @berths[lane]
  edit flown = berth.sortie else panic("the lane is busy")
  origin = berth.origin
  outcome = flown.start_cycle(
    @tick - origin,
    @stocks.next_stock(lane),
    cycle => @survey.manifest(origin + cycle, lane),
    cycle => @survey.instruments_at(origin + cycle, lane),
    edit @watchlist,
  ) catch _ {
    fly_in_full(flown.seed, @settings)
  }

  if outcome is none { @follow(lane, @tick) }
  outcome
}

// Makes this tick's allocations, and moves on to the next. Returns the lanes that have no shortcut.
fn Fleet.allocate(edit self) -> Lanes {
  @survey.read(@tick, @busy)
  manifests = copy @survey.manifests(@tick)
  @stocks.run_cycle(manifests)

  var watched: [Lanes; 3] = [0; 3], failed: Lanes = 0
  for section in 0..3 {
    watched[section] = lanes.lanes_where(lane => @last_bursts[section][lane] > @tick)
  }

  for index in 0..3 {
    alerts = @layouts[index].draw(manifests, @stocks, @pools)
    each_lane(alerts.doubts & @running[index], lane => {
      @layouts[index].settle(lane, Manifest { bits: manifests[lane] }, @stocks, @pools) catch _ {
        failed |= lanes.only(lane)
      }
    })

    failed |= @tell(index, :sightings, watched[0], alerts, failed)
    failed |= @tell(index, :turns, watched[1], alerts, failed)
    failed |= @tell(index, :packets, watched[2], alerts, failed)
  }

  @tick += 1
  failed
}

// Tells each sortie that may care of a replica's allocations in one section. Returns the lanes that
// have no shortcut.
inline fn Fleet.tell(
  edit self,
  index: ReplicaIndex,
  section: Section,
  watched: Lanes,
  alerts: Alerts,
  skipped: Lanes,
) -> Lanes {
  running = @running[index] & ~skipped
  var failed: Lanes = 0
  noticed = @flagged(index, section, watched & running) | alerts.reached_top[Int(section)]
  each_lane(noticed & running, lane => {
    edit berth = @berths[lane]
    edit flown = berth.sortie else panic("the lane is busy")
    var vacant = [0; class_count]
    for class in 0..class_count { vacant[class] = Int(@stocks.before[class][lane]) }
    flown.allocate(
      index,
      section.kind,
      @tick - berth.origin,
      @survey.manifest(@tick, lane),
      vacant,
      section.rows,
      row => @layouts[index].position(section, row, lane),
      edit @watchlist,
    ) catch _ {
      failed |= lanes.only(lane)
    }

    tracker = flown.replicas[index].tracker
    @wakes[lane] = berth.origin + min(@wakes[lane] - berth.origin, tracker.next_event)
    @layouts[index].follow(lane, tracker.surplus, tracker.tops, @pools)
  })

  failed
}

// Returns those of the lanes in which a section drew a position that's on the watchlist.
inline fn Fleet.flagged(self, index: ReplicaIndex, section: Section, among: Lanes) -> Lanes {
  page = @watchlist.page(index, section.first_class)
  var found: Lanes = 0
  each_lane(among, lane => {
    var flags: u8 = 0
    for row in 0..section.rows {
      flags |= page[u16.wrap(@layouts[index].position(section, row, lane))]
    }

    found |= flags & lanes.only(lane)
  })

  found
}
