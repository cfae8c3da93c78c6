// A mission that's flown for its outcome alone, which is exactly probe.fly's.
//
// A replica's answers don't depend on its layout until a burst lands on one of its live blocks. So
// a sortie holds no heaps. It follows the slots that will be struck through each replica's
// allocations, and works out the effect on any block that's in one at the time. The matching
// replicas have A's layout and A's bursts, so they all vote as A does. It knows nothing of repair,
// and gives up if enough votes are missed that one may be due.
part proofs/sortie

import ./allocator { SizeClass, class_count }
import ./burst_rate { BurstRate }
import ./flight
import ./forecast { Forecast, forecast_fits_any_layout }
import ./lanes { Generators, Lane, Row }
import ./manifest { Item, Kind, Manifest, Order, control_order }
import ./mission { Outcome, Settings, generator }
import ./model/calm
import ./model/course { Course }
import ./model/prediction { Mission }
import ./model/workload { first_id, first_row, id_of, list_of, rows }
import ./pools { Pools, Position }
import ./radiation { Shape, Storm }
import ./tracked_replica {
  TrackedReplica, Stock, is_stock, item_has_its_place, replica_has_its_surplus, rows_are_skipped,
}
import ./retrace { is_smooth }
import ./survey { Logbook }
import ./tally { Tally, is_ballot_error }
import ./tracker { NoShortcut, Tracker, is_active, position_of }
import ./vote { Ballots, ReplicaIndex }
import ./watchlist { Watcher, Watchlist }

pub type Sortie {
  pub readonly seed: u64,
  pub readonly lane: Lane,
  pub readonly settings: Settings,
  pools: Pools,
  shape: Shape,
  pub readonly forecast: Forecast,
  pub readonly replicas: [TrackedReplica; 3],
  tally: Tally = Tally.new(),

  // The flags are renewed once more than this have been added.
  max_flags: Size = 0,
}

// A forecast takes memory for each burst, and a full flight doesn't. With more bursts than this, it
// can be slower too.
const max_forecast_bursts: BurstRate = 4096

// A forecast also makes a draw for every cycle, even after the replicas will all have stopped. With
// this many bursts for each unit of slack, that's nearly all of a long mission's cycles.
const deadly_dose = 128

fn is_worth_forecasting(settings: Settings) -> Bool {
  is_soon_lost = settings.bursts > BurstRate(deadly_dose * settings.slack)
    and BurstRate(settings.cycles) > settings.bursts
  settings.bursts <= max_forecast_bursts and not is_soon_lost
}

pub fn Sortie.launch(
  seed: u64,
  settings: Settings,
  pools: Pools,
  lane: Lane,
  edit watchlist: Watchlist,
) -> Sortie {
  spec flown = Mission { seed, settings }
  proved require pools == Pools.new(settings.slack) and watchlist.is_for(pools)
  claim never panics
  claim terminates
  claim watchlist.has_kept(old watchlist, lane)
  claim if succeeds {
    result.mission() == flown
      and result.lane == lane
      and result.is_at(0, all_rows)
      and result.is_watched(watchlist, 0)
      and every index, replica in result.replicas {
        replica.fault is none and replica.origin.is_of(flown.course(index))
      }
  }

  if not is_worth_forecasting(settings) { fail NoShortcut {} }
  storm = Storm.new(settings.shape, settings.bursts.dealt_to(seed), generator(seed, :storm))
  forecast = Forecast.new(storm, settings.cycles, pools, proof_only(flown.course(0)))

  tracker = Tracker.new(pools, forecast)
  instruments = generator(seed, :sensors)
  replicas = [
    TrackedReplica.new(
      tracker,
      instruments,
      generator(seed, :layout_a),
      pools,
      forecast,
      proof_only(flown.course(0)),
    ),
    TrackedReplica.new(
      tracker,
      instruments,
      generator(seed, :layout_b),
      pools,
      forecast,
      proof_only(flown.course(1)),
    ),
    TrackedReplica.new(
      tracker,
      instruments,
      generator(seed, :layout_c),
      pools,
      forecast,
      proof_only(flown.course(2)),
    ),
  ]

  var sortie = Sortie { seed, lane, settings, pools, shape: storm.shape, forecast, replicas }
  sortie.renew_flags(edit watchlist, proof_only(0), proof_only(0))
  for index in 0..3 {
    invariant sortie.mission() == flown
      and sortie.lane == lane
      and watchlist.has_kept(old watchlist, lane)
    invariant sortie.is_at(0, replica_rows * index) and sortie.is_watched(watchlist, 0)

    proof calm.new_replica_has_healed(flown.course(index))
    slot = sortie.replicas[index].origin.control_slot
    sortie.place(
      index,
      control_order,
      slot,
      pools.by_class[control_order.class].slots,
      edit watchlist,
    )
    proof launch_goes_on(sortie, index)
  }

  sortie
}

// Flags just the positions that matter now. In a long mission, old flags would otherwise pile up.
fn Sortie.renew_flags(
  edit self,
  edit watchlist: Watchlist,
  cycle: ProofOnly<Int>,
  progress: ProofOnly<Int>,
) {
  proved require @is_at(cycle, progress)
  claim never panics
  claim terminates
  claim self == Sortie { ..old self, max_flags: @max_flags } and @is_at(cycle, progress)
  claim @is_watched(watchlist, cycle) and watchlist.has_kept(old watchlist, @lane)

  watchlist.clear(@lane)
  for number, slot in @forecast.slots {
    invariant watchlist.has_kept(old watchlist, @lane) and @has_flagged_targets(watchlist, number)

    watchlist.add_for_all(@lane, @pools.class_of(slot), slot)
  }

  for index in 0..3 { @flag_vacancies(index, 0, edit watchlist) }

  @max_flags = 2 * min(watchlist.added(@lane), 1 << 40) + min_spare_flags
  proof all_is_flagged(old self, self, watchlist, cycle, progress)
}

// This many keep an ordinary mission from having to renew its flags.
const min_spare_flags = 256

// Flags a replica's vacancies, from one of them on.
inline fn Sortie.flag_vacancies(self, index: ReplicaIndex, first: Size, edit watchlist: Watchlist) {
  claim never panics
  claim terminates
  claim watchlist.covers(old watchlist) and @has_flagged_vacancies(watchlist, index, first)

  vacancies = @replicas[index].tracker.vacancies
  for at in first..max(vacancies.size, first) {
    class = @pools.class_of(vacancies[at].slot)
    watchlist.add(Watcher { lane: @lane, replica: index, class }, vacancies[at].position)
  }
}

// Makes a cycle's allocations for one of a replica's lists. `vacant` has how many slots an
// undamaged replica has before them, and `positions` has a row for each item that the list could
// get.
//
// The call can be left out if no position is on the watchlist and no pool reaches its top. It can
// also be left out once the list's pools have had their last burst.
pub inline fn Sortie.allocate(
  edit self,
  index: ReplicaIndex,
  kind: Kind,
  cycle: u32,
  manifest: Manifest,
  vacant: [Int; class_count],
  positions: [Row],
  edit watchlist: Watchlist,
) {
  spec course = (old self).course(index)
  spec start = replica_rows * index + first_row(kind)
  spec first = first_id(cycle) + first_row(kind)
  proved require kind is not :control
    and cycle >= 1
    and @is_at(cycle, start)
    and @is_watched(watchlist, cycle)
  proved require @replicas[index].fault is none
    and course.has_room(first_id(cycle + 1))
    and watchlist.is_for(course.pools)
  proved require manifest == course.work.manifest(cycle)
    and is_stock(vacant, course, cycle)
    and positions.size == rows(kind)
  proved require every at in 0..manifest.count(kind) {
    u32.wrap(positions[at][@lane]) == position_of(course, first + at)
  }

  claim never panics
  claim terminates
  claim watchlist.has_kept(old watchlist, old @lane)
  claim if succeeds {
    @is_at(cycle, start + rows(kind))
      and @is_watched(watchlist, cycle)
      and @has_only_placed(old self, index, kind)
  }

  // Packets go in either of two pools.
  (low, high) = if kind is :packet {
    (2, 3)
  } else {
    (manifest.class(kind, 0), manifest.class(kind, 0))
  }

  watcher = Watcher { lane: @lane, replica: index, class: low }

  // An allocation that matters can change which of the later ones do.
  var done = 0
  loop {
    invariant 0 <= done <= manifest.count(kind)
      and @has_only_placed(old self, index, kind)
      and watchlist.has_kept(old watchlist, @lane)
    invariant @is_at(cycle, start + done) and @is_watched(watchlist, cycle)
    decreases manifest.count(kind) - done

    proof sortie_is_sound(self, cycle, start + done)
    tracker = @replicas[index].tracker
    before_top = min(
      tracker.above_top(low, vacant[low], @pools),
      tracker.above_top(high, vacant[high], @pools),
    )
    at = first_to_matter(done, before_top, positions, watcher, watchlist)
    if at >= manifest.count(kind) {
      proof rows_pass_by(self, watchlist, cycle, index, kind, done, rows(kind))
      return
    }

    proof {
      rows_pass_by(self, watchlist, cycle, index, kind, done, at)
      item_has_its_place(course, cycle, kind, at)
      tracked_replica.rows_take_slots(course, manifest.class(kind, at), cycle, first_row(kind) + at)
    }

    order = manifest.order(Item { kind, born: cycle, index: at })
    position = u32.wrap(positions[at][@lane])
    earlier = manifest.count_in_pool(order.class, at)
    if watchlist.has(watcher, position)
        or earlier >= tracker.above_top(order.class, vacant[order.class], @pools) {
      @place(index, order, position, vacant[order.class] - earlier, edit watchlist)
    } else {
      proof rows_pass_by(self, watchlist, cycle, index, kind, at, at + 1)
    }

    done = at + 1
  }
}

// Returns the first row, from one on, that's flagged or isn't before the top. The rows are bits of
// a mask, which saves a hard-to-predict branch on each.
inline fn first_to_matter(
  from: Size,
  before_top: Int,
  positions: [Row],
  watcher: Watcher,
  watchlist: Watchlist,
) -> Size {
  proved require from <= positions.size <= 20
  claim never panics
  claim from <= result
  claim every at in from..min(result, positions.size) {
    at < before_top and not watchlist.has(watcher, u32.wrap(positions[at][watcher.lane]))
  }

  var flags: u32 = 0
  for at in 0..positions.size {
    invariant every done in 0..at {
      has_bit(flags, done) or not watchlist.has(watcher, u32.wrap(positions[done][watcher.lane]))
    }

    is_flagged = watchlist.has(watcher, u32.wrap(positions[at][watcher.lane]))
    flags |= u32(is_flagged) << at
  }

  first = Size((flags & (u32.max_value() <<% from)).trailing_zeros())

  min(first, max(before_top, from))
}

fn Sortie.place(
  edit self,
  index: ReplicaIndex,
  order: Order,
  position: Position,
  vacant: Int,
  edit watchlist: Watchlist,
) {
  spec course = (old self).course(index)
  spec id = id_of(order.item)
  spec cycle = order.item.born
  spec progress = replica_rows * index + id - first_id(cycle)
  proved require course.work.has_order(order)
    and @is_at(cycle, progress)
    and @is_watched(watchlist, cycle)
    and watchlist.is_for(course.pools)
  proved require @replicas[index].fault is none and course.has_room(id + 1)
  proved require position == position_of(course, id)
    and vacant == tracker.stock(course, order.class, id)
  claim never panics
  claim terminates
  claim watchlist.has_kept(old watchlist, old @lane)
  claim if succeeds {
    @is_at(cycle, progress + 1)
      and @is_watched(watchlist, cycle)
      and @has_only_placed(old self, index, list_of(order.class))
  }

  proof sortie_is_sound(self, cycle, progress)
  (last, has_moved) =
    @replicas[index].place(order, position, vacant, @pools, @forecast, proof_only(course))
  proof replica_goes_on(old self, self, cycle, index, list_of(order.class), progress, progress + 1)
  watcher = Watcher { lane: @lane, replica: index, class: order.class }
  watchlist.forget(watcher, position)
  watchlist.forget(watcher, last)
  if has_moved { watchlist.add(watcher, position) }
  proof flags_follow_draw(
    old self,
    self,
    old watchlist,
    watchlist,
    cycle,
    index,
    order.class,
    position,
    last,
    has_moved,
  )
  if watchlist.added(@lane) > @max_flags {
    @renew_flags(edit watchlist, proof_only(cycle), proof_only(progress + 1))
  }
}

// Returns the first cycle after this one that start_cycle has to be called for.
pub fn Sortie.next_event(self, cycle: u32) -> Int {
  claim never panics
  claim terminates
  claim @can_rest(cycle, result)

  var soonest = max(@forecast.last_cycle, Int(cycle) + 1)
  for replica in @replicas {
    if replica.fault is not none { continue }
    if replica.is_wounded() { return Int(cycle) + 1 }
    soonest = max(min(soonest, replica.tracker.next_event), Int(cycle) + 1)
  }

  soonest
}

// Does all of a cycle but its allocations, and returns the outcome as soon as that's settled.
pub fn Sortie.start_cycle(
  edit self,
  cycle: u32,
  stock: Stock,
  logbook: Logbook,
  edit watchlist: Watchlist,
) -> Outcome? {
  spec flown = (old self).mission()
  spec was = old self
  proved require 1 <= cycle <= @settings.cycles
    and @is_at(cycle - 1, all_rows)
    and @is_watched(watchlist, cycle - 1)
  proved require stock.is_of(@course(0), cycle) and logbook.has_read(flown.work(), cycle)
  proved require every index, replica in @replicas {
    replica.fault is not none or is_smooth(@course(index), first_id(cycle))
  }

  claim never panics except [Generators.get]
  claim terminates
  claim watchlist.covers(old watchlist)
  claim if succeeds and result is some(outcome) {
    flown.predicts(outcome) and not flown.may_repair()
  }

  claim if succeeds and result is none {
    cycle < @settings.cycles
      and @is_at(cycle, 0)
      and @is_watched(watchlist, cycle)
      and @is_same_mission(was)
      and every index in 0..3 {
        was.replicas[index].fault is none or @replicas[index].fault is not none
      }
  }

  proof cycle_is_over(self, cycle - 1)
  var errors: Ballots = [none; 3]
  for index in 0..3 {
    invariant self == Sortie { ..was, replicas: @replicas } and watchlist.covers(old watchlist)
    invariant every left in index..3 { @replicas[left] == was.replicas[left] }
    invariant every done in 0..index { @has_started(was, watchlist, cycle, done, errors[done]) }

    known = @replicas[index].tracker.vacancies.size
    errors[index] = @replicas[index].start_cycle(
      cycle,
      stock,
      @pools,
      logbook,
      @forecast,
      proof_only(flown.course(index)),
    )
    @flag_vacancies(index, known, edit watchlist)
  }

  @tally.change_after(cycle - 1, errors)
  proof if @has_room(cycle) { tally.cycle_is_counted(@tally, flown, cycle) }
  @tally.change_after(cycle, @steady_errors())
  proof cycle_has_started(was, self, old watchlist, watchlist, cycle, errors)

  is_settled = @replicas.all(replica => replica.is_settled(cycle, @forecast))
  known_until: u32 = if is_settled { @settings.cycles } else { cycle }

  // A repair moves a replica's blocks, and only a full flight can follow that.
  if @settings.repair_after is some(limit) and @tally.misses_by(known_until) >= limit {
    fail NoShortcut {}
  }

  if is_settled {
    proof settled_sortie_is_done(self, cycle, @settings.cycles)
    return @finish()
  }

  if cycle < @settings.cycles { return none }

  // The last cycle's allocations aren't made, but a replica that they'd run out of memory loses its
  // vote in this one.
  for index, replica in @replicas {
    invariant every done in 0..index {
      @replicas[done].has_room(@course(done), cycle)
        and @replicas[done].has_fault_of(@course(done), cycle)
    }

    if replica.may_run_out(stock, @forecast, proof_only(cycle), proof_only(flown.course(index))) {
      fail NoShortcut {}
    }
  }

  @finish()
}

inline fn Sortie.steady_errors(self) -> Ballots {
  [@replicas[0].steady_error(), @replicas[1].steady_error(), @replicas[2].steady_error()]
}

fn Sortie.finish(edit self) -> Outcome {
  proved require @is_done(@settings.cycles) and @shape == @course(0).storm.shape
  claim never panics
  claim (old self).mission().predicts(result)

  @tally.count_until(@settings.cycles)
  var outcome = Outcome { shape: @shape }
  outcome.scattered.votes = @tally.scattered
  outcome.matching.votes = @tally.matching
  outcome.scattered.faults = [@replicas[0].fault, @replicas[1].fault, @replicas[2].fault]
  outcome.matching.faults = [@replicas[0].fault; 3]
  outcome
}
