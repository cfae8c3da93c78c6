// A mission that's flown for its outcome alone, which is exactly mission.fly's.
//
// A replica's answers don't depend on its layout until a burst lands on one of its live blocks. So
// a sortie holds no heaps. It follows the slots that will be struck through each replica's
// allocations, and works out the effect on any block that's in one at the time. The matching
// replicas have A's layout and A's bursts, so they all vote as A does.
import random
import ./allocator { class_count }
import ./flight { Output }
import ./forecast { Forecast }
import ./heap { Fault }
import ./lanes { Lane }
import ./manifest { Item, Kind, Manifest, Order, control_order }
import ./mission { Outcome, Settings, generator }
import ./pools { Pools, Position, Slot }
import ./radiation { Storm }
import ./retrace
import ./sensors { max_packets, max_sightings, max_turns }
import ./tracker { NoShortcut, Tracker }
import ./trio { three }
import ./vote
import ./watchlist { ReplicaIndex, Watcher, Watchlist }
import ./wounds { Wounds, no_error }

pub type Replica {
  pub readonly tracker: Tracker,
  wounds: Wounds = Wounds.new(),
  pub readonly fault: Fault? = none,

  // The layout's generator, just after it has placed the control block.
  pub readonly layout: random.Rng,
  control_slot: Slot,
}

pub type Sortie {
  pub readonly seed: u64,
  lane: Lane,
  cycles: Int,
  pools: Pools,
  pub readonly forecast: Forecast,
  pub readonly replicas: [Replica; 3],

  // The flags are renewed once more than this have been added.
  max_flags: Size = 0,

  // The votes of this many cycles have been counted.
  counted: Int = 0,
  outcome: Outcome,
}

// An undamaged replica's state, once it has freed what's due in a cycle.
pub data Stock { vacant: [Int; class_count], turns_due: Int }

// A forecast takes memory for each burst, and a full flight doesn't.
const max_forecast_bursts = 4096

pub fn Sortie.launch(
  seed: u64,
  settings: Settings,
  pools: Pools,
  lane: Lane,
  edit watchlist: Watchlist,
) -> Sortie {
  if settings.bursts > max_forecast_bursts { fail NoShortcut {} }
  storm = Storm.new(settings.shape, settings.bursts, generator(seed, :storm))
  outcome = Outcome { shape: storm.shape }
  forecast = Forecast.new(storm, settings.cycles, pools)

  tracker = Tracker.new(pools, forecast)
  pool = pools.by_class[control_order.class]
  replicas = three(index => {
    var layout = generator(seed, mission.layout_streams[index])
    control_slot = pool.first + u32(layout.below(pool.slots))
    Replica { tracker, layout, control_slot }
  })

  var sortie = Sortie { seed, lane, cycles: settings.cycles, pools, forecast, replicas, outcome }
  sortie.renew_flags(edit watchlist)
  for index in 0..3 {
    slot = sortie.replicas[index].control_slot
    sortie.place(index, control_order, slot, pool.slots, edit watchlist)
  }

  sortie
}

// Flags just the positions that matter now. In a long mission, old flags would otherwise pile up.
fn Sortie.renew_flags(edit self, edit watchlist: Watchlist) {
  watchlist.clear(@lane)
  for slot in @forecast.slots { watchlist.add_for_all(@lane, @pools.class_of(slot), slot) }
  for index, replica in @replicas {
    for vacancy in replica.tracker.vacancies {
      class = @pools.class_of(vacancy.slot)
      watchlist.add(Watcher { lane: @lane, replica: index, class }, vacancy.position)
    }
  }

  @max_flags = 2 * watchlist.added(@lane) + min_spare_flags
}

// This many keep an ordinary mission from having to renew its flags.
const min_spare_flags = 256

// Makes a cycle's allocations for one of a replica's lists. `vacant` has how many slots an
// undamaged replica has before them, and `position_of` must have some answer for the first
// `max_count`.
//
// The call can be left out if no position is on the watchlist and no pool reaches its top. So long
// as none reaches its shoreline, it can also be left out once the list's pools have had their last
// burst.
pub inline fn Sortie.allocate(
  edit self,
  index: ReplicaIndex,
  kind: Kind,
  cycle: Int,
  manifest: Manifest,
  vacant: [Int; class_count],
  max_count: Size,
  position_of: fn(Size) -> Position,
  edit watchlist: Watchlist,
) {
  // Packets go in either of two pools.
  (low, high) = if kind is :packet {
    (2, 3)
  } else {
    (manifest.class(kind, 0), manifest.class(kind, 0))
  }

  watcher = Watcher { lane: @lane, replica: index, class: low }

  // The allocations are bits of a mask, which saves a hard-to-predict branch on each. One that
  // matters can change which of the later ones do.
  var left = (u64(1) << manifest.count(kind)) - 1
  loop {
    tracker = @replicas[index].tracker
    before_top = min(
      tracker.above_top(low, vacant[low], @pools),
      tracker.above_top(high, vacant[high], @pools),
    )
    var matter = u64.max_value() <<% before_top.clamp(0, max_count)
    for at in 0..max_count { matter |= u64(watchlist.has(watcher, position_of(at))) << at }
    if (matter & left) == 0 { return }

    at = (matter & left).trailing_zeros()
    order = manifest.order(Item { kind, born: cycle, index: at })
    earlier = manifest.count_in_pool(order.class, at)
    @place(index, order, position_of(at), vacant[order.class] - earlier, edit watchlist)
    left &= u64.max_value() <<% (at + 1)
  }
}

fn Sortie.place(
  edit self,
  index: ReplicaIndex,
  order: Order,
  position: Position,
  vacant: Int,
  edit watchlist: Watchlist,
) {
  edit tracker = @replicas[index].tracker
  class = order.class
  last = u32(@pools.by_class[class].first + vacant + tracker.surplus[class] - 1)
  watcher = Watcher { lane: @lane, replica: index, class }
  if not watchlist.has(watcher, position) and last >= tracker.tops[class] { return }
  watchlist.forget(watcher, position)
  watchlist.forget(watcher, last)
  tracker.allocate(order, position, last, @pools, @forecast, at => watchlist.add(watcher, at))
  if watchlist.added(@lane) > @max_flags { @renew_flags(edit watchlist) }
}

// Returns the first cycle after this one that start_cycle has to be called for.
pub fn Sortie.next_event(self, cycle: Int) -> Int {
  var soonest = max(@forecast.last_cycle, cycle + 1)
  for replica in @replicas {
    if replica.fault is not none { continue }
    if not replica.wounds.have_healed() { return cycle + 1 }
    soonest = min(soonest, replica.tracker.next_event)
  }

  soonest
}

// Does all of a cycle but its allocations, and returns the outcome as soon as that's settled. The
// two functions describe any of the last 16 cycles.
pub fn Sortie.start_cycle(
  edit self,
  cycle: Int,
  stock: Stock,
  manifest_of: fn(Int) -> Manifest,
  recent_instruments: fn(Int) -> random.Rng,
  edit watchlist: Watchlist,
) -> Outcome? {
  (seed, pools) = (@seed, @pools)
  for edit replica in @replicas {
    if replica.fault is not none or replica.tracker.next_event != cycle { continue }
    replica.tracker.strike(cycle, @forecast, tenant => {
      offset = pools.offset_of(tenant.order.class, tenant.slot)
      burst = @forecast.burst(tenant.target)
      replica.wounds.strike(tenant.order, offset, burst, cycle, born => {
        if born == 1 { generator(seed, :sensors) } else { recent_instruments(born) }
      })
    })
  }

  has_event =
    three(index => @replicas[index].tracker.next_event == cycle or @replicas[index].is_wounded())
  if @replicas.any(replica => replica.is_wounded()) {
    @count_steady_votes(cycle - 1)
    var errors: vote.Ballots = [none; 3]
    for index, edit replica in @replicas {
      errors[index] = replica.run_cycle(seed, cycle, stock.turns_due, pools, recent_instruments)
    }

    @count_votes(errors, cycle)
  }

  is_settled = cycle >= @forecast.last_cycle and not @replicas.any(replica => replica.is_wounded())
  if is_settled or @replicas.all(replica => replica.fault is not none) { return @finish() }

  for index, edit replica in @replicas {
    if replica.fault is not none or not has_event[index] { continue }
    replica.tracker.release(cycle, stock.vacant, pools, manifest_of, (at, class) => {
      watchlist.add(Watcher { lane: @lane, replica: index, class }, at)
    })
  }

  if cycle < @cycles { return none }

  // The last cycle's allocations aren't made, but a replica that they'd run out of memory loses its
  // vote in this one.
  if @replicas.any(replica => replica.may_run_out(stock)) { fail NoShortcut {} }
  @finish()
}

fn Replica.may_run_out(self, stock: Stock) -> Bool {
  @fault is none and any class in 0..class_count {
    stock.vacant[class] + @tracker.surplus[class] < most_per_cycle[class]
  }
}

const most_per_cycle = [max_sightings, max_turns, max_packets, max_packets]

fn Replica.is_wounded(self) -> Bool { @fault is none and not @wounds.have_healed() }

// The ballot of a replica that isn't wounded.
fn Replica.steady_error(self) -> Output? {
  if @fault is none { @wounds.lasting_error() } else { none }
}

// Returns the replica's output less the right one.
fn Replica.run_cycle(
  edit self,
  seed: u64,
  cycle: Int,
  turns_due: Int,
  pools: Pools,
  recent_instruments: fn(Int) -> random.Rng,
) -> Output? {
  if not @is_wounded() { return @steady_error() }
  error = @wounds.run_cycle(cycle, turns_due, recent_instruments, link => {
    instruments = generator(seed, :sensors)
    retrace.offset(link, cycle, instruments, @layout, @control_slot, @tracker.changes, pools)
  }) catch Fault(fault) {
    @fault = fault
    return none
  }

  error
}

fn Sortie.count_steady_votes(edit self, until: Int) {
  if until > @counted {
    @count_votes(three(index => @replicas[index].steady_error()), until)
  }
}

// Two outputs are equal exactly if their errors are, so the voter can be given those.
fn Sortie.count_votes(edit self, errors: vote.Ballots, until: Int) {
  @outcome.scattered.votes.count(vote.judge(errors, no_error), until - @counted)
  @outcome.matching.votes.count(vote.judge([errors[0]; 3], no_error), until - @counted)
  @counted = until
}

fn Sortie.finish(edit self) -> Outcome {
  @count_steady_votes(@cycles)
  @outcome.scattered.faults = three(index => @replicas[index].fault)
  @outcome.matching.faults = [@replicas[0].fault; 3]
  @outcome
}
