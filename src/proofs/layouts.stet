// Why the vectors' draws are those of each lane's course.
part of layouts

// A lane's generator, for the next cycle.
pub spec fn Layouts.rng(self, lane: Lane) -> random.Rng { @generators.rngs[lane] }

// How many slots a lane's replica had vacant in a pool, before the latest cycle's allocations.
pub spec fn Layouts.vacant_in(self, lane: Lane, class: SizeClass, stocks: Stocks) -> Int {
  stocks.before[class][lane] +% @surplus[class][lane]
}

// Whether a lane's manifest and its counts of vacant slots are ones that a mission could have.
pub spec fn Layouts.is_flying(
  self,
  lane: Lane,
  manifest: Manifest,
  stocks: Stocks,
  pools: Pools,
) -> Bool {
  manifest.is_possible() and every class in 0..class_count {
    @vacant_in(lane, class, stocks) <= pools.by_class[class].slots
  }
}

// How many of a cycle's draws come before a section's.
spec fn draws_before(section: Section, manifest: Manifest) -> Int {
  match section {
    :sightings => 0
    :turns => manifest.count(:sighting)
    :packets => manifest.count(:sighting) + manifest.count(:turn)
  }
}

// Whether the first few of a section's positions are those that the allocator draws: each is from
// the slots that are left in its pool, and uses up one number.
pub spec fn Layouts.has_drawn(
  self,
  lane: Lane,
  section: Section,
  count: Int,
  manifest: Manifest,
  stocks: Stocks,
  pools: Pools,
) -> Bool {
  every index in 0..min(count, section.rows) {
    class = manifest.class(section.kind, index)
    draws.is_one_draw(
      draws.skipped(@before.rngs[lane], draws_before(section, manifest) + index),
      @vacant_in(lane, class, stocks) - manifest.count_in_pool(class, index),
      @position(section, index, lane) - pools.by_class[class].first,
    )
  }
}

pub spec fn Layouts.has_drawn_all(
  self,
  lane: Lane,
  manifest: Manifest,
  stocks: Stocks,
  pools: Pools,
) -> Bool {
  @has_drawn(lane, :sightings, manifest.count(:sighting), manifest, stocks, pools)
    and @has_drawn(lane, :turns, manifest.count(:turn), manifest, stocks, pools)
    and @has_drawn(lane, :packets, manifest.count(:packet), manifest, stocks, pools)
}

// Whether only one section's positions have changed.
spec fn Layouts.has_only_drawn(self, was: Layouts, section: Section) -> Bool {
  identical(self, Layouts { ..was, positions: @positions }) and every row in 0..row_count {
    section.first_row <= row < section.first_row + section.rows
      or @positions[row] == was.positions[row]
  }
}

spec fn Layouts.follows_pool(
  self,
  lane: Lane,
  class: SizeClass,
  surplus: [Int; class_count],
  tops: [Position; class_count],
  pools: Pools,
) -> Bool {
  @surplus[class][lane] == u64.wrap(surplus[class])
    and @low_stock[class][lane] >= tops[class] - pools.by_class[class].first - surplus[class]
}

pub spec fn Layouts.is_following(
  self,
  lane: Lane,
  surplus: [Int; class_count],
  tops: [Position; class_count],
  pools: Pools,
) -> Bool {
  every class in 0..class_count { @follows_pool(lane, class, surplus, tops, pools) }
}

// Whether a lane has the generator, the surplus and the tops that it had.
pub spec fn Layouts.has_kept(self, was: Layouts, lane: Lane) -> Bool {
  @rng(lane) == was.rng(lane) and every class in 0..class_count {
    @surplus[class][lane] == was.surplus[class][lane]
      and @low_stock[class][lane] == was.low_stock[class][lane]
  }
}

pub spec fn Layouts.has_only_followed(self, was: Layouts, lane: Lane) -> Bool {
  identical(self, Layouts { ..was, surplus: @surplus, low_stock: @low_stock })
    and every other in 0..lane_count { other == lane or @has_kept(was, other) }
}

pub spec fn Layouts.has_same_gauges(self, was: Layouts) -> Bool {
  @surplus == was.surplus and @low_stock == was.low_stock
}

// Whether the alerts have each pool that a lane's cycle takes below its low stock.
pub spec fn Layouts.has_alerted(self, lane: Lane, alerts: Alerts, stocks: Stocks) -> Bool {
  every class in 0..class_count {
    lanes.has(alerts.reached_top[min(class, 2)], lane)
      or stocks.after[class][lane] >= @low_stock[class][lane]
  }
}

// Whether a lane's generator has moved on by one number for each of a manifest's items.
pub spec fn Layouts.has_skipped(self, lane: Lane, start: random.Rng, manifest: Manifest) -> Bool {
  @before.rngs[lane] == start
    and @rng(lane)
      == draws.skipped(start, draws_before(:packets, manifest) + manifest.count(:packet))
}

// Whether only one lane's positions have changed, from this row on.
pub spec fn Layouts.has_only_settled(self, was: Layouts, lane: Lane, first_row: Int) -> Bool {
  identical(self, Layouts { ..was, positions: @positions }) and every row in 0..row_count {
    every other in 0..lane_count {
      (other == lane and row >= first_row) or @positions[row][other] == was.positions[row][other]
    }
  }
}

// Whether a lane is flying, and its generator is at the start of a section.
spec fn Layouts.is_ready(
  self,
  lane: Lane,
  rng: Generators,
  section: Section,
  manifests: Row,
  stocks: Stocks,
  pools: Pools,
) -> Bool {
  manifest = Manifest { bits: manifests[lane] }
  @is_flying(lane, manifest, stocks, pools)
    and rng.rngs[lane] == draws.skipped(@before.rngs[lane], draws_before(section, manifest))
}

// Whether a lane has been through some of a section's rows, and is right unless it's in doubt.
spec fn Layouts.has_reached(
  self,
  lane: Lane,
  rng: Generators,
  section: Section,
  rows: Int,
  is_sure: Bool,
  manifests: Row,
  stocks: Stocks,
  pools: Pools,
) -> Bool {
  manifest = Manifest { bits: manifests[lane] }
  done = min(rows, manifest.count(section.kind))
  rng.rngs[lane] == draws.skipped(@before.rngs[lane], draws_before(section, manifest) + done)
    and (not is_sure or @has_drawn(lane, section, done, manifest, stocks, pools))
}

// Whether a course has had room for every item before a cycle, each with one draw, and this is its
// layout's generator.
pub spec fn is_drawn_until(course: Course, rng: random.Rng, cycle: Int) -> Bool {
  opaque

  rng == course.rng(first_id(cycle))
    and course.has_room(first_id(cycle))
    and is_smooth(course, first_id(cycle))
}

pub proof fn control_block_is_drawn(course: Course) {
  claim is_drawn_until(course, course.rng(1), 1)

  placement.empty_rows_do_nothing(course, 1, 31)
}

// Whether the first few of a lane's rows have the positions that its course draws.
pub spec fn Layouts.has_positions(self, lane: Lane, course: Course, cycle: Int, rows: Int) -> Bool {
  every row in 0..min(rows, row_count) {
    not course.work.has(first_id(cycle) + row)
      or u32.wrap(@positions[row][lane]) == position_of(course, first_id(cycle) + row)
  }
}

spec fn Layouts.has_drawn_for(
  self,
  lane: Lane,
  start: random.Rng,
  stocks: Stocks,
  course: Course,
  cycle: Int,
) -> Bool {
  manifest = course.work.manifest(cycle)
  cycle >= 1
    and is_drawn_until(course, start, cycle)
    and @has_skipped(lane, start, manifest)
    and @has_drawn_all(lane, manifest, stocks, course.pools)
    and every class in 0..class_count {
      @vacant_in(lane, class, stocks) == course.vacant(class, first_id(cycle)).size
    }
}

proof fn rows_are_drawn(
  layouts: Layouts,
  lane: Lane,
  start: random.Rng,
  stocks: Stocks,
  course: Course,
  cycle: Int,
  row: Int,
) {
  spec manifest = course.work.manifest(cycle)
  spec time = first_id(cycle) + row

  require layouts.has_drawn_for(lane, start, stocks, course, cycle), 0 <= row <= row_count
  decreases row

  claim course.has_room(time)
    and is_smooth(course, time)
    and layouts.has_positions(lane, course, cycle, row)
  claim course.rng(time) == draws.skipped(
    start,
    items_before(manifest, :sighting, row)
      + items_before(manifest, :turn, row)
      + items_before(manifest, :packet, row),
  )

  if row > 0 {
    rows_are_drawn(layouts, lane, start, stocks, course, cycle, row - 1)
    id = time - 1
    section: Section = if row <= 20 { :sightings } else if row <= 23 { :turns } else { :packets }
    index = row - 1 - section.first_row
    if course.work.has(id) {
      item_has_its_place(course, cycle, section.kind, index)
      class = course.work.class(id)
      prove course.rng(id) == draws.skipped(start, draws_before(section, manifest) + index)
      prove draws.is_one_draw(
        course.rng(id),
        course.vacant(class, id).size,
        layouts.position(section, index, lane) - course.pools.by_class[class].first,
      )
    }
  }
}

pub proof fn cycle_is_drawn(
  layouts: Layouts,
  lane: Lane,
  start: random.Rng,
  stocks: Stocks,
  course: Course,
  cycle: Int,
) {
  require layouts.has_drawn_for(lane, start, stocks, course, cycle)
  claim is_drawn_until(course, layouts.rng(lane), cycle + 1)
    and layouts.has_positions(lane, course, cycle, row_count)

  rows_are_drawn(layouts, lane, start, stocks, course, cycle, row_count)
  placement.items_are_freed(course, cycle + 1)
}
