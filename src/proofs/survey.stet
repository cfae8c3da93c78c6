// What the survey knows of each lane's workload.
part of survey

// The sensors' generator, as it will be at the start of a lane's next cycle.
pub spec fn Survey.next_instruments(self, lane: Lane) -> random.Rng { @instruments.rngs[lane] }

pub spec fn Survey.logged_instruments(self, tick: Size, lane: Lane) -> random.Rng {
  @log[tick % kept_ticks].instruments.rngs[lane]
}

// Whether a lane has read its workload's cycles before this one. Its cycle 0 was the origin's tick.
pub spec fn Survey.has_read(self, lane: Lane, origin: Size, work: Workload, cycle: Int) -> Bool {
  opaque

  1 <= cycle
    and origin + cycle <= 1 << 56
    and @next_instruments(lane) == work.instruments(cycle)
    and every born in max(cycle - kept_ticks, 1)..cycle {
      @manifest(origin + born, lane) == work.manifest(born)
        and @logged_instruments(origin + born, lane) == work.instruments(born)
    }
}

// Whether a lane is as it was.
pub spec fn Survey.has_kept(self, was: Survey, lane: Lane) -> Bool {
  identical(@log, was.log) and @next_instruments(lane) == was.next_instruments(lane)
}

// Whether a lane has read exactly the cycle that its sensors give, and kept the other recent ones.
pub spec fn Survey.has_moved_on(self, was: Survey, lane: Lane, tick: Size) -> Bool {
  start = was.next_instruments(lane)
  @manifest(tick, lane) == Manifest.of(start)
    and @logged_instruments(tick, lane) == start
    and @next_instruments(lane) == outline.next_cycle(start)
    and every at in 0..kept_ticks { at == tick % kept_ticks or identical(@log[at], was.log[at]) }
}

pub proof fn first_cycle_is_next(survey: Survey, lane: Lane, origin: Size, work: Workload) {
  require survey.next_instruments(lane) == work.sensors, origin < 1 << 56
  claim survey.has_read(lane, origin, work, 1)
}

pub proof fn reading_is_kept(
  was: Survey,
  now: Survey,
  lane: Lane,
  origin: Size,
  work: Workload,
  cycle: Int,
) {
  require was.has_read(lane, origin, work, cycle), now.has_kept(was, lane)
  claim now.has_read(lane, origin, work, cycle)
}

pub proof fn cycle_is_read(
  was: Survey,
  now: Survey,
  lane: Lane,
  origin: Size,
  work: Workload,
  cycle: Int,
) {
  require 1 <= cycle,
    origin + cycle < 1 << 56,
    was.has_read(lane, origin, work, cycle),
    now.has_moved_on(was, lane, origin + cycle)
  claim now.has_read(lane, origin, work, cycle + 1)
    and now.manifest(origin + cycle, lane) == work.manifest(cycle)
}

pub spec fn Logbook.has_read(self, work: Workload, cycle: Int) -> Bool {
  @survey.has_read(@lane, @origin, work, cycle)
}
