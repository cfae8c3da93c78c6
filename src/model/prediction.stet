// The outcome that a mission's three courses give it if no replica is repaired, for proofs.
import /src/flight { Output }
import /src/mission { Outcome, Repairs, Score, Settings, TrioKind, generator }
import /src/pools { Pools }
import /src/radiation { Storm }
import /src/vote { Ballots, Verdict, Votes }
import ./course { Course }
import ./workload { Workload }

pub spec data Mission { seed: u64, settings: Settings }

pub spec fn Mission.work(self) -> Workload { Workload { sensors: generator(@seed, :sensors) } }

pub spec fn Mission.bursts(self) -> u32 { @settings.bursts.dealt_to(@seed) }

// No replica can be repaired until there have been as many missed votes as the limit.
pub spec fn Mission.may_repair(self) -> Bool {
  @settings.repair_after is some(limit) and @bursts() > 0 and @misses(@settings.cycles) >= limit
}

// The replicas have the same readings, heap size and bursts, and differ only in their layouts.
pub spec fn Mission.course(self, index: Int) -> Course {
  Course {
    work: @work(),
    pools: Pools.new(@settings.slack),
    storm: Storm.new(@settings.shape, @bursts(), generator(@seed, :storm)),
    cycles: @settings.cycles,
    layout: generator(
      @seed,
      if index == 0 { :layout_a } else if index == 1 { :layout_b } else { :layout_c },
    ),
  }
}

// The matching replicas all have the first course.
pub spec fn Mission.course_in(self, kind: TrioKind, index: Int) -> Course {
  @course(if kind is :matching { 0 } else { index })
}

pub spec fn Mission.verdict(self, kind: TrioKind, cycle: Int) -> Verdict {
  opaque

  (a, b, c) = (@course_in(kind, 0), @course_in(kind, 1), @course_in(kind, 2))
  vote.judge([a.ballot(cycle), b.ballot(cycle), c.ballot(cycle)], @work().output(cycle))
}

pub spec fn Mission.count(self, kind: TrioKind, verdict: Verdict, cycles: Int) -> Int {
  claim 0 <= result <= max(cycles, 0)

  if cycles <= 0 { return 0 }
  @count(kind, verdict, cycles - 1) + Int(@verdict(kind, cycles) == verdict)
}

// Whether one of the scattered replicas misses a cycle's vote.
pub spec fn Mission.has_miss(self, cycle: Int) -> Bool {
  opaque

  ballots: Ballots = [@course(0).ballot(cycle), @course(1).ballot(cycle), @course(2).ballot(cycle)]
  vote.missed_by(ballots) is not none
}

pub spec fn Mission.misses(self, cycles: Int) -> Int {
  claim 0 <= result <= max(cycles, 0)

  if cycles <= 0 { 0 } else { @misses(cycles - 1) + Int(@has_miss(cycles)) }
}

pub proof fn misses_grow(flown: Mission, cycle: Int, later: Int) {
  require cycle <= later
  decreases later - cycle
  claim flown.misses(cycle) <= flown.misses(later)

  if cycle < later { misses_grow(flown, cycle, later - 1) }
}

// Whether these are a trio's votes after some cycles.
pub spec fn Mission.has_votes(self, kind: TrioKind, cycles: Int, votes: Votes) -> Bool {
  votes.correct == @count(kind, :correct, cycles)
    and votes.deadlocked == @count(kind, :deadlocked, cycles)
    and votes.wrong == @count(kind, :wrong, cycles)
}

// Whether this is the outcome after some cycles.
pub spec fn Mission.has_outcome(self, cycles: Int, outcome: Outcome) -> Bool {
  outcome.shape == @course(0).storm.shape
    and @has_score(:scattered, cycles, outcome.scattered)
    and @has_score(:matching, cycles, outcome.matching)
}

pub spec fn Mission.has_score(self, kind: TrioKind, cycles: Int, score: Score) -> Bool {
  @has_votes(kind, cycles, score.votes) and score.repairs == Repairs {} and every index in 0..3 {
    score.faults[index] == @course_in(kind, index).stopped_by(cycles)
  }
}

pub spec fn Mission.predicts(self, outcome: Outcome) -> Bool {
  @has_outcome(@settings.cycles, outcome)
}

pub proof fn only_one_outcome(flown: Mission, a: Outcome, b: Outcome) {
  require flown.predicts(a), flown.predicts(b)
  claim a == b
}

pub proof fn repair_is_ignored(flown: Mission, other: Mission, cycles: Int) {
  require other.seed == flown.seed,
    other.settings == Settings { ..flown.settings, repair_after: none }
  decreases cycles
  claim every verdict: Verdict {
    flown.count(:matching, verdict, cycles) == other.count(:matching, verdict, cycles)
  }

  if cycles > 0 { repair_is_ignored(flown, other, cycles - 1) }
}

pub proof fn rate_is_ignored(flown: Mission, other: Mission, cycles: Int) {
  require other.seed == flown.seed,
    other.bursts() == flown.bursts(),
    other.settings == Settings { ..flown.settings, bursts: other.settings.bursts }
  decreases cycles
  claim every kind: TrioKind {
    every verdict: Verdict {
      flown.count(kind, verdict, cycles) == other.count(kind, verdict, cycles)
    }
  }

  if cycles > 0 { rate_is_ignored(flown, other, cycles - 1) }
}

// A replica that has stopped stays stopped, and casts no more votes.
pub proof fn stopping_is_final(course: Course, cycle: Int, later: Int) {
  require cycle <= later
  decreases later - cycle
  claim course.stopped_by(cycle) is none or course.stopped_by(later) == course.stopped_by(cycle)

  if cycle < later { stopping_is_final(course, cycle, later - 1) }
}

// Once all of a trio's replicas have stopped, each later vote is a deadlock.
pub proof fn lost_trio_is_deadlocked(flown: Mission, kind: TrioKind, cycle: Int, later: Int) {
  require 0 <= cycle <= later
  require every index in 0..3 { flown.course_in(kind, index).stopped_by(cycle) is not none }

  decreases later - cycle
  claim every verdict: Verdict {
    flown.count(kind, verdict, later)
      == flown.count(kind, verdict, cycle) + if verdict is :deadlocked { later - cycle } else { 0 }
  }

  claim every index in 0..3 {
    course = flown.course_in(kind, index)
    course.stopped_by(later) == course.stopped_by(cycle)
  }

  if cycle < later {
    lost_trio_is_deadlocked(flown, kind, cycle, later - 1)
    unfold flown.verdict(kind, later)
  }
}
