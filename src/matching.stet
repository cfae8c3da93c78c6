// The matching trio of a full flight. Its replicas all have one fate, which is scattered replica
// A's until A is repaired. Setting up a roomy heap takes longer than a short mission, so a campaign
// gives them no more heaps than that calls for.
//
// Only this module knows the forms that the trio takes. Wherever a function has an `a`, that's
// scattered replica A.
import random
import ./flight { Output, Slack }
import ./heap { Fault }
import ./model/course { Course }
import ./pools { Pools }
import ./radiation { Burst }
import ./sensors { Readings }
import ./trio { MissLimit, Replica, Trio }
import ./vote { Ballots }

pub type Matching =
  | all(Trio)       // Each is flown, as in a replay.
  | as_a            // A stands for all three.
  | one(Replica)    // A copy of A does, made when it first missed a vote.
  | stopped(Fault)  // A had stopped by then, so there was no heap worth copying.

// Whether it's where A's first course is, after some of a cycle's bursts.
pub spec fn Matching.follows(
  self,
  a: Replica,
  course: Course,
  cycle: Int,
  bursts: [Burst],
) -> Bool {
  @own_replicas_follow(course, cycle, bursts)
    and (self is not :as_a or a.follows(course, cycle, bursts))
}

pub spec fn Matching.own_replicas_follow(
  self,
  course: Course,
  cycle: Int,
  bursts: [Burst],
) -> Bool {
  match self {
    :all(voters) => voters.has_heaps_of(course.pools.heap_bytes)
      and every index in 0..3 { voters.replicas[index].follows(course, cycle, bursts) }
    :as_a => true
    :one(replica) =>
      replica.has_heap_of(course.pools.heap_bytes) and replica.follows(course, cycle, bursts)
    :stopped(fault) => course.stopped_by(cycle - 1) == fault
  }
}

pub spec fn Matching.relies_on_a(self) -> Bool { self is :as_a }

// Returns a trio that runs all three of its replicas. Their layout is just as roomy and as random
// as a scattered replica's, but they share it.
pub fn Matching.with_own_heaps(
  slack: Slack,
  layout: random.Rng,
  course: ProofOnly<Course>,
) -> Matching {
  proved require layout == course.layout and course.pools == Pools.new(slack)
  claim never panics
  claim result.own_replicas_follow(course, 1, [])

  :all(Trio.boot(slack, [layout, layout, layout], course))
}

// Returns a trio that has no heap for as long as A can stand for it.
pub fn Matching.relying_on_a() -> Matching { :as_a }

pub fn Matching.faults(self, a: Replica) -> [Fault?; 3] {
  match self {
    :all(voters) => voters.faults()
    :as_a => [a.fault; 3]
    :one(replica) => [replica.fault; 3]
    :stopped(fault) => [fault; 3]
  }
}

// If they're still running, how many of the burst's bytes are in each one's live blocks.
pub fn Matching.exposure(self, a: Replica, burst: Burst) -> Int? {
  proved require burst.fits(burst.heap_bytes)
  claim never panics

  match self {
    :all(voters) => voters.replicas[0].exposure(burst)
    :as_a => a.exposure(burst)
    :one(replica) => replica.exposure(burst)
    :stopped(_) => none
  }
}

pub fn Matching.strike(
  edit self,
  burst: Burst,
  course: ProofOnly<Course>,
  cycle: ProofOnly<Int>,
  bursts: ProofOnly<List<Burst>>,
) {
  proved require @own_replicas_follow(course, cycle, bursts) and burst.fits(course.pools.heap_bytes)
  claim never panics
  claim @own_replicas_follow(course, cycle, bursts + [burst])
  claim match old self {
    :all(was) => self is :all(voters)
      and every index in 0..3 { voters.replicas[index] == was.replicas[index].struck(burst) }
    :one(was) => self is :one(replica) and replica == was.struck(burst)
    :as_a | :stopped(_) => self == old self
  }

  match edit self {
    :all(voters) => voters.strike(burst)
    :one(replica) => replica.strike(burst)
    :as_a | :stopped(_) => {}
  }
}

pub inline fn Matching.run_cycle(
  edit self,
  readings: Readings,
  ballot_of_a: Output?,
  course: ProofOnly<Course>,
  cycle: ProofOnly<Int>,
) -> Ballots {
  proved require 1 <= cycle <= u32.max_value() and readings == course.work.readings(cycle)
  proved require @own_replicas_follow(course, cycle, course.bursts(cycle))
  proved require not @relies_on_a() or ballot_of_a == course.ballot(cycle)
  claim never panics
  claim terminates
  claim @own_replicas_follow(course, cycle + 1, []) and @relies_on_a() == (old self).relies_on_a()
  claim every ballot in result { ballot == course.ballot(cycle) }

  match edit self {
    :all(voters) => voters.run_cycle(readings)
    :as_a => [ballot_of_a; 3]
    :one(replica) => [replica.run_cycle(readings); 3]
    :stopped(_) => [none; 3]
  }
}

// A replay puts this trio under the same rule of repair as the scattered one. That it's never
// repaired is then proved of the rule, and isn't just taken for granted.
pub fn Matching.review(
  edit self,
  ballots: Ballots,
  limit: MissLimit,
  course: ProofOnly<Course>,
  cycle: ProofOnly<Int>,
) {
  proved require vote.is_unanimous(ballots) and @own_replicas_follow(course, cycle, [])
  claim never panics
  claim terminates
  claim every Trio.review(_, _, _) returned repair { repair is none }
  claim @own_replicas_follow(course, cycle, []) and @relies_on_a() == (old self).relies_on_a()

  if edit self is :all(voters) { _ = voters.review(ballots, limit) }
}

// Has to be called when A misses a vote, since a repair may then give it another layout.
pub fn Matching.stop_relying_on(
  edit self,
  a: Replica,
  course: ProofOnly<Course>,
  cycle: ProofOnly<Int>,
) {
  proved require @follows(a, course, cycle, []) and a.has_heap_of(course.pools.heap_bytes)
  claim never panics
  claim terminates
  claim @own_replicas_follow(course, cycle, []) and not @relies_on_a()

  if self is not :as_a { return }
  self = if a.fault is some(fault) { :stopped(fault) } else { :one(a) }
}
