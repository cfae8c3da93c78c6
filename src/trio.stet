// Three replicas that fly side by side. Each owns its heap, and only a repair passes anything
// between them.
import random
import ./flight { Computer, Output, Slack, Stage, start_of }
import ./heap { Fault }
import ./model/course { Course, no_course }
import ./radiation { Burst, min_heap_bytes }
import ./sensors { Readings }
import ./vote { Ballots, ReplicaIndex }

// A replica that has had a fault stays stopped unless it's repaired.
pub type Replica { pub readonly computer: Computer, pub readonly fault: Fault? = none }

pub spec fn Replica.has_heap_of(self, bytes: Int) -> Bool {
  bytes >= min_heap_bytes and @computer.heap.bytes.size == bytes
}

pub spec fn Replica.can_take(self, burst: Burst) -> Bool {
  burst.fits(burst.heap_bytes) and @has_heap_of(burst.heap_bytes)
}

pub inline fn Replica.strike(edit self, burst: Burst) {
  proved require @can_take(burst)

  if @fault is none { @computer.suffer(burst) }
}

// If it's still running, how many of the burst's bytes are in its live blocks.
pub fn Replica.exposure(self, burst: Burst) -> Int? {
  proved require burst.fits(burst.heap_bytes)
  claim never panics

  if @fault is not none { return none }
  var live = 0
  for hit in 0..burst.hits { live += Int(@computer.heap.is_in_use(burst.address(hit))) }
  live
}

pub fn Replica.run_cycle(edit self, readings: Readings) -> Output? {
  claim never panics
  claim terminates
  claim every course: Course {
    every cycle in 1..1 << 32 { @has_kept(old self, course, cycle, readings, result) }
  } by {
    unfold course.stopped_by(cycle)
  }

  if @fault is not none { return none }
  output = @computer.run_cycle(readings) catch fault {
    @fault = fault
    return none
  }

  output
}

// What a replica would be after a burst or a cycle, and how it would vote, if it flew alone.
pub fn Replica.struck(self, burst: Burst) -> Replica {
  proved require @can_take(burst)
  claim never panics
  claim terminates

  var alone = copy self
  if alone.fault is none { alone.computer.suffer(burst) }
  alone
}

pub fn Replica.stepped(self, readings: Readings) -> (Replica, Output?) {
  claim never panics
  claim terminates

  var alone = copy self
  ballot = alone.run_cycle(readings)
  (alone, ballot)
}

// Whether it's where its course is after some of a cycle's bursts.
pub spec fn Replica.follows(self, course: Course, cycle: Int, bursts: [Burst]) -> Bool {
  match course.stopped_by(cycle - 1) {
    none => @fault is none and @computer.is_at(course, Stage { ..start_of(cycle), bursts })
    some(fault) => @fault == fault
  }
}

// Whether it's still following a course after a cycle, and cast its ballot, if it was before.
pub spec fn Replica.has_kept(
  self,
  was: Replica,
  course: Course,
  cycle: Int,
  readings: Readings,
  ballot: Output?,
) -> Bool {
  if was.follows(course, cycle, course.bursts(cycle)) and readings == course.work.readings(cycle) {
    @follows(course, cycle + 1, []) and ballot == course.ballot(cycle)
  } else {
    true
  }
}

pub type Trio {
  pub readonly replicas: [Replica; 3],

  // How many votes in a row each has missed.
  pub readonly misses: [u32; 3] = [0; 3],
}

pub fn Trio.boot(
  slack: Slack,
  layouts: [random.Rng; 3],
  course: ProofOnly<Course> = no_course(),
) -> Trio {
  claim never panics
  claim terminates
  claim every index in 0..3 {
    result.replicas[index] == Replica { computer: Computer.boot(slack, layouts[index], course) }
  }

  Trio {
    replicas: three(index => Replica { computer: Computer.boot(slack, layouts[index], course) }),
  }
}

pub spec fn Trio.has_heaps_of(self, bytes: Int) -> Bool {
  bytes >= min_heap_bytes
    and every replica in @replicas { replica.computer.heap.bytes.size == bytes }
}

pub fn Trio.strike(edit self, burst: Burst) {
  proved require @has_heaps_of(burst.heap_bytes) and burst.fits(burst.heap_bytes)
  claim never panics
  claim terminates
  claim @has_heaps_of(burst.heap_bytes)

  // Each replica gets the same burst, and fares as it would alone.
  claim every index in 0..3 { @replicas[index] == (old @replicas[index]).struck(burst) }

  for edit replica in @replicas { replica.strike(burst) }
}

pub fn Trio.exposure(self, burst: Burst) -> [Int?; 3] {
  proved require burst.fits(burst.heap_bytes)
  claim never panics

  three(index => @replicas[index].exposure(burst))
}

pub fn Trio.run_cycle(edit self, readings: Readings) -> Ballots {
  // Whatever the heaps hold, no replica can crash or hang the simulator.
  claim never panics
  claim terminates

  // A replica votes exactly if it isn't stopped by a fault.
  claim every index in 0..3 {
    (result[index] is none) == (@replicas[index].fault is not none)
  }

  claim every index in 0..3 {
    if old @replicas[index].fault is not none {
      @replicas[index].fault == old @replicas[index].fault
    }
  }

  // No replica disturbs another. Each gets the same readings, and does what it would alone.
  claim every index in 0..3 {
    (@replicas[index], result[index]) == (old @replicas[index]).stepped(readings)
  }

  claim every index in 0..3 {
    @replicas[index].computer.heap.bytes.size == old @replicas[index].computer.heap.bytes.size
  }

  claim every index in 0..3 {
    every course: Course {
      every cycle in 1..1 << 32 {
        @replicas[index].has_kept(old @replicas[index], course, cycle, readings, result[index])
      }
    }
  }

  [
    @replicas[0].run_cycle(readings),
    @replicas[1].run_cycle(readings),
    @replicas[2].run_cycle(readings),
  ]
}

// A replica is repaired once it has missed this many votes in a row.
pub type MissLimit = u32 where it >= 1

// The fault is the one that had stopped the replica, or none if it was only outvoted.
pub data Repair { replica: ReplicaIndex, donor: ReplicaIndex, fault: Fault? }

// Takes note of who missed a vote, and repairs a replica that has now reached the limit.
pub fn Trio.review(edit self, ballots: Ballots, limit: MissLimit) -> Repair? {
  proved require @has_heaps_of(@replicas[0].computer.heap.bytes.size)
  claim never panics
  claim terminates
  claim @has_heaps_of(old @replicas[0].computer.heap.bytes.size)
  claim every index in 0..3 {
    in_a_row = if vote.has_missed(ballots, index) { old @misses[index] + 1 } else { 0 }
    (result?.replica == index) == (in_a_row >= limit)
      and @misses[index] == if in_a_row >= limit { 0 } else { in_a_row }
  }

  claim if result is some(repair) { @has_had(repair, old self) } else { @replicas == old @replicas }

  // A replica that gave the winning answer is never overwritten, and no other is ever copied.
  claim if result is some(repair) {
    vote.winner(ballots) is some(answer)
      and ballots[repair.donor] == answer
      and ballots[repair.replica] != answer
  }

  misses = replace(edit @misses, [0; 3])
  index = try vote.missed_by(ballots)
  if Int(misses[index]) + 1 >= limit { return @repair(index) }
  @misses[index] = misses[index] + 1
  none
}

fn Trio.repair(edit self, index: ReplicaIndex) -> Repair {
  proved require @has_heaps_of(@replicas[0].computer.heap.bytes.size)
  claim @has_heaps_of(old @replicas[0].computer.heap.bytes.size)
  claim result.replica == index and @has_had(result, old self)

  donor: ReplicaIndex = if index == 0 { 1 } else { 0 }
  fault = @replicas[index].fault.take()
  @replicas.edit_two(index, donor, (replica, source) => replica.computer.restore(source.computer))
  Repair { replica: index, donor, fault }
}

// Whether a replica is running with the data of the first of the others, which haven't changed.
pub spec fn Trio.has_had(self, repair: Repair, was: Trio) -> Bool {
  repaired = @replicas[repair.replica]
  repair.fault == was.replicas[repair.replica].fault
    and repaired.fault is none
    and repair.donor != repair.replica
    and repaired.computer.is_copy_of(was.replicas[repair.donor].computer)
    and every other in 0..3 {
      other == repair.replica or (repair.donor <= other and @replicas[other] == was.replicas[other])
    }
}

// What a trio would be after a burst, a cycle or a review, for proofs. To a proof, each of these is
// none only if the simulator's own memory runs out.
pub fn Trio.struck(self, burst: Burst) -> Trio? {
  proved require @has_heaps_of(burst.heap_bytes) and burst.fits(burst.heap_bytes)
  claim never panics
  claim terminates
  claim result is some(after) and after.faults() == @faults()

  var after = copy self
  after.strike(burst)
  after
}

pub fn Trio.stepped(self, readings: Readings) -> (Trio, Ballots)? {
  claim never panics
  claim terminates
  claim result is some((after, ballots)) and every index, replica in @replicas {
    replica.fault is none
      or (after.replicas[index].fault == replica.fault and ballots[index] is none)
  }

  var after = copy self
  ballots = after.run_cycle(readings)
  (after, ballots)
}

pub fn Trio.reviewed(self, ballots: Ballots, limit: MissLimit) -> (Trio, Repair?)? {
  proved require @has_heaps_of(@replicas[0].computer.heap.bytes.size)
  claim never panics
  claim terminates
  claim result is some((after, made))
    and if made is some(repair) {
      vote.winner(ballots) is not none and after.replicas[repair.replica].fault is none
    } else {
      after.faults() == @faults()
    }

  var after = copy self
  repair = after.review(ballots, limit)
  (after, repair)
}

pub fn Trio.faults(self) -> [Fault?; 3] { three(index => @replicas[index].fault) }

// Makes one value for each replica.
pub inline fn three<T: Owned>(make: fn(Int) -> T) -> [T; 3] { [make(0), make(1), make(2)] }
