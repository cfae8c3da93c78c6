// Three replicas that fly side by side. Each owns its heap, and nothing passes between them.
import random
import ./flight { Computer, Output, Slack }
import ./heap { Fault }
import ./ideal { Probe }
import ./radiation { Burst }
import ./sensors { Readings }
import ./vote { Ballots }

// A replica that has had a fault stays stopped for the rest of the mission.
pub type Replica { pub readonly computer: Computer, pub readonly fault: Fault? = none }

fn Replica.run_cycle(edit self, readings: Readings) -> Output? {
  if @fault is not none { return none }
  output = @computer.run_cycle(readings) catch fault {
    @fault = fault
    return none
  }

  output
}

// What a replica would be after a burst or a cycle, and how it would vote, if it flew alone.
pub spec fn Replica.struck(self, burst: Burst) -> Replica {
  var alone = self
  if alone.fault is none { alone.computer.suffer(burst) }
  alone
}

pub spec fn Replica.stepped(self, readings: Readings) -> (Replica, Output?) {
  var alone = self
  ballot = alone.run_cycle(readings)
  (alone, ballot)
}

// Whether it's running, and its heap holds just what the probe does.
pub spec fn Replica.is_healthy(self, probe: Probe) -> Bool {
  @fault is none and @computer.is_sound() and @computer.ideal == probe
}

pub type Trio { pub readonly replicas: [Replica; 3] }

pub fn Trio.boot(slack: Slack, layouts: [random.Rng; 3]) -> Trio {
  claim every index in 0..3 {
    result.replicas[index] == Replica { computer: Computer.boot(slack, layouts[index]) }
      and result.replicas[index].is_healthy(Probe {})
  }

  Trio { replicas: three(index => Replica { computer: Computer.boot(slack, layouts[index]) }) }
}

// A stopped replica's heap is never read again.
pub fn Trio.strike(edit self, burst: Burst) {
  // Each replica gets the same burst, and fares as it would alone.
  claim every index in 0..3 { @replicas[index] == (old @replicas[index]).struck(burst) }

  for edit replica in @replicas {
    if replica.fault is none { replica.computer.suffer(burst) }
  }
}

// For each replica that's still running, how many of the burst's bytes are in its live blocks.
pub fn Trio.exposure(self, burst: Burst) -> [Int?; 3] {
  three(index => {
    replica = @replicas[index]
    if replica.fault is not none { return none }
    var live = 0
    for hit in 0..burst.hits {
      live += Int(replica.computer.heap.is_in_use(burst.address(hit)))
    }

    some(live)
  })
}

pub fn Trio.run_cycle(edit self, readings: Readings) -> Ballots {
  // Whatever the heaps hold, no replica can crash or hang the simulator.
  claim never panics
  claim terminates

  // A replica votes exactly if it has never had a fault.
  claim every index in 0..3 {
    (result[index] is none) == (@replicas[index].fault is not none)
  }

  claim every index in 0..3 {
    if old @replicas[index].fault is not none {
      @replicas[index].fault == old @replicas[index].fault
    }
  }

  // No replica disturbs another. Each gets the same readings, and does what it would alone.
  claim every index in 0..3 {
    (@replicas[index], result[index]) == (old @replicas[index]).stepped(readings)
  }

  // So a healthy one gives the ideal output, whatever its layout and however the others fare.
  claim every index in 0..3 {
    if old @replicas[index].is_healthy(@replicas[index].computer.ideal) {
      probe = old @replicas[index].computer.ideal
      result[index] == probe.output() and @replicas[index].is_healthy(probe.after(readings))
    }
  }

  [
    @replicas[0].run_cycle(readings),
    @replicas[1].run_cycle(readings),
    @replicas[2].run_cycle(readings),
  ]
}

pub fn Trio.faults(self) -> [Fault?; 3] { three(index => @replicas[index].fault) }

// Makes one value for each replica.
pub inline fn three<T: Owned>(make: fn(Int) -> T) -> [T; 3] { [make(0), make(1), make(2)] }
