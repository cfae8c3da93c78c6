// Three replicas that fly side by side. Each owns its heap, and nothing passes between them.
import random
import ./flight { Computer, Output, Slack }
import ./heap { Fault }
import ./radiation { Burst }
import ./sensors { Readings }
import ./vote { Ballots }

// A replica that has had a fault stays stopped for the rest of the mission.
pub type Replica { pub readonly computer: Computer, pub readonly fault: Fault? = none }

fn Replica.run_cycle(edit self, readings: Readings) -> Output? {
  if @fault is not none { return none }
  output = @computer.run_cycle(readings) catch fault {
    @fault = fault
    return none
  }

  output
}

pub type Trio { pub readonly replicas: [Replica; 3] }

pub fn Trio.boot(slack: Slack, layouts: [random.Rng; 3]) -> Trio {
  Trio { replicas: three(index => Replica { computer: Computer.boot(slack, layouts[index]) }) }
}

// A stopped replica's heap is never read again.
pub fn Trio.strike(edit self, burst: Burst) {
  for edit replica in @replicas {
    if replica.fault is none { replica.computer.suffer(burst) }
  }
}

// For each replica that's still running, how many of the burst's bytes are in its live blocks.
pub fn Trio.exposure(self, burst: Burst) -> [Int?; 3] {
  three(index => {
    replica = @replicas[index]
    if replica.fault is not none { return none }
    var live = 0
    for hit in 0..burst.hits {
      live += Int(replica.computer.heap.is_in_use(burst.address(hit)))
    }

    some(live)
  })
}

pub fn Trio.run_cycle(edit self, readings: Readings) -> Ballots {
  // Whatever the heaps hold, no replica can crash or hang the simulator.
  claim never panics
  claim terminates

  // A replica votes exactly if it has never had a fault.
  claim every index in 0..3 {
    (result[index] is none) == (@replicas[index].fault is not none)
  }

  claim every index in 0..3 {
    if old @replicas[index].fault is not none {
      @replicas[index].fault == old @replicas[index].fault
    }
  }

  [
    @replicas[0].run_cycle(readings),
    @replicas[1].run_cycle(readings),
    @replicas[2].run_cycle(readings),
  ]
}

pub fn Trio.faults(self) -> [Fault?; 3] { three(index => @replicas[index].fault) }

// Makes one value for each replica.
pub inline fn three<T: Owned>(make: fn(Int) -> T) -> [T; 3] { [make(0), make(1), make(2)] }
