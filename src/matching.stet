// The matching trio of a full flight. Its replicas all have one fate, which is scattered replica
// A's until A is repaired. Setting up a roomy heap takes longer than a short mission, so a campaign
// gives them no more heaps than that calls for.
import ./flight { Output }
import ./radiation { Burst }
import ./sensors { Readings }
import ./trio { Replica, Trio }
import ./vote { Ballots, ReplicaIndex }

pub type Matching =
  | all(Trio)     // Each is flown, as in a replay.
  | as_a          // A stands for all three.
  | one(Replica)  // A copy of A does, made before A could be repaired.

pub fn Matching.replica(self, index: ReplicaIndex, a: Replica) -> read Replica {
  match self {
    :all(voters) => voters.replicas[index]
    :as_a => a
    :one(replica) => replica
  }
}

pub spec fn Matching.has_heaps_of(self, bytes: Int) -> Bool {
  match self {
    :all(voters) => voters.has_heaps_of(bytes)
    :as_a => true
    :one(replica) => replica.has_heap_of(bytes)
  }
}

pub fn Matching.strike(edit self, burst: Burst) {
  proved require @has_heaps_of(burst.heap_bytes) and burst.fits(burst.heap_bytes)
  claim never panics
  claim @has_heaps_of(burst.heap_bytes)
  claim match old self {
    :all(was) => self is :all(voters)
      and every index in 0..3 { voters.replicas[index] == was.replicas[index].struck(burst) }
    :as_a => self is :as_a
    :one(was) => self is :one(replica) and replica == was.struck(burst)
  }

  match edit self {
    :all(voters) => voters.strike(burst)
    :as_a => {}
    :one(replica) => replica.strike(burst)
  }
}

pub inline fn Matching.run_cycle(edit self, readings: Readings, ballot_of_a: Output?) -> Ballots {
  match edit self {
    :all(voters) => voters.run_cycle(readings)
    :as_a => [ballot_of_a; 3]
    :one(replica) => [replica.run_cycle(readings); 3]
  }
}
