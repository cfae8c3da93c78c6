// The voter, and the count of how its votes turned out.
import ./flight { Output }

pub type ReplicaIndex = Int where 0 <= it < 3

// A replica that has stopped casts no ballot.
pub type Ballots = [Output?; 3]

pub type Verdict = correct | deadlocked | wrong

// Returns the answer that at least two replicas gave.
pub fn winner(ballots: Ballots) -> Output? {
  claim every answer: Output { (result == answer) == (votes_for(ballots, answer) >= 2) }

  [a, b, c] = ballots
  if a is not none and (a == b or a == c) { a } else if b == c { b } else { none }
}

// Returns the replica that missed the vote, by being stopped or outvoted. Nobody misses a deadlock.
pub fn missed_by(ballots: Ballots) -> ReplicaIndex? {
  claim every index in 0..3 { (result == index) == has_missed(ballots, index) }

  answer = try winner(ballots)
  for index in 0..3 {
    if ballots[index] != answer { return index }
  }

  none
}

// Whether the other two gave one answer, and this replica didn't.
pub spec fn has_missed(ballots: Ballots, index: ReplicaIndex) -> Bool {
  (one, other) = (ballots[(index + 1) % 3], ballots[(index + 2) % 3])
  one is not none and one == other and ballots[index] != one
}

pub spec fn is_unanimous(ballots: Ballots) -> Bool {
  ballots[0] == ballots[1] and ballots[1] == ballots[2]
}

// Only the simulator knows the right answer. The voter never sees it.
pub fn judge(ballots: Ballots, right: Output) -> Verdict {
  // Two healthy replicas always win, whatever the third does.
  claim (result is :correct) == (votes_for(ballots, right) >= 2)

  // A wrong answer takes two replicas that are wrong in the same way, and is never reported as
  // anything milder.
  claim every answer: Output {
    if answer != right and votes_for(ballots, answer) >= 2 { result is :wrong }
  }

  claim if result is :wrong {
    any ballot in ballots {
      ballot is some(answer) and answer != right and votes_for(ballots, answer) >= 2
    }
  }

  answer = winner(ballots) else return :deadlocked
  if answer == right { :correct } else { :wrong }
}

spec fn votes_for(ballots: Ballots, answer: Output) -> Int {
  Int(ballots[0] == answer) + Int(ballots[1] == answer) + Int(ballots[2] == answer)
}

pub data Votes { correct: Int = 0, deadlocked: Int = 0, wrong: Int = 0 }

pub spec fn Votes.add_up_to(self, total: Int) -> Bool {
  @correct >= 0 and @deadlocked >= 0 and @wrong >= 0 and @correct + @deadlocked + @wrong == total
}

pub fn Votes.total(self) -> Int { @correct + @failed() }

pub fn Votes.failed(self) -> Int { @deadlocked + @wrong }

pub fn Votes.count(edit self, verdict: Verdict, times: Int = 1) {
  match verdict {
    :correct => @correct += times
    :deadlocked => @deadlocked += times
    :wrong => @wrong += times
  }
}

pub fn Votes.add(edit self, other: Votes) {
  @correct += other.correct
  @deadlocked += other.deadlocked
  @wrong += other.wrong
}
