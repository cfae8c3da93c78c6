// Counts a sortie's votes, a run of like cycles at a time. Two outputs are equal exactly if their
// errors are, so the voter can be given those.
import ./flight { Output }
import ./mission { TrioKind }
import ./model/course { Course }
import ./model/prediction { Mission }
import ./vote { Ballots, Verdict, Votes }
import ./wounds { is_error, no_error }

pub type Tally {
  // The errors of every cycle since those that have been counted.
  pub readonly errors: Ballots = [no_error; 3],
  pub readonly counted: u32 = 0,
  pub readonly scattered: Votes = Votes {},
  pub readonly matching: Votes = Votes {},

  // The counted votes that a scattered replica missed.
  pub readonly misses: u32 = 0,
}

pub fn Tally.new() -> Tally { Tally {} }

pub spec fn Tally.is_within(self, cycle: Int) -> Bool {
  @misses <= @counted <= cycle and @scattered.add_up_to(@counted) and @matching.add_up_to(@counted)
}

// The matching replicas all vote as the first does.
inline fn verdict_of(errors: Ballots, kind: TrioKind) -> Verdict {
  vote.judge(if kind is :matching { [errors[0]; 3] } else { errors }, no_error)
}

// The votes once a cycle has been counted.
pub spec fn Tally.votes(self, kind: TrioKind, cycle: Int) -> Votes {
  votes = if kind is :matching { @matching } else { @scattered }
  (verdict, more) = (verdict_of(@errors, kind), cycle - @counted)
  Votes {
    correct: Int.wrap(votes.correct + if verdict is :correct { more } else { 0 }),
    deadlocked: Int.wrap(votes.deadlocked + if verdict is :deadlocked { more } else { 0 }),
    wrong: Int.wrap(votes.wrong + if verdict is :wrong { more } else { 0 }),
  }
}

// The missed votes by the end of a cycle, if the errors stay as they are.
pub fn Tally.misses_by(self, cycle: u32) -> Int {
  @misses + if vote.missed_by(@errors) is none { 0 } else { Int(cycle) - @counted }
}

pub spec fn Tally.is_of(self, flown: Mission, cycle: Int) -> Bool {
  flown.has_votes(:scattered, cycle, @votes(:scattered, cycle))
    and flown.has_votes(:matching, cycle, @votes(:matching, cycle))
    and @misses_by(u32.wrap(cycle)) == flown.misses(cycle)
}

// Takes note of the errors that the cycles after this one have.
pub inline fn Tally.change_after(edit self, cycle: u32, errors: Ballots) {
  proved require @is_within(cycle)
  claim never panics
  claim @is_within(cycle) and @errors == errors
  claim @votes(:scattered, cycle) == (old self).votes(:scattered, cycle)
    and @votes(:matching, cycle) == (old self).votes(:matching, cycle)
    and @misses_by(cycle) == (old self).misses_by(cycle)

  if errors == @errors { return }
  @count_until(cycle)
  @errors = errors
}

pub fn Tally.count_until(edit self, cycle: u32) {
  proved require @is_within(cycle)
  claim never panics
  claim @is_within(cycle) and @counted == cycle and @errors == old @errors
  claim @scattered == (old self).votes(:scattered, cycle)
    and @matching == (old self).votes(:matching, cycle)
  claim @misses == (old self).misses_by(cycle)

  @misses = u32(@misses_by(cycle))
  @scattered.count(verdict_of(@errors, :scattered), cycle - @counted)
  @matching.count(verdict_of(@errors, :matching), cycle - @counted)
  @counted = cycle
}

// Whether this is a course's ballot less the right answer. A replica that has stopped has neither.
pub spec fn is_ballot_error(error: Output?, course: Course, cycle: Int) -> Bool {
  if course.stopped_by(cycle) is not none { return error is none }
  error is some(difference)
    and is_error(difference, course.output(cycle), course.work.output(cycle))
}

pub proof fn cycle_is_counted(tally: Tally, flown: Mission, cycle: Int) {
  require 1 <= cycle <= u32.max_value(), tally.is_within(cycle - 1), tally.is_of(flown, cycle - 1)
  require every index in 0..3 {
    is_ballot_error(tally.errors[index], flown.course(index), cycle)
  }

  claim tally.is_of(flown, cycle)

  right = flown.work().output(cycle)
  (a, b, c) =
    (flown.course(0).ballot(cycle), flown.course(1).ballot(cycle), flown.course(2).ballot(cycle))
  errors_vote_alike(tally.errors, [a, b, c], right)
  errors_vote_alike([tally.errors[0]; 3], [a, a, a], right)

  unfold flown.verdict(:scattered, cycle)
  unfold flown.verdict(:matching, cycle)
}

spec fn stands_for(error: Output?, ballot: Output?, right: Output) -> Bool {
  if ballot is some(output) {
    error is some(difference) and is_error(difference, output, right)
  } else {
    error is none
  }
}

proof fn errors_vote_alike(errors: Ballots, ballots: Ballots, right: Output) {
  require stands_for(errors[0], ballots[0], right),
    stands_for(errors[1], ballots[1], right),
    stands_for(errors[2], ballots[2], right)
  claim vote.judge(errors, no_error) == vote.judge(ballots, right)
  claim vote.missed_by(errors) == vote.missed_by(ballots)

  errors_differ_alike(errors[0], errors[1], ballots[0], ballots[1], right)
  errors_differ_alike(errors[1], errors[2], ballots[1], ballots[2], right)
}

proof fn errors_differ_alike(
  error: Output?,
  other_error: Output?,
  ballot: Output?,
  other: Output?,
  right: Output,
) {
  require stands_for(error, ballot, right), stands_for(other_error, other, right)
  claim (error == other_error) == (ballot == other)
  claim (error == no_error) == (ballot == right) and (other_error == no_error) == (other == right)
}
