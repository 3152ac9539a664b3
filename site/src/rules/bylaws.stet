// What a board's bylaws count toward a quorum and a majority, and how they decide a finished vote.
import json { Json }
import ./board { Board, count_by_status }
import ./tally { Status, Tally }
import ./threshold { Count, Requirement }

pub table QuorumBase | label: Str {
  in_office          | "members in office"
  seats              | "seats, filled or vacant"
}

// How a quorum treats members who have a conflict of interest.
pub table RecusalRule | label: Str {
  counted             | "count, if in the room"
  not_counted         | "count as absent"
  left_out            | "are left out altogether"
}

pub table MajorityBase | label: Str {
  cast                 | "votes cast"
  present              | "members present"
  in_office            | "members in office"
  seats                | "seats, filled or vacant"
}

pub data QuorumRule is Json {
  requirement: Requirement = Requirement {},
  base: QuorumBase = :in_office,
  recused: RecusalRule = :counted,
  counts_abstainers: Bool = true,
}

pub data MajorityRule is Json {
  requirement: Requirement = Requirement {},
  base: MajorityBase = :present,
  // Whether recused members stay in the denominator. They are never among the votes cast.
  keeps_recused: Bool = false,
}

pub data Bylaws is Json {
  quorum: QuorumRule = QuorumRule {},
  majority: MajorityRule = MajorityRule {},
}

// A seat's place in a fraction. One that's `counted` is in the numerator and the denominator.
pub table Role     | label: Str {
  counted          | "Counts toward it"
  denominator_only | "Only in the denominator"
  left_out         | "Left out"
}

// The sums and the diagram both go by the two `role` functions, so that they agree.
pub fn QuorumRule.role(self, status: Status) -> Role {
  match status {
    :yes | :no | :waiting => :counted
    :abstain if @counts_abstainers => :counted
    :recused if @recused == :counted => :counted
    :recused | :recused_away if @recused == :left_out => :left_out
    :vacant if @base == :in_office => :left_out
    else => :denominator_only
  }
}

pub fn MajorityRule.role(self, status: Status) -> Role {
  if status == :yes { return :counted }
  if status.is_recused and not @keeps_recused { return :left_out }

  is_in_base = match @base {
    :cast => status is :no | :waiting
    :present => status.is_present
    :in_office => status != :vacant
    :seats => true
  }

  if is_in_base { :denominator_only } else { :left_out }
}

// One of the two tests that a motion must pass: `count` out of `denominator`, against `needed`.
// Until they abstain, waiting members are in both denominators, and count toward the quorum.
pub data Measure { count: Count, denominator: Count, needed: Int }

pub fn Measure.is_met(self) -> Bool { @count >= @needed }

pub fn QuorumRule.measure(self, tally: Tally) -> Measure {
  spec abstainers = if @counts_abstainers { tally.abstain } else { 0 }
  spec recused_here = if @recused == :counted { tally.recused } else { 0 }
  spec recused_out = if @recused == :left_out { tally.recused + tally.recused_away } else { 0 }
  spec whole = if @base == :seats { tally.seats() } else { tally.in_office() }
  claim result.count == tally.yes + tally.no + tally.waiting + abstainers + recused_here
  claim result.denominator == whole - recused_out
  claim result.needed == @requirement.needed(result.denominator)
  claim result.is_met() == @requirement.is_met(result.count, result.denominator)

  count = tally.count(status => @role(status) == :counted)
  denominator = tally.count(status => @role(status) != :left_out)
  Measure { count, denominator, needed: @requirement.needed(denominator) }
}

pub fn MajorityRule.measure(self, tally: Tally) -> Measure {
  spec voters = tally.yes + tally.no + tally.waiting
  spec present = voters + tally.abstain + (if @keeps_recused { tally.recused } else { 0 })
  spec in_office = present + tally.absent + (if @keeps_recused { tally.recused_away } else { 0 })
  claim result.count == tally.yes
  claim result.denominator == match @base {
    :cast => voters
    :present => present
    :in_office => in_office
    :seats => in_office + tally.vacant
  }

  claim result.needed == @requirement.needed(result.denominator)
  claim result.is_met() == @requirement.is_met(result.count, result.denominator)

  count = tally.count(status => @role(status) == :counted)
  denominator = tally.count(status => @role(status) != :left_out)
  Measure { count, denominator, needed: @requirement.needed(denominator) }
}

// A vote that's taken without a quorum is `void`: the motion neither carries nor fails.
pub table Outcome | label: Str {
  carries         | "Carries"
  defeated        | "Fails"
  void            | "No quorum"
}

pub fn Bylaws.has_quorum(self, tally: Tally) -> Bool {
  spec quorum = @quorum.measure(tally)
  claim result == @quorum.requirement.is_met(quorum.count, quorum.denominator)

  @quorum.measure(tally).is_met()
}

// Decides a vote in which nobody is still waiting.
pub fn Bylaws.outcome(self, tally: Tally) -> Outcome {
  claim (result == :void) == not @has_quorum(tally)
  claim (result == :carries) == (@has_quorum(tally) and @majority.measure(tally).is_met())

  // Whatever the bylaws say, nothing carries that nobody voted for, or in too empty a room.
  claim if result == :carries {
    tally.yes >= 1 and tally.present() >= @quorum.requirement.minimum
  }

  if not @has_quorum(tally) { return :void }
  if @majority.measure(tally).is_met() { :carries } else { :defeated }
}

// Under "more than half", or any larger share, a motion never carries on a tie or a minority,
// whoever is counted. That's any share that one of two wouldn't meet, so it includes 50/100.
pub proof fn more_than_half_outvotes_the_noes(bylaws: Bylaws, tally: Tally) {
  require bylaws.majority.requirement.share is some(share) and not share.is_met(1, 2)
  claim if bylaws.outcome(tally) == :carries { tally.yes > tally.no }
}

// The rings go seat by seat and the figures go by the tally, yet they count the same people.
pub proof fn the_rings_match_the_figures(board: Board, bylaws: Bylaws) {
  spec quorum = bylaws.quorum.measure(board.tally())
  spec majority = bylaws.majority.measure(board.tally())
  claim quorum.count == board.seats.count(seat => bylaws.quorum.role(seat.status) == :counted)
  claim quorum.denominator
    == board.seats.count(seat => bylaws.quorum.role(seat.status) != :left_out)
  claim majority.count == board.seats.count(seat => bylaws.majority.role(seat.status) == :counted)
  claim majority.denominator
    == board.seats.count(seat => bylaws.majority.role(seat.status) != :left_out)

  count_by_status(board.seats, status => bylaws.quorum.role(status) == :counted)
  count_by_status(board.seats, status => bylaws.quorum.role(status) != :left_out)
  count_by_status(board.seats, status => bylaws.majority.role(status) == :counted)
  count_by_status(board.seats, status => bylaws.majority.role(status) != :left_out)
}
