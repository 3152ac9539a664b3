import json { Json }
import ./board { Board, Seat }
import ./bylaws { Bylaws, MajorityRule }
import ./tally { Status }

// One motion, under the bylaws in force for it. This is all that a link holds.
pub data Vote is Json { motion: Text = "", board: Board, bylaws: Bylaws = Bylaws {} }

// Everything that the secretary has entered.
pub data Meeting is Json {
  motion: Text = "",
  board: Board,
  bylaws: Bylaws = Bylaws {},
  // The majority to go back to, while the one in `bylaws` is for this motion only.
  usual_majority: MajorityRule? = none,
}

pub fn Meeting.from_vote(vote: Vote) -> Meeting {
  Meeting { motion: vote.motion, board: vote.board, bylaws: vote.bylaws }
}

pub fn Meeting.vote(self) -> Vote { Vote { motion: @motion, board: @board, bylaws: @bylaws } }

// Whether the majority is for this motion only.
pub fn Meeting.is_one_off(self) -> Bool { @usual_majority is not none }

pub fn Meeting.set_one_off(edit self, is_one_off: Bool) {
  spec usual = old @usual_majority else old @bylaws.majority
  claim @usual_majority == if is_one_off { some(usual) } else { none }
  claim @bylaws.majority == if is_one_off { old @bylaws.majority } else { usual }
  claim self == Meeting {
    ..old self,
    bylaws: Bylaws { ..old @bylaws, majority: @bylaws.majority },
    usual_majority: @usual_majority,
  }

  if is_one_off {
    @usual_majority = @usual_majority else @bylaws.majority
  } else if @usual_majority.take() is some(remembered) {
    @bylaws.majority = remembered
  }
}

// The rings go seat by seat and the figures go by the tally, yet they count the same people.
pub proof fn the_rings_match_the_figures(board: Board, bylaws: Bylaws) {
  spec quorum = bylaws.quorum.measure(board.tally())
  spec majority = bylaws.majority.measure(board.tally())
  claim quorum.count == board.seats.count(seat => bylaws.quorum.role(seat.status) == :counted)
  claim quorum.denominator
    == board.seats.count(seat => bylaws.quorum.role(seat.status) != :left_out)
  claim majority.count == board.seats.count(seat => bylaws.majority.role(seat.status) == :counted)
  claim majority.denominator
    == board.seats.count(seat => bylaws.majority.role(seat.status) != :left_out)

  count_by_status(board.seats, status => bylaws.quorum.role(status) == :counted)
  count_by_status(board.seats, status => bylaws.quorum.role(status) != :left_out)
  count_by_status(board.seats, status => bylaws.majority.role(status) == :counted)
  count_by_status(board.seats, status => bylaws.majority.role(status) != :left_out)
}

proof fn count_by_status(seats: [Seat], is_counted: fn(Status) -> Bool) {
  claim seats.count(seat => is_counted(seat.status))
    == Status.all.sum(status => if is_counted(status) {
      seats.count(seat => seat.status == status)
    } else {
      0
    })
}
