import json { Json }
import ./board { Board, Seat }
import ./bylaws { Bylaws }
import ./tally { Status }

// Everything that the secretary has entered.
pub data Meeting is Json { motion: Text = "", board: Board, bylaws: Bylaws = Bylaws {} }

// The rings go seat by seat and the figures go by the tally, yet they count the same people.
pub proof fn the_rings_match_the_figures(board: Board, bylaws: Bylaws) {
  spec quorum = bylaws.quorum.measure(board.tally())
  spec majority = bylaws.majority.measure(board.tally())
  claim quorum.count == board.seats.count(seat => bylaws.quorum.role(seat.status) == :counted)
  claim quorum.denominator
    == board.seats.count(seat => bylaws.quorum.role(seat.status) != :left_out)
  claim majority.count == board.seats.count(seat => bylaws.majority.role(seat.status) == :counted)
  claim majority.denominator
    == board.seats.count(seat => bylaws.majority.role(seat.status) != :left_out)

  count_by_status(board.seats, status => bylaws.quorum.role(status) == :counted)
  count_by_status(board.seats, status => bylaws.quorum.role(status) != :left_out)
  count_by_status(board.seats, status => bylaws.majority.role(status) == :counted)
  count_by_status(board.seats, status => bylaws.majority.role(status) != :left_out)
}

proof fn count_by_status(seats: [Seat], is_counted: fn(Status) -> Bool) {
  claim seats.count(seat => is_counted(seat.status))
    == Status.all.sum(status => if is_counted(status) {
      seats.count(seat => seat.status == status)
    } else {
      0
    })
}
