// The seats round the table, and who is in them.
import json { Json }
import ./tally { Status, Tally }
import ./threshold { max_seats }

part board/fitting, board/voting

// A count can't say who did what, so a chair that it changes is a guess.
pub type Guess =
  // Counts have only moved it between voting, abstaining and waiting.
  | vote
  // A count has changed its attendance, its recusal or its vacancy, or has had to choose which
  // named member left the board.
  | attendance
  // As for `vote`, but a count took back a no or an abstention that she had recorded, which may
  // have been the wrong member's.
  | withdrawal

// Saves and links use this case's first name.
pub Guess is Json { attendance as "standing" }

pub data Seat is Json { name: Text = "", status: Status, guess: Guess? = none }

pub fn Seat.is_guess(self) -> Bool { @guess is not none }

// Such a guess outlasts the motion, and keeps every name out of a roll. Claims spell this test out,
// so that they check it.
pub fn Seat.is_attendance_guessed(self) -> Bool { @guess == :attendance }

// A name on a vacant chair isn't a member's.
pub fn Seat.is_named_member(self) -> Bool { @status != :vacant and not @name.is_blank() }

pub data Board is Json { seats: List<Seat> } where 1 <= seats.size <= max_seats

fn Board.number(self, status: Status) -> Int { @seats.count(seat => seat.status == status) }

pub fn Board.tally(self) -> Tally {
  claim every status: Status {
    result.number(status) == @seats.count(seat => seat.status == status)
  }

  claim result.seats() == @seats.size

  Tally {
    yes: @number(:yes),
    no: @number(:no),
    abstain: @number(:abstain),
    waiting: @number(:waiting),
    recused: @number(:recused),
    recused_away: @number(:recused_away),
    absent: @number(:absent),
    vacant: @number(:vacant),
  }
}

// Counting the seats one by one gives the same as adding up each status.
pub proof fn count_by_status(seats: [Seat], is_counted: fn(Status) -> Bool) {
  claim seats.count(seat => is_counted(seat.status))
    == Status.all.sum(status => if is_counted(status) {
      seats.count(seat => seat.status == status)
    } else {
      0
    })
}
