// The changes that are made to everyone's vote at once.
part of board

// Takes back every vote and abstention, with the marks that came only from those. It leaves
// attendance and recusals as they are.
pub fn Board.clear_votes(edit self) {
  claim @seats.size == old @seats.size
  claim every i, was in old @seats {
    @seats[i] == Seat {
      name: was.name,
      status: if was.status is :yes | :no | :abstain { :waiting } else { was.status },
      guess: if was.guess == :attendance { was.guess } else { none },
    }
  }

  for edit seat in @seats {
    if seat.status is :yes | :no | :abstain { seat.status = :waiting }
    if not seat.is_attendance_guessed() { seat.guess = none }
  }
}

// Counts everyone who has yet to vote as abstaining. A guess stays a guess.
pub fn Board.abstain_the_rest(edit self) {
  claim @seats.size == old @seats.size
  claim every i, was in old @seats {
    @seats[i] == if was.status == :waiting { Seat { ..was, status: :abstain } } else { was }
  }

  claim @tally() == (old @tally()).ending(0, 0)

  for edit seat in @seats {
    if seat.status == :waiting { seat.status = :abstain }
  }
}

// A show of hands. It says how those yet to vote voted, so it settles a guess about that. It
// doesn't say who's in the room, or which of several members still holds a no or an abstention.
pub fn Board.vote_the_rest_yes(edit self) {
  spec before = old @tally()
  claim @tally() == before.ending(before.waiting, 0)
  claim @seats.size == old @seats.size
  claim every i, was in old @seats {
    @seats[i]
      == if was.status != :waiting {
        was
      } else {
        Seat {
          name: was.name,
          status: :yes,
          guess: match was.guess {
            none | :vote => none
            :withdrawal => if before.no + before.abstain == 0 { none } else { was.guess }
            :attendance => was.guess
          },
        }
      }
  }

  is_unanimous = not @seats.any(seat => seat.status is :no | :abstain)
  for edit seat in @seats {
    if seat.status != :waiting { continue }
    seat.status = :yes
    if seat.guess == :vote or (seat.guess == :withdrawal and is_unanimous) { seat.guess = none }
  }
}

// A conflict of interest is with one motion, so it ends with it. Nobody comes or goes.
pub fn Board.lift_recusals(edit self) {
  for edit seat in @seats {
    if seat.status == :recused { seat.status = :waiting }
    if seat.status == :recused_away { seat.status = :absent }
  }
}
