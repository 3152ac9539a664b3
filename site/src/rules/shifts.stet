// The counts to check after a pick. She may have meant to say who a guess really was, and not to
// add to the count or take from it, but the page can't know.
import ./board { Board, Seat }
import ./counts { Counts, Field }

pub data Shift { field: Field, before: Int, after: Int }

fn casts_doubt_on(seat: Seat, field: Field) -> Bool {
  match field {
    :yes => seat.is_guess() and seat.status == :yes
    :no => seat.is_guess() and seat.status == :no
    :abstain => seat.is_guess() and seat.status == :abstain
    :seats | :vacancies | :present | :recused | :recused_away => seat.is_attendance_guessed()
  }
}

// The counts that differ between two tables and rested on a guess in the first, from the top of
// the form.
pub fn shifts_to_check(before: Board, after: Board) -> List<Shift> {
  spec was = Counts.from_tally(before.tally())
  spec now = Counts.from_tally(after.tally())
  claim every shift in result {
    shift.before == was.get(shift.field)
      and shift.after == now.get(shift.field)
      and shift.before != shift.after
  }

  claim if before.seats.all(seat => seat.guess is none) { result.is_empty() }

  // No vote or member that was only guessed can be counted twice, or lost, without a word.
  claim every field: Field {
    was.get(field) == now.get(field)
      or result.any(shift => shift.field == field)
      or every seat in before.seats {
        match (field, seat.status) {
          (:yes, :yes) | (:no, :no) | (:abstain, :abstain) => seat.guess is none
          (:yes | :no | :abstain, _) => true
          else => seat.guess != :attendance
        }
      }
  }

  (earlier, later) = (Counts.from_tally(before.tally()), Counts.from_tally(after.tally()))
  var shifts = List<Shift>()
  for field in Field.all {
    shift = Shift { field, before: earlier.get(field), after: later.get(field) }
    if shift.before != shift.after and before.seats.any(seat => casts_doubt_on(seat, field)) {
      shifts.push(shift)
    }
  }

  shifts
}
