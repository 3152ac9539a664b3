// Whom the minutes may name, and under which headings.
import ./board { Board, Seat, count_by_status }
import ./tally { Status, Tally }

pub table Group | label: Str   | is_vote: Bool {
  present       | "Present"    | false
  absent        | "Absent"     | false
  recused       | "Recused"    | false
  in_favor      | "For"        | true
  against       | "Against"    | true
  abstaining    | "Abstaining" | true
}

fn Group.takes(self, status: Status) -> Bool {
  match self {
    :present => status.is_present
    :absent => not status.is_present and status != :vacant
    :recused => status.is_recused
    :in_favor => status == :yes
    :against => status == :no
    :abstaining => status == :abstain
  }
}

pub fn has_names(board: Board) -> Bool { board.seats.any(seat => seat.is_named_member()) }

// One guess puts the other chairs in doubt too, so it keeps out whole groups.
fn is_given(board: Board, has_quorum: Bool, group: Group) -> Bool {
  if not has_names(board) or board.seats.any(seat => seat.is_attendance_guessed()) { return false }
  not group.is_vote or (has_quorum and not board.seats.any(seat => seat.is_guess()))
}

// The indexes of the seats that the roll lists in a group. A group that's left out has none.
pub fn listed(board: Board, has_quorum: Bool, group: Group) -> List<Int> {
  claim every i in 1..result.size { result[i - 1] < result[i] }
  claim every index in result {
    0 <= index < board.seats.size and belongs(board.seats[index].status, group)
  }

  claim result.size
    == if may_be_named(board.seats, has_quorum, group) { figure(board.tally(), group) } else { 0 }

  // Nobody is named on the strength of a guess, at their own chair or at any other.
  claim if not result.is_empty() {
    every seat in board.seats {
      seat.guess is none or (seat.guess != :attendance and group is :present | :absent | :recused)
    }
  }

  var found = List<Int>()
  if not is_given(board, has_quorum, group) { return found }
  for index, seat in board.seats {
    invariant found.size == board.seats[..index].count(it => group.takes(it.status))

    if group.takes(seat.status) { found.push(index) }
  }

  proof count_by_status(board.seats, status => group.takes(status))
  found
}

spec fn may_be_named(seats: [Seat], has_quorum: Bool, group: Group) -> Bool {
  (any seat in seats { seat.status != :vacant and not seat.name.is_blank() }) and match group {
    :present | :absent | :recused => every seat in seats { seat.guess != :attendance }
    :in_favor | :against | :abstaining => has_quorum and every seat in seats { seat.guess is none }
  }
}

spec fn belongs(status: Status, group: Group) -> Bool {
  match status {
    :yes => group is :present | :in_favor
    :no => group is :present | :against
    :abstain => group is :present | :abstaining
    :waiting => group == :present
    :recused => group is :present | :recused
    :recused_away => group is :absent | :recused
    :absent => group == :absent
    :vacant => false
  }
}

// The number that a motion's paragraph gives for a group.
spec fn figure(tally: Tally, group: Group) -> Int {
  match group {
    :present => tally.present()
    :absent => tally.in_office() - tally.present()
    :recused => tally.recused + tally.recused_away
    :in_favor => tally.yes
    :against => tally.no
    :abstaining => tally.abstain
  }
}
