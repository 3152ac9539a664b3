// What the members are called, and the roll that lists them.
must not panic  // This covers the rules that it imports too.

import ../rules/board { Board, Seat }
import ../rules/roll { Group, listed }

pub fn seat_name(seat: Seat, index: Int) -> Text {
  if seat.name.is_blank() or seat.status == :vacant { "Seat {index + 1}" } else { seat.name }
}

// One line, such as "Present: Ada, Seat 2. Absent: Cy.", unless it would name nobody.
pub fn write_roll(board: Board, has_quorum: Bool) -> Text? {
  claim if board.seats.any(seat => seat.guess == :standing) { result is none }

  var groups = List<Text>()
  for group in Group.all {
    names =
      listed(board, has_quorum, group).map(index => "{seat_name(board.seats[index], index).trim()}")
    if not names.is_empty() { groups.push("{group.label}: {names.join(", ")}.") }
  }

  if groups.is_empty() { none } else { groups.join(" ") }
}
