// What the members are called, and the roll that lists them.
must not panic  // This covers the rules that it imports too.

import ../rules/board { Board, Guess, Seat }
import ../rules/roll { Group, has_names, listed }

pub fn seat_name(seat: Seat, index: Size) -> Text {
  if seat.name.is_blank() or seat.status == :vacant { "Seat {index + 1}" } else { seat.name }
}

// One line, such as "Present: Ada, Seat 2. Absent: Cy.", unless it would name nobody.
pub fn write_roll(board: Board, has_quorum: Bool) -> Text? {
  claim if board.seats.any(seat => seat.guess == :attendance) { result is none }

  var groups = List<Text>()
  for group in Group.all {
    names =
      listed(board, has_quorum, group).map(index => "{seat_name(board.seats[index], index).trim()}")
    if not names.is_empty() { groups.push("{group.label}: {names.join(", ")}.") }
  }

  if groups.is_empty() { none } else { groups.join(" ") }
}

// Sentences that say which guessed chairs keep names out of the roll. A guess goes unmentioned if
// those names would be left out anyway, since confirming it would gain nothing.
pub fn explain_gaps(board: Board, has_quorum: Bool) -> List<Text> {
  if not has_names(board) { return ["No member has a name, so there would be no roll."] }

  var sentences = List<Text>()
  if guessed_chairs(board, [:attendance]) is some(chairs) {
    sentences.push(
      "A guess about attendance, recusal or a vacancy keeps all names out of the record: {chairs}."
    )
  }

  if has_quorum and guessed_chairs(board, [:vote, :withdrawal]) is some(chairs) {
    sentences.push("A guess about a vote keeps the voters’ names out of the record: {chairs}.")
  }

  if not sentences.is_empty() {
    sentences.push("You can confirm each state under Names first.")
  }

  sentences
}

fn guessed_chairs(board: Board, kinds: [Guess]) -> Text? {
  var chairs = List<Text>()
  for index, seat in board.seats {
    if not kinds.any(kind => seat.guess == kind) { continue }
    is_named = seat.is_named_member()
    chairs.push(if is_named { "{seat.name.trim()}’s chair" } else { seat_name(seat, index) })
  }

  if chairs.is_empty() { none } else { chairs.join(", ") }
}
