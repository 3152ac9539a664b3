import ../rules/board { Guess }

const chairs: List<Seat> = [
  Seat { name: "Zoë", status: :no },
  Seat { name: "Gone", status: :vacant },
  Seat { name: " Ada ", status: :yes },
  Seat { name: " ", status: :yes },
  Seat { name: "Cy", status: :recused_away },
  Seat { name: "Ben", status: :recused },
  Seat { name: "Di", status: :abstain },
  Seat { status: :absent },
]

const attendance = "Present: Zoë, Ada, Seat 4, Ben, Di. Absent: Cy, Seat 8. Recused: Cy, Ben."

test "a roll goes in seat order, and has the recused under Present or Absent too" {
  expect write_roll(Board { seats: chairs }, true)
    == "{attendance} For: Ada, Seat 4. Against: Zoë. Abstaining: Di."
}

test "empty groups are left out" {
  expect write_roll(Board { seats: [chairs[0]] }, true) == "Present: Zoë. Against: Zoë."
  expect write_roll(Board { seats: [chairs[4]] }, false) == "Absent: Cy. Recused: Cy."
}

test "without a quorum, nobody's vote is given" {
  expect write_roll(Board { seats: chairs }, false) == attendance
}

test "a guess at any one chair keeps out every vote, or the whole roll" {
  var board = Board { seats: chairs }
  index = each(0..chairs.size)
  board.seats[index].guess = each(Guess.vote, Guess.withdrawal)
  expect write_roll(board, true) == attendance
  board.seats[index].guess = Guess.attendance
  expect write_roll(board, true) is none
}

test "there's no roll if no member has a name, even if a vacant chair has one" {
  expect write_roll(Board { seats: [chairs[1], chairs[3], chairs[7]] }, true) is none
}

test "every guess that keeps names out is listed, named or not, and no other" {
  var board = Board { seats: chairs }
  expect explain_gaps(board, true).is_empty()

  board.seats[2].guess = each(Guess.vote, Guess.withdrawal)
  board.seats[3].guess = Guess.vote
  votes = "A guess about a vote keeps the voters’ names out of the record: Ada’s chair, Seat 4."
  advice = "You can confirm each state under Names first."
  expect explain_gaps(board, true) == [votes, advice] and explain_gaps(board, false).is_empty()

  for index in [1, 4, 7] { board.seats[index].guess = Guess.attendance }
  all = "A guess about attendance, recusal or a vacancy keeps all names out of the record: "
    + "Seat 2, Cy’s chair, Seat 8."
  expect explain_gaps(board, true) == [all, votes, advice]
  expect explain_gaps(board, false) == [all, advice]

  expect explain_gaps(Board { seats: [board.seats[3]] }, true)
    == ["No member has a name, so there would be no roll."]
}
