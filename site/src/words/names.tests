import ../rules/board { Guess }

const chairs: List<Seat> = [
  Seat { name: "Zoë", status: :no },
  Seat { name: "Gone", status: :vacant },
  Seat { name: " Ada ", status: :yes },
  Seat { name: " ", status: :yes },
  Seat { name: "Cy", status: :recused_away },
  Seat { name: "Ben", status: :recused },
  Seat { name: "Di", status: :abstain },
  Seat { status: :absent },
]

const attendance = "Present: Zoë, Ada, Seat 4, Ben, Di. Absent: Cy, Seat 8. Recused: Cy, Ben."

test "a roll goes in seat order, and has the recused under Present or Absent too" {
  expect write_roll(Board { seats: chairs }, true)
    == "{attendance} For: Ada, Seat 4. Against: Zoë. Abstaining: Di."
}

test "empty groups are left out" {
  expect write_roll(Board { seats: [chairs[0]] }, true) == "Present: Zoë. Against: Zoë."
  expect write_roll(Board { seats: [chairs[4]] }, false) == "Absent: Cy. Recused: Cy."
}

test "without a quorum, nobody's vote is given" {
  expect write_roll(Board { seats: chairs }, false) == attendance
}

test "a guess at any one chair keeps out every vote, or the whole roll" {
  var board = Board { seats: chairs }
  index = each(0..chairs.size)
  board.seats[index].guess = Guess.vote
  expect write_roll(board, true) == attendance
  board.seats[index].guess = Guess.standing
  expect write_roll(board, true) is none
}

test "there's no roll if no member has a name, even if a vacant chair has one" {
  expect write_roll(Board { seats: [chairs[1], chairs[3], chairs[7]] }, true) is none
}
