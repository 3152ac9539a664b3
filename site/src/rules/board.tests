import ./samples { SampleTally }

const trio = Board {
  seats: [
    Seat { name: "Ada", status: :no },
    Seat { name: "Ben", status: :absent },
    Seat { name: "Cy", status: :recused },
  ],
}

test "a smaller board loses the seat that's spare, and not simply the last" {
  var board = trio
  board.rearrange(Tally { no: 1, recused: 1 })
  expect board.seats == [trio.seats[0], trio.seats[2]]
}

test "clearing the votes keeps attendance and recusals" {
  var board = trio
  board.clear_votes()
  expect board.seats.map(seat => seat.status) == [:waiting, :absent, :recused]
}

test "rearranging keeps every seat that it can" (start: SampleTally, goal: SampleTally) {
  (first, second) = (start.tally(), goal.tally())
  if first.seats() == 0 or second.seats() == 0 { return }
  var board = trio
  board.rearrange(first)
  for index in 0..board.seats.size { board.seats[index].name = "{index}" }

  before = copy board.seats
  board.rearrange(second)
  expect board.tally() == second
  shared = Status.all.sum(status => min(first.number(status), second.number(status)))
  expect board.seats.count(seat => before.has(seat)) == shared
}
