import ./samples { SampleTally }

const trio = Board {
  seats: [
    Seat { name: "Ada", status: :no },
    Seat { name: "Ben", status: :absent },
    Seat { name: "Cy", status: :recused },
  ],
}

test "a smaller board loses the seat that's spare, and not simply the last" {
  var board = trio
  board.rearrange(Tally { no: 1, recused: 1 })
  expect board.seats == [trio.seats[0], trio.seats[2]]
}

test "clearing the votes keeps attendance and recusals" {
  var board = trio
  board.clear_votes()
  expect board.seats.map(seat => seat.status) == [:waiting, :absent, :recused]
}

test "rearranging keeps every seat that it can" (start: SampleTally, goal: SampleTally) {
  (first, second) = (start.tally(), goal.tally())
  if first.seats() == 0 or second.seats() == 0 { return }
  var board = trio
  board.rearrange(first)
  for index in 0..board.seats.size { board.seats[index].name = "{index}" }

  before = copy board.seats
  board.rearrange(second)
  expect board.tally() == second
  shared = Status.all.sum(status => min(first.number(status), second.number(status)))
  expect board.seats.count(seat => before.has(seat)) == shared
}

data SampleSeat { status: Status, is_named: Bool }
type SampleSeats = List<SampleSeat> where 1 <= it.size <= 12

test "a name is lost only if no nameless chair could have gone instead" (
  start: SampleSeats,
  kept: [Status?; 12],
) {
  var before = List<Seat>(), goal = List<Seat>()
  for index, seat in start {
    before.push(Seat { name: if seat.is_named { "{index}" } else { "" }, status: seat.status })
    if kept[index] is some(status) { goal.push(Seat { status }) }
  }

  if goal.is_empty() { return }
  var board = Board { seats: before }
  board.rearrange(Board { seats: goal }.tally())

  names = board.seats.map(seat => seat.name).filter(name => name != "")
  lost = before.filter(seat => seat.name != "" and not names.has(seat.name))
  expect names == before.filter(seat => seat.name != "" and not lost.has(seat)).map(it => it.name)
  expect lost.size <= before.size - goal.size
  for seat in lost {
    expect not board.seats.has(Seat { status: seat.status })
    expect not board.seats.has(Seat { status: :vacant })
  }
}
