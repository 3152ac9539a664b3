import ./samples { SampleChair, SampleTally }

const trio = Board {
  seats: [
    Seat { name: "Ada", status: :no },
    Seat { name: "Ben", status: :absent },
    Seat { name: "Cy", status: :recused },
  ],
}

test "a smaller board loses the seat that's spare, and not simply the last" {
  var board = trio
  board.rearrange(Tally { no: 1, recused: 1 })
  expect board.seats == [trio.seats[0], trio.seats[2]].map(doubted)
}

fn doubted(seat: Seat) -> Seat { Seat { ..seat, guess: :attendance } }

test "losing a named member marks every member who's left, named or not, and no vacant chair" {
  (nameless, vacant) = (Seat { status: :yes, guess: :vote }, Seat { name: "Di", status: :vacant })
  var board = Board { seats: trio.seats + [nameless, vacant] }
  board.rearrange(Tally { yes: 1, no: 1, recused: 1, vacant: 1 })
  expect board.seats == [trio.seats[0], trio.seats[2], nameless].map(doubted) + [vacant]
}

test "losing a named chair that was vacant only by a guess marks every member who's left" {
  var board = Board {
    seats: trio.seats + [Seat { name: "Di", status: :vacant, guess: :attendance }],
  }

  board.rearrange(trio.tally())
  expect board.seats == trio.seats.map(doubted)
}

test "a member is missed even if another has the same name" {
  var board = Board { seats: [trio.seats[0], trio.seats[0]] }
  board.rearrange(Tally { no: 1 })
  expect board.seats == [doubted(trio.seats[0])]
}

test "losing a nameless chair or a confirmed vacancy, even one with a name, marks nobody" {
  gone = each(
    Seat { status: :vacant, guess: :attendance },
    Seat { status: :yes },
    Seat { name: " ", status: :yes },
    Seat { name: "Di", status: :vacant },
  )
  var board = Board { seats: trio.seats + [gone] }
  board.rearrange(trio.tally())
  expect board == trio
}

test "clearing the votes keeps attendance and recusals" {
  var board = trio
  board.clear_votes()
  expect board.seats.map(seat => seat.status) == [:waiting, :absent, :recused]
}

test "rearranging keeps every seat that it can" (start: SampleTally, goal: SampleTally) {
  (first, second) = (start.tally(), goal.tally())
  if first.seats() == 0 or second.seats() == 0 { return }
  var board = trio
  board.rearrange(first)
  for index in 0..board.seats.size { board.seats[index].name = "{index}" }

  before = copy board.seats
  board.rearrange(second)
  expect board.tally() == second
  shared = Status.all.sum(status => min(first.number(status), second.number(status)))
  is_doubted = has_lost_a_member(before, board.seats)
  kept =
    before.map(seat => if is_doubted and seat.status != :vacant { doubted(seat) } else { seat })
  expect board.seats.count(seat => kept.has(seat)) == shared
}

// Whether a named chair has gone, other than a vacancy that she confirmed. No two chairs have the
// same name.
fn has_lost_a_member(before: [Seat], after: [Seat]) -> Bool {
  before.any(
    was => (was.status != :vacant or was.guess is not none)
      and not was.name.is_blank()
      and after.all(it => it.name != was.name)
  )
}

type Chairs = List<SampleChair> where 1 <= it.size <= 12

test "a name is lost only if no nameless chair could have gone instead" (
  start: Chairs,
  kept: [Status?; 12],
) {
  var before = List<Seat>(), goal = List<Seat>()
  for index, chair in start {
    before.push(Seat { ..chair.seat("{index}"), guess: none })
    if kept[index] is some(status) { goal.push(Seat { status }) }
  }

  if goal.is_empty() { return }
  var board = Board { seats: before }
  board.rearrange(Board { seats: goal }.tally())

  lost = before.filter(seat => seat.name != "" and not names(board).has(seat.name))
  expect names(board)
    == before.filter(seat => seat.name != "" and not lost.has(seat)).map(it => it.name)
  expect lost.size <= before.size - goal.size
  for seat in lost {
    expect not board.seats.has(Seat { status: seat.status })
    expect not board.seats.has(Seat { status: :vacant })
  }
}

// Few states, so that chairs often share one.
type Common = Status where it is :yes | :no | :waiting | :recused | :absent | :vacant
type CommonChair = SampleChair where Common.of(it.status) is not none

// A chair, and the state that a count asks for in its place, unless the board is to lose a seat.
data Move { chair: CommonChair, goal: Common? }
type Moves = List<Move> where 1 <= it.size <= 12

// Each chair can be told by its name, which for a nameless one is so many spaces.
fn numbered(moves: [Move]) -> Board {
  Board { seats: List.filled_by(moves.size, i => moves[i].chair.seat("{i}", " ".repeat(i))) }
}

fn target(moves: [Move]) -> Tally {
  seats = moves.filter_map(move => move.goal.map(status => Seat { status }))
  Board { seats: if seats.is_empty() { [Seat { status: :yes }] } else { seats } }.tally()
}

test "a count changes the guesses first, and marks just what it changes, unless a member goes" (
  moves: Moves,
) {
  before = numbered(moves)
  var after = copy before
  after.rearrange(target(moves))

  is_doubted = has_lost_a_member(before.seats, after.seats)
  for seat in after.seats {
    was = before.seats.first_where(it => it.name == seat.name)
      else panic("a chair came from nowhere")
    if seat.status == was.status {
      expect seat == if is_doubted and was.status != :vacant { doubted(was) } else { was }
      continue
    }

    is_only_a_vote =
      not is_doubted and [was.status, seat.status].all(it => it is :yes | :no | :waiting)
    from_votes = was.guess else if was.status == :no { Guess.withdrawal } else { Guess.vote }
    expect seat.guess == if is_only_a_vote { from_votes } else { :attendance }
    if was.guess is none {
      guessed = before.seats.filter(it => it.status == was.status and it.guess is not none)
      expect not after.seats.any(
        it => it.status == was.status and guessed.any(other => other.name == it.name)
      )
    }
  }
}

test "guesses have no say in which names a shrinking board keeps" (moves: Moves) {
  var board = numbered(moves)
  var plain = Board { seats: board.seats.map(seat => Seat { ..seat, guess: none }) }
  board.rearrange(target(moves))
  plain.rearrange(target(moves))
  expect names(board) == names(plain)
}

test "a nameless chair goes before a named guess, and a nameless guess before either" {
  ann = Seat { name: "Ann", status: :absent, guess: :attendance }
  (recorded, guessed) = (Seat { status: :absent }, Seat { status: :absent, guess: :attendance })
  var board = Board { seats: [guessed, recorded, ann] }
  board.rearrange(Tally { absent: 2 })
  expect board.seats == [recorded, ann]
  board.rearrange(Tally { absent: 1 })
  expect board.seats == [ann]
}

test "taking back a recorded no or abstention leaves its own mark, until the votes are cleared" {
  var board = Board { seats: [Seat { status: each(Status.no, Status.abstain) }] }
  board.rearrange(Tally { waiting: 1 })
  expect board.seats == [Seat { status: :waiting, guess: :withdrawal }]
  board.rearrange(Tally { yes: 1 })
  expect board.seats == [Seat { status: :yes, guess: :withdrawal }]
  board.clear_votes()
  expect board.seats == [Seat { status: :waiting }]
}

test "a chair that a count adds is a guess" {
  var board = trio
  board.rearrange(Tally { no: 1, recused: 1, absent: 2 })
  expect board.seats == trio.seats + [Seat { status: :absent, guess: :attendance }]
}

type Ballot = Status where it is :yes | :no | :abstain | :waiting
type Ballots = [Ballot; 4]
type Recounts = List<Ballots> where it.size <= 3

fn seated(ballots: Ballots) -> Board { Board { seats: ballots.map(status => Seat { status }) } }

// With no mark left, the minutes would name every voter.
test "after any counts and a show of hands, a table with no mark has just the dissent she recorded" (
  recorded: Ballots,
  recounts: Recounts,
) {
  var board = seated(recorded)
  for recount in recounts { board.rearrange(seated(recount).tally()) }
  board.vote_the_rest_yes()

  shown = board.seats.map(seat => seat.status)
  if board.seats.any(seat => seat.is_guess()) or shown.all(status => status == :yes) { return }
  expect shown == recorded.map(status => if status == :waiting { Status.yes } else { status })
}

// The states that a count asks for, on a table of up to four.
type Recount = List<Common> where 1 <= it.size <= 4
type LaterCounts = List<Recount> where it.size <= 4

// With no such mark left, the minutes would have a roll.
test "after any counts, a table with no mark about attendance has just the members she recorded" (
  recorded: [Common; 4],
  recounts: LaterCounts,
) {
  start = Board { seats: List.filled_by(4, i => Seat { name: "{i}", status: recorded[i] }) }
  var board = copy start
  for recount in recounts {
    board.rearrange(Board { seats: recount.map(status => Seat { status }) }.tally())
  }

  if members(board).is_empty() or board.seats.any(seat => seat.guess == :attendance) { return }
  expect members(board) == members(start)
}

fn members(board: Board) -> List<(Text, Bool, Bool)> {
  board.seats
    .filter(seat => seat.status != :vacant)
    .map(seat => (seat.name, seat.status.is_present, seat.status.is_recused))
}

fn names(board: Board) -> List<Text> {
  board.seats.map(seat => seat.name).filter(name => not name.is_blank())
}
