import ../clerk
import ../rules/board { Board, Guess, Seat }
import ../rules/bylaws { Bylaws, MajorityRule, QuorumRule }
import ../rules/samples { Few, SampleBylaws }
import ../rules/tally { Status }

fn meeting_of(statuses: [Status]) -> Meeting {
  seats = List.filled_by(statuses.size, i => Seat { name: "M{i + 1}", status: statuses[i] })
  Meeting { board: Board { seats } }
}

test "those yet to vote abstain, which the bylaws may count against the motion" {
  var meeting = meeting_of([:yes, :yes, :no, :waiting])
  expect write_up(meeting).outcome == :defeated
  meeting.bylaws.majority.base = :cast
  expect write_up(meeting).outcome == :carries
  expect write_up(meeting).roll
    == "Present: M1, M2, M3, M4. For: M1, M2. Against: M3. Abstaining: M4."
}

test "a motion that has no quorum is recorded as it stands, with nobody made to abstain" {
  var meeting = meeting_of([:yes, :waiting, :absent, :absent])
  meeting.bylaws.quorum.counts_abstainers = false
  record(edit meeting)
  expect as_text(meeting.minutes)
    == "1. Present: 2 of the 4 members in office. A quorum required 3, and 2 counted toward it. "
      + "For want of a quorum, the motion was not decided.\nPresent: M1, M2. Absent: M3, M4."
}

test "a guess that someone has yet to vote doesn't name them as abstaining" {
  var meeting = meeting_of([:yes, :yes, :waiting])
  meeting.board.seats[2].guess = Guess.vote
  expect write_up(meeting).roll == "Present: M1, M2, M3."
}

test "the next motion keeps the attendance and its marks, and no title, vote or recusal" {
  var meeting = Meeting { ..meeting_of(Status.all), motion: "Adjourn" }
  meeting.board.seats[0].guess = Guess.vote
  meeting.board.seats[4].guess = Guess.attendance
  record(edit meeting)

  var next =
    meeting_of([:waiting, :waiting, :waiting, :waiting, :waiting, :absent, :absent, :vacant])
  next.board.seats[4].guess = Guess.attendance
  expect meeting.vote() == next.vote()
}

test "a motion is decided by its own majority, and the next by the usual one" {
  var meeting = meeting_of([:yes, :yes, :no])
  meeting.set_one_off(true)
  meeting.bylaws.majority.requirement.minimum = 3
  record(edit meeting)
  expect meeting.minutes[0].outcome == :defeated
  expect meeting.bylaws == Bylaws {} and not meeting.is_one_off()
}

type Others = List<(Status, Bool)> where it.size <= 6
type Guesses = List<(u8, Guess)> where it.size <= 2

// The voters are there so that most of these meetings have a quorum.
test "a motion is written up as the clerk would" (
  rules: SampleBylaws,
  others: Others,
  yes: Few,
  waiting: Few,
  guesses: Guesses,
) {
  var seats = List<Seat>()
  for index, (status, is_named) in others {
    seats.push(Seat { name: if is_named { "M{index}" } else { "" }, status })
  }

  seats += List.filled(1 + yes, Seat { status: :yes })
    + List.filled(waiting, Seat { status: :waiting })
  for (place, guess) in guesses { seats[place % seats.size].guess = guess }
  var meeting = Meeting { board: Board { seats }, bylaws: rules.bylaws() }
  expected = clerk.write_up(meeting)

  record(edit meeting)
  expect as_text(meeting.minutes) == "1. {expected.lines.join("\n")}"
  expect result_label(meeting.minutes[0].outcome) == expected.result
}
