// A slow clerk, who goes round the table seat by seat and tries every ending. It's written from
// README.md, and uses the rules' types but none of their functions.
import ./rules/board { Seat }
import ./rules/bylaws { Bylaws, Outcome }
import ./rules/meeting { Meeting }
import ./rules/tally { Status }
import ./rules/threshold { Requirement }

// One of the two fractions. In `marks`, # is a seat that's counted, o is one that's only in the
// denominator and . is one that's left out.
pub data Ring { marks: Text, count: Int, whole: Int, needed: Int }

fn ring(marks: Text, requirement: Requirement) -> Ring {
  whole = marks.bytes.count(mark => mark != '.')
  var needed: Int = requirement.minimum
  if requirement.share is some(share) {
    while needed * share.denominator < share.numerator * whole { needed += 1 }
    is_exact = needed * share.denominator == share.numerator * whole
    if is_exact and share.comparison == :more_than { needed += 1 }
  }

  Ring { marks, count: marks.bytes.count(mark => mark == '#'), whole, needed }
}

pub fn quorum(bylaws: Bylaws, seats: [Status]) -> Ring {
  rule = bylaws.quorum
  marks = seats.map(seat => match (seat, rule.recused) {
    (:yes | :no | :waiting, _) | (:recused, :counted) => "#"
    (:abstain, _) => if rule.counts_abstainers { "#" } else { "o" }
    (:recused | :recused_away, :left_out) => "."
    (:recused | :recused_away | :absent, _) => "o"
    (:vacant, _) => if rule.base == :seats { "o" } else { "." }
  })

  ring(marks.join(""), rule.requirement)
}

pub fn majority(bylaws: Bylaws, seats: [Status]) -> Ring {
  rule = bylaws.majority
  marks = seats.map(seat => {
    is_in = match seat {
      :yes | :no | :waiting => true
      :abstain => rule.base != :cast
      :recused => rule.base != :cast and rule.keeps_recused
      :recused_away => rule.base is :in_office | :seats and rule.keeps_recused
      :absent => rule.base is :in_office | :seats
      :vacant => rule.base == :seats
    }

    if seat == :yes { "#" } else if is_in { "o" } else { "." }
  })

  ring(marks.join(""), rule.requirement)
}

// The table once this many members have changed from one status to another.
pub fn moved(seats: [Status], count: Int, from: Status, to: Status) -> List<Status> {
  var after = seats.map(seat => seat)
  for _ in 0..count {
    after[after.find(from) else panic("nobody is left to move")] = to
  }

  after
}

// Each way the vote could end, as its further yeses, its further noes and its outcome.
pub fn endings(bylaws: Bylaws, seats: [Status]) -> List<(Int, Int, Outcome)> {
  waiting = seats.count(seat => seat == :waiting)
  var found = List<(Int, Int, Outcome)>()
  for yes in 0..=waiting {
    for no in 0..=waiting - yes {
      voted = moved(moved(seats, yes, :waiting, :yes), no, :waiting, :no)
      final = moved(voted, waiting - yes - no, :waiting, :abstain)
      (room, votes) = (quorum(bylaws, final), majority(bylaws, final))
      if room.count < room.needed {
        found.push((yes, no, :void))
      } else {
        found.push((yes, no, if votes.count < votes.needed { :defeated } else { :carries }))
      }
    }
  }

  found
}

// The outcomes that some ending has, in the order carries, defeated, void.
pub fn possible(bylaws: Bylaws, seats: [Status]) -> List<Outcome> {
  splits = endings(bylaws, seats)
  Outcome.all.filter(outcome => splits.any(split => split.2 == outcome))
}

// What recording a motion should put in the minutes: its result, and its lines with no number.
pub data Entry { result: Text, lines: List<Text> }

pub fn write_up(meeting: Meeting) -> Entry {
  var seats = meeting.board.seats.map(seat => seat.status)
  at_first = quorum(meeting.bylaws, seats)
  if at_first.count >= at_first.needed {
    seats = seats.map(seat => if seat == :waiting { Status.abstain } else { seat })
  }

  (room, votes) = (quorum(meeting.bylaws, seats), majority(meeting.bylaws, seats))
  is_decided = room.count >= room.needed
  is_carried = votes.count >= votes.needed
  who = groups(meeting.board.seats, seats)
  [present, absent, recused, yes, no, abstain] = who.map(group => group.1.size) else {
    panic("there are six groups")
  }

  var words = if meeting.motion == "" { "" } else { "Motion: “{meeting.motion}”. " }
  plural = if present + absent == 1 { "" } else { "s" }
  words += "Present: {present} of the {present + absent} member{plural} in office. "
  if recused > 0 {
    words += "Recused: {recused}, with {seats.count(seat => seat == :recused)} in the room. "
  }

  words += "A quorum required {room.needed}, and {room.count} counted toward it. "
  if is_decided {
    words += "The vote was {yes} for, {no} against and {abstain} abstaining, "
    words += "with {votes.needed} required to carry. "
    words += if is_carried { "The motion carried." } else { "The motion failed." }
  } else {
    words += "For want of a quorum, the motion was not decided."
  }

  var shown = if is_decided { 6 } else { 3 }
  for seat in meeting.board.seats {
    if seat.guess is not none { shown = min(shown, 3) }
    if seat.guess == :attendance { shown = 0 }
  }

  if meeting.board.seats.all(seat => seat.name == "" or seat.status == :vacant) { shown = 0 }
  roll = who[..shown].filter(it => not it.1.is_empty()).map(it => "{it.0}: {it.1.join(", ")}.")
  Entry {
    result: if not is_decided { "No quorum" } else if is_carried { "Carried" } else { "Failed" },
    lines: if roll.is_empty() { [words] } else { [words, roll.join(" ")] },
  }
}

// Each heading of a roll, with everyone who ended up under it.
fn groups(chairs: [Seat], ended: [Status]) -> List<(Text, List<Text>)> {
  headings: List<(Text, List<Status>)> = [
    ("Present", [:yes, :no, :abstain, :waiting, :recused]),
    ("Absent", [:absent, :recused_away]),
    ("Recused", [:recused, :recused_away]),
    ("For", [:yes]),
    ("Against", [:no]),
    ("Abstaining", [:abstain]),
  ]

  headings.map(((heading, statuses)) => {
    var names = List<Text>()
    for index, chair in chairs {
      if not statuses.has(ended[index]) { continue }
      names.push(if chair.name == "" { "Seat {index + 1}" } else { chair.name })
    }

    (heading, names)
  })
}
