// The minutes: putting a motion in them, and writing them out.
must not panic  // This covers the rules that it imports too.

import ../rules/bylaws { Outcome }
import ../rules/meeting { Meeting, Minutes, Recorded, max_recorded }
import ./names { explain_gaps, write_roll }
import ./nouns { members }
import ./paragraph

pub table result_label(outcome: Outcome) -> Str {
  :carries  => "Carried"
  :defeated => "Failed"
  :void     => "No quorum"
}

pub fn count_motions(motions: Minutes) -> Text {
  motions.size.with_noun("recorded motion", "recorded motions")
}

// Adds to the warning that another meeting will replace this one.
pub fn with_loss(warning: Str, motions: Minutes) -> Text {
  if motions.is_empty() { warning } else { "{warning} {count_motions(motions)} would go too." }
}

// The current motion, as the minutes would have it.
fn write_up(meeting: Meeting) -> Recorded {
  spec bylaws = meeting.bylaws
  spec tally = meeting.board.tally()
  spec final = tally.ending(0, 0)
  claim result.outcome == if bylaws.has_quorum(tally) { bylaws.outcome(final) } else { :void }
  claim result.before == meeting.vote() and result.usual_majority == meeting.usual_majority

  // The paragraph and the result beside it agree, and no motion is left unfinished.
  claim result.paragraph.ends_with(match result.outcome {
    :carries => "The motion carried."
    :defeated => "The motion failed."
    :void => "For want of a quorum, the motion was not decided."
  })

  // It's carried only with a quorum before and after the rest abstain, and on votes really cast.
  claim if result.outcome == :carries {
    bylaws.has_quorum(tally)
      and bylaws.has_quorum(final)
      and bylaws.majority.requirement.is_met(tally.yes, bylaws.majority.measure(final).denominator)
  }

  claim if meeting.board.seats.any(seat => seat.guess == :attendance) { result.roll is none }

  closed = meeting.vote().closed()
  outcome = closed.bylaws.outcome(closed.board.tally())
  Recorded {
    outcome,
    paragraph: paragraph.write(closed),
    roll: write_roll(closed.board, outcome != :void),
    before: meeting.vote(),
    usual_majority: meeting.usual_majority,
  }
}

// What recording the current motion would do, for the question that's asked first.
pub fn preview(meeting: Meeting) -> Text {
  tally = meeting.board.tally()
  outcome = write_up(meeting).outcome
  abstainers = tally.waiting - meeting.vote().closed().board.tally().waiting
  score = "with {tally.yes} for and {tally.no} against"

  var sentences: List<Text> = [
    match outcome {
      :carries => "The motion would carry, {score}."
      :defeated => "The motion would fail, {score}."
      :void => "There would be no quorum, so the motion would not be decided."
    },
    if abstainers == 0 {
      "Nobody would become an abstainer."
    } else {
      "{members(abstainers)} yet to vote would be recorded as abstaining."
    },
  ]

  sentences.append(explain_gaps(meeting.board, outcome != :void))
  sentences.join(" ")
}

pub fn record(edit meeting: Meeting) {
  require meeting.minutes.size < max_recorded

  // The motion goes at the end, and those before it stay as they were.
  claim meeting.minutes.size == old meeting.minutes.size + 1
  claim every i, was in old meeting.minutes { meeting.minutes[i] == was }
  claim meeting.minutes[meeting.minutes.size - 1].value == write_up(old meeting)
  claim meeting == Meeting { ..moved_on(old meeting), minutes: meeting.minutes }

  // Reopening it would bring back everything just as it stood.
  claim reopened(meeting) == old meeting

  meeting.minutes.push(Frozen.of(write_up(meeting)))
  meeting.move_on()
}

spec fn moved_on(meeting: Meeting) -> Meeting {
  var next = copy meeting
  next.move_on()
  next
}

spec fn reopened(meeting: Meeting) -> Meeting {
  var earlier = copy meeting
  earlier.reopen()
  earlier
}

pub fn as_text(motions: Minutes) -> Text {
  var entries = List<Text>()
  for index, motion in motions {
    roll = if motion.roll is some(line) { "\n{line}" } else { "" }
    entries.push("{index + 1}. {motion.paragraph}{roll}")
  }

  entries.join("\n\n")
}
