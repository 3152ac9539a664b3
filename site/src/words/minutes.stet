// A paragraph for the minutes. It names nobody, since typed counts don't say who voted which way.
import ../rules/bylaws { Bylaws }
import ../rules/meeting { Meeting }
import ../rules/tally { Tally }
import ./verdict { members }

pub fn write(meeting: Meeting) -> Text {
  tally = meeting.board.tally()
  title = if meeting.motion.is_blank() { "" } else { "Motion: “{meeting.motion.trim()}”. " }
  "{title}{attendance(tally)} {decision(meeting.bylaws, tally)}"
}

fn attendance(tally: Tally) -> Text {
  present = "Present: {tally.present()} of the {members(tally.in_office())} in office."
  recused = tally.recused + tally.recused_away
  if recused == 0 { return present }
  "{present} Recused: {recused}, with {tally.recused} in the room."
}

// Even a settled result isn't minuted until everyone has voted or abstained.
fn decision(bylaws: Bylaws, tally: Tally) -> Text {
  quorum = bylaws.quorum.measure(tally)
  counted = "A quorum required {quorum.needed}, and {quorum.count} counted toward it."
  if not quorum.is_met() {
    return "{counted} For want of a quorum, the motion was not decided."
  }

  votes = "{tally.yes} for, {tally.no} against and {tally.abstain} abstaining"
  if tally.waiting > 0 {
    return "{counted} The vote is not finished: {votes}, with {tally.waiting} yet to vote."
  }

  needed = bylaws.majority.measure(tally).needed
  ending = if bylaws.outcome(tally) == :carries { "carried" } else { "failed" }
  "{counted} The vote was {votes}, with {needed} required to carry. The motion {ending}."
}
