// One motion's paragraph. It names nobody, since typed counts don't say who voted which way.
must not panic  // This covers the rules that it imports too.

import ../rules/bylaws { Bylaws }
import ../rules/forecast { forecast, nothing_carries_without_a_quorum }
import ../rules/meeting { Vote }
import ../rules/tally { Tally }
import ./nouns { members }
import ./verdict { reading }

// The words that the paragraph must end with, going by the verdict at the top of the page.
spec fn last_words(bylaws: Bylaws, tally: Tally) -> [u8] {
  match reading(forecast(bylaws, tally)) {
    :void => "For want of a quorum, the motion was not decided.".bytes
    :carries if tally.waiting == 0 => "The motion carried.".bytes
    :defeated if tally.waiting == 0 => "The motion failed.".bytes
    else => " yet to vote.".bytes
  }
}

pub fn write(vote: Vote) -> Text {
  spec votes = vote.board.tally()
  claim result.bytes.ends_with(last_words(vote.bylaws, votes))

  // No motion goes on the record as carried without a quorum, or without the votes.
  claim if result.ends_with("The motion carried.") {
    votes.waiting == 0
      and vote.bylaws.has_quorum(votes)
      and vote.bylaws.majority.measure(votes).is_met()
  }

  tally = vote.board.tally()
  title = if vote.motion.is_blank() { "" } else { "Motion: “{vote.motion.trim()}”. " }
  paragraph = "{title}{attendance(tally)} {decision(vote.bylaws, tally)}"
  proof only_a_win_ends_as_carried(paragraph.bytes, vote.bylaws, tally)
  paragraph
}

proof fn only_a_win_ends_as_carried(paragraph: [u8], bylaws: Bylaws, tally: Tally) {
  require paragraph.ends_with(last_words(bylaws, tally))
  claim if paragraph.ends_with("The motion carried.") {
    tally.waiting == 0 and bylaws.outcome(tally) == :carries
  }

  // Of the four endings, only "carried." has an r five places from its end.
  spec words = last_words(bylaws, tally)
  prove paragraph[paragraph.size - 5] == words[words.size - 5]
}

fn attendance(tally: Tally) -> Text {
  present = "Present: {tally.present()} of the {members(tally.in_office())} in office."
  recused = tally.recused + tally.recused_away
  if recused == 0 { return present }
  "{present} Recused: {recused}, with {tally.recused} in the room."
}

// Even a settled result isn't minuted until everyone has voted or abstained.
fn decision(bylaws: Bylaws, tally: Tally) -> Text {
  claim result.bytes.ends_with(last_words(bylaws, tally))

  proof nothing_carries_without_a_quorum(bylaws, tally)
  quorum = bylaws.quorum.measure(tally)
  counted = "A quorum required {quorum.needed}, and {quorum.count} counted toward it."
  if not quorum.is_met() {
    return "{counted} For want of a quorum, the motion was not decided."
  }

  votes = "{tally.yes} for, {tally.no} against and {tally.abstain} abstaining"
  if tally.waiting > 0 {
    return "{counted} The vote is not finished: {votes}, with {tally.waiting} yet to vote."
  }

  needed = bylaws.majority.measure(tally).needed
  ending = if bylaws.outcome(tally) == :carries { "carried" } else { "failed" }
  "{counted} The vote was {votes}, with {needed} required to carry. The motion {ending}."
}
