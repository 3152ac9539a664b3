// The page's answer, in sentences.
must not panic  // This covers the rules that it imports too.

import ../rules/bylaws { Bylaws }
import ../rules/door { can_leave, departures, has_quorum_if_all_come, one_departure_voids, without }
import ../rules/forecast {
  Forecast, abstentions_to_void, forecast, no_ending_is_missed, no_to_block, yes_to_carry,
}
import ../rules/tally { Status, Tally }
import ../rules/threshold { Count }
import ./nouns { members }

// Every forecast reads in one of these ways. `tag` goes beside the headline, `summary` is for a
// badge, and `tone` picks the color.
pub table Reading | tag: Str        | headline: Str             | summary: Str      | tone: Literal {
  carries         | "Settled"       | "The motion carries."     | "Carries"         | "carries"
  defeated        | "Settled"       | "The motion fails."       | "Fails"           | "defeated"
  void            | "No valid vote" | "There is no quorum."     | "No quorum"       | "void"
  open            | "Not settled"   | "It could go either way." | "Still open"      | "open"
  fragile         | "Not settled"   | "It hangs on the quorum." | "Carries or void" | "open"
  lost            | "Not settled"   | "It can no longer carry." | "Fails or void"   | "open"
}

pub fn reading(prospects: Forecast) -> Reading {
  claim (result == :carries) == (prospects.settled() == :carries)
  claim (result == :defeated) == (prospects.settled() == :defeated)
  claim if result.tag == "Settled" { prospects.settled() is not none }

  // These name the words themselves, so that they cover the table above too.
  spec words = (result.tag, result.headline, result.summary)
  claim match (prospects.can_carry, prospects.can_fail, prospects.can_be_void) {
    (true, false, false) => words == ("Settled", "The motion carries.", "Carries")
    (false, true, false) => words == ("Settled", "The motion fails.", "Fails")
    (false, false, _) => words == ("No valid vote", "There is no quorum.", "No quorum")
    (true, true, _) => words == ("Not settled", "It could go either way.", "Still open")
    (true, false, true) => words == ("Not settled", "It hangs on the quorum.", "Carries or void")
    (false, true, true) => words == ("Not settled", "It can no longer carry.", "Fails or void")
  }

  match prospects.settled() {
    some(:carries) => :carries
    some(:defeated) => :defeated
    some(:void) => :void
    none if not prospects.can_fail => :fragile
    none if not prospects.can_carry => :lost
    none => :open
  }
}

// However the remaining members split, the headline won't turn out to have been wrong.
pub proof fn no_ending_belies_the_headline(bylaws: Bylaws, tally: Tally, yes: Count, no: Count) {
  require yes + no <= tally.waiting

  spec headline = reading(forecast(bylaws, tally)).headline
  spec outcome = bylaws.outcome(tally.ending(yes, no))
  claim (headline == "There is no quorum.") == not bylaws.has_quorum(tally)
  claim if headline == "There is no quorum." { outcome == :void }
  claim if headline == "The motion carries." { outcome == :carries }
  claim if headline == "The motion fails." { outcome == :defeated }
  claim if headline == "It hangs on the quorum." { outcome != :defeated }
  claim if headline == "It can no longer carry." { outcome != :carries }

  no_ending_is_missed(bylaws, tally, yes, no)
}

// Where the vote stands now.
pub fn position(bylaws: Bylaws, tally: Tally) -> Text {
  quorum = bylaws.quorum.measure(tally)
  if not quorum.is_met() {
    return "A quorum takes {members(quorum.needed)}, and the count is {quorum.count}."
  }

  needed = bylaws.majority.measure(tally).needed
  can_shrink = bylaws.majority.measure(tally.ending(0, 0)).needed < needed
  proviso = if can_shrink { " if the rest all vote" } else { "" }
  "It has {tally.yes.with_noun("yes vote", "yes votes")}, and needs {needed}{proviso}."
}

// What the remaining votes could do.
pub fn remaining_votes(bylaws: Bylaws, tally: Tally) -> Text {
  // This is the other place where the page calls a result settled.
  claim (result == "The {members(tally.waiting)} yet to vote can’t change that.")
    == (tally.waiting > 0 and forecast(bylaws, tally).settled() is some(:carries | :defeated))

  if not bylaws.has_quorum(tally) { return "No motion can carry, however anyone votes." }
  if tally.waiting == 0 { return "Nobody in the room is left to vote." }
  if forecast(bylaws, tally).settled() is not none {
    return "The {members(tally.waiting)} yet to vote can’t change that."
  }

  var sentences = List<Text>()
  if yes_to_carry(bylaws, tally) is some(yes) {
    sentences.push("{yes.with_noun("more yes vote", "more yes votes")} would make it certain.")
  }

  match no_to_block(bylaws, tally) {
    some(0) => sentences.push("It fails if the quorum holds.")
    some(no) => sentences.push("{no.with_noun("more no vote", "more no votes")} would rule it out.")
    none => sentences.push("Voting no can’t stop it.")
  }

  if abstentions_to_void(bylaws, tally) is some(abstain) {
    sentences.push(
      "{abstain.with_noun("more abstention", "more abstentions")} would break the quorum."
    )
  }

  sentences.join(" ")
}

// Whether one departure would void the vote, or if there's no quorum, what would make one.
pub fn departure_risk(bylaws: Bylaws, tally: Tally) -> Text {
  spec spare = bylaws.quorum.measure(tally).count - bylaws.quorum.measure(tally).needed
  spec settled = forecast(bylaws, tally).settled()
  spec one_would_void = any who: Status {
    can_leave(tally, who) and not bylaws.has_quorum(without(tally, who))
  }

  spec one_could_void = any who: Status {
    can_leave(tally, who) and forecast(bylaws, without(tally, who)).can_be_void
  }

  spec one_could_unsettle = settled is not none and any who: Status {
    can_leave(tally, who) and forecast(bylaws, without(tally, who)).settled() != settled
  }

  // This fixes every sentence, so nobody is told that it's safe to leave when their going would end
  // the quorum.
  claim if not bylaws.has_quorum(tally) {
    if has_quorum_if_all_come(bylaws, tally) {
      result == "Call in {members(-spare)} who would count toward it."
    } else {
      result == "Even if everyone absent came in, it would fall short."
    }
  } else if one_would_void {
    result == "One departure would void it. Everyone who counts toward the quorum has to stay."
  } else if one_could_void {
    result == "One departure wouldn’t void it alone, but could if others then abstain."
  } else if one_could_unsettle {
    result == "One departure wouldn’t void it, but could change the result."
  } else {
    result == "One departure wouldn’t void it. The quorum has {spare} to spare."
  }

  quorum = bylaws.quorum.measure(tally)
  if not quorum.is_met() {
    if not has_quorum_if_all_come(bylaws, tally) {
      return "Even if everyone absent came in, it would fall short."
    }

    return "Call in {members(quorum.needed - quorum.count)} who would count toward it."
  }

  if one_departure_voids(bylaws, tally) {
    return "One departure would void it. Everyone who counts toward the quorum has to stay."
  }

  afterward = departures(bylaws, tally).map(departure => departure.forecast)
  prove every who: Status {
    if can_leave(tally, who) { afterward.has(forecast(bylaws, without(tally, who))) }
  }

  if afterward.any(it => it.can_be_void) {
    return "One departure wouldn’t void it alone, but could if others then abstain."
  }

  called = forecast(bylaws, tally).settled()
  if called is not none and afterward.any(it => it.settled() != called) {
    return "One departure wouldn’t void it, but could change the result."
  }

  "One departure wouldn’t void it. The quorum has {quorum.count - quorum.needed} to spare."
}
