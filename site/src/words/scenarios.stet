// The same vote with one thing changed, as rows for a table.
must not panic

import fields
import ../rules/bylaws { Bylaws, MajorityBase, MajorityRule, Measure }
import ../rules/door { arrivals_to_reopen, could_reopen, departures }
import ../rules/forecast { forecast }
import ../rules/tally { Status, Tally }
import ../rules/threshold { Count }
import ./verdict { Reading, reading }
import ./working { majority_group }

pub data Scenario { change: Text, quorum: Text, majority: Text, reading: Reading }
pub Scenario is fields.Fields

fn scenario(change: Str, bylaws: Bylaws, tally: Tally) -> Scenario {
  Scenario {
    change,
    quorum: figures(bylaws.quorum.measure(tally)),
    majority: figures(bylaws.majority.measure(tally)),
    reading: reading(forecast(bylaws, tally)),
  }
}

fn figures(measure: Measure) -> Text {
  "{measure.count} of {measure.denominator}, needs {measure.needed}"
}

table leaver(who: Status) -> Str {
  :yes     => "A yes voter"
  :no      => "A no voter"
  :abstain => "An abstainer"
  :waiting => "Someone yet to vote"
  else     => "A recused member"
}

pub fn if_one_leaves(bylaws: Bylaws, tally: Tally) -> List<Scenario> {
  spec leavers = departures(bylaws, tally)
  claim result.size == leavers.size
  claim every i, row in result {
    row.change == leaver(leavers[i].who) and row.reading == reading(leavers[i].forecast)
  }

  departures(bylaws, tally)
    .map(departure => scenario(leaver(departure.who), bylaws, departure.tally))
}

pub fn under_each_base(bylaws: Bylaws, tally: Tally) -> List<Scenario> {
  MajorityBase.all.map(base => {
    yours = if base == bylaws.majority.base { " (yours)" } else { "" }
    amended = Bylaws { ..bylaws, majority: MajorityRule { ..bylaws.majority, base } }
    scenario("The {majority_group(amended.majority, tally)}{yours}", amended, tally)
  })
}

// "Settled" speaks only of those in the room, so this says what the absent could still do.
pub fn late_arrivals(bylaws: Bylaws, tally: Tally) -> Text? {
  spec is_decided = forecast(bylaws, tally).settled() is some(:carries | :defeated)
  claim (result is not none) == (is_decided and tally.absent + tally.recused_away > 0)

  // Nobody is told that the absent don't matter when they do.
  claim if result is some(sentence) {
    (sentence == "Late arrivals couldn’t change the result.") == (every voters: Count {
      every recused: Count { not could_reopen(bylaws, tally, voters, recused) }
    })
  }

  called = try forecast(bylaws, tally).settled()
  if called == :void or tally.present() == tally.in_office() { return none }
  arrivals_warning(bylaws, tally) else "Late arrivals couldn’t change the result."
}

// How few of the absent could change a result that's called settled, if any of them could.
pub fn arrivals_warning(bylaws: Bylaws, tally: Tally) -> Text? {
  spec is_called_settled = reading(forecast(bylaws, tally)).tag == "Settled"
  claim (result is not none)
    == (is_called_settled and any voters: Count {
      any recused: Count { could_reopen(bylaws, tally, voters, recused) }
    })

  if forecast(bylaws, tally).settled() == :void { return none }
  arrivals = try arrivals_to_reopen(bylaws, tally)
  who = (arrivals.voters + arrivals.recused).with_noun("absent member", "absent members")
  if arrivals.recused > 0 {
    return "If {who} came in ({arrivals.recused} recused), the result could change."
  }

  proviso = if tally.recused_away > 0 { " (none recused)" } else { "" }
  "If {who} came in{proviso}, the result would be open again."
}
