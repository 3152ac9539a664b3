import ./bylaws { MajorityRule, QuorumRule }
import ./samples { SampleBylaws, SampleTally }

const of_votes_cast = Bylaws { majority: MajorityRule { base: :cast } }

test "a lead isn't settled while the rest could tie it" {
  close = Tally { yes: 4, no: 2, waiting: 2 }
  expect forecast(Bylaws {}, close).settled() is none
  expect yes_to_carry(Bylaws {}, close) == 1 and no_to_block(Bylaws {}, close) == 2
  expect forecast(Bylaws {}, close.after(yes: 1)).settled() == :carries
}

test "an abstention settles a vote by shrinking the votes cast" {
  after = Tally { yes: 4, no: 2, abstain: 1, waiting: 1 }
  expect forecast(of_votes_cast, after).settled() == :carries
  expect forecast(Bylaws {}, after).settled() is none
}

test "a safe majority isn't settled while abstentions could break the quorum" {
  bylaws = Bylaws { ..of_votes_cast, quorum: QuorumRule { counts_abstainers: false } }
  tally = Tally { yes: 4, waiting: 2, absent: 3 }
  expect forecast(bylaws, tally) == Forecast { can_carry: true, can_fail: false, can_be_void: true }
  expect abstentions_to_void(bylaws, tally) == 2 and no_to_block(bylaws, tally) is none
}

// The slow way: call the roll, and let each member in turn do each thing.
fn outcomes_by_roll_call(bylaws: Bylaws, tally: Tally) -> List<Outcome> {
  if tally.waiting == 0 { return [bylaws.outcome(tally)] }
  choices = [tally.after(yes: 1), tally.after(no: 1), tally.after(abstain: 1)]
  choices.flat_map(next => outcomes_by_roll_call(bylaws, next))
}

test "the forecast and the endings match a roll call" (rules: SampleBylaws, board: SampleTally) {
  (bylaws, tally) = (rules.bylaws(), board.tally())
  reached = outcomes_by_roll_call(bylaws, tally)
  splits = endings(bylaws, tally)
  expect Set.of(splits).size == (tally.waiting + 1) * (tally.waiting + 2) / 2

  for outcome in Outcome.all {
    expect forecast(bylaws, tally).allows(outcome) == reached.has(outcome)
    expect splits.any(split => split.outcome == outcome) == reached.has(outcome)
  }
}
