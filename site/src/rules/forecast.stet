// What the members who have yet to vote could still do.
import ./bylaws { Bylaws, Outcome }
import ./tally { Tally }
import ./threshold { Count, stays_met }

// The outcomes that are still possible. There is always at least one.
pub data Forecast { can_carry: Bool, can_fail: Bool, can_be_void: Bool }
  where can_carry or can_fail or can_be_void

pub fn Forecast.allows(self, outcome: Outcome) -> Bool {
  match outcome {
    :carries => @can_carry
    :defeated => @can_fail
    :void => @can_be_void
  }
}

// The outcome, if only one is left.
pub fn Forecast.settled(self) -> Outcome? {
  claim every outcome: Outcome {
    (result == outcome) == (every other: Outcome { @allows(other) == (other == outcome) })
  }

  match (@can_carry, @can_fail, @can_be_void) {
    (true, false, false) => :carries
    (false, true, false) => :defeated
    (false, false, true) => :void
    else => none
  }
}

// Three endings are enough to try: everyone votes yes, everyone votes no, and everyone abstains.
// The two proofs below show that this finds exactly the outcomes that some ending has.
pub fn forecast(bylaws: Bylaws, tally: Tally) -> Forecast {
  Forecast {
    can_carry: bylaws.outcome(tally.ending(tally.waiting, 0)) == :carries,
    can_fail: bylaws.outcome(tally.ending(0, tally.waiting)) == :defeated,
    can_be_void: bylaws.outcome(tally.ending(0, 0)) == :void,
  }
}

pub proof fn no_ending_is_missed(bylaws: Bylaws, tally: Tally, yes: Count, no: Count) {
  require yes + no <= tally.waiting

  spec outcome = bylaws.outcome(tally.ending(yes, no))
  claim forecast(bylaws, tally).allows(outcome)

  // A result is called settled only if no combination of votes or abstentions could change it.
  claim if forecast(bylaws, tally).settled() is some(called) { outcome == called }

  // No ending is better for the motion than all yes, or worse than all no.
  spec best = bylaws.majority.measure(tally.ending(tally.waiting, 0))
  spec actual = bylaws.majority.measure(tally.ending(yes, no))
  spec worst = bylaws.majority.measure(tally.ending(0, tally.waiting))
  spec requirement = bylaws.majority.requirement
  stays_met(requirement, worst.count, worst.denominator, actual.count, actual.denominator)
  stays_met(requirement, actual.count, actual.denominator, best.count, best.denominator)
}

pub proof fn no_ending_is_invented(bylaws: Bylaws, tally: Tally, outcome: Outcome) {
  require forecast(bylaws, tally).allows(outcome)
  claim any yes in 0..=tally.waiting {
    any no in 0..=tally.waiting - yes { bylaws.outcome(tally.ending(yes, no)) == outcome }
  }
}

// A room that lacks a quorum can't vote its way to one.
pub proof fn nothing_carries_without_a_quorum(bylaws: Bylaws, tally: Tally) {
  claim (forecast(bylaws, tally).settled() == :void) == not bylaws.has_quorum(tally)
}

// The fewest further yes votes that would carry the motion, whatever the others then do.
pub fn yes_to_carry(bylaws: Bylaws, tally: Tally) -> Count? {
  claim if result is some(yes) {
    yes <= tally.waiting and forecast(bylaws, tally.after(yes: yes)).settled() == :carries
  }

  claim every fewer in 0..(result else tally.waiting + 1) {
    forecast(bylaws, tally.after(yes: fewer)).settled() != :carries
  }

  for yes in 0..=tally.waiting {
    if forecast(bylaws, tally.after(yes: yes)).settled() == :carries { return yes }
  }

  none
}

// The fewest further no votes after which the motion couldn't carry.
pub fn no_to_block(bylaws: Bylaws, tally: Tally) -> Count? {
  claim if result is some(no) {
    no <= tally.waiting and not forecast(bylaws, tally.after(no: no)).can_carry
  }

  claim every fewer in 0..(result else tally.waiting + 1) {
    forecast(bylaws, tally.after(no: fewer)).can_carry
  }

  for no in 0..=tally.waiting {
    if not forecast(bylaws, tally.after(no: no)).can_carry { return no }
  }

  none
}

// The fewest further abstentions after which there would be no quorum.
pub fn abstentions_to_void(bylaws: Bylaws, tally: Tally) -> Count? {
  claim if result is some(abstain) {
    abstain <= tally.waiting and not bylaws.has_quorum(tally.after(abstain: abstain))
  }

  claim every fewer in 0..(result else tally.waiting + 1) {
    bylaws.has_quorum(tally.after(abstain: fewer))
  }

  for abstain in 0..=tally.waiting {
    if not bylaws.has_quorum(tally.after(abstain: abstain)) { return abstain }
  }

  none
}

// One way in which the waiting members could split, and what it would lead to.
pub data Ending { yes: Count, no: Count, abstain: Count, outcome: Outcome }

// Every split, from the fewest yes votes to the most, and within that from the fewest noes.
pub fn endings(bylaws: Bylaws, tally: Tally) -> List<Ending> {
  claim every split in result {
    split.yes + split.no + split.abstain == tally.waiting
      and split.outcome == bylaws.outcome(tally.ending(split.yes, split.no))
  }

  // No split is left out, and none is counted twice.
  claim every yes: Count {
    every no: Count {
      result.count(split => split.yes == yes and split.no == no) == Int(yes + no <= tally.waiting)
    }
  }

  var found = List<Ending>()
  for yes in 0..=tally.waiting {
    for no in 0..=tally.waiting - yes {
      invariant lists_splits_before(found, tally.waiting, yes, no)

      outcome = bylaws.outcome(tally.ending(yes, no))
      found.push(Ending { yes, no, abstain: tally.waiting - yes - no, outcome })
    }
  }

  found
}

spec fn lists_splits_before(found: [Ending], waiting: Int, next_yes: Int, next_no: Int) -> Bool {
  every yes: Count {
    every no: Count {
      found.count(split => split.yes == yes and split.no == no)
        == Int(yes + no <= waiting and (yes < next_yes or (yes == next_yes and no < next_no)))
    }
  }
}
