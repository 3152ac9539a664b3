// What would happen if someone left the room, or came into it, before the vote closes.
import ./bylaws { Bylaws }
import ./forecast { Forecast, forecast }
import ./tally { Status, Tally }
import ./threshold { Count, stays_met }

pub fn can_leave(tally: Tally, who: Status) -> Bool {
  claim result == (who is :yes | :no | :abstain | :waiting | :recused and tally.number(who) >= 1)

  who.is_present and tally.number(who) > 0
}

// A member who leaves takes their vote with them, and keeps their conflict of interest.
pub fn without(tally: Tally, who: Status) -> Tally {
  require can_leave(tally, who)
  claim result.number(who) == tally.number(who) - 1 and result.present() == tally.present() - 1
  claim result.seats() == tally.seats() and result.in_office() == tally.in_office()
  claim result.recused + result.recused_away == tally.recused + tally.recused_away

  // Nobody else's vote, attendance or recusal changes.
  spec outside = if who == :recused { Status.recused_away } else { Status.absent }
  claim result.number(outside) == tally.number(outside) + 1
  claim every other: Status {
    other == who or other == outside or result.number(other) == tally.number(other)
  }

  absent = tally.absent + 1
  match who {
    :yes => Tally { ..tally, yes: tally.yes - 1, absent }
    :no => Tally { ..tally, no: tally.no - 1, absent }
    :abstain => Tally { ..tally, abstain: tally.abstain - 1, absent }
    :waiting => Tally { ..tally, waiting: tally.waiting - 1, absent }
    else => Tally { ..tally, recused: tally.recused - 1, recused_away: tally.recused_away + 1 }
  }
}

// How things would stand once one member with this status had left.
pub data Departure { key who: Status, tally: Tally, forecast: Forecast }

// A departure for each kind of member who is in the room.
pub fn departures(bylaws: Bylaws, tally: Tally) -> List<Departure> {
  claim every who: Status {
    result.count(it => it.who == who) == Int(can_leave(tally, who))
  }

  claim every departure in result {
    can_leave(tally, departure.who)
      and departure.tally == without(tally, departure.who)
      and departure.forecast == forecast(bylaws, departure.tally)
  }

  var found = List<Departure>()
  for index, who in Status.all {
    invariant every kind: Status {
      found.count(it => it.who == kind) == Int(Int(kind) < index and can_leave(tally, kind))
    }

    if not can_leave(tally, who) { continue }
    left = without(tally, who)
    found.push(Departure { who, tally: left, forecast: forecast(bylaws, left) })
  }

  found
}

pub fn one_departure_voids(bylaws: Bylaws, tally: Tally) -> Bool {
  claim result
    == (bylaws.has_quorum(tally) and any who: Status {
      can_leave(tally, who) and not bylaws.has_quorum(without(tally, who))
    })

  quorum = bylaws.quorum.measure(tally)
  quorum.count == quorum.needed
}

// Walking out can't give a vote the quorum that it lacked, or add a vote to either side.
pub proof fn leaving_adds_nothing(bylaws: Bylaws, tally: Tally, who: Status) {
  require can_leave(tally, who)

  spec left = without(tally, who)
  claim if bylaws.has_quorum(left) { bylaws.has_quorum(tally) }
  claim left.yes <= tally.yes and left.no <= tally.no
}

// Members who come into the room. A recused one can't vote, but may still raise a denominator.
pub data Arrivals { voters: Count = 0, recused: Count = 0 }

pub fn with_arrivals(tally: Tally, voters: Count, recused: Count) -> Tally {
  require voters <= tally.absent and recused <= tally.recused_away
  claim result.waiting == tally.waiting + voters and result.recused == tally.recused + recused
  claim result.absent == tally.absent - voters and result.seats() == tally.seats()
  claim (result.yes, result.no, result.abstain, result.vacant)
    == (tally.yes, tally.no, tally.abstain, tally.vacant)

  Tally {
    ..tally,
    waiting: tally.waiting + voters,
    absent: tally.absent - voters,
    recused: tally.recused + recused,
    recused_away: tally.recused_away - recused,
  }
}

// Whether these members are out of the room, and a settled result would no longer stand if they
// came in.
pub spec fn could_reopen(bylaws: Bylaws, tally: Tally, voters: Count, recused: Count) -> Bool {
  called = forecast(bylaws, tally).settled() else return false
  voters <= tally.absent
    and recused <= tally.recused_away
    and forecast(bylaws, with_arrivals(tally, voters, recused)).settled() != called
}

// The fewest members who could change a settled result by coming in, with as few of them recused
// as will do.
pub fn arrivals_to_reopen(bylaws: Bylaws, tally: Tally) -> Arrivals? {
  claim if result is some(fewest) { could_reopen(bylaws, tally, fewest.voters, fewest.recused) }
  claim every voters: Count {
    every recused: Count {
      if could_reopen(bylaws, tally, voters, recused) {
        result is some(fewest) and fewest.voters + fewest.recused <= voters + recused
      }
    }
  }

  called = try forecast(bylaws, tally).settled()
  for total in 1..=tally.absent + tally.recused_away {
    invariant none_reopens_before(bylaws, tally, total, 0)

    for recused in max(0, total - tally.absent)..=min(total, tally.recused_away) {
      invariant none_reopens_before(bylaws, tally, total, recused)

      voters = total - recused
      if forecast(bylaws, with_arrivals(tally, voters, recused)).settled() != called {
        return Arrivals { voters, recused }
      }
    }
  }

  none
}

spec fn none_reopens_before(bylaws: Bylaws, tally: Tally, total: Int, next_recused: Int) -> Bool {
  every voters: Count {
    every recused: Count {
      if could_reopen(bylaws, tally, voters, recused) {
        voters + recused > total or (voters + recused == total and recused >= next_recused)
      }
    }
  }
}

// Voters who come in may still side with the result, so they can open it but never reverse it.
pub proof fn voters_only_open_a_result(bylaws: Bylaws, tally: Tally, voters: Count) {
  require bylaws.has_quorum(tally) and could_reopen(bylaws, tally, voters, 0)
  claim forecast(bylaws, with_arrivals(tally, voters, 0)).settled() is none

  // The best ending is no worse with the newcomers' yeses, and the worst no better with their noes.
  spec fuller = with_arrivals(tally, voters, 0)
  spec best = bylaws.majority.measure(tally.ending(tally.waiting, 0))
  spec new_best = bylaws.majority.measure(fuller.ending(fuller.waiting, 0))
  spec worst = bylaws.majority.measure(tally.ending(0, tally.waiting))
  spec new_worst = bylaws.majority.measure(fuller.ending(0, fuller.waiting))
  spec requirement = bylaws.majority.requirement
  stays_met(requirement, best.count, best.denominator, new_best.count, new_best.denominator)
  stays_met(requirement, new_worst.count, new_worst.denominator, worst.count, worst.denominator)
}

// Whether there would be a quorum if every member came, including those who are recused.
pub fn has_quorum_if_all_come(bylaws: Bylaws, tally: Tally) -> Bool {
  claim result == any voters in 0..=tally.absent {
    any recused in 0..=tally.recused_away {
      bylaws.has_quorum(with_arrivals(tally, voters, recused))
    }
  }

  bylaws.has_quorum(with_arrivals(tally, tally.absent, tally.recused_away))
}

// The page says to call in as many as the quorum is short by. That's enough, and no fewer would do.
pub proof fn arrivals_make_up_the_shortfall(
  bylaws: Bylaws,
  tally: Tally,
  voters: Count,
  recused: Count,
) {
  require voters <= tally.absent and recused <= tally.recused_away

  spec quorum = bylaws.quorum.measure(tally)
  spec counted = voters + (if bylaws.quorum.recused == :counted { recused } else { 0 })
  claim bylaws.has_quorum(with_arrivals(tally, voters, recused))
    == (counted >= quorum.needed - quorum.count)
}
