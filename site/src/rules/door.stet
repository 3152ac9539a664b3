// What would happen if someone left the room, or came into it, before the vote closes.
import ./bylaws { Bylaws }
import ./forecast { Forecast, forecast }
import ./tally { Status, Tally }
import ./threshold { Count }

pub fn can_leave(tally: Tally, who: Status) -> Bool {
  claim result == (who is :yes | :no | :abstain | :waiting | :recused and tally.number(who) >= 1)

  who.is_present and tally.number(who) > 0
}

// A member who leaves takes their vote with them, and keeps their conflict of interest.
pub fn without(tally: Tally, who: Status) -> Tally {
  require can_leave(tally, who)
  claim result.number(who) == tally.number(who) - 1 and result.present() == tally.present() - 1
  claim result.seats() == tally.seats() and result.in_office() == tally.in_office()
  claim result.recused + result.recused_away == tally.recused + tally.recused_away

  // Nobody else's vote or standing changes.
  spec outside = if who == :recused { Status.recused_away } else { Status.absent }
  claim result.number(outside) == tally.number(outside) + 1
  claim every other: Status {
    other == who or other == outside or result.number(other) == tally.number(other)
  }

  absent = tally.absent + 1
  match who {
    :yes => Tally { ..tally, yes: tally.yes - 1, absent }
    :no => Tally { ..tally, no: tally.no - 1, absent }
    :abstain => Tally { ..tally, abstain: tally.abstain - 1, absent }
    :waiting => Tally { ..tally, waiting: tally.waiting - 1, absent }
    else => Tally { ..tally, recused: tally.recused - 1, recused_away: tally.recused_away + 1 }
  }
}

// How things would stand once one member with this status had left.
pub data Departure { key who: Status, tally: Tally, forecast: Forecast }

// A departure for each kind of member who is in the room.
pub fn departures(bylaws: Bylaws, tally: Tally) -> List<Departure> {
  claim every who: Status {
    result.count(it => it.who == who) == Int(can_leave(tally, who))
  }

  claim every departure in result {
    can_leave(tally, departure.who)
      and departure.tally == without(tally, departure.who)
      and departure.forecast == forecast(bylaws, departure.tally)
  }

  var found = List<Departure>()
  for index, who in Status.all {
    invariant every kind: Status {
      found.count(it => it.who == kind) == Int(Int(kind) < index and can_leave(tally, kind))
    }

    if not can_leave(tally, who) { continue }
    left = without(tally, who)
    found.push(Departure { who, tally: left, forecast: forecast(bylaws, left) })
  }

  found
}

pub fn one_departure_voids(bylaws: Bylaws, tally: Tally) -> Bool {
  claim result
    == (bylaws.has_quorum(tally) and any who: Status {
      can_leave(tally, who) and not bylaws.has_quorum(without(tally, who))
    })

  quorum = bylaws.quorum.measure(tally)
  quorum.count == quorum.needed
}

// Walking out can't give a vote the quorum that it lacked, or add a vote to either side.
pub proof fn leaving_adds_nothing(bylaws: Bylaws, tally: Tally, who: Status) {
  require can_leave(tally, who)

  spec left = without(tally, who)
  claim if bylaws.has_quorum(left) { bylaws.has_quorum(tally) }
  claim left.yes <= tally.yes and left.no <= tally.no
}

fn with_arrivals(tally: Tally, arrivals: Count) -> Tally {
  require arrivals <= tally.absent

  Tally { ..tally, absent: tally.absent - arrivals, waiting: tally.waiting + arrivals }
}

// The fewest absent members who could change a settled result by coming in to vote.
pub fn arrivals_to_reopen(bylaws: Bylaws, tally: Tally) -> Count? {
  called = try forecast(bylaws, tally).settled()
  for arrivals in 1..=tally.absent {
    if forecast(bylaws, with_arrivals(tally, arrivals)).settled() != called { return arrivals }
  }

  none
}

// Whether there would be a quorum if every member came, including those who are recused.
pub fn has_quorum_if_all_come(bylaws: Bylaws, tally: Tally) -> Bool {
  recused = tally.recused + tally.recused_away
  bylaws.has_quorum(Tally { ..with_arrivals(tally, tally.absent), recused, recused_away: 0 })
}
