import ./bylaws { MajorityRule, Outcome, QuorumRule }

fn results(bylaws: Bylaws, tally: Tally) -> List<(Status, Outcome?)> {
  departures(bylaws, tally).map(departure => (departure.who, departure.forecast.settled()))
}

test "at a bare quorum, only someone who counts toward it can void the vote" {
  bylaws = Bylaws { quorum: QuorumRule { recused: :not_counted } }
  tally = Tally { yes: 4, no: 1, recused: 1, absent: 3 }
  expect one_departure_voids(bylaws, tally)
  expect results(bylaws, tally) == [(:yes, :void), (:no, :void), (:recused, :carries)]
}

test "a recused member who leaves stays out of a denominator that left them out" {
  bylaws = Bylaws { quorum: QuorumRule { recused: :left_out } }
  tally = Tally { yes: 4, recused: 1, absent: 3 }
  expect results(bylaws, tally) == [(:yes, :void), (:recused, :carries)]
}

test "a departure can turn a result without voiding it" {
  tally = Tally { yes: 4, no: 3, abstain: 1 }
  expect not one_departure_voids(Bylaws {}, tally)
  expect results(Bylaws {}, tally) == [(:yes, :defeated), (:no, :carries), (:abstain, :carries)]
}

test "late arrivals reopen a result only if there are enough of them" {
  expect arrivals_to_reopen(Bylaws {}, Tally { yes: 4, no: 2, absent: 3 }) == Arrivals { voters: 2 }
  expect arrivals_to_reopen(Bylaws {}, Tally { yes: 4, no: 2, absent: 2 }) == Arrivals { voters: 2 }
  expect arrivals_to_reopen(Bylaws {}, Tally { yes: 4, no: 2, absent: 1 }) is none
}

test "whether late arrivals matter depends on the denominator" {
  tally = Tally { yes: 5, no: 1, abstain: 1, recused_away: 2, absent: 2 }
  expect arrivals_to_reopen(Bylaws {}, tally) is none

  // Five yeses are half of the seven who are here and three more.
  with_recused = Bylaws { majority: MajorityRule { keeps_recused: true } }
  expect arrivals_to_reopen(with_recused, tally) == Arrivals { voters: 2, recused: 1 }

  // They're one short of a majority of all eleven, and one more voter could supply it.
  of_everyone = Bylaws { majority: MajorityRule { base: :in_office, keeps_recused: true } }
  expect arrivals_to_reopen(of_everyone, tally) == Arrivals { voters: 1 }
}

test "an open vote has nothing to reopen" {
  expect arrivals_to_reopen(Bylaws {}, Tally { yes: 3, no: 2, waiting: 2, absent: 3 }) is none
}

test "calling in recused members helps only where they count" {
  tally = Tally { waiting: 2, recused_away: 3 }
  expect has_quorum_if_all_come(Bylaws {}, tally)
  expect not has_quorum_if_all_come(Bylaws { quorum: QuorumRule { recused: :not_counted } }, tally)
}
