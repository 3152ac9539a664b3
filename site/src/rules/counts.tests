test "the absent and the waiting are worked out from the rest" {
  counts = Counts {
    seats: 15,
    vacancies: 1,
    present: 9,
    recused: 1,
    recused_away: 2,
    yes: 3,
    no: 1,
  }

  expected = Tally { yes: 3, no: 1, waiting: 4, recused: 1, recused_away: 2, absent: 3, vacant: 1 }
  expect counts.tally() == expected
}

test "each impossible form has its own reason" {
  expect Counts { seats: 0 }.mismatch() == :no_seats
  expect Counts { seats: 5, vacancies: 6 }.mismatch() == :too_many_vacancies(6, 5)
  expect Counts { seats: 5, vacancies: 1, present: 5 }.mismatch() == :too_many_present(5, 4)

  room = Counts { seats: 5, present: 3 }
  expect Counts { ..room, recused: 4 }.mismatch() == :too_many_recused(4, 3)
  expect Counts { ..room, recused_away: 3 }.mismatch() == :too_many_recused_away(3, 2)
  expect Counts { ..room, recused: 1, yes: 2, abstain: 1 }.mismatch() == :too_many_votes(3, 2)
}
