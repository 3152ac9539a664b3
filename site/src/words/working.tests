import ../rules/threshold { Threshold }

const two_thirds = Threshold { comparison: :at_least, numerator: 2, denominator: 3 }

test "the working shows the exact share, and which part of the rule decided" {
  expect explain(Requirement { share: two_thirds }, 10, "seats")
    == "Out of the seats. 2/3 of 10 is 6⅔, and at least that takes 7."
  expect explain(Requirement { share: two_thirds, minimum: 8 }, 10, "seats")
    == "Out of the seats. 2/3 of 10 is 6⅔, but the bylaws allow no fewer than 8."
  expect explain(Requirement { share: two_thirds, minimum: 7 }, 10, "seats")
    == "Out of the seats. 2/3 of 10 is 6⅔, and at least that takes 7."
  expect explain(Requirement { share: none, minimum: 4 }, 10, "seats")
    == "The bylaws fix the number at 4."
}

test "the working names only the recused who were taken out of that group" {
  tally = Tally { waiting: 6, recused: 1, recused_away: 2 }
  expect of_quorum(QuorumRule { recused: :left_out }, tally)
    .starts_with("Out of the members in office, less 3 recused.")
  expect of_majority(MajorityRule {}, tally)
    .starts_with("Out of the members present, less 1 recused.")
}
