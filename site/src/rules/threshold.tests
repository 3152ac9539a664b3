fn at_least(numerator: Term, denominator: Term) -> Threshold {
  Threshold { comparison: :at_least, numerator, denominator }
}

fn more_than(numerator: Term, denominator: Term) -> Threshold {
  Threshold { comparison: :more_than, numerator, denominator }
}

test "the comparisons differ only when the share is a whole number" {
  expect more_than(1, 2).needed(8) == 5 and at_least(1, 2).needed(8) == 4
  expect more_than(1, 2).needed(9) == 5 and at_least(1, 2).needed(9) == 5
  expect more_than(2, 3).needed(9) == 7 and at_least(2, 3).needed(9) == 6
}

test "two thirds is neither 66% nor 66.7%" {
  expect at_least(2, 3).needed(9) == 6 and at_least(667, 1000).needed(9) == 7
  expect at_least(2, 3).needed(50) == 34 and at_least(66, 100).needed(50) == 33
}

test "the larger of the share and the minimum is what's needed" {
  requirement = Requirement { share: at_least(1, 3), minimum: 3 }
  expect requirement.needed(6) == 3 and requirement.needed(10) == 4
  expect Requirement { share: none, minimum: 5 }.needed(40) == 5
}

expect at_least(1, 1).needed(60) == 60
expect Requirement { share: at_least(1, 2) }.needed(0) == 1
