import ./threshold { Threshold }

// Each number is different, so that counting the wrong group gives a different sum. It has 47
// seats, 39 members in office and 31 present.
const mixed = Tally {
  yes: 13,
  no: 9,
  abstain: 1,
  waiting: 6,
  recused: 2,
  recused_away: 3,
  absent: 5,
  vacant: 8,
}

const at_least_half = Requirement {
  share: Threshold { comparison: :at_least, numerator: 1, denominator: 2 },
}

fn figures(measure: Measure) -> (Int, Int, Int) {
  (measure.count, measure.denominator, measure.needed)
}

test "each quorum rule counts its own people" {
  expect figures(QuorumRule {}.measure(mixed)) == (31, 39, 20)
  expect figures(QuorumRule { base: :seats }.measure(mixed)) == (31, 47, 24)
  expect figures(QuorumRule { recused: :not_counted }.measure(mixed)) == (29, 39, 20)
  expect figures(QuorumRule { recused: :left_out }.measure(mixed)) == (29, 34, 18)
  expect figures(QuorumRule { counts_abstainers: false }.measure(mixed)) == (30, 39, 20)
}

test "each majority rule has its own denominator" {
  without = MajorityBase.all.map(base => MajorityRule { base }.measure(mixed))
  expect without.map(figures) == [(13, 28, 15), (13, 29, 15), (13, 34, 18), (13, 42, 22)]
  kept = MajorityBase.all.map(base => MajorityRule { base, keeps_recused: true }.measure(mixed))
  expect kept.map(figures) == [(13, 28, 15), (13, 31, 16), (13, 39, 20), (13, 47, 24)]
}

test "a tie fails under more than half, and carries under at least half" {
  tie = Tally { yes: 4, no: 4 }
  expect Bylaws {}.outcome(tie) == :defeated
  expect Bylaws { majority: MajorityRule { requirement: at_least_half } }.outcome(tie) == :carries
}

test "a unanimous vote without a quorum is void" {
  expect Bylaws {}.outcome(Tally { yes: 4, absent: 4 }) == :void
  expect Bylaws {}.outcome(Tally { yes: 4, absent: 3, vacant: 1 }) == :carries
}

test "a motion doesn't carry by at least half of no votes" {
  bylaws = Bylaws { majority: MajorityRule { requirement: at_least_half, base: :cast } }
  expect bylaws.outcome(Tally { abstain: 5 }) == :defeated
}

test "a board with no members has no quorum" {
  bylaws = Bylaws { quorum: QuorumRule { requirement: at_least_half } }
  expect bylaws.outcome(Tally { vacant: 5 }) == :void
}
