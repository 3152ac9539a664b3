// The arithmetic behind each number that's needed, written so that anyone can check it.
must not panic

import ../rules/bylaws { MajorityRule, QuorumRule }
import ../rules/tally { Tally }
import ../rules/threshold { Count, Requirement }
import ./fraction

pub fn of_quorum(rule: QuorumRule, tally: Tally) -> Text {
  whole = rule.measure(tally).denominator
  with_recused = QuorumRule { ..rule, recused: :counted }.measure(tally).denominator
  explain(rule.requirement, whole, rule.base.label + less_recused(with_recused - whole))
}

pub fn of_majority(rule: MajorityRule, tally: Tally) -> Text {
  to_come = if rule.base == :cast and tally.waiting > 0 { " or still to come" } else { "" }
  explain(rule.requirement, rule.measure(tally).denominator, majority_group(rule, tally) + to_come)
}

// Who a majority is out of, such as "members present, less 1 recused".
pub fn majority_group(rule: MajorityRule, tally: Tally) -> Text {
  with_recused = MajorityRule { ..rule, keeps_recused: true }.measure(tally).denominator
  rule.base.label + less_recused(with_recused - rule.measure(tally).denominator)
}

fn less_recused(count: Int) -> Text {
  if count == 0 { "" } else { ", less {count} recused" }
}

fn explain(requirement: Requirement, whole: Count, group: Str) -> Text {
  share = requirement.share else return "The bylaws fix the number at {requirement.minimum}."
  exact = fraction.mixed_number(share.numerator * whole, share.denominator)
  start = "Out of the {group}. {fraction.write(share)} of {whole} is {exact}"
  if requirement.minimum > share.needed(whole) {
    return "{start}, but the bylaws allow no fewer than {requirement.minimum}."
  }

  "{start}, and {share.comparison.label} that takes {share.needed(whole)}."
}
