// Shares of a group, such as "more than half", kept as exact fractions.
import json { Json }

// The table has to stay readable, and this is as many chairs as fit round it.
pub const max_seats = 60

// A number of seats, people or votes.
pub type Count = Int where 0 <= it <= max_seats

// The top or bottom of a fraction. A thousand allows a percentage with one decimal place.
pub type Term = Int where 1 <= it <= 1000

pub table Comparison | label: Str {
  more_than          | "more than"
  at_least           | "at least"
}

// A share that no group could reach, such as "more than all", can't be written.
pub data Threshold is Json { comparison: Comparison, numerator: Term, denominator: Term }
  where numerator < denominator or (numerator == denominator and comparison == :at_least)

pub const more_than_half = Threshold { comparison: :more_than, numerator: 1, denominator: 2 }

// The meaning of a threshold. It compares part/whole with the fraction, and never divides or
// rounds.
pub spec fn Threshold.is_met(self, part: Int, whole: Int) -> Bool {
  match @comparison {
    :more_than => part * @denominator > @numerator * whole
    :at_least => part * @denominator >= @numerator * whole
  }
}

// The fewest people out of `whole` who meet the threshold.
pub fn Threshold.needed(self, whole: Count) -> Int {
  claim every part: Int { (part >= result) == @is_met(part, whole) }

  match @comparison {
    :more_than => @numerator * whole / @denominator + 1
    :at_least => (@numerator * whole).ceil_div(@denominator)
  }
}

// This starts at 1, since "at least half" of nobody would otherwise be met by nobody.
pub type Minimum = Int where 1 <= it <= max_seats

// What a bylaw asks for, such as "at least a third, and never fewer than three". With no share,
// it asks for a fixed number, which is saved as its `minimum`.
pub data Requirement is Json { share: Threshold? = more_than_half, minimum: Minimum = 1 }

pub spec fn Requirement.is_met(self, part: Int, whole: Int) -> Bool {
  share = @share else return part >= @minimum
  part >= @minimum and share.is_met(part, whole)
}

pub fn Requirement.needed(self, whole: Count) -> Int {
  claim every part: Int { (part >= result) == @is_met(part, whole) }

  share = @share else return @minimum
  max(@minimum, share.needed(whole))
}

// The fixed number that's needed out of `whole` just now.
pub fn Requirement.as_number(self, whole: Count) -> Requirement {
  claim result.share is none
  claim every part: Int { result.is_met(part, whole) == @is_met(part, whole) }

  Requirement { share: none, minimum: @needed(whole) }
}

// A fraction with its own minimum. A fixed number replaces both, and they come back together.
pub data Proportion { share: Threshold = more_than_half, minimum: Minimum = 1 }

pub fn Requirement.proportion(self) -> Proportion? {
  Proportion { share: try @share, minimum: @minimum }
}

// A requirement stays met if the part grows by at least as much as the whole does.
pub proof fn stays_met(
  requirement: Requirement,
  part: Int,
  whole: Int,
  new_part: Int,
  new_whole: Int,
) {
  require new_part >= part and new_whole - whole <= new_part - part
  claim if requirement.is_met(part, whole) { requirement.is_met(new_part, new_whole) }
}

// A tie is at least half, and is never more than half.
pub proof fn a_tie_tells_the_halves_apart(half: Count, whole: Count) {
  require whole == 2 * half
  claim more_than_half.needed(whole) == half + 1
  claim Threshold { ..more_than_half, comparison: :at_least }.needed(whole) == half
}
