// Fractions as people type and read them.
must not panic

import ../rules/threshold { Comparison, Term, Threshold }

pub table Problem | message: Str {
  unreadable      | "Write a fraction such as 2/3, or a percentage such as 60%."
  unreachable     | "No vote could reach more than all."
}

type Percent = Decimal(1)

pub fn write(share: Threshold) -> Text { "{share.numerator}/{share.denominator}" }

// Whether the text is a percentage that equals this fraction, or is the fraction itself.
spec fn spells(text: Str, numerator: Int, denominator: Int) -> Bool {
  if text.strip_suffix("%") is some(number) {
    percent = Percent.read(number.trim()) else return false
    return numerator * 1000 == percent.units * denominator
  }

  (top, some(bottom)) = text.cut('/') else return false
  parsed_int(top.trim()) == numerator and parsed_int(bottom.trim()) == denominator
}

// A percentage is taken exactly as it's written, so 66.7% is a little more than 2/3.
pub fn parse(comparison: Comparison, text: Str) -> Threshold {
  // Whatever was typed, a share that's accepted is the one that it spells.
  claim if succeeds {
    result.comparison == comparison and spells(text.trim(), result.numerator, result.denominator)
  }

  (numerator, denominator) = parse_terms(text.trim()) else fail Problem.unreadable
  if numerator > denominator or (numerator == denominator and comparison == :more_than) {
    fail Problem.unreachable
  }

  Threshold { comparison, numerator, denominator }
}

// Whether a group could meet this share. All of it can agree, but no more than all.
spec fn is_reachable(comparison: Comparison, numerator: Int, denominator: Int) -> Bool {
  if comparison == :at_least { numerator <= denominator } else { numerator < denominator }
}

pub proof fn a_fraction_is_taken_as_typed(
  comparison: Comparison,
  text: Str,
  top: Term,
  bottom: Term,
) {
  require text == "{top}/{bottom}"
  claim if is_reachable(comparison, top, bottom) {
    parse(comparison, text) returns share and share.numerator == top and share.denominator == bottom
  } else {
    parse(comparison, text) fails Problem.unreachable
  }
}

// The form writes a share out and reads it back whenever "more than" or "at least" is pressed.
pub proof fn a_share_reads_back(share: Threshold) {
  claim parse(share.comparison, write(share)) == share

  a_fraction_is_taken_as_typed(share.comparison, write(share), share.numerator, share.denominator)
}

pub proof fn a_whole_percentage_is_taken_as_typed(
  comparison: Comparison,
  text: Str,
  percent: Term,
) {
  require text == "{percent}%" and is_reachable(comparison, percent, 100)
  claim parse(comparison, text) returns share
    and share.numerator * 100 == percent * share.denominator

  prove text.trim() == text
  prove text.strip_suffix("%") is some(number) and number.trim() == number
  prove text.strip_suffix("%") is some(number) and number.bytes == signed_decimal(percent)
  prove text.strip_suffix("%") is some(number)
    and Percent.read(number) is some(read)
    and read.units == percent * 10
}

pub proof fn a_decimal_percentage_is_taken_as_typed(
  comparison: Comparison,
  text: Str,
  tenths: Term,
) {
  require text == "{tenths / 10}.{tenths % 10}%" and is_reachable(comparison, tenths, 1000)
  claim parse(comparison, text) returns share
    and share.numerator * 1000 == tenths * share.denominator

  prove text.strip_suffix("%") is some(number) and number.trim() == number
  prove text.strip_suffix("%") is some(number) and number.bytes == fixed_point_text(tenths, 1)
}

fn parse_terms(text: Str) -> (Term, Term)? {
  if text.strip_suffix("%") is some(number) {
    tenths = (try Percent.read(number.trim())).units
    if tenths % 10 == 0 { return (try Term.of(tenths / 10), 100) }
    return (try Term.of(tenths), 1000)
  }

  (top, some(bottom)) = text.cut('/') else return none
  (try Term.of(try top.trim().to_int()), try Term.of(try bottom.trim().to_int()))
}

// Writes 20/3 as "6⅔", and 27/5 as "5 2/5".
pub fn mixed_number(numerator: Size, denominator: Term) -> Text {
  (whole, rest) = (numerator / denominator, numerator % denominator)
  if rest == 0 { return "{whole}" }

  divisor = common_divisor(rest, denominator)
  part = match (rest / divisor, denominator / divisor) {
    (1, 2) => "½"
    (1, 3) => "⅓"
    (2, 3) => "⅔"
    (1, 4) => "¼"
    (3, 4) => "¾"
    (top, bottom) => " {top}/{bottom}"
  }

  if whole == 0 { part.trim() } else { "{whole}{part}" }
}

fn common_divisor(a: Term, b: Int) -> Term {
  require 0 <= b <= 1000
  decreases b

  if b == 0 { a } else { common_divisor(b, a % b) }
}
