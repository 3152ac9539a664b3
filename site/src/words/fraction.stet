// Fractions as people type and read them.
import ../rules/threshold { Comparison, Term, Threshold }

pub table Problem | message: Str {
  unreadable      | "Write a fraction such as 2/3, or a percentage such as 60%."
  unreachable     | "No vote could reach that share."
}

type Percent = Decimal(1)

pub fn write(share: Threshold) -> Text { "{share.numerator}/{share.denominator}" }

// A percentage is taken exactly as it's written, so 66.7% is a little more than 2/3.
pub fn parse(comparison: Comparison, text: Str) -> Threshold {
  (numerator, denominator) = parse_terms(text.trim()) else fail Problem.unreadable
  if numerator > denominator or (numerator == denominator and comparison == :more_than) {
    fail Problem.unreachable
  }

  Threshold { comparison, numerator, denominator }
}

fn parse_terms(text: Str) -> (Term, Term)? {
  if text.strip_suffix("%") is some(number) {
    tenths = (try Percent.read(number.trim())).units
    if tenths % 10 == 0 { return (try Term.of(tenths / 10), 100) }
    return (try Term.of(tenths), 1000)
  }

  (top, some(bottom)) = text.cut('/') else return none
  (try Term.of(try top.trim().to_int()), try Term.of(try bottom.trim().to_int()))
}
