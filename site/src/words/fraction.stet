// Fractions as people type and read them.
import ../rules/threshold { Comparison, Term, Threshold }

pub table Problem | message: Str {
  unreadable      | "Write a fraction such as 2/3, or a percentage such as 60%."
  unreachable     | "No vote could reach that share."
}

type Percent = Decimal(1)

pub fn write(share: Threshold) -> Text { "{share.numerator}/{share.denominator}" }

// A percentage is taken exactly as it's written, so 66.7% is a little more than 2/3.
pub fn parse(comparison: Comparison, text: Str) -> Threshold {
  (numerator, denominator) = parse_terms(text.trim()) else fail Problem.unreadable
  if numerator > denominator or (numerator == denominator and comparison == :more_than) {
    fail Problem.unreachable
  }

  Threshold { comparison, numerator, denominator }
}

fn parse_terms(text: Str) -> (Term, Term)? {
  if text.strip_suffix("%") is some(number) {
    tenths = (try Percent.read(number.trim())).units
    if tenths % 10 == 0 { return (try Term.of(tenths / 10), 100) }
    return (try Term.of(tenths), 1000)
  }

  (top, some(bottom)) = text.cut('/') else return none
  (try Term.of(try top.trim().to_int()), try Term.of(try bottom.trim().to_int()))
}

// Writes 20/3 as "6⅔", and 27/5 as "5 2/5".
pub fn mixed_number(numerator: Int, denominator: Term) -> Text {
  (whole, rest) = (numerator / denominator, numerator % denominator)
  if rest == 0 { return "{whole}" }

  divisor = common_divisor(rest, denominator)
  part = match (rest / divisor, denominator / divisor) {
    (1, 2) => "½"
    (1, 3) => "⅓"
    (2, 3) => "⅔"
    (1, 4) => "¼"
    (3, 4) => "¾"
    (top, bottom) => " {top}/{bottom}"
  }

  if whole == 0 { part.trim() } else { "{whole}{part}" }
}

fn common_divisor(a: Int, b: Int) -> Int {
  if b == 0 { a } else { common_divisor(b, a % b) }
}
