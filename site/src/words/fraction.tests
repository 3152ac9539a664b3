import ../rules/threshold { Count }

expect write(parse(:at_least, " 2 / 3 ")) == "2/3"
expect write(parse(:at_least, "60%")) == "60/100"
expect write(parse(:at_least, "66.7 %")) == "667/1000"
expect write(parse(:at_least, "100%")) == "100/100"
expect parse(:more_than, "100%") fails Problem.unreachable
expect parse(:at_least, "3/2") fails Problem.unreachable

test "anything that isn't an exact share is refused, and never rounded" {
  text = each("", "half", "2", "1/0", "0/2", "-1/2", "1/2/3", "0%", "-50%", "66.67%", "1/1001")
  expect parse(:at_least, text) fails Problem.unreadable
}

test "a share reads back as it was written" (share: Threshold) {
  expect parse(share.comparison, write(share)) == share
}

test "spaces and spare zeros don't change a share" (share: Threshold) {
  (top, bottom) = (share.numerator, share.denominator)
  expect parse(share.comparison, " {top.zero_pad(4)} / {bottom}\t") == share
}

expect write(parse(:at_least, "66.70%")) == "667/1000"
  and write(parse(:at_least, "50.0%")) == "50/100"

expect write(parse(:at_least, ".5%")) == "5/1000"

test "a mixed number has exactly the value that it was given" (share: Threshold, whole: Count) {
  (numerator, denominator) = (share.numerator * whole, share.denominator)
  var written = mixed_number(numerator, denominator)
  for (sign, spelled) in [
    ("½", " 1/2"), ("⅓", " 1/3"), ("⅔", " 2/3"), ("¼", " 1/4"), ("¾", " 3/4"),
  ] {
    written = written.replace(sign, spelled)
  }

  var (top, bottom) = (0, 1)
  for word in written.words() {
    (above, below) = word.cut('/')
    (added, parts) = (
      above.to_int() else panic("not a number"),
      (below else "1").to_int() else panic("not a number"),
    )
    (top, bottom) = (top * parts + added * bottom, bottom * parts)
  }

  expect top * denominator == numerator * bottom
}

expect mixed_number(1, 3) == "⅓" and mixed_number(5, 4) == "1¼" and mixed_number(75, 100) == "¾"
expect mixed_number(60 * 9, 100) == "5 2/5"
expect mixed_number(2, 4) == "½" and mixed_number(12, 3) == "4" and mixed_number(0, 2) == "0"
