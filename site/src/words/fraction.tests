expect write(parse(:at_least, " 2 / 3 ")) == "2/3"
expect write(parse(:at_least, "60%")) == "60/100"
expect write(parse(:at_least, "66.7 %")) == "667/1000"
expect write(parse(:at_least, "100%")) == "100/100"
expect parse(:more_than, "100%") fails Problem.unreachable
expect parse(:at_least, "3/2") fails Problem.unreachable

test "anything that isn't an exact share is refused, and never rounded" {
  text = each("", "half", "2", "1/0", "0/2", "-1/2", "1/2/3", "0%", "-50%", "66.67%", "1/1001")
  expect parse(:at_least, text) fails Problem.unreadable
}

test "a share reads back as it was written" (share: Threshold) {
  expect parse(share.comparison, write(share)) == share
}

expect mixed_number(60 * 9, 100) == "5 2/5"
expect mixed_number(2, 4) == "½" and mixed_number(12, 3) == "4" and mixed_number(0, 2) == "0"
