import test_tabs { open_tab, role, wait }
import ../rules/counts { Field }
import ../secretary { enter, headline }

with test_tabs

test "every number field keeps a number in its range, and otherwise says what the range is" {
  minimums: List<(Text, Int)> = [("Minimum attendance", 1), ("Minimum yes votes", 1)]
  (label, least) = each(Field.all.map(field => ("{field.label}", 0)) + minimums)
  complaint = "“{label}” takes a whole number from {least} to 60."

  tab = open_tab("/")
  enter(tab, label, "{least}")
  expect tab.value(role(:field, label)) == "{least}" and not tab.is_visible(complaint)
  enter(tab, label, "60")
  expect tab.value(role(:field, label)) == "60" and not tab.is_visible(complaint)
  enter(tab, label, "{each(least - 1, 61)}")
  expect tab.value(role(:field, label)) == "60" and tab.is_visible(complaint)
}

test "what isn't a count gets the range, and the number in force is put back" {
  complaint = "“Yes” takes a whole number from 0 to 60."
  tab = open_tab("/")
  enter(tab, "Yes", "5")
  for text in ["3x", "2.5", "-1", ""] {
    expect not tab.is_visible(complaint)
    enter(tab, "Yes", text)
    expect tab.is_visible(complaint) and tab.value(role(:field, "Yes")) == "5"
    expect headline(tab) == "The motion carries. Settled"
    wait(1m)
  }
}

test "a board has from 1 to 60 seats" {
  tab = open_tab("/")
  enter(tab, "Seats", each("0", "61"))
  expect tab.is_visible("“Seats” takes a whole number from 1 to 60.") and tab.value("Seats") == "13"
}
