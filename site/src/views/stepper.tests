import test_tabs { open_tab, role, wait }
import ../rules/counts { Field }
import ../secretary { Bylaw, enter, headline }

with test_tabs

// Every number field, with the least that it takes.
fn number_fields() -> List<(Text, Int)> {
  Field.all.map(field => ("{field.label}", Int(field == :seats)))
    + Bylaw.all.flat_map(bylaw => [("{bylaw.minimum}", 1), ("{bylaw.fixed}", 1)])
}

test "every number field keeps a number in its range, and otherwise says what the range is" {
  (label, least) = each(number_fields())
  complaint = "“{label}” takes a whole number from {least} to 60."

  tab = open_tab("/")
  if label == Bylaw.quorum.fixed { tab.click("Quorum: a number") }
  if label == Bylaw.majority.fixed { tab.click("Majority: a number") }
  enter(tab, label, "{least}")
  expect tab.value(role(:field, label)) == "{least}" and not tab.is_visible(complaint)
  enter(tab, label, "60")
  expect tab.value(role(:field, label)) == "60" and not tab.is_visible(complaint)

  refused: List<Text> = ["", " ", "3x", "2.5", "1 2", "1e1", "99999999999999999999", "61"]
  for text in refused + ["{least - 1}"] {
    for key in ["enter", "tab"] {
      tab.type(role(:field, label), text)
      tab.press(key)
      expect tab.value(role(:field, label)) == "60" and tab.is_visible(complaint)
      wait(1m)
      expect not tab.is_visible(complaint)
    }
  }
}

test "a number may have spaces round it, a sign, a spare zero or another script's digits" {
  tab = open_tab("/")
  enter(tab, "Yes", each(" 5 ", "+5", "05", "５", "٥"))
  expect tab.value(role(:field, "Yes")) == "5" and headline(tab) == "The motion carries. Settled"
}

test "what isn't a count gets the range, and the number in force is put back" {
  complaint = "“Yes” takes a whole number from 0 to 60."
  tab = open_tab("/")
  enter(tab, "Yes", "5")
  for text in ["3x", "2.5", "-1", ""] {
    expect not tab.is_visible(complaint)
    enter(tab, "Yes", text)
    expect tab.is_visible(complaint) and tab.value(role(:field, "Yes")) == "5"
    expect headline(tab) == "The motion carries. Settled"
    wait(1m)
  }
}

test "a board has from 1 to 60 seats" {
  tab = open_tab("/")
  enter(tab, "Seats", each("0", "61"))
  expect tab.is_visible("“Seats” takes a whole number from 1 to 60.") and tab.value("Seats") == "13"
}
