import test_tabs { BrowserTab, open_tab, role, wait }
import ../rules/counts { Field }
import ../rules/meeting { Meeting }
import ../secretary { Bylaw, enter, headline, reasons, saved_meeting, shown_counts }

with test_tabs

// Every number field, with the least that it takes.
fn number_fields() -> List<(Text, Int)> {
  Field.all.map(field => ("{field.label}", Int(field == :seats)))
    + Bylaw.all.flat_map(bylaw => [("{bylaw.minimum}", 1), ("{bylaw.fixed}", 1)])
}

// The counts, the answer and the save.
fn in_force(tab: BrowserTab) -> (Text, Text, List<Text>, Meeting) {
  (shown_counts(tab), headline(tab), reasons(tab), saved_meeting(tab))
}

test "every number field keeps a number in its range, and otherwise says what the range is" {
  set_time_limit(120s)
  (label, least) = each(number_fields())
  complaint = "“{label}” takes a whole number from {least} to 60."
  garbled: List<Text> = ["", " ", "five", "3x", "2.5", "1 2", "1e1"]
  refused = garbled + ["{least - 1}", "61", "70", "99999999999999999999"]

  tab = open_tab("/")
  enter(tab, "Yes", "5")
  if label == Bylaw.quorum.fixed { tab.click("Quorum: a number") }
  if label == Bylaw.majority.fixed { tab.click("Majority: a number") }

  // While the counts add up, a refusal must leave the answer as it was too.
  before = in_force(tab)
  expect headline(tab) == "The motion carries. Settled"
  for text in refused {
    expect_refusal(tab, label, text, "enter", complaint)
    expect in_force(tab) == before
  }

  enter(tab, label, "{least}")
  expect tab.value(role(:field, label)) == "{least}" and not tab.is_visible(complaint)
  enter(tab, label, "60")
  expect tab.value(role(:field, label)) == "60" and not tab.is_visible(complaint)
  for text in refused {
    for key in ["enter", "tab"] { expect_refusal(tab, label, text, key, complaint) }
  }
}

fn expect_refusal(tab: BrowserTab, label: Str, text: Str, key: Str, complaint: Str) {
  number = tab.value(role(:field, label))
  tab.type(role(:field, label), text)
  tab.press(key)
  expect tab.value(role(:field, label)) == number and tab.is_visible(complaint)
  wait(1m)
  expect not tab.is_visible(complaint)
}

test "a number may have spaces round it, a sign, a spare zero or another script's digits" {
  tab = open_tab("/")
  enter(tab, "Yes", each(" 5 ", "+5", "05", "５", "٥"))
  expect tab.value(role(:field, "Yes")) == "5" and headline(tab) == "The motion carries. Settled"
}
