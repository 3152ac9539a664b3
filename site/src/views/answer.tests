import test_tabs { css, open_tab, role }
import ../rules/counts { Counts }
import ../secretary { enter, enter_counts, headline, reasons, shown_counts }

with test_tabs

test "a settled answer itself says when a latecomer could reopen it" {
  tab = open_tab("/")
  enter(tab, "Yes", "5")
  expect headline(tab) == "The motion carries. Settled"
  expect reasons(tab)[3..] == ["If 1 absent member came in, the result would be open again."]

  enter(tab, "Yes", "6")
  expect headline(tab) == "The motion carries. Settled" and reasons(tab).size == 3
  expect not tab.has_text(css(".answer"), "came in") and not tab.has_text(css(".answer"), "arrival")
}

test "the warning doesn't move the chairs from under the pointer" {
  tab = open_tab("/")
  before = tab.bounding_box("Hiro: Yet to vote")
  enter(tab, "Yes", "5")
  expect reasons(tab).size == 4 and tab.bounding_box("Hiro: Yet to vote") == before
}

test "the answer isn't called settled while a number that she can see isn't entered" {
  tab = open_tab("/")
  tab.resize(390, 800)
  enter(tab, "Yes", "5")
  tab.type(role(:field, "Yes"), "3")
  expect tab.texts(css(".answer .tag, .ticker")) == ["Not entered yet", "Not entered yet"]
  expect not tab.has_text(css(".answer"), "Settled")

  tab.type(role(:field, "Yes"), "5")
  expect headline(tab) == "The motion carries. Settled"
  enter(tab, "Yes", "3")
  expect headline(tab) == "It could go either way. Not settled"
  tab.type("Majority: fraction", "2/3")
  expect tab.texts(css(".answer .tag, .ticker")) == ["Not entered yet", "Not entered yet"]
}

test "counts that don't add up are marked too while one is being corrected" {
  tab = open_tab("/")
  enter(tab, "Yes", "8")
  tab.type(role(:field, "Yes"), "7")
  expect headline(tab) == "These numbers don’t add up. Not entered yet"
  tab.press("enter")
  expect headline(tab) == "The motion carries. Settled"
}

// Only a real browser decides for itself when a field has changed. Reduced motion needs one.
test "keys take effect on Enter or on leaving, and dim the answer until then" {
  tab = open_tab("/")
  tab.set_reduced_motion(true)
  yes = role(:field, "Yes")
  for key in ["end", "backspace", "5"] { tab.press_in(yes, key) }
  expect headline(tab) == "It could go either way. Not entered yet"
  expect tab.count(css(".answer.pending")) == 1
  tab.press("enter")
  expect headline(tab) == "The motion carries. Settled" and tab.count(css(".pending")) == 0

  for _ in 0..2 {
    for key in ["end", "x", "enter"] { tab.press(key) }
    expect tab.value(yes) == "5" and headline(tab) == "The motion carries. Settled"
  }

  for key in ["home", "1", "2"] { tab.press(key) }
  expect tab.value(yes) == "125"
  for key in ["backspace", "backspace", "delete", "3", "tab"] { tab.press(key) }
  expect tab.value(yes) == "3" and headline(tab) == "It could go either way. Not settled"

  // The press that leaves the field goes by the number that was just typed.
  tab.type("Minimum attendance", "9")
  tab.click("Quorum: a number")
  expect tab.value("Members needed") == "9"
}

test "a close vote is followed until it's settled" {
  tab = open_tab("/")
  expect shown_counts(tab) == "13 1 10 1 0 4 2 0"
  expect tab.texts(css(".room h3 small")) == ["12 in office", "2 absent", "3 yet to vote"]
  expect headline(tab) == "It could go either way. Not settled"
  expect reasons(tab) == [
    "It has 4 yes votes, and needs 5 if the rest all vote.",
    "1 more yes vote would make it certain. 3 more no votes would rule it out.",
    "One departure wouldn’t void it. The quorum has 3 to spare.",
  ]

  tab.click("Yes: one more")
  expect headline(tab) == "The motion carries. Settled"
  expect reasons(tab)[1..] == [
    "The 2 members yet to vote can’t change that.",
    "One departure wouldn’t void it, but could change the result.",
    "If 1 absent member came in, the result would be open again.",
  ]
}

test "a smaller board can be typed over a larger one, and its bare quorum is flagged" {
  tab = open_tab("/")
  enter_counts(tab, Counts { seats: 7, present: 4, recused_away: 1, yes: 2, no: 2 })
  expect tab.texts(css(".room h3 small")) == ["7 in office", "3 absent", "0 yet to vote"]
  expect headline(tab) == "The motion fails. Settled"
  expect reasons(tab) == [
    "It has 2 yes votes, and needs 3.",
    "Nobody in the room is left to vote.",
    "One departure would void it. Everyone who counts toward the quorum has to stay.",
    "If 1 absent member came in (none recused), the result would be open again.",
  ]
}

test "a unanimous vote doesn't carry without a quorum" {
  tab = open_tab("/")
  enter_counts(tab, Counts { seats: 10, present: 4, yes: 4 })
  expect headline(tab) == "There is no quorum. No valid vote"
  expect reasons(tab) == [
    "A quorum takes 6 members, and the count is 4.",
    "No motion can carry, however anyone votes.",
    "Call in 2 members who would count toward it.",
  ]
}

test "the yes votes needed have a proviso only if abstentions could lower them" {
  tab = open_tab("/")
  enter_counts(tab, Counts { seats: 7, present: 7, yes: 3, no: 3 })
  expect reasons(tab)[0] == "It has 3 yes votes, and needs 4."
  enter_counts(tab, Counts { seats: 6, present: 6, yes: 3, no: 2 })
  expect reasons(tab)[0] == "It has 3 yes votes, and needs 4 if the rest all vote."
}
