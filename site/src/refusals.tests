// A press that finds an edit still in its field, and refuses it.
import test_tabs { css, open_tab, role }
import ./examples
import ./secretary { copy_minutes, enter, record, saved_meeting, score }

with test_tabs

const rest = "The rest vote yes"

test "a majority that's refused stops the press that would have recorded the motion" {
  tab = open_tab("/")
  tab.type("Majority: fraction", "66.67%")
  tab.click("Record this motion")
  expect not tab.is_visible("Record it") and tab.value("Majority: fraction") == "1/2"
  expect tab.is_visible(
    "The motion wasn’t recorded. “Majority: fraction” was refused. "
      + "Write a fraction such as 2/3, or a percentage such as 60%."
  )

  tab.type("Majority: fraction", "2/3")
  record(tab)
  expect tab.value("Majority: fraction") == "2/3"
  expect tab.attribute("Majority: more than", "aria-pressed") == "true"
  expect copy_minutes(tab)
    .lines()[0]
    .ends_with(
      "The vote was 4 for, 2 against and 3 abstaining, with 5 required to carry. The motion failed."
    )
}

test "a count that's refused stops a show of hands, and the next press takes it" {
  tab = open_tab("/")
  tab.type(role(:field, "No"), "5x")
  tab.click(rest)
  expect score(tab) == "4–2, 3 yet to vote" and tab.value(role(:field, "No")) == "2"
  expect tab.texts(css(".toast"))
    == ["No votes were added. “No” takes a whole number from 0 to 60."]
  expect tab.is_disabled("Undo") and saved_meeting(tab) == examples.close_vote
  tab.click(rest)
  expect score(tab) == "7–2, yes to no"
}

test "a count that was already refused, on Enter or on leaving its field, stops nothing" {
  tab = open_tab("/")
  tab.type(role(:field, "No"), "5x")
  tab.press(each("enter", "tab"))
  tab.click(rest)
  expect score(tab) == "7–2, yes to no"
}
