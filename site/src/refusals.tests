// A press that finds an edit still in its field, and refuses it.
import test_tabs { BrowserTab, css, open_tab, role, wait }
import ./examples
import ./secretary {
  copy_minutes, enter, field_labels, messages, open_in_chromium, press, question, record,
  saved_meeting, score, shown_counts,
}

with test_tabs

const rest = "The rest vote yes"

test "a majority that's refused stops the press that would have recorded the motion" {
  tab = open_tab("/")
  tab.type("Majority: fraction", "66.67%")
  tab.click("Record this motion")
  expect not tab.is_visible("Record it") and tab.value("Majority: fraction") == "1/2"
  expect tab.is_visible(
    "The motion wasn’t recorded. “Majority: fraction” was refused. "
      + "Write a fraction such as 2/3, or a percentage such as 60%."
  )

  tab.type("Majority: fraction", "2/3")
  record(tab)
  expect tab.value("Majority: fraction") == "2/3"
  expect tab.attribute("Majority: more than", "aria-pressed") == "true"
  expect copy_minutes(tab)
    .lines()[0]
    .ends_with(
      "The vote was 4 for, 2 against and 3 abstaining, with 5 required to carry. The motion failed."
    )
}

test "a count that's refused stops a show of hands, and the next press takes it" {
  tab = open_tab("/")
  tab.type(role(:field, "No"), "5x")
  tab.click(rest)
  expect score(tab) == "4–2, 3 yet to vote" and tab.value(role(:field, "No")) == "2"
  expect messages(tab) == ["No votes were added. “No” takes a whole number from 0 to 60."]
  expect tab.is_disabled("Undo") and saved_meeting(tab) == examples.close_vote
  tab.click(rest)
  expect score(tab) == "7–2, yes to no"
}

test "a count that was already refused, on Enter or on leaving its field, stops nothing" {
  tab = open_tab("/")
  tab.type(role(:field, "No"), "5x")
  tab.press(each("enter", "tab"))
  tab.click(rest)
  expect score(tab) == "7–2, yes to no"
}

table Button | label: Str           | refusal: Str {
  record     | "Record this motion" | "The motion wasn’t recorded. "
  rest       | "The rest vote yes"  | "No votes were added. "
}

// Each is refused by some fields and taken by others, or is refused by all.
table Typed  | text: Str {
  nothing    | ""
  zero       | "0"
  three      | "3"
  too_many   | "61"
  letters    | "5x"
  two_thirds | "2/3"
  everyone   | "100%"
}

// There's a step to undo and one to redo, so that a press that touches either is noticed.
fn open_with_history(browser: Str, is_fixed: Bool) -> BrowserTab {
  tab = open_tab("/", browser: browser)
  if is_fixed {
    tab.click("Quorum: a number")
    tab.click("Majority: a number")
  }

  tab.click("Yes: one fewer")
  tab.click("No: one more")
  tab.click("Undo")
  tab
}

// What a field says as it refuses an edit.
fn complaints(tab: BrowserTab) -> List<Text> { messages(tab) + tab.texts(css(".bylaws .problem")) }

// Enter, in a second browser, shows whether the edit is one to refuse, and what should follow.
test "a press stops at any edit that Enter would refuse, and otherwise does what it would after Enter" (
  button: Button,
  place: u8,
  typed: Typed,
  is_fixed: Bool,
  is_safari: Bool,
) {
  set_time_limit(120s)
  (tab, twin) = (open_with_history("tab", is_fixed), open_with_history("twin", is_fixed))
  labels = field_labels(is_fixed)
  expect tab.count(css(".workspace input:not([type=checkbox])")) == labels.size
  label = labels[Int(place) % labels.size]
  (before, in_force) = (saved_meeting(tab), tab.value(role(:field, label)))

  enter(twin, label, typed.text)
  tab.type(role(:field, label), typed.text)
  press(tab, button.label, is_safari)
  if complaints(twin) is [complaint] {
    expect tab.count(css("dialog")) == 0 and saved_meeting(tab) == before
    expect tab.value(role(:field, label)) == in_force and tab.is_enabled("Redo")
    [message] = messages(tab) else panic("the press should give one message")
    expect message.starts_with(button.refusal)
    expect message.ends_with(complaint.cut_text(" The rule in force").0)
    press(tab, button.label, is_safari)
  }

  press(twin, button.label, is_safari)
  expect question(tab) == question(twin) and shown_counts(tab) == shown_counts(twin)
  expect saved_meeting(tab) == saved_meeting(twin)
}

test "in a real browser, a slow click or a tap stops at a refused edit in any field" {
  set_time_limit(120s)
  (button, is_touch) = (each(Button.all), each(false, true))
  tab = open_in_chromium()
  if is_touch { tab.resize(390, 800) }

  for label in field_labels(false) {
    tab.type(role(:field, label), "5x")
    if is_touch {
      tab.tap(button.label)
    } else {
      tab.hover(button.label)
      tab.pointer_down()
      wait(2s)
      tab.pointer_up()
    }

    expect tab.count(css("dialog")) == 0 and saved_meeting(tab) == examples.close_vote
    expect tab.is_disabled("Undo") and tab.has_text(css(".toast"), "{button.refusal}“{label}”")
    tab.click("Dismiss")
  }
}

// A browser reports an edit only if it differs from the last one that it knows the field had.
test "the same refused edit, typed again without leaving the field, stops a press too" {
  tab = open_in_chromium()
  tab.type(role(:field, "No"), "5x")
  tab.press(each("enter", "ctrl+z"))
  tab.type(role(:field, "No"), "5x")
  tab.click(rest)
  expect score(tab) == "4–2, 3 yet to vote" and tab.value(role(:field, "No")) == "2"
}

// What a press says, once any earlier message has gone.
fn refusal_of(tab: BrowserTab, button: Str) -> Text {
  wait(1m)
  tab.click(button)
  messages(tab).join(" | ")
}

test "a show of hands names a refused edit first, then counts that don't add up, then the want of voters" {
  tab = open_tab("/")
  tab.click(rest)
  expect score(tab) == "7–2, yes to no"
  enter(tab, "Present", "13")
  tab.type(role(:field, "No"), "5x")
  expect refusal_of(tab, rest) == "No votes were added. “No” takes a whole number from 0 to 60."
  expect refusal_of(tab, rest)
    == "No votes were added. These numbers don’t add up. "
      + "More members are present (13) than are in office (12)."

  tab.click("Go back to the last ones that did")
  expect refusal_of(tab, rest) == "No votes were added. Nobody is yet to vote."
}

test "recording names a refused edit first, then full minutes, then counts that don't add up" {
  set_time_limit(120s)
  button = "Record this motion"
  tab = open_tab("/")
  tab.click("New")
  for _ in 0..50 { record(tab) }
  enter(tab, "Yes", "8")
  tab.type(role(:field, "No"), "5x")
  expect refusal_of(tab, button)
    == "The motion wasn’t recorded. “No” takes a whole number from 0 to 60."
  expect refusal_of(tab, button)
    == "The motion wasn’t recorded. The minutes are full, at 50 motions. Copy them and clear them first."

  tab.click("Clear the minutes")
  tab.click("Clear them")
  expect tab.is_visible("These numbers don’t add up.")
  expect refusal_of(tab, button)
    == "The motion wasn’t recorded. These numbers don’t add up. "
      + "There are more votes and abstentions (8) than members present who may vote (7)."
}
