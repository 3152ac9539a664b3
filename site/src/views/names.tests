import test_tabs { open_tab }
import ../rules/tally { Status }
import ../secretary { call_roll, enter, mark, saved_meeting, shown_counts }

with test_tabs

test "a state that's picked under Names has the same effect as at the chair" {
  status = each(Status.all)
  (at_chair, under_names) = (open_tab("/"), open_tab("/", browser: "other"))
  for tab in [at_chair, under_names] { enter(tab, "Yes", "5") }
  guessed = saved_meeting(under_names)

  mark(at_chair, "Greta: Yes (a guess)", status.label)
  under_names.click("Names")
  call_roll(under_names, 7, status.label)
  expect under_names.is_visible("State of seat 7: {status.label}")
  expect saved_meeting(under_names) == saved_meeting(at_chair)
  expect saved_meeting(under_names).board.seats[6] == Seat { name: "Greta", status }

  under_names.click("Done")
  under_names.click("Undo")
  expect saved_meeting(under_names) == guessed
}

test "the roll of a board too large for name cards can be called by keyboard" {
  tab = open_tab("/")
  tab.click("New")
  enter(tab, "Seats", "60")
  tab.click("Names")
  tab.type("Seat 60", "Zoë")
  tab.press("tab")
  tab.press("enter")
  tab.press("r")
  expect tab.is_focused("State of seat 60: Recused")

  tab.press_in("Seat 60", "enter")
  expect not tab.is_visible("Done")
  expect tab.is_visible("Zoë: Recused") and shown_counts(tab) == "60 0 8 1 0 0 0 0"
}
