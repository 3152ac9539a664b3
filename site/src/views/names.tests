import test_tabs { open_tab }
import ../rules/tally { Status }
import ../secretary {
  call_roll, copy_minutes, enter, marked, menu_of, pick, record, saved_meeting, score, shown_counts,
}

with test_tabs

test "a state that's picked under Names has the same effect as at the chair" {
  status = each(Status.all)
  (at_chair, under_names) = (open_tab("/"), open_tab("/", browser: "other"))
  for tab in [at_chair, under_names] { enter(tab, "Yes", "5") }
  guessed = saved_meeting(under_names)

  pick(at_chair, "Greta: Yes (a guess)", status.label)
  under_names.click("Names")
  call_roll(under_names, 7, status.label)
  expect under_names.is_visible("State of seat 7: {status.label}")
  expect saved_meeting(under_names) == saved_meeting(at_chair)
  expect saved_meeting(under_names).board.seats[6] == Seat { name: "Greta", status }

  under_names.click("Done")
  under_names.click("Undo")
  expect saved_meeting(under_names) == guessed
}

test "the roll of a board too large for name cards can be called by keyboard" {
  tab = open_tab("/")
  tab.click("New")
  enter(tab, "Seats", "60")
  tab.click("Names")
  tab.type("Seat 60", "Zoë")
  tab.press("tab")
  tab.press("enter")
  tab.press("r")
  expect tab.is_focused("State of seat 60: Recused")

  tab.press_in("Seat 60", "enter")
  expect not tab.is_visible("Done")
  expect tab.is_visible("Zoë: Recused") and shown_counts(tab) == "60 0 8 1 0 0 0 0"
}

test "while the counts don't add up, Names says why and takes a name, but no state" {
  why = "No state can be picked while the counts don’t add up. "
    + "More members are present (13) than are in office (12)."
  tab = open_tab("/")
  enter(tab, "Present", "13")
  tab.click("Names")
  for seat in 1..=13 { expect tab.is_disabled(menu_of(seat)) }
  expect tab.is_visible(why)
  tab.type("Seat 7", "Gerda")
  tab.press("tab")
  expect tab.is_focused("Seat 8")
  tab.click("Done")

  enter(tab, "Present", "10")
  expect score(tab) == "4–2, 3 yet to vote" and marked(tab).is_empty()
  tab.click("Names")
  expect not tab.is_visible(why)
  for seat in 7..=9 { call_roll(tab, seat, "No") }
  tab.click("Done")
  record(tab)
  expect copy_minutes(tab)
    == "1. Motion: “Relicense the compiler under Apache 2.0”. Present: 10 of the 12 members in office. "
      + "Recused: 1, with 1 in the room. A quorum required 7, and 10 counted toward it. "
      + "The vote was 4 for, 5 against and 0 abstaining, with 5 required to carry. The motion failed.\n"
      + "Present: Amara, Bao, Carmen, Dmitri, Esi, Farid, Gerda, Hiro, Imani, Jonas. "
      + "Absent: Kavya, Luis. Recused: Jonas. For: Amara, Bao, Carmen, Dmitri. "
      + "Against: Esi, Farid, Gerda, Hiro, Imani."
}

test "a name is kept however the dialog closes, and typing it is one step to undo" {
  tab = open_tab("/")
  tab.click("Names")
  for typed in ["Z", "Zo", "Zoë"] { tab.type("Seat 2", typed) }
  tab.press("escape")
  expect tab.is_visible("Zoë: Yes")
  tab.click("Undo")
  expect tab.is_visible("Bao: Yes") and tab.is_disabled("Undo")
}
