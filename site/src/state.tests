import test_tabs { open_tab, wait }
import ./secretary { enter, headline, reasons, shown_counts }

with test_tabs

test "the votes and the bylaws outlast a reload" {
  tab = open_tab("/")
  tab.click("No: one more")
  tab.click("Majority: a number")
  enter(tab, "Yes votes needed", "6")
  tab.reload()
  expect shown_counts(tab) == "13 1 10 1 0 4 3 0"
  expect reasons(tab)[0] == "It has 4 yes votes, and needs 6."
}

test "undo takes back one change at a time, starting with numbers that don't add up" {
  tab = open_tab("/")
  tab.click("Majority: 1/2")
  expect tab.is_disabled("Undo")

  tab.click("Yes: one more")
  enter(tab, "Present", "2")
  tab.click("Undo")
  expect shown_counts(tab) == "13 1 10 1 0 5 2 0"
  tab.press("ctrl+z")
  expect shown_counts(tab) == "13 1 10 1 0 4 2 0" and tab.is_disabled("Undo")
  tab.click("Redo")
  expect headline(tab) == "The motion carries. Settled"
  tab.press("ctrl+z")
  expect shown_counts(tab) == "13 1 10 1 0 4 2 0"
  tab.press("ctrl+shift+z")
  expect shown_counts(tab) == "13 1 10 1 0 5 2 0"
}

test "two tabs share the meeting, and neither can undo the other's work" {
  (first, second) = (open_tab("/"), open_tab("/"))
  first.click("Yes: one more")
  enter(first, "Present", "2")
  second.click("No: one more")
  wait(1s)
  expect shown_counts(first) == "13 1 10 1 0 5 3 0" and first.is_disabled("Undo")
  expect shown_counts(second) == "13 1 10 1 0 5 3 0"
}

test "the calculator works when storage is damaged or full" {
  tab = open_tab("/")
  tab.store(:unsent, "meeting", `{"board":{"seats":[]}}`)
  tab.reload()
  tab.set_storage_full(true)
  tab.click("Yes: one more")
  tab.click("No: one more")
  expect shown_counts(tab) == "13 1 10 1 0 5 3 0"
}

test "she's told when her saved meeting can't be read, until she starts on another" {
  warning = "The meeting that was saved in this browser couldn’t be read, so this is an example."
  tab = open_tab("/")
  tab.click("Yes: one more")
  expect not tab.is_visible(warning)

  whole = tab.stored(:unsent, "meeting") else panic("nothing was saved")
  damaged = each(whole.first_bytes(200), whole.replace(`"minimum":1`, `"minimum":0`))
  tab.store(:unsent, "meeting", damaged)
  tab.reload()
  expect tab.is_visible(warning) and shown_counts(tab) == "13 1 10 1 0 4 2 0"
  tab.click("New")
  expect not tab.is_visible(warning)
}
