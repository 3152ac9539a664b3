import json
import test_tabs { open_tab, wait }
import ../rules/meeting { Meeting }
import ../secretary {
  copy_minutes, enter, headline, marked, reasons, reload_with, reopen, score, shown_counts,
}

with test_tabs

test "the votes and the bylaws outlast a reload" {
  tab = open_tab("/")
  tab.click("No: one more")
  tab.click("Majority: a number")
  enter(tab, "Yes votes needed", "6")
  tab.reload()
  expect shown_counts(tab) == "13 1 10 1 0 4 3 0"
  expect reasons(tab)[0] == "It has 4 yes votes, and needs 6."
}

test "undo takes back one change at a time, starting with numbers that don't add up" {
  tab = open_tab("/")
  tab.click("Majority: 1/2")
  expect tab.is_disabled("Undo")

  tab.click("Yes: one more")
  enter(tab, "Present", "2")
  tab.click("Undo")
  expect shown_counts(tab) == "13 1 10 1 0 5 2 0"
  tab.press("ctrl+z")
  expect shown_counts(tab) == "13 1 10 1 0 4 2 0" and tab.is_disabled("Undo")
  tab.click("Redo")
  expect headline(tab) == "The motion carries. Settled"
  tab.press("ctrl+z")
  expect shown_counts(tab) == "13 1 10 1 0 4 2 0"
  tab.press("ctrl+shift+z")
  expect shown_counts(tab) == "13 1 10 1 0 5 2 0"
}

test "two tabs share the meeting, and neither can undo the other's work" {
  (first, second) = (open_tab("/"), open_tab("/"))
  first.click("Yes: one more")
  enter(first, "Present", "2")
  second.click("No: one more")
  wait(1s)
  expect shown_counts(first) == "13 1 10 1 0 5 3 0" and first.is_disabled("Undo")
  expect shown_counts(second) == "13 1 10 1 0 5 3 0"
}

test "the calculator works when storage is damaged or full" {
  tab = open_tab("/")
  reload_with(tab, `{"board":{"seats":[]}}`)
  tab.set_storage_full(true)
  tab.click("Yes: one more")
  tab.click("No: one more")
  expect shown_counts(tab) == "13 1 10 1 0 5 3 0"
}

test "she's told when her saved meeting can't be read, until she starts on another" {
  warning = "The meeting that was saved in this browser couldn’t be read, so this is an example."
  tab = open_tab("/")
  tab.click("Yes: one more")
  expect not tab.is_visible(warning)

  whole = tab.stored(:unsent, "meeting") else panic("nothing was saved")
  damaged = each(whole.first_bytes(200), whole.replace(`"minimum":1`, `"minimum":0`))
  reload_with(tab, damaged)
  expect tab.is_visible(warning) and shown_counts(tab) == "13 1 10 1 0 4 2 0"
  tab.click("New")
  expect not tab.is_visible(warning)
}

// A save with each kind of mark and a recorded motion, just as the page wrote it.
const with_every_mark =
  `{"motion":"","board":{"seats":[{"name":"Ada","status":"yes","guess":"vote"},{"name":"Bo",`
    + `"status":"absent","guess":"standing"},{"name":"Cy","status":"waiting"}]},`
    + `"bylaws":{"quorum":{"requirement":{"share":{"comparison":"more_than","numerator":1,`
    + `"denominator":2},"minimum":1},"base":"in_office","recused":"counted",`
    + `"counts_abstainers":true},"majority":{"requirement":{"share":{"comparison":"more_than",`
    + `"numerator":1,"denominator":2},"minimum":1},"base":"present","keeps_recused":false}},`
    + `"minutes":[{"outcome":"defeated",`
    + `"paragraph":"Present: 3 of the 3 members in office. A quorum required 2,`
    + ` and 3 counted toward it. The vote was 1 for, 1 against and 1 abstaining,`
    + ` with 3 required to carry. The motion failed.","roll":"Present: Ada, Bo, Cy.",`
    + `"before":{"motion":"","board":{"seats":[{"name":"Ada","status":"yes"},{"name":"Bo",`
    + `"status":"no"},{"name":"Cy","status":"waiting","guess":"withdrawal"}]},`
    + `"bylaws":{"quorum":{"requirement":{"share":{"comparison":"more_than","numerator":1,`
    + `"denominator":2},"minimum":1},"base":"in_office","recused":"counted",`
    + `"counts_abstainers":true},"majority":{"requirement":{"share":{"comparison":"more_than",`
    + `"numerator":2,"denominator":3},"minimum":1},"base":"present","keeps_recused":false}}},`
    + `"usual_majority":{"requirement":{"share":{"comparison":"more_than","numerator":1,`
    + `"denominator":2},"minimum":1},"base":"present","keeps_recused":false}}]}`

test "a save is written just as it was read" {
  expect json.encode(json.decode<Meeting>(with_every_mark)) == with_every_mark
}

test "each kind of mark in a save keeps its meaning, and a recorded motion its own majority" {
  box = "For this motion only"
  tab = open_tab("/")
  reload_with(tab, with_every_mark)
  expect score(tab) == "1–0, 1 yet to vote"
  expect marked(tab) == ["Ada: Yes (a guess)", "Bo: Absent (a guess)"]
  expect copy_minutes(tab)
    == "1. Present: 3 of the 3 members in office. A quorum required 2, and 3 counted toward it. "
      + "The vote was 1 for, 1 against and 1 abstaining, with 3 required to carry. The motion failed.\n"
      + "Present: Ada, Bo, Cy."

  tab.click("Clear votes")
  expect marked(tab) == ["Bo: Absent (a guess)"]
  reopen(tab)
  expect score(tab) == "1–1, 1 yet to vote" and tab.is_checked(box)
  expect tab.value("Majority: fraction") == "2/3"
  expect tab.attribute("Majority: more than", "aria-pressed") == "true"

  tab.click("The rest vote yes")
  expect score(tab) == "2–1, yes to no" and marked(tab) == ["Cy: Yes (a guess)"]
  expect headline(tab) == "The motion fails. Settled"
  tab.click(box)
  expect headline(tab) == "The motion carries. Settled"
}
