// The keys for Undo and Redo, which mustn't reach the browser's own undo.
import test_tabs { open_tab, role }
import ./secretary {
  call_roll, copy_minutes, enter, headline, menu_of, record, saved_meeting, score,
}

with test_tabs

test "under Names, the keys take back a pick and bring it back, and leave the names alone" {
  names: List<Text> = ["Ada", "Bo", "Cy", "Di", "Ed", "Flo", "Gus"]
  tab = open_tab("/")
  tab.click("New")
  tab.click("Names")
  for index, name in names { tab.type("Seat {index + 1}", name) }
  call_roll(tab, 1, "No")

  for (key, label) in [
    ("ctrl+z", "Yet to vote"), ("ctrl+shift+z", "No"), ("ctrl+z", "Yet to vote"),
  ] {
    tab.press(key)
    expect saved_meeting(tab).board.seats.map(seat => seat.name) == names
    expect tab.name_of(menu_of(1)) == "State of seat 1: {label}" and tab.is_focused(menu_of(1))
  }

  tab.click("Done")
  tab.click("The rest vote yes")
  record(tab)
  expect copy_minutes(tab)
    == "1. Present: 7 of the 7 members in office. A quorum required 4, and 7 counted toward it. "
      + "The vote was 7 for, 0 against and 0 abstaining, with 4 required to carry. The motion carried.\n"
      + "Present: Ada, Bo, Cy, Di, Ed, Flo, Gus. For: Ada, Bo, Cy, Di, Ed, Flo, Gus."
}

test "in the title, the keys undo a letter and then a whole count, and the focus stays" {
  tab = open_tab("/")
  title = tab.value("Motion")
  enter(tab, "No", "5")
  tab.press_in("Motion", "x")
  expect tab.value("Motion") != title

  tab.press("ctrl+z")
  expect tab.value("Motion") == title and score(tab) == "4–5, yes to no"
  tab.press("ctrl+z")
  expect tab.is_focused("Motion") and headline(tab) == "It could go either way. Not settled"
  expect tab.value(role(:field, "No")) == "2" and score(tab) == "4–2, 3 yet to vote"
}
