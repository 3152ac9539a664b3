// The keys for Undo and Redo, which mustn't reach the browser's own undo.
import test_tabs { BrowserTab, css, open_tab, role }
import ./rules/board { Board, Seat }
import ./rules/meeting { Meeting }
import ./secretary {
  call_roll, copy_minutes, enter, headline, link_to, menu_of, open_in_chromium, record,
  saved_meeting, score, shown_counts,
}

with test_tabs

test "under Names, the keys take back a pick and bring it back, and leave the names alone" {
  set_time_limit(120s)
  names: List<Text> = ["Ada", "Bo", "Cy", "Di", "Ed", "Flo", "Gus"]
  tab = open_in_chromium()  // The simulated browser has no undo of its own to erase a name.
  tab.click("New")
  tab.click("Names")
  for index, name in names { tab.type("Seat {index + 1}", name) }
  call_roll(tab, 1, "No")

  for (key, label) in [
    ("ctrl+z", "Yet to vote"), ("ctrl+shift+z", "No"), ("ctrl+z", "Yet to vote"),
  ] {
    tab.press(key)
    expect saved_meeting(tab).board.seats.map(seat => seat.name) == names
    expect tab.name_of(menu_of(1)) == "State of seat 1: {label}" and tab.is_focused(menu_of(1))
  }

  tab.click("Done")
  tab.click("The rest vote yes")
  record(tab)
  expect copy_minutes(tab)
    == "1. Present: 7 of the 7 members in office. A quorum required 4, and 7 counted toward it. "
      + "The vote was 7 for, 0 against and 0 abstaining, with 4 required to carry. The motion carried.\n"
      + "Present: Ada, Bo, Cy, Di, Ed, Flo, Gus. For: Ada, Bo, Cy, Di, Ed, Flo, Gus."
}

test "in the title, the keys undo a letter and then a whole count, and the focus stays" {
  tab = open_tab("/")
  title = tab.value("Motion")
  enter(tab, "No", "5")
  tab.press_in("Motion", "x")
  expect tab.value("Motion") != title

  tab.press("ctrl+z")
  expect tab.value("Motion") == title and score(tab) == "4–5, yes to no"
  tab.press("ctrl+z")
  expect tab.is_focused("Motion") and headline(tab) == "It could go either way. Not settled"
  expect tab.value(role(:field, "No")) == "2" and score(tab) == "4–2, 3 yet to vote"
}

type Change = title | count | fraction | name | pick
type Changes = List<Change> where 1 <= it.size <= 3

fn make(tab: BrowserTab, change: Change, number: Int) {
  if change is :name | :pick { tab.click("Names") }
  match change {
    :title => tab.type("Motion", "{number}")
    :count => enter(tab, "No", "{1 + number}")  // The third of these doesn't add up.
    :fraction => enter(tab, "Majority: fraction", "{number + 1}/5")
    :name => tab.type("Seat 2", "{number}")
    :pick => if tab.is_enabled(menu_of(1)) { call_roll(tab, 1, "No") }
  }

  if change is :name | :pick { tab.click("Done") }
}

table Spot  | is_under_names: Bool {
  title     | false
  count     | false
  fraction  | false
  minimum   | false
  name      | true
  menu      | true
  open_menu | true
  done      | true
}

fn target(spot: Spot) -> Text {
  match spot {
    :title => "Motion"
    :count => role(:field, "No")
    :fraction => "Majority: fraction"
    :minimum => role(:field, "Minimum attendance")
    :name => "Seat 1"
    :menu | :open_menu => menu_of(1)
    :done => "Done"
  }
}

table Key  | keys: Str      | button: Str {
  undo     | "ctrl+z"       | "Undo"
  mac_undo | "meta+z"       | "Undo"
  redo     | "ctrl+shift+z" | "Redo"
}

type Keys = List<Key> where it.size <= 3

fn fields(tab: BrowserTab) -> List<Text> {
  [shown_counts(tab), tab.value("Motion"), tab.value("Majority: fraction"), headline(tab)]
}

// A second browser makes the same changes, and presses the buttons.
test "wherever the focus is, the keys do just what the buttons do, and the focus stays" (
  changes: Changes,
  spot: Spot,
  keys: Keys,
) {
  set_time_limit(120s)
  link = link_to(Meeting { board: Board { seats: List.filled(2, Seat { status: :waiting }) } })
  (tab, twin) = (open_tab(link), open_tab(link, browser: "twin"))
  for number, change in changes {
    for either in [tab, twin] { make(either, change, number) }
  }

  if spot.is_under_names { tab.click("Names") }
  if tab.is_disabled(target(spot)) { return }
  if spot == :open_menu { tab.click(target(spot)) } else { tab.focus(target(spot)) }
  for key in [Key.undo] + keys {
    tab.press(key.keys)
    if twin.is_enabled(key.button) { twin.click(key.button) }
    expect saved_meeting(tab) == saved_meeting(twin) and fields(tab) == fields(twin)
    expect if spot == :open_menu {
      tab.count(css("[role=menu]:focus-within")) == 1
    } else {
      tab.is_focused(target(spot))
    }
  }
}

test "an edit that's still in its field is undone alone, and isn't lost to Redo" {
  label = each("No", "Majority: fraction")
  tab = open_tab("/")
  tab.click("Yes: one more")
  tab.click("Abstained: one more")
  tab.click("Undo")
  (before, in_force) = (saved_meeting(tab), tab.value(role(:field, label)))

  tab.type(role(:field, label), "3")
  tab.press("ctrl+shift+z")
  expect tab.value(role(:field, label)) == "3" and saved_meeting(tab) == before
  tab.press("ctrl+z")
  expect tab.value(role(:field, label)) == in_force and not tab.is_visible("Not entered yet")
  tab.press("tab")
  expect saved_meeting(tab) == before and tab.is_enabled("Redo")
}

test "in a text field, Ctrl+Y still brings back what was typed" {
  tab = open_tab("/")
  tab.type("Motion", "Adjourn")
  tab.press("ctrl+z")
  expect tab.value("Motion") != "Adjourn"
  tab.press("ctrl+y")
  expect tab.value("Motion") == "Adjourn"
}

test "Escape still closes Names, and the keys work from a message that's shown over it" {
  tab = open_tab("/")
  enter(tab, "Yes", "5")
  tab.click("Names")
  tab.type("Seat 1", "Ada")
  call_roll(tab, 8, "Yes")
  tab.press("f8")
  expect tab.is_focused("OK")
  tab.press("ctrl+z")
  expect tab.value("Seat 1") == "Ada" and score(tab) == "5–2, 2 yet to vote"
  tab.press("escape")
  expect not tab.is_visible("Done")
}

test "in a name's field, the keys take back counts that don't add up before they take back the name" {
  tab = open_tab("/")
  enter(tab, "Present", "13")
  tab.click("Names")
  tab.type("Seat 7", "Gerda")
  expect tab.count(css("dialog .warning")) == 1 and tab.is_disabled(menu_of(7))

  tab.press("ctrl+z")
  expect shown_counts(tab) == "13 1 10 1 0 4 2 0" and tab.value("Seat 7") == "Gerda"
  expect tab.count(css("dialog .warning")) == 0 and tab.is_enabled(menu_of(7))
  tab.press("ctrl+z")
  expect tab.value("Seat 7") == "Greta"
  tab.press("ctrl+y")
  expect tab.value("Seat 7") == "Gerda"
}
