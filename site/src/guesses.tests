import test_tabs { css, open_tab }
import ./examples
import ./rules/counts { Field }
import ./secretary {
  copy_link, copy_minutes, enter, marked, pick, question, record, saved_meeting, score,
}

with test_tabs

test "a typed vote is marked as a guess, and is taken back before one that she recorded" {
  tab = open_tab("/")
  enter(tab, "Yes", "5")
  expect marked(tab) == ["Greta: Yes (a guess)"]
  pick(tab, "Imani: Yet to vote", "Yes")
  expect score(tab) == "6–2, 1 yet to vote"

  enter(tab, "Yes", "5")
  expect score(tab) == "5–2, 2 yet to vote" and tab.is_visible("Imani: Yes")
  expect marked(tab) == ["Greta: Yet to vote (a guess)"]
}

test "correcting a count doesn't cost a member the vote that was recorded at her chair" {
  tab = open_tab("/")
  tab.click("Yes: one more")
  pick(tab, "Imani: Yet to vote", "Yes")
  tab.click("Yes: one fewer")
  expect tab.is_visible("Imani: Yes")
}

test "a mark is saved and linked, goes when the same state is picked, and comes back with Undo" {
  tab = open_tab("/")
  enter(tab, "Yes", "5")
  tab.reload()
  expect marked(tab) == ["Greta: Yes (a guess)"]
  expect marked(open_tab(copy_link(tab), browser: "other")) == ["Greta: Yes (a guess)"]

  if each(false, true) {
    pick(tab, "Greta: Yes (a guess)", "Yes")
  } else {
    tab.click("Greta: Yes (a guess)")
    tab.press("y")
  }

  expect marked(tab).is_empty() and tab.is_visible("Greta: Yes")
  expect score(tab) == "5–2, 2 yet to vote"
  tab.click("Undo")
  expect marked(tab) == ["Greta: Yes (a guess)"]
}

test "Clear votes leaves the marks that came from attendance, even if a vote came after" {
  tab = open_tab("/")
  enter(tab, "Yes", "5")
  enter(tab, "Present", "11")
  expect marked(tab) == ["Greta: Yes (a guess)", "Luis: Yet to vote (a guess)"]
  if each(false, true) {
    enter(tab, "No", "3")
    expect marked(tab) == ["Greta: Yes (a guess)", "Luis: No (a guess)"]
  }

  tab.click("Clear votes")
  expect score(tab) == "0–0, 10 yet to vote" and marked(tab) == ["Luis: Yet to vote (a guess)"]
}

test "a step of any count marks just the named chairs that it changes, here and under Names" {
  (field, step) = (each(Field.all), each("one more", "one fewer"))
  tab = open_tab("/")
  if tab.is_disabled("{field.label}: {step}") { return }
  tab.click("{field.label}: {step}")

  var on_table = List<Text>(), under_names = List<Text>()
  for index, seat in saved_meeting(tab).board.seats {
    is_changed = seat.name != "" and seat.status != examples.close_vote.board.seats[index].status
    label = "{seat.status.label}{if is_changed { " (a guess)" } else { "" }}"
    under_names.push(label)
    who = if seat.status == :vacant { "Seat {index + 1}" } else { "{seat.name}" }
    if is_changed { on_table.push("{who}: {label}") }
  }

  // A new seat has no name, and nor has the vacant one.
  is_nameless = (field, step) is (:seats, "one more") | (:vacancies, "one fewer")
  expect marked(tab) == on_table and on_table.size == Int(not is_nameless)
  tab.click("Names")
  expect tab.texts(css(".names small")) == under_names
}

test "when lowering Seats removes a named member, everyone is marked and there's no roll" {
  tab = open_tab("/")
  pick(tab, "Seat 13: Vacant", "Absent")
  enter(tab, "Seats", "12")
  with_luis = saved_meeting(tab)
  expect with_luis.board.seats == examples.close_vote.board.seats[..12] and marked(tab).is_empty()

  enter(tab, "Seats", "11")
  expect marked(tab)
    == with_luis.board.seats[..11].map(it => "{it.name}: {it.status.label} (a guess)")
  record(tab)
  expect copy_minutes(tab).lines().size == 1 and marked(tab).size == 11

  tab.click("Undo")
  tab.click("Undo")
  expect tab.is_visible("Luis: Absent") and marked(tab).is_empty()
  expect saved_meeting(tab) == with_luis
}

test "when a named chair that was vacant by a guess goes, everyone is marked and there's no roll" {
  tab = open_tab("/")
  for (label, count) in [("Vacancies", "2"), ("Seats", "11"), ("Vacancies", "0")] {
    enter(tab, label, count)
  }

  left = examples.close_vote.board.seats[..11]
  everyone = left.map(it => "{it.name}: {it.status.label} (a guess)")
  expect marked(tab) == everyone
  tab.reload()
  expect marked(tab) == everyone

  tab.click("Record this motion")
  chairs = left.map(it => "{it.name}’s chair").join(", ")
  expect question(tab).contains("keeps all names out of the record: {chairs}.")
  tab.click("Record it")
  expect copy_minutes(tab).lines().size == 1
}

test "a vacancy that she confirmed marks nobody when its chair goes" {
  tab = open_tab("/")
  enter(tab, "Vacancies", "2")
  pick(tab, "Seat 12: Vacant (a guess)", "Vacant")
  enter(tab, "Seats", "11")
  enter(tab, "Vacancies", "0")
  expect marked(tab).is_empty()
  record(tab)
  expect copy_minutes(tab).contains(" Absent: Kavya. ")
}

test "a nameless guess is marked once it's named, even on a board too large for name cards" {
  tab = open_tab("/")
  tab.click("New")
  enter(tab, "Seats", "30")
  enter(tab, "Yes", "1")
  expect marked(tab).is_empty() and tab.is_visible("Seat 1: Yes")
  tab.click("Names")
  tab.type("Seat 1", "Zoë")
  tab.click("Done")
  expect marked(tab) == ["Zoë: Yes (a guess)"]
}

test "the page explains the mark, and the examples have none" {
  expect open_tab("/").has_text(css(".boardroom"), "? marks a guess: a count changed that chair")
  for example in examples.all {
    expect example.meeting.board.seats.all(seat => seat.guess is none)
  }
}
