import test_tabs { open_tab }
import ../secretary { enter, headline, pick, shown_counts }

with test_tabs

test "numbers that don't add up get no verdict, and can be taken back" {
  tab = open_tab("/")
  enter(tab, "Yes", "8")
  expect headline(tab) == "These numbers don’t add up."
  expect tab.is_visible(
    "There are more votes and abstentions (10) than members present who may vote (9)."
  )
  expect shown_counts(tab) == "13 1 10 1 0 8 2 0"

  tab.click("Go back to the last ones that did")
  expect shown_counts(tab) == "13 1 10 1 0 4 2 0"
  expect headline(tab) == "It could go either way. Not settled"
}

test "each way in which the numbers can fail to add up is explained, with its own figures" {
  (label, typed, reason) = each(
    ("Vacancies", "14", "There are more vacancies (14) than seats (13)."),
    ("Present", "13", "More members are present (13) than are in office (12)."),
    ("Recused, in the room", "11", "More are recused in the room (11) than are present (10)."),
    ("Recused and absent", "3", "More are recused and absent (3) than are out of the room (2)."),
  )

  tab = open_tab("/")
  enter(tab, label, typed)
  expect headline(tab) == "These numbers don’t add up." and tab.is_visible(reason)
}

test "clearing the votes keeps the attendance that was just typed, even if it didn't add up" {
  tab = open_tab("/")
  enter(tab, "Present", "5")
  tab.click("Clear votes")
  expect shown_counts(tab) == "13 1 5 1 0 0 0 0"
  expect headline(tab) == "There is no quorum. No valid vote"
}

test "clearing the votes leaves each member's absence or recusal where it was" {
  tab = open_tab("/")
  pick(tab, "Bao: Yes", "Absent")
  tab.click("Clear votes")
  expect shown_counts(tab) == "13 1 9 1 0 0 0 0"
  for chair in ["Amara: Yet to vote", "Bao: Absent", "Esi: Yet to vote", "Jonas: Recused"] {
    expect tab.is_visible(chair)
  }
}

test "the votes are cleared even if the numbers still don't add up" {
  tab = open_tab("/")
  enter(tab, "Present", "13")
  tab.click("Clear votes")
  tab.click("Go back to the last ones that did")
  expect shown_counts(tab) == "13 1 10 1 0 0 0 0"
}

test "doing away with a vacant seat, from the top of the form down, loses no member" {
  tab = open_tab("/")
  enter(tab, "Seats", "12")
  enter(tab, "Vacancies", "0")
  expect tab.is_visible("Kavya: Absent") and tab.is_visible("Luis: Absent (a guess)")
}
