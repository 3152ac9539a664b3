import test_tabs { css, open_tab }
import ./rules/counts { Counts }
import ./secretary { enter, enter_counts, headline, pick, reasons, shown_counts }

with test_tabs

test "a close vote is followed until it's settled" {
  tab = open_tab("/")
  expect shown_counts(tab) == "13 1 10 1 0 4 2 0"
  expect tab.texts(css(".room h3 small")) == ["12 in office", "2 absent", "3 yet to vote"]
  expect headline(tab) == "It could go either way. Not settled"
  expect reasons(tab) == [
    "It has 4 yes votes, and needs 5 if the rest all vote.",
    "1 more yes vote would make it certain. 3 more no votes would rule it out.",
    "One departure wouldn’t void it. The quorum has 3 to spare.",
  ]

  tab.click("Yes: one more")
  expect headline(tab) == "The motion carries. Settled"
  expect reasons(tab)[1..] == [
    "The 2 members yet to vote can’t change that.",
    "One departure wouldn’t void it, but could change the result.",
    "If 1 absent member came in, the result would be open again.",
  ]
}

test "a smaller board can be typed over a larger one, and its bare quorum is flagged" {
  tab = open_tab("/")
  enter_counts(tab, Counts { seats: 7, present: 4, recused_away: 1, yes: 2, no: 2 })
  expect tab.texts(css(".room h3 small")) == ["7 in office", "3 absent", "0 yet to vote"]
  expect headline(tab) == "The motion fails. Settled"
  expect reasons(tab) == [
    "It has 2 yes votes, and needs 3.",
    "Nobody in the room is left to vote.",
    "One departure would void it. Everyone who counts toward the quorum has to stay.",
    "If 1 absent member came in (none recused), the result would be open again.",
  ]
}

test "a unanimous vote doesn't carry without a quorum" {
  tab = open_tab("/")
  enter_counts(tab, Counts { seats: 10, present: 4, yes: 4 })
  expect headline(tab) == "There is no quorum. No valid vote"
  expect reasons(tab) == [
    "A quorum takes 6 members, and the count is 4.",
    "No motion can carry, however anyone votes.",
    "Call in 2 members who would count toward it.",
  ]
}

test "numbers that don't add up get no verdict, and can be taken back" {
  tab = open_tab("/")
  enter(tab, "Yes", "8")
  expect headline(tab) == "These numbers don’t add up."
  expect tab.is_visible(
    "There are more votes and abstentions (10) than members present who may vote (9)."
  )
  expect shown_counts(tab) == "13 1 10 1 0 8 2 0"

  tab.click("Go back to the last ones that did")
  expect shown_counts(tab) == "13 1 10 1 0 4 2 0"
  expect headline(tab) == "It could go either way. Not settled"
}

test "the last verdict's drawings are dimmed and out of reach until the numbers add up" {
  tab = open_tab("/")
  stale = css(".stale[inert] .boardroom, .stale[inert] .what-if")
  expect tab.count(stale) == 0
  enter(tab, "Yes", "8")
  expect tab.count(stale) == 2
  tab.click("New")
  tab.click("Open it")
  expect tab.count(stale) == 0 and shown_counts(tab) == "7 0 7 0 0 0 0 0"
}

test "each way in which the numbers can fail to add up is explained, with its own figures" {
  (label, typed, reason) = each(
    ("Vacancies", "14", "There are more vacancies (14) than seats (13)."),
    ("Present", "13", "More members are present (13) than are in office (12)."),
    ("Recused, in the room", "11", "More are recused in the room (11) than are present (10)."),
    ("Recused and absent", "3", "More are recused and absent (3) than are out of the room (2)."),
  )

  tab = open_tab("/")
  enter(tab, label, typed)
  expect headline(tab) == "These numbers don’t add up." and tab.is_visible(reason)
}

test "the yes votes needed have a proviso only if abstentions could lower them" {
  tab = open_tab("/")
  enter_counts(tab, Counts { seats: 7, present: 7, yes: 3, no: 3 })
  expect reasons(tab)[0] == "It has 3 yes votes, and needs 4."
  enter_counts(tab, Counts { seats: 6, present: 6, yes: 3, no: 2 })
  expect reasons(tab)[0] == "It has 3 yes votes, and needs 4 if the rest all vote."
}

test "each example shows what its title promises" {
  tab = open_tab("/")
  for (title, expected) in [
    ("Exactly half", "The motion fails. Settled"),
    ("Someone has a train to catch", "The motion carries. Settled"),
    ("A full room with no quorum", "There is no quorum. No valid vote"),
    ("Six to one, and it fails", "The motion fails. Settled"),
    ("Abstaining to break the quorum", "It could go either way. Not settled"),
  ] {
    tab.click("Examples")
    tab.click(title)
    expect headline(tab) == expected
    expect tab.is_visible(css(".urgent")) == title.contains("train")
  }
}

test "a new meeting starts empty, and Undo brings back the old one" {
  tab = open_tab("/")
  tab.click("New")
  tab.click("New")
  expect shown_counts(tab) == "7 0 7 0 0 0 0 0" and tab.value("Motion") == ""
  tab.click("Undo")
  expect shown_counts(tab) == "13 1 10 1 0 4 2 0"
}

test "looking at an example doesn't cost her the meeting that she saved" {
  tab = open_tab("/")
  tab.type("Motion", "Hire an auditor")
  tab.click("Examples")
  tab.click("Exactly half")
  tab.reload()
  expect tab.value("Motion") == "Hire an auditor"
}

test "clearing the votes keeps the attendance that was just typed, even if it didn't add up" {
  tab = open_tab("/")
  enter(tab, "Present", "5")
  tab.click("Clear votes")
  expect shown_counts(tab) == "13 1 5 1 0 0 0 0"
  expect headline(tab) == "There is no quorum. No valid vote"
}

test "clearing the votes leaves each member's absence or recusal where it was" {
  tab = open_tab("/")
  pick(tab, "Bao: Yes", "Absent")
  tab.click("Clear votes")
  expect shown_counts(tab) == "13 1 9 1 0 0 0 0"
  for chair in ["Amara: Yet to vote", "Bao: Absent", "Esi: Yet to vote", "Jonas: Recused"] {
    expect tab.is_visible(chair)
  }
}

test "the votes are cleared even if the numbers still don't add up" {
  tab = open_tab("/")
  enter(tab, "Present", "13")
  tab.click("Clear votes")
  tab.click("Go back to the last ones that did")
  expect shown_counts(tab) == "13 1 10 1 0 0 0 0"
}

test "doing away with a vacant seat, from the top of the form down, loses no member" {
  tab = open_tab("/")
  enter(tab, "Seats", "12")
  enter(tab, "Vacancies", "0")
  expect tab.is_visible("Kavya: Absent") and tab.is_visible("Luis: Absent (a guess)")
}

test "a name is kept however the dialog closes, and typing it is one step to undo" {
  tab = open_tab("/")
  tab.click("Names")
  for typed in ["Z", "Zo", "Zoë"] { tab.type("Seat 2", typed) }
  tab.press("escape")
  expect tab.is_visible("Zoë: Yes")
  tab.click("Undo")
  expect tab.is_visible("Bao: Yes") and tab.is_disabled("Undo")
}

test "the page fits a phone, where the answer stays in sight of the forms" {
  tab = open_tab("/")
  tab.resize(340, 700)
  tab.click("Majority: 3/4")
  expect tab.texts(css(".ticker")) == ["It could go either way. 4–2"]
  expect 600.0 < tab.bounding_box(css(".ticker")).y < 680.0
  expect not tab.overflows_horizontally(css("html"))

  enter(tab, "Vacancies", "14")
  expect tab.texts(css(".ticker")) == ["There are more vacancies (14) than seats (13)."]
}

test "clicking and typing at random never breaks the page" {
  set_time_limit(120s)
  open_tab("/").run_random_steps(200)
}
