import test_tabs { open_tab, role }
import ../rules/counts { Counts }
import ../secretary { enter, enter_counts, headline, reasons }

with test_tabs

test "a tie turns on more than half or at least half" {
  tab = open_tab("/")
  enter_counts(tab, Counts { seats: 8, present: 8, yes: 4, no: 4 })
  expect headline(tab) == "The motion fails. Settled"
  tab.click("Majority: at least")
  expect headline(tab) == "The motion carries. Settled"
}

test "each setting of the quorum takes effect" {
  tab = open_tab("/")
  enter_counts(tab, Counts { seats: 16, vacancies: 2, present: 5, recused: 2, abstain: 1 })
  expect reasons(tab)[0] == "A quorum takes 8 members, and the count is 5."
  tab.click("Quorum: at least")
  expect reasons(tab)[0] == "A quorum takes 7 members, and the count is 5."
  tab.click("Quorum: 2/3")
  expect reasons(tab)[0] == "A quorum takes 10 members, and the count is 5."
  tab.type("Quorum: share of", "of the seats, filled or vacant")
  expect reasons(tab)[0] == "A quorum takes 11 members, and the count is 5."
  tab.type("Quorum: recused members", "The recused count as absent")
  expect reasons(tab)[0] == "A quorum takes 11 members, and the count is 3."
  tab.type("Quorum: recused members", "The recused are left out altogether")
  expect reasons(tab)[0] == "A quorum takes 10 members, and the count is 3."
  tab.click("Abstainers count toward it")
  expect reasons(tab)[0] == "A quorum takes 10 members, and the count is 2."
  expect reasons(tab)[2] == "Call in 8 members who would count toward it."
  enter(tab, "Quorum: never fewer than", "13")
  expect reasons(tab)[0] == "A quorum takes 13 members, and the count is 2."
  expect reasons(tab)[2] == "Even if everyone absent came in, it would fall short."
}

test "each setting of the majority takes effect" {
  tab = open_tab("/")
  enter_counts(tab, Counts { seats: 16, vacancies: 2, present: 12, recused: 2, yes: 8, abstain: 2 })
  expect reasons(tab)[0] == "It has 8 yes votes, and needs 5."
  tab.type("Majority: share of", "of the members present")
  expect reasons(tab)[0] == "It has 8 yes votes, and needs 6."
  tab.click("That includes the recused")
  expect reasons(tab)[0] == "It has 8 yes votes, and needs 7."
  enter(tab, "Majority: fraction", "75%")
  expect reasons(tab)[0] == "It has 8 yes votes, and needs 10."
  tab.click("Majority: a number")
  enter(tab, "Majority: never fewer than", "3")
  expect reasons(tab)[0] == "It has 8 yes votes, and needs 3."

  tab.click("Majority: a number")
  tab.click("Majority: at least")
  expect reasons(tab)[0] == "It has 8 yes votes, and needs 9."
}

test "a typed share is kept exactly, whichever comparison is pressed" {
  tab = open_tab("/")
  enter(tab, "Majority: fraction", "2/3")
  expect reasons(tab)[0] == "It has 4 yes votes, and needs 7 if the rest all vote."
  tab.click("Majority: at least")
  expect reasons(tab)[0] == "It has 4 yes votes, and needs 6 if the rest all vote."
  enter(tab, "Majority: fraction", "66.7%")
  expect reasons(tab)[0] == "It has 4 yes votes, and needs 7 if the rest all vote."
  enter(tab, "Majority: fraction", "66.6%")
  expect reasons(tab)[0] == "It has 4 yes votes, and needs 6 if the rest all vote."
  tab.click("Majority: more than")
  expect tab.value("Majority: fraction") == "666/1000"

  // Nothing is more than all, so the form shows the usual majority in its place.
  tab.click("Majority: at least")
  enter(tab, "Majority: fraction", "100%")
  expect reasons(tab)[0] == "It has 4 yes votes, and needs 9 if the rest all vote."
  tab.click("Majority: more than")
  expect tab.value("Majority: fraction") == "1/2"
}

test "a fraction that makes no sense is explained, and the old one stands" {
  tab = open_tab("/")
  enter(tab, "Majority: fraction", "1/1")
  expect tab.is_visible("No vote could reach that share. It’s still 1/2.")
  expect tab.value("Majority: fraction") == "1/2"
  tab.click("Majority: 2/3")
  expect tab.count(role(:alert)) == 0
}

test "where abstainers don't count, a result isn't settled while they could void it" {
  tab = open_tab("/")
  tab.click("Abstainers count toward it")
  enter_counts(tab, Counts { seats: 9, present: 6, yes: 4 })
  expect headline(tab) == "It hangs on the quorum. Not settled"
  expect reasons(tab)[1..] == [
    "1 more yes vote would make it certain. Voting no can’t stop it. 2 more abstentions would break the quorum.",
    "One departure wouldn’t void it alone, but could if others then abstain.",
  ]

  enter_counts(tab, Counts { seats: 9, present: 6, no: 4 })
  expect headline(tab) == "It can no longer carry. Not settled"
  expect reasons(tab)[1]
    == "It fails if the quorum holds. 2 more abstentions would break the quorum."
}
