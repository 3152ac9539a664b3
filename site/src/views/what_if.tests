import test_tabs { css, open_tab }
import ../rules/counts { Counts }
import ../secretary { enter_counts, headline, pick, rows }

with test_tabs

test "each kind of departure has a row, and the page agrees when it happens" {
  tab = open_tab("/")
  tab.click("Yes: one more")
  expect rows(tab, "departures") == [
    "A yes voter | 9 of 12, needs 7 | 4 of 8, needs 5 | Still open",
    "A no voter | 9 of 12, needs 7 | 5 of 8, needs 5 | Carries",
    "Someone yet to vote | 9 of 12, needs 7 | 5 of 8, needs 5 | Carries",
    "A recused member | 9 of 12, needs 7 | 5 of 9, needs 5 | Carries",
  ]

  expect tab.texts(css(".departures th")) == ["Who leaves", "Quorum", "Yes votes", "Result"]
  expect tab.texts(css(".departures .tone-open")) == ["Still open"]
  expect tab.count(css(".departures .tone-carries")) == 3

  pick(tab, "Amara: Yes", "Absent")
  expect headline(tab) == "It could go either way. Not settled"
}

test "a bare quorum shows whose departure would void the vote" {
  tab = open_tab("/")
  tab.type("Quorum: recused members", "The recused count as absent")
  enter_counts(tab, Counts { seats: 7, present: 5, recused: 1, yes: 3, abstain: 1 })
  expect rows(tab, "departures") == [
    "A yes voter | 3 of 7, needs 4 | 2 of 2, needs 2 | No quorum",
    "An abstainer | 3 of 7, needs 4 | 3 of 3, needs 2 | No quorum",
    "A recused member | 4 of 7, needs 4 | 3 of 3, needs 2 | Carries",
  ]

  enter_counts(tab, Counts { seats: 7 })
  expect tab.is_visible("Nobody is in the room.")
}

test "a settled result says whether late arrivals could reopen it" {
  tab = open_tab("/")
  expect tab.count(css(".arrivals")) == 0
  tab.click("Yes: one more")
  expect tab.texts(css(".arrivals"))
    == ["If 1 absent member came in, the result would be open again."]
  tab.click("Yes: one more")
  expect tab.texts(css(".arrivals")) == ["Late arrivals couldn’t change the result."]
}

test "a recused member who comes in is a late arrival too, where that raises the bar" {
  tab = open_tab("/")
  tab.type("Majority: share of", "of the members present")
  tab.click("That includes the recused")
  enter_counts(tab, Counts { seats: 9, present: 6, recused_away: 2, yes: 4, no: 2 })
  expect headline(tab) == "The motion carries. Settled"
  expect tab.texts(css(".arrivals"))
    == ["If 2 absent members came in (1 recused), the result could change."]

  // The page agrees when they do come in, even if the voter abstains.
  enter_counts(tab, Counts {
    seats: 9,
    present: 8,
    recused: 1,
    recused_away: 1,
    yes: 4,
    no: 2,
    abstain: 1,
  })

  expect headline(tab) == "The motion fails. Settled"

  // Nobody who may vote is out of the room.
  enter_counts(tab, Counts { seats: 8, present: 7, recused_away: 1, yes: 4, no: 3 })
  expect tab.texts(css(".arrivals"))
    == ["If 1 absent member came in (1 recused), the result could change."]
  tab.click("That includes the recused")
  expect tab.texts(css(".arrivals")) == ["Late arrivals couldn’t change the result."]

  enter_counts(tab, Counts { seats: 9, present: 7, recused_away: 1, yes: 4, no: 3 })
  expect tab.texts(css(".arrivals"))
    == ["If 1 absent member came in (none recused), the result would be open again."]
}

test "the same votes are decided under each wording" {
  tab = open_tab("/")
  tab.click("Abstained: one more")
  expect rows(tab, "wordings") == [
    "The votes cast (yours) | 10 of 12, needs 7 | 4 of 8, needs 5 | Still open",
    "The members present, less 1 recused | 10 of 12, needs 7 | 4 of 9, needs 5 | Still open",
    "The members in office, less 1 recused | 10 of 12, needs 7 | 4 of 11, needs 6 | Still open",
    "The seats, filled or vacant, less 1 recused | 10 of 12, needs 7 | 4 of 12, needs 7 | Fails",
  ]
}

test "a wording that leaves out the recused says so" {
  tab = open_tab("/")
  enter_counts(tab, Counts { seats: 12, present: 12, recused: 1, yes: 6, no: 5 })

  // Six of the twelve members in office wouldn't be a majority.
  expect rows(tab, "wordings")[2]
    == "The members in office, less 1 recused | 12 of 12, needs 7 | 6 of 11, needs 6 | Carries"
}
