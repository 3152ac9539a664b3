// What a pick at a chair, or under Names, does to the counts.
import test_tabs { BrowserTab, css, open_tab, role, wait }
import ./rules/board { Board, Seat }
import ./rules/counts { Field }
import ./rules/meeting { Meeting }
import ./rules/samples { Few, SampleChair }
import ./rules/tally { Status }
import ./secretary {
  call_roll, enter, headline, marked, menu_of, messages, open_meeting, pick, saved_meeting, score,
  shown_counts,
}

with test_tabs

// The numbers that the form should show for these chairs, from the top.
fn counted(chairs: [Status]) -> List<Int> {
  [
    chairs.size,
    chairs.count(it => it == :vacant),
    chairs.count(it => it is :yes | :no | :abstain | :waiting | :recused),
    chairs.count(it => it == :recused),
    chairs.count(it => it == :recused_away),
    chairs.count(it => it == :yes),
    chairs.count(it => it == :no),
    chairs.count(it => it == :abstain),
  ]
}

fn chairs(tab: BrowserTab) -> List<Status> { saved_meeting(tab).board.seats.map(it => it.status) }

// Tries a seat's menu as far as the page lets her. Seats are numbered from 1.
fn try_to_pick(tab: BrowserTab, seat: Int, status: Status, is_under_names: Bool) {
  if is_under_names { tab.click("Names") }
  menu = if is_under_names { menu_of(seat) } else { css(".place:nth-of-type({seat}) button.chair") }
  if tab.is_enabled(menu) and (is_under_names or tab.count(css("[inert] .boardroom")) == 0) {
    tab.click(menu)
    tab.click(css("[role=menuitemradio] span", text: status.label))
  }

  if is_under_names { tab.click("Done") }
}

// Counts go up in fours, so that many of them don't add up.
data Round { field: Field, fours: Few, seat: u8, status: Status, is_under_names: Bool }
type Rounds = List<Round> where 1 <= it.size <= 2

test "whatever the counts were, a pick shows in them, or else is refused as they don't add up" (
  rounds: Rounds,
) {
  set_time_limit(120s)
  tab = open_tab("/")
  for round in rounds {
    enter(tab, round.field.label, "{4 * round.fours}")
    (before, typed) = (saved_meeting(tab), shown_counts(tab))
    adds_up = not tab.is_visible("These numbers don’t add up.")
    var expected = chairs(tab)
    index = Int(round.seat) % expected.size
    expected[index] = round.status

    try_to_pick(tab, index + 1, round.status, round.is_under_names)
    if adds_up or saved_meeting(tab) != before {
      expect chairs(tab) == expected
      expect shown_counts(tab) == counted(expected).map(it => "{it}").join(" ")
    } else {
      expect shown_counts(tab) == typed
    }
  }
}

// Safari's press leaves the count in its field, so the menu opens before the count is entered.
test "a chair's menu takes no pick once the count that was still in its field doesn't add up" {
  tab = open_tab("/")
  tab.type(role(:field, "Present"), "13")
  tab.fire_event("Greta: Yet to vote", "click")
  tab.press("n")
  expect shown_counts(tab) == "13 1 13 1 0 4 2 0" and chairs(tab)[6] == :waiting
}

const check_it = "That count rested on a guess, so please check it."

test "saying who cast a typed vote adds a vote, and the page asks her to check the count" {
  tab = open_tab("/")
  tab.click("New")
  enter(tab, "Yes", "3")
  pick(tab, "Seat 6: Yet to vote", "Yes")
  expect tab.value(role(:field, "Yes")) == "4"
  expect messages(tab).has("Yes went from 3 to 4. {check_it}")

  enter(tab, "Yes", "3")
  expect tab.is_visible("Seat 6: Yes") and headline(tab).ends_with("Not settled")
  pick(tab, "Seat 7: Yet to vote", "No")
  expect score(tab) == "3–1, 3 yet to vote" and not tab.has_text(css(".page"), "went from")
}

test "under Names too, she's told of just the counts that rested on a guess" {
  tab = open_tab("/")
  enter(tab, "Present", "11")
  pick(tab, "Hiro: Yet to vote", "Yes")
  expect marked(tab) == ["Luis: Yet to vote (a guess)"] and messages(tab).is_empty()

  tab.click("Names")
  call_roll(tab, 11, "Yes")
  expect shown_counts(tab) == "13 1 12 1 0 6 2 0"
  expect messages(tab) == ["Present went from 11 to 12. {check_it}"]
}

test "the form doesn't suggest that a pick replaces a guess" {
  expect open_tab("/").texts(css(".room .hint"))
    == ["These numbers fill chairs by guessing. A pick changes only its own chair."]
}

// A mark about a vote is only ever on a chair that may vote.
type RealChair = SampleChair
  where it.guess is none | some(:attendance) or it.status is :yes | :no | :abstain | :waiting

type RealChairs = List<RealChair> where 1 <= it.size <= 4

test "a pick changes one chair, and names each count that it changes and that rested on a guess" (
  start: RealChairs,
  seat: u8,
  status: Status,
  is_under_names: Bool,
) {
  set_time_limit(120s)
  var seats = start.map(it => it.seat("Ada"))
  tab = open_meeting(Meeting { board: Board { seats } })
  index = Int(seat) % seats.size
  before = counted(chairs(tab))
  try_to_pick(tab, index + 1, status, is_under_names)
  seats[index] = Seat { name: seats[index].name, status }
  expect saved_meeting(tab).board.seats == seats

  guessed = start.filter(it => it.guess is not none)
  var expected = List<Text>()
  for place, field in Field.all {
    rested_on_a_guess = if field is :yes | :no | :abstain {
      guessed.any(it => it.status.label == field.label)
    } else {
      guessed.any(it => it.guess == :attendance)
    }

    after = tab.value(role(:field, field.label))
    if rested_on_a_guess and after != "{before[place]}" {
      expected.push("{field.label} went from {before[place]} to {after}.")
    }
  }

  request = if expected.size == 1 {
    check_it
  } else {
    "Those counts rested on a guess, so please check them."
  }

  expect messages(tab) == if expected.is_empty() { [] } else { ["{expected.join(" ")} {request}"] }
}

test "a warning outlasts other picks, and gives way to the next one or to Undo" {
  tab = open_tab("/")
  enter(tab, "Yes", "5")
  pick(tab, "Hiro: Yet to vote", "Yes")
  pick(tab, "Esi: No", "Abstained")
  wait(10s)
  expect messages(tab) == ["Yes went from 5 to 6. {check_it}"]

  tab.click("Imani: Yet to vote")
  tab.press("y")
  expect messages(tab) == ["Yes went from 6 to 7. {check_it}"]
  tab.click("Undo")
  expect messages(tab).is_empty()
}

test "one warning gives every count that a pick changed, and goes after 20 seconds" {
  tab = open_tab("/")
  enter(tab, "Present", "11")
  enter(tab, "No", "3")
  expect marked(tab) == ["Luis: No (a guess)"]
  tab.click("Names")
  call_roll(tab, 12, "Recused and absent")
  expect marked(tab).is_empty()

  wait(19s)
  expect messages(tab) == [
    "Present went from 11 to 10. Recused and absent went from 0 to 1. No went from 3 to 2. "
      + "Those counts rested on a guess, so please check them.",
  ]
  wait(2s)
  expect messages(tab).is_empty()
}
