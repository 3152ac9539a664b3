// No claim says what a view draws, so these tests open whole meetings and check what the page
// shows against the slow clerk.
import test_tabs { BrowserTab, css }
import ./clerk { Ring, moved, possible }
import ./rules/board { Board, Guess, Seat }
import ./rules/bylaws { Bylaws, MajorityBase, MajorityRule, Outcome, QuorumRule }
import ./rules/meeting { Meeting }
import ./rules/samples { Few, SampleBylaws }
import ./rules/tally { Status, Tally }
import ./secretary { headline, open_meeting, reasons, ring, rows }

with test_tabs

type SomeSeats = List<Status> where it.size <= 8

// The voters are there so that most of these meetings have a quorum.
test "the page agrees with the clerk" (
  rules: SampleBylaws,
  others: SomeSeats,
  yes: Few,
  no: Few,
  waiting: Few,
) {
  voters = List.filled(1 + yes, Status.yes)
    + List.filled(no, Status.no)
    + List.filled(waiting, Status.waiting)
  check_page(rules.bylaws(), others + voters)
}

// Generated meetings seldom hang on the quorum, so each reading also gets one by hand.
test "the page agrees with the clerk on each of its six readings" {
  bylaws = Bylaws { quorum: QuorumRule { counts_abstainers: false } }
  (votes, expected) = each(
    (Tally { yes: 5, waiting: 1, absent: 3 }, "Carries"),
    (Tally { yes: 1, no: 4, waiting: 1, recused_away: 1, absent: 2 }, "Fails"),
    (Tally { yes: 3, waiting: 1, abstain: 2, absent: 3 }, "No quorum"),
    (Tally { absent: 2, vacant: 1 }, "No quorum"),
    (Tally { yes: 2, no: 2, waiting: 2, absent: 3, vacant: 1 }, "Still open"),
    (Tally { yes: 3, waiting: 2, recused: 1, absent: 3 }, "Carries or void"),
    (Tally { no: 4, waiting: 2, absent: 3 }, "Fails or void"),
    (Tally { yes: 3, no: 2, abstain: 1, absent: 1 }, "Fails"),
  )

  seats = Status.all.flat_map(status => List.filled(votes.number(status), status))
  expect wording(possible(bylaws, seats)).2 == expected
  check_page(bylaws, seats)
}

fn check_page(bylaws: Bylaws, seats: [Status]) {
  // The clerk knows nothing of guesses, so the page agrees only if they make no difference.
  guesses: [Guess?; 4] = [none, :vote, :attendance, :withdrawal]
  chairs = List.filled_by(seats.size, i => Seat { status: seats[i], guess: guesses[i % 4] })
  tab = open_meeting(Meeting { board: Board { seats: chairs }, bylaws })

  tab.resize(390, 800)  // The ticker shows only on a narrow screen.
  check_verdict(tab, bylaws, seats)
  check_reasons(tab, bylaws, seats)
  check_minutes(tab, bylaws, seats)
  check_diagram(tab, bylaws, seats)
  check_map(tab, bylaws, seats)
  check_departures(tab, bylaws, seats)
  check_arrivals(tab, bylaws, seats)
  check_wordings(tab, bylaws, seats)
}

// The headline, the tag beside it, the badge in a table, and the color of all three.
fn wording(outcomes: [Outcome]) -> (Str, Str, Str, Str) {
  match outcomes {
    [:carries] => ("The motion carries.", "Settled", "Carries", "carries")
    [:defeated] => ("The motion fails.", "Settled", "Fails", "defeated")
    [:void] => ("There is no quorum.", "No valid vote", "No quorum", "void")
    [:carries, :void] => ("It hangs on the quorum.", "Not settled", "Carries or void", "open")
    [:defeated, :void] => ("It can no longer carry.", "Not settled", "Fails or void", "open")
    else => ("It could go either way.", "Not settled", "Still open", "open")
  }
}

fn number(seats: [Status], status: Status) -> Int { seats.count(seat => seat == status) }

fn check_verdict(tab: BrowserTab, bylaws: Bylaws, seats: [Status]) {
  outcomes = possible(bylaws, seats)
  (sentence, tag, _, tone) = wording(outcomes)
  expect headline(tab) == "{sentence} {tag}" and tab.count(css(".answer.tone-{tone}")) == 1

  (yes, no) = (number(seats, :yes), number(seats, :no))
  expect tab.texts(css(".ticker.tone-{tone}")) == ["{sentence} {yes}–{no}"]
  expect tab.texts(css(".score strong")) == ["{yes}–{no}"]
}

fn check_reasons(tab: BrowserTab, bylaws: Bylaws, seats: [Status]) {
  (quorum, outcomes) = (clerk.quorum(bylaws, seats), possible(bylaws, seats))
  [position, remaining, _, ..] = reasons(tab) else { panic("there are three reasons or more") }
  if outcomes == [:void] {
    expect figures(position) == [quorum.needed, quorum.count]
    return
  }

  needed = clerk.majority(bylaws, seats).needed
  silent = moved(seats, number(seats, :waiting), :waiting, :abstain)
  expect figures(position) == [number(seats, :yes), needed]
  expect position.contains("if the rest all vote")
    == (clerk.majority(bylaws, silent).needed < needed)
  if outcomes.size == 1 { return }

  yes = fewest(bylaws, seats, :yes, left => left == [:carries])
  no = fewest(bylaws, seats, :no, left => not left.has(:carries))
  abstain = fewest(bylaws, seats, :abstain, left => left == [:void])
  expect figure_before(remaining, "more yes") == yes
  expect figure_before(remaining, "more no") == (if no == 0 { none } else { no })
  expect figure_before(remaining, "more abstention") == abstain
  expect remaining.contains("It fails if the quorum holds.") == (no == 0)
  expect remaining.contains("Voting no can’t stop it.") == (no is none)
}

// The fewest of those yet to vote who would have to do this, to leave outcomes that pass the test.
fn fewest(
  bylaws: Bylaws,
  seats: [Status],
  choice: Status,
  is_enough: fn([Outcome]) -> Bool,
) -> Int? {
  for count in 0..=number(seats, :waiting) {
    if is_enough(possible(bylaws, moved(seats, count, :waiting, choice))) { return count }
  }

  none
}

// The numbers in a text, in order.
fn figures(text: Str) -> List<Int> {
  text.replace(",", "").replace(".", "").words().list().filter_map(word => word.to_int())
}

fn figure_before(text: Str, words: Str) -> Int? {
  (before, some(_)) = text.cut_text(words) else return none
  figures(before).last()
}

fn check_minutes(tab: BrowserTab, bylaws: Bylaws, seats: [Status]) {
  (outcomes, is_finished) = (possible(bylaws, seats), not seats.has(:waiting))
  minutes = tab.texts(css(".minutes")).join("")
  expect minutes.contains("The motion carried.") == (is_finished and outcomes == [:carries])
  expect minutes.contains("The motion failed.") == (is_finished and outcomes == [:defeated])
  expect minutes.contains("For want of a quorum") == (outcomes == [:void])

  quorum = clerk.quorum(bylaws, seats)
  expect minutes.contains(
    "A quorum required {quorum.needed}, and {quorum.count} counted toward it."
  )
  (recused, recused_away) = (number(seats, :recused), number(seats, :recused_away))
  var expected: List<Int> = [head_count(:present, seats), head_count(:in_office, seats)]
  if recused + recused_away > 0 { expected += [recused + recused_away, recused] }
  expected += [quorum.needed, quorum.count]
  if outcomes != [:void] {
    expected += [number(seats, :yes), number(seats, :no), number(seats, :abstain)]
    expected.push(
      if is_finished { clerk.majority(bylaws, seats).needed } else { number(seats, :waiting) }
    )
  }

  expect figures(minutes) == expected
  if is_finished and outcomes != [:void] {
    expect minutes.contains("with {clerk.majority(bylaws, seats).needed} required to carry.")
  }
}

fn check_diagram(tab: BrowserTab, bylaws: Bylaws, seats: [Status]) {
  for (name, it) in [
    ("quorum", clerk.quorum(bylaws, seats)),
    ("majority", clerk.majority(bylaws, seats)),
  ] {
    expect ring(tab, name) == it.marks
    expect tab.texts(css(".ring-{name} .figures")) == ["{it.count} of {it.whole} needs {it.needed}"]
    expect tab.count(css(".ring-{name} i")) == it.whole
    expect tab.count(css(".ring-{name} .filled")) == it.count
  }

  for status in Status.all {
    expect tab.count(css("button.status-{status.name}")) == number(seats, status)
  }
}

fn check_map(tab: BrowserTab, bylaws: Bylaws, seats: [Status]) {
  splits = clerk.endings(bylaws, seats)
  expect tab.count(css(".tile")) == splits.size
  for (yes, no, outcome) in splits {
    abstain = number(seats, :waiting) - yes - no
    title = "{yes} yes, {no} no, {abstain} abstaining: {wording([outcome]).2}"
    tile = ".tile.tone-{outcome.name}[aria-label='{title}']"
    expect tab.count(css(tile)) == 1
    if number(seats, :waiting) <= 6 {
      expect tab.texts(css("{tile} span"))
        == ["{number(seats, :yes) + yes}–{number(seats, :no) + no}"]
    }
  }
}

fn row(change: Str, bylaws: Bylaws, seats: [Status]) -> Text {
  (quorum, majority) = (clerk.quorum(bylaws, seats), clerk.majority(bylaws, seats))
  "{change} | {cell(quorum)} | {cell(majority)} | {wording(possible(bylaws, seats)).2}"
}

fn cell(it: Ring) -> Text { "{it.count} of {it.whole}, needs {it.needed}" }

fn check_departures(tab: BrowserTab, bylaws: Bylaws, seats: [Status]) {
  var expected = List<Text>(), one_voids = false
  for (who, label) in [
    (Status.yes, "A yes voter"),
    (Status.no, "A no voter"),
    (Status.abstain, "An abstainer"),
    (Status.waiting, "Someone yet to vote"),
    (Status.recused, "A recused member"),
  ] {
    if not seats.has(who) { continue }
    left = moved(seats, 1, who, if who == :recused { :recused_away } else { :absent })
    expected.push(row(label, bylaws, left))
    if possible(bylaws, left) == [:void] and possible(bylaws, seats) != [:void] { one_voids = true }
  }

  if expected.is_empty() {
    expect tab.is_visible("Nobody is in the room.")
  } else {
    expect rows(tab, "departures") == expected
  }

  expect reasons(tab)[2].starts_with("One departure would void it.") == one_voids
  expect tab.is_visible(css(".urgent")) == one_voids
}

fn check_arrivals(tab: BrowserTab, bylaws: Bylaws, seats: [Status]) {
  outcomes = possible(bylaws, seats)
  (shown, in_answer) = (tab.texts(css(".arrivals")), reasons(tab)[3..])
  is_anyone_out = seats.has(:absent) or seats.has(:recused_away)
  if not is_anyone_out or outcomes is not [:carries] | [:defeated] {
    expect shown.is_empty() and in_answer.is_empty()
    return
  }

  var enough = List<Int>()
  for voters in 0..=number(seats, :absent) {
    for recused in 0..=number(seats, :recused_away) {
      fuller = moved(moved(seats, voters, :absent, :waiting), recused, :recused_away, :recused)
      if possible(bylaws, fuller) != outcomes { enough.push(voters + recused) }
    }
  }

  match enough.min() {
    some(least) => expect shown[0].starts_with("If {least} absent member") and in_answer == shown
    none => expect shown == ["Late arrivals couldn’t change the result."] and in_answer.is_empty()
  }
}

// How many a reader would take each wording to mean.
fn head_count(base: MajorityBase, seats: [Status]) -> Int {
  seats.count(seat => match base {
    :cast => seat is :yes | :no | :waiting
    :present => seat is not :absent | :recused_away | :vacant
    :in_office => seat != :vacant
    :seats => true
  })
}

fn check_wordings(tab: BrowserTab, bylaws: Bylaws, seats: [Status]) {
  var expected = List<Text>()
  if bylaws.majority.requirement.share is not none {
    for base in MajorityBase.all {
      yours = if base == bylaws.majority.base { " (yours)" } else { "" }
      amended = Bylaws { ..bylaws, majority: MajorityRule { ..bylaws.majority, base } }

      // The label has to account for everyone in its group who isn't in the denominator.
      missing = head_count(base, seats) - clerk.majority(amended, seats).whole
      less = if missing == 0 { "" } else { ", less {missing} recused" }
      expected.push(row("The {base.label}{less}{yours}", amended, seats))
    }
  }

  expect rows(tab, "wordings") == expected
}
