import test_tabs { open_tab }
import ./examples
import ./secretary {
  copy_link, headline, reasons, reload_with, results, saved_meeting, shown_counts,
}

with test_tabs

// The address of a meeting with five yes votes, under a two-thirds rule.
fn shared_address() -> Text {
  tab = open_tab("/", browser: "sender")
  tab.type("Motion", "Café #2, 100%")
  tab.click("Yes: one more")
  tab.click("Majority: 2/3")
  copy_link(tab)
}

test "a link opens the same vote elsewhere, and a reload keeps what's added" {
  tab = open_tab(shared_address())
  expect tab.value("Motion") == "Café #2, 100%"
  expect reasons(tab)[0] == "It has 5 yes votes, and needs 7 if the rest all vote."
  tab.click("No: one more")
  tab.reload()
  expect shown_counts(tab) == "13 1 10 1 0 5 3 0" and not tab.is_visible("Keep mine")
}

test "a link asks before it replaces someone's own meeting" {
  address = shared_address()
  own = open_tab("/")
  own.click("New")
  own.type("Motion", "Hire an auditor")
  tab = open_tab(address)
  tab.click("Keep mine")
  expect shown_counts(tab) == "7 0 7 0 0 0 0 0"
  tab.visit(address)
  tab.click("Open it")
  expect shown_counts(tab) == "13 1 10 1 0 5 2 0"
}

test "a link that's cut short is refused" {
  tab = open_tab(shared_address().first_bytes(200))
  expect tab.is_visible("That link is damaged, so its meeting wasn’t opened.")
  expect shown_counts(tab) == "13 1 10 1 0 4 2 0"
}

test "a link can't bring in a fraction that the form would refuse" {
  honest = json.encode(examples.close_vote)
  expect decode(codec.base64_url(honest)) == examples.close_vote
  expect decode(codec.base64_url(honest.replace(`"denominator":2`, `"denominator":0`))) is none
  expect decode(codec.base64_url(honest.replace(`"numerator":1`, `"numerator":3`))) is none
}

test "a link can't bring in a minimum of nobody, or a share that nobody could reach" {
  honest = json.encode(examples.close_vote)
  (right, forged) = each((`"minimum":1`, `"minimum":0`), (`"numerator":1`, `"numerator":2`))
  expect honest.contains(right) and decode(codec.base64_url(honest.replace(right, forged))) is none
}

test "a link's board has from 1 to 60 seats" {
  size = each(0, 1, 60, 61)
  seats = List.filled(size, `{"name":"","status":"yes"}`).join(",")
  meeting = decode(codec.base64_url(`{"board":{"seats":[` + seats + `]}}`))
  expect meeting?.board.seats.size == (if size is 1 | 60 { some(size) } else { none })
}

test "a link to the meeting that's already open asks nothing" {
  address = shared_address()
  tab = open_tab(address, browser: "sender")
  expect shown_counts(tab) == "13 1 10 1 0 5 2 0" and not tab.is_visible("Keep mine")
}

// A 2–1 vote, as the first version of the page wrote it. Its bylaws' requirements are left to fill.
const first_format = `{"motion":"Adjourn","board":{"seats":[{"name":"Ada","status":"yes"},`
  + `{"name":"Ben","status":"yes"},{"name":"Cy","status":"no"},{"name":"","status":"absent"}]},`
  + `"bylaws":{"quorum":{"requirement":QUORUM,"base":"in_office","recused":"counted",`
  + `"counts_abstainers":true},"majority":{"requirement":MAJORITY,"base":"cast",`
  + `"keeps_recused":false}}}`

fn first_requirement(is_fixed: Bool, minimum: Int) -> Text {
  share = if is_fixed { "null" } else { `{"comparison":"more_than","numerator":1,"denominator":2}` }
  `{"share":` + share + `,"minimum":` + "{minimum}}"
}

test "a meeting that the first version saved or linked opens with the same verdict, and no marks" {
  (quorum, majority, verdict, position) = each(
    ((false, 1), (false, 1), "The motion carries. Settled", "It has 2 yes votes, and needs 2."),
    ((false, 1), (false, 3), "The motion fails. Settled", "It has 2 yes votes, and needs 3."),
    ((true, 2), (true, 1), "The motion carries. Settled", "It has 2 yes votes, and needs 1."),
    ((true, 2), (true, 3), "The motion fails. Settled", "It has 2 yes votes, and needs 3."),
    (
      (true, 4),
      (false, 1),
      "There is no quorum. No valid vote",
      "A quorum takes 4 members, and the count is 3.",
    ),
  )

  text = first_format
    .replace("QUORUM", first_requirement(quorum.0, quorum.1))
    .replace("MAJORITY", first_requirement(majority.0, majority.1))
  saved = open_tab("/")
  reload_with(saved, text)
  for tab in [saved, open_tab("/#{codec.base64_url(text)}", browser: "other")] {
    expect headline(tab) == verdict and reasons(tab)[0] == position
    expect saved_meeting(tab).board.seats.all(seat => seat.guess is none)
    expect results(tab).is_empty() and not tab.is_checked("For this motion only")
  }
}
