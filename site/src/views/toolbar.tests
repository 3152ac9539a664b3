import test_tabs { BrowserTab, css, open_tab, role }
import ../secretary {
  enter, headline, link_to, pick, question, record, saved_meeting, shown_counts,
}

with test_tabs

type Work = motion | name | vote | bylaw | unfinished_count | one_off | minutes
type Opener = new_button | example | link

fn do_work(tab: BrowserTab, work: Work) {
  match work {
    :motion => tab.type("Motion", "Hire an auditor")
    :name => {
      tab.click("Names")
      tab.type("Seat 2", "Zoë")
      tab.click("Done")
    }
    :vote => pick(tab, "Hiro: Yet to vote", "No")
    :bylaw => tab.click("Quorum: 2/3")
    :unfinished_count => enter(tab, "Seats", "9")
    :one_off => tab.click("For this motion only")
    :minutes => record(tab)
  }
}

// Returns the meeting that was asked for.
fn ask_for_another(tab: BrowserTab, opener: Opener) -> Meeting {
  match opener {
    :new_button => {
      tab.click("New")
      examples.blank
    }
    :example => {
      tab.click("Examples")
      tab.click(examples.all[1].title)
      examples.all[1].meeting
    }
    :link => {
      shared = Meeting { ..examples.blank, motion: "Adjourn" }
      tab.visit(link_to(shared))
      shared
    }
  }
}

test "whatever she has entered is replaced only once she agrees" {
  (work, opener) = (each(Work.all), each(Opener.all))
  tab = open_tab("/")
  do_work(tab, work)
  hers = (saved_meeting(tab), shown_counts(tab))

  _ = ask_for_another(tab, opener)
  expect saved_meeting(tab) == hers.0
  tab.click("Keep mine")
  expect (saved_meeting(tab), shown_counts(tab)) == hers

  other = ask_for_another(tab, opener)
  tab.click("Open it")
  expect saved_meeting(tab) == other
  tab.click("Undo")
  expect saved_meeting(tab) == hers.0
}

test "a meeting that she hasn't touched is replaced without a question" {
  (first, second) = (each(Opener.new_button, Opener.example), each(Opener.all))
  tab = open_tab("/")
  _ = ask_for_another(tab, first)
  other = ask_for_another(tab, second)
  expect saved_meeting(tab) == other and not tab.is_visible("Keep mine")
}

test "a recorded motion is counted in the question, even if the table is as New would leave it" {
  opener = each(Opener.all)
  tab = open_tab("/")
  tab.click("New")
  record(tab)
  expect saved_meeting(tab).vote() == examples.blank.vote()
  _ = ask_for_another(tab, opener)
  expect question(tab).ends_with("saved in this browser. 1 recorded motion would go too.")
}

test "each example shows what its title promises" {
  tab = open_tab("/")
  for (title, expected) in [
    ("Exactly half", "The motion fails. Settled"),
    ("Someone has a train to catch", "The motion carries. Settled"),
    ("A full room with no quorum", "There is no quorum. No valid vote"),
    ("Six to one, and it fails", "The motion fails. Settled"),
    ("Abstaining to break the quorum", "It could go either way. Not settled"),
  ] {
    tab.click("Examples")
    tab.click(title)
    expect headline(tab) == expected
    expect tab.is_visible(css(".urgent")) == title.contains("train")
  }
}

test "a new meeting starts empty, and Undo brings back the old one" {
  tab = open_tab("/")
  tab.click("New")
  tab.click("New")
  expect shown_counts(tab) == "7 0 7 0 0 0 0 0" and tab.value("Motion") == ""
  tab.click("Undo")
  expect shown_counts(tab) == "13 1 10 1 0 4 2 0"
}

test "looking at an example doesn't cost her the meeting that she saved" {
  tab = open_tab("/")
  tab.type("Motion", "Hire an auditor")
  tab.click("Examples")
  tab.click("Exactly half")
  tab.reload()
  expect tab.value("Motion") == "Hire an auditor"
}
