// A majority for one motion.
import codec
import json
import test_tabs { BrowserTab, css, open_tab }
import ./examples
import ./rules/bylaws { MajorityRule }
import ./rules/meeting { Meeting }
import ./rules/threshold { Requirement, Threshold }
import ./secretary { Bylaw, copy_link, enter, link_to, record, reopen, results, saved_meeting }

with test_tabs

const box = "For this motion only"
const usual = examples.close_vote.bylaws.majority

const special = MajorityRule {
  requirement: Requirement {
    share: Threshold { comparison: :at_least, numerator: 2, denominator: 3 },
    minimum: 5,
  },
  base: :in_office,
  keeps_recused: true,
}

// Changes every one of the majority's settings.
fn set_special(tab: BrowserTab) {
  tab.click("Majority: at least")
  tab.click("Majority: 2/3")
  enter(tab, "Minimum yes votes", "5")
  tab.type("Majority: share of", "of the members in office")
  tab.click("That includes the recused")
}

fn majority(tab: BrowserTab) -> MajorityRule { saved_meeting(tab).bylaws.majority }

test "unticking brings back all of the majority's settings and none of the quorum's, after a reload too" {
  tab = open_tab("/")
  tab.click(box)
  expect majority(tab) == usual
  set_special(tab)
  tab.click("Quorum: 3/4")
  tab.reload()
  expect tab.is_checked(box) and majority(tab) == special

  tab.click(box)
  expect not tab.is_checked(box) and majority(tab) == usual
  expect tab.value("Majority: fraction") == "1/2" and tab.value("Quorum: fraction") == "3/4"
}

test "ticking and unticking are each one step of Undo" {
  tab = open_tab("/")
  tab.click(box)
  tab.click("Undo")
  expect not tab.is_checked(box) and tab.is_disabled("Undo")

  tab.click("Redo")
  set_special(tab)
  tab.click(box)
  tab.click("Undo")
  expect tab.is_checked(box) and majority(tab) == special
}

test "the fraction behind a usual fixed number outlasts a majority for one motion" {
  tab = open_tab("/")
  set_special(tab)
  tab.click("Majority: a number")
  tab.click(box)
  tab.click("Majority: at least")
  expect majority(tab) == special

  tab.click("Majority: 3/4")
  tab.click("Majority: a number")
  tab.click(box)
  expect tab.value("Yes votes needed") == "8"
  tab.click("Majority: at least")
  expect majority(tab) == special
}

test "a link holds the majority in force, and neither the box nor what it remembers" {
  tab = open_tab("/")
  tab.click(box)
  set_special(tab)
  ticked = saved_meeting(tab)
  plain = Meeting { ..ticked, usual_majority: none }
  expect copy_link(tab) == "/#{codec.base64_url(json.encode(plain.vote()))}"

  other = open_tab(each(copy_link(tab), link_to(ticked)), browser: "other")
  expect not other.is_checked(box) and saved_meeting(other) == plain
}

// A threshold as its form shows it, such as "at least 2/3, minimum 5".
fn shown(tab: BrowserTab, subject: Str, bylaw: Bylaw) -> Text {
  kind = tab.texts(css("[aria-label='{subject}: kind of threshold'] [aria-pressed=true]"))[0]
  "{kind} {tab.value(bylaw.fraction)}, minimum {tab.value(bylaw.minimum)}"
}

fn shown_quorum(tab: BrowserTab) -> Text { shown(tab, "Quorum", :quorum) }
fn shown_majority(tab: BrowserTab) -> Text { shown(tab, "Majority", :majority) }

test "the fractions that are set aside follow recording, Reopen, Undo and Redo" {
  tab = open_tab("/")
  tab.click("Quorum: at least")
  tab.click("Quorum: 2/3")
  enter(tab, "Minimum attendance", "5")
  tab.click("Quorum: a number")
  tab.click(box)
  tab.click("Majority: 3/4")
  tab.click("Majority: a number")
  expect tab.value("Members needed") == "8" and tab.value("Yes votes needed") == "7"

  record(tab)
  expect results(tab) == ["Failed"] and not tab.is_checked(box)
  expect shown_majority(tab) == "more than 1/2, minimum 1"
  tab.click("Quorum: more than")
  expect shown_quorum(tab) == "more than 2/3, minimum 5"

  reopen(tab)
  expect tab.value("Members needed") == "8" and tab.value("Yes votes needed") == "7"
  tab.click("Undo")
  expect shown_majority(tab) == "more than 1/2, minimum 1" and not tab.is_checked(box)

  tab.click("Redo")
  tab.click("Quorum: at least")
  tab.click("Majority: more than")
  expect shown_quorum(tab) == "at least 2/3, minimum 5"
  expect shown_majority(tab) == "more than 3/4, minimum 1" and tab.is_checked(box)
  tab.click(box)
  expect shown_majority(tab) == "more than 1/2, minimum 1"
}
