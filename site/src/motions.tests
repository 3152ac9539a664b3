// A meeting of several motions.
import test_tabs { BrowserTab, css, open_tab, role, wait }
import ./examples
import ./rules/meeting { Meeting }
import ./secretary {
  attendance, call_roll, copy_link, copy_minutes, enter, link_to, marked, pick, press, question,
  record, reopen, results, saved_meeting, score, shown_counts,
}

with test_tabs

const box = "For this motion only"

const first = "1. Motion: “Relicense the compiler under Apache 2.0”. "
  + "Present: 10 of the 12 members in office. Recused: 1, with 1 in the room. "
  + "A quorum required 7, and 10 counted toward it. "
  + "The vote was 6 for, 2 against and 1 abstaining, with 5 required to carry. The motion carried.\n"
  + "{attendance} Recused: Jonas. For: Amara, Bao, Carmen, Dmitri, Greta, Hiro. "
  + "Against: Esi, Farid. Abstaining: Imani."

const second = "2. Motion: “Add term limits”. Present: 10 of the 12 members in office. "
  + "A quorum required 7, and 10 counted toward it. "
  + "The vote was 7 for, 3 against and 0 abstaining, with 8 required to carry. The motion failed.\n"
  + attendance

fn after_one_motion() -> BrowserTab {
  tab = open_tab("/")
  pick(tab, "Greta: Yet to vote", "Yes")
  pick(tab, "Hiro: Yet to vote", "Yes")
  pick(tab, "Imani: Yet to vote", "Abstained")
  record(tab)
  tab
}

fn after_two_motions() -> BrowserTab {
  tab = after_one_motion()
  tab.type("Motion", "Add term limits")
  tab.click(box)
  tab.click("Majority: at least")
  tab.click("Majority: 2/3")
  tab.type("Majority: share of", "of the members in office")
  tab.reload()
  enter(tab, "Yes", "7")
  enter(tab, "No", "3")
  record(tab)
  tab
}

// The majority as its form shows it.
fn majority(tab: BrowserTab) -> Text {
  comparison = tab.texts(css("[aria-label='Majority: kind of threshold'] [aria-pressed=true]"))[0]
  "{comparison} {tab.value("Majority: fraction")} {tab.value("Majority: share of")}"
}

test "a recorded motion names everyone, and the next starts afresh" {
  tab = after_one_motion()
  expect tab.value("Motion") == "" and score(tab) == "0–0, 10 yet to vote"
  expect tab.is_visible("Jonas: Yet to vote")
  expect copy_minutes(tab) == first
  expect "1. {tab.texts(css(".recorded li p")).join("\n")}" == first
}

test "a majority for one motion decides it, and then gives way to the usual one" {
  tab = after_two_motions()
  expect majority(tab) == "more than 1/2 cast" and not tab.is_checked(box)
  expect marked(tab).is_empty()
  expect copy_minutes(tab) == "{first}\n\n{second}"
}

test "later names and absences leave the earlier motions as they were" {
  tab = after_two_motions()
  tab.click("Names")
  tab.type("Seat 1", "Ada")
  tab.type("Seat 6", "")
  tab.click("Done")
  for name in ["Bao", "Carmen", "Dmitri", "Esi"] { pick(tab, "{name}: Yet to vote", "Absent") }
  tab.click("Record this motion")
  expect question(tab)
    == "There would be no quorum, so the motion would not be decided. Nobody would become an abstainer."
  tab.click("Record it")
  tab.reload()

  expect copy_minutes(tab)
    == "{first}\n\n{second}\n\n3. Present: 6 of the 12 members in office. "
      + "A quorum required 7, and 6 counted toward it. For want of a quorum, the motion was not decided.\n"
      + "Present: Ada, Seat 6, Greta, Hiro, Imani, Jonas. Absent: Bao, Carmen, Dmitri, Esi, Kavya, Luis."
  expect tab.texts(css(".recorded h3")) == ["Motion 1", "Motion 2", "Motion 3"]
  expect results(tab) == ["Carried", "Failed", "No quorum"]
}

test "the question warns when those yet to vote would break the quorum by abstaining" {
  tab = open_tab("/")
  tab.click("Examples")
  tab.click("Abstaining to break the quorum")
  before = saved_meeting(tab)
  tab.click("Record this motion")
  expect question(tab)
    == "There would be no quorum, so the motion would not be decided. "
      + "5 members yet to vote would be recorded as abstaining."
  tab.click("Not yet")
  expect saved_meeting(tab) == before and results(tab).is_empty()

  record(tab)
  expect copy_minutes(tab).ends_with(
    "A quorum required 7, and 4 counted toward it. For want of a quorum, the motion was not decided.\n"
      + "Present: Amara, Bao, Carmen, Dmitri, Esi, Farid, Greta, Hiro, Imani. Absent: Jonas, Kavya, Luis."
  )

  reopen(tab)
  expect score(tab) == "3–1, 5 yet to vote" and saved_meeting(tab) == before
}

test "a guess about attendance keeps the names out, until it's confirmed" {
  tab = open_tab("/")
  enter(tab, "Present", "11")
  tab.click("Record this motion")
  expect question(tab).contains("keeps all names out of the record: Luis’s chair.")
  tab.click("Record it")
  expect copy_minutes(tab).lines().size == 1 and tab.count(css(".roll")) == 0
  expect tab.is_visible("Luis: Yet to vote (a guess)")

  tab.click("Undo")
  tab.click("Names")
  call_roll(tab, 12, "Yet to vote")
  call_roll(tab, 10, "Recused and absent")
  tab.click("Done")
  record(tab)
  expect tab.is_visible("Jonas: Absent") and score(tab) == "0–0, 10 yet to vote"
  expect copy_minutes(tab)
    == "1. Motion: “Relicense the compiler under Apache 2.0”. Present: 10 of the 12 members in office. "
      + "Recused: 1, with 0 in the room. A quorum required 7, and 10 counted toward it. "
      + "The vote was 4 for, 2 against and 4 abstaining, with 4 required to carry. The motion carried.\n"
      + "Present: Amara, Bao, Carmen, Dmitri, Esi, Farid, Greta, Hiro, Imani, Luis. "
      + "Absent: Jonas, Kavya. Recused: Jonas. For: Amara, Bao, Carmen, Dmitri. Against: Esi, Farid. "
      + "Abstaining: Greta, Hiro, Imani, Luis."
}

test "counts that don't add up are refused, and a count that's still in its field is recorded" {
  is_safari = each(false, true)
  tab = open_tab("/")
  tab.click("New")
  if each(false, true) { enter(tab, "Yes", "8") } else { tab.type(role(:field, "Yes"), "8") }
  press(tab, "Record this motion", is_safari)
  expect not tab.is_visible("Record it") and results(tab).is_empty()
  expect tab.is_visible(
    "The motion wasn’t recorded. These numbers don’t add up. "
      + "There are more votes and abstentions (8) than members present who may vote (7)."
  )

  enter(tab, "Yes", "4")
  tab.type(role(:field, "No"), "3")
  press(tab, "Record this motion", is_safari)
  expect question(tab).starts_with("The motion would carry, with 4 for and 3 against. Nobody")
  tab.click("Record it")
  expect copy_minutes(tab)
    == "1. Present: 7 of the 7 members in office. A quorum required 4, and 7 counted toward it. "
      + "The vote was 4 for, 3 against and 0 abstaining, with 4 required to carry. The motion carried."
}

test "a vote that another tab changes while she's asked isn't recorded unseen" {
  (tab, other) = (open_tab("/"), open_tab("/"))
  tab.click("Record this motion")
  if each(false, true) { enter(other, "No", "5") } else { record(other) }
  wait(1s)
  theirs = saved_meeting(other)
  tab.click("Record it")
  expect saved_meeting(tab) == theirs
  expect tab.is_visible("The motion wasn’t recorded. The meeting changed while you were asked.")
}

test "a reopened motion comes back with its votes, its marks and its own majority" {
  set_time_limit(120s)
  tab = after_two_motions()
  tab.reload()
  reopen(tab)
  expect results(tab) == ["Carried"] and tab.value("Motion") == "Add term limits"
  expect score(tab) == "7–3, yes to no" and marked(tab).size == 10
  expect majority(tab) == "at least 2/3 in_office" and tab.is_checked(box)

  enter(tab, "No", "2")
  enter(tab, "Yes", "8")
  record(tab)
  expect tab.texts(css(".recorded li:nth-child(2) p"))[0].ends_with(
    "The vote was 8 for, 2 against and 0 abstaining, with 8 required to carry. The motion carried."
  )
  expect majority(tab) == "more than 1/2 cast"

  tab.click("Undo")
  expect results(tab) == ["Carried"] and score(tab) == "8–2, yes to no" and tab.is_checked(box)
}

test "reopening asks, drops counts that don't add up, and is one step of Undo" {
  tab = open_tab("/")
  record(tab)
  tab.click("Quorum: 3/4")
  later = saved_meeting(tab)
  enter(tab, "Yes", "20")
  tab.click("Reopen")
  tab.click("Leave it")
  expect saved_meeting(tab) == later and shown_counts(tab) == "13 1 10 0 0 20 0 0"

  reopen(tab)
  expect saved_meeting(tab) == examples.close_vote and shown_counts(tab) == "13 1 10 1 0 4 2 0"
  tab.click("Undo")
  expect saved_meeting(tab) == later
}

test "a reopened motion's fixed number still has its own fraction to go back to" {
  tab = open_tab("/")
  tab.click(box)
  tab.click("Majority: 3/4")
  tab.click("Majority: a number")
  record(tab)
  tab.click("Majority: 1/3")
  tab.click("Majority: a number")
  record(tab)

  for fraction in ["1/3", "3/4"] {
    reopen(tab)
    tab.click("Majority: more than")
    expect tab.value("Majority: fraction") == fraction
  }
}

test "clearing the minutes asks, removes nothing else, and is one step of Undo" {
  set_time_limit(120s)
  tab = after_two_motions()
  tab.type("Motion", "Adjourn")
  tab.click(box)
  pick(tab, "Bao: Yet to vote", "Recused")
  before = saved_meeting(tab)
  tab.click("Clear the minutes")
  expect question(tab).starts_with("2 recorded motions would go.")
  tab.click("Keep them")
  expect saved_meeting(tab) == before

  tab.click("Clear the minutes")
  tab.click("Clear them")
  expect results(tab).is_empty() and saved_meeting(tab) == Meeting { ..before, minutes: [] }
  tab.click("Undo")
  expect copy_minutes(tab) == "{first}\n\n{second}"
}

test "her yes doesn't take away a motion that another tab recorded while she was asked" {
  (button, accept) =
    each(("Reopen", "Reopen it"), ("Clear the minutes", "Clear them"), ("New", "Open it"))
  (tab, other) = (open_tab("/"), open_tab("/"))
  record(tab)
  wait(1s)
  tab.click(button)
  record(other)
  wait(1s)
  tab.click(accept)
  expect results(tab) == ["Carried", "Failed"]
  expect tab.is_visible("Nothing was done, since the minutes changed while you were asked.")
}

test "a link holds no recorded motions, and says how many it would replace, as New does" {
  set_time_limit(120s)
  tab = after_two_motions()
  before = saved_meeting(tab)
  link = copy_link(tab)
  for address in [link, link_to(before)] {
    other = open_tab(address, browser: "other")
    expect score(other) == "0–0, 10 yet to vote" and results(other).is_empty()
    other.close()
  }

  tab.visit(link)
  expect question(tab).ends_with(" 2 recorded motions would go too.")
  tab.click("Keep mine")
  tab.click("New")
  expect question(tab).ends_with(" 2 recorded motions would go too.")
  tab.click("Keep mine")
  expect saved_meeting(tab) == before
}
