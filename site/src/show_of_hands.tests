// "The rest vote yes".
import test_tabs { css, open_tab, role, wait }
import ./examples
import ./rules/meeting { Meeting }
import ./secretary {
  attendance, copy_minutes, enter, headline, link_to, marked, open_in_chromium, open_meeting, pick,
  press, question, reasons, record, results, saved_meeting, score, shown_counts,
}

with test_tabs

const rest = "The rest vote yes"

const first = "1. Motion: “Relicense the compiler under Apache 2.0”. "
  + "Present: 10 of the 12 members in office. Recused: 1, with 1 in the room. "
  + "A quorum required 7, and 10 counted toward it. "
  + "The vote was 7 for, 2 against and 0 abstaining, with 5 required to carry. The motion carried.\n"
  + "{attendance} Recused: Jonas. For: Amara, Bao, Carmen, Dmitri, Greta, Hiro, Imani. "
  + "Against: Esi, Farid."

const second = "2. Motion: “Approve the accounts”. Present: 10 of the 12 members in office. "
  + "A quorum required 7, and 10 counted toward it. "
  + "The vote was 8 for, 1 against and 1 abstaining, with 5 required to carry. The motion carried.\n"
  + "{attendance} For: Amara, Carmen, Dmitri, Farid, Greta, Hiro, Imani, Jonas. "
  + "Against: Esi. Abstaining: Bao."

test "a show of hands is saved and named in the minutes, and any chair can be changed after it" {
  tab = open_tab("/")
  tab.click(rest)
  tab.reload()
  expect score(tab) == "7–2, yes to no" and headline(tab) == "The motion carries. Settled"
  expect marked(tab).is_empty()
  record(tab)
  expect copy_minutes(tab) == first

  tab.type("Motion", "Approve the accounts")
  pick(tab, "Esi: Yet to vote", "No")
  tab.click(rest)
  expect score(tab) == "9–1, yes to no"
  pick(tab, "Bao: Yes", "Abstained")
  record(tab)
  expect copy_minutes(tab) == "{first}\n\n{second}"
}

test "a second press says that nobody is yet to vote, and the first is one step of Undo" {
  complaint = "No votes were added. Nobody is yet to vote."
  tab = open_tab("/")
  tab.click(rest)
  expect not tab.is_visible(complaint)
  tab.click(rest)
  expect tab.is_visible(complaint)

  tab.click("Undo")
  expect score(tab) == "4–2, 3 yet to vote" and saved_meeting(tab) == examples.close_vote
  tab.click("Redo")
  expect score(tab) == "7–2, yes to no" and results(tab).is_empty()
}

test "a majority for one motion decides a show of hands, and stays in force" {
  tab = open_tab("/")
  tab.click("For this motion only")
  tab.click("Majority: at least")
  tab.click("Majority: 2/3")
  tab.type("Majority: share of", "of the members in office")
  before = saved_meeting(tab)
  tab.click(rest)
  expect score(tab) == "7–2, yes to no" and headline(tab) == "The motion fails. Settled"
  expect reasons(tab)[0] == "It has 7 yes votes, and needs 8."
  expect tab.is_checked("For this motion only")
  expect Meeting { ..saved_meeting(tab), board: before.board } == before
}

test "counts that don't add up are refused, and a count that's still in its field comes first" {
  tab = open_tab("/")
  is_safari = each(false, true)
  tab.click("New")
  if each(false, true) { enter(tab, "Yes", "8") } else { tab.type(role(:field, "Yes"), "8") }
  press(tab, rest, is_safari)
  expect tab.is_visible(
    "No votes were added. These numbers don’t add up. "
      + "There are more votes and abstentions (8) than members present who may vote (7)."
  )
  expect shown_counts(tab) == "7 0 7 0 0 8 0 0" and saved_meeting(tab) == examples.blank

  enter(tab, "Yes", "0")
  tab.type(role(:field, "No"), "2")
  press(tab, rest, is_safari)
  expect score(tab) == "5–2, yes to no"
  record(tab)
  expect copy_minutes(tab)
    == "1. Present: 7 of the 7 members in office. A quorum required 4, and 7 counted toward it. "
      + "The vote was 5 for, 2 against and 0 abstaining, with 4 required to carry. The motion carried."
}

test "the answer is the one that typing the same counts gives" {
  meeting = each(examples.all).meeting
  (pressed, typed) = (open_meeting(meeting), open_tab(link_to(meeting), browser: "other"))
  pressed.click(rest)
  enter(typed, "Yes", "{meeting.board.seats.count(seat => seat.status is :yes | :waiting)}")
  expect shown_counts(pressed) == shown_counts(typed)
  expect headline(pressed) == headline(typed) and reasons(pressed) == reasons(typed)
}

test "a count that she typed and took back doesn't keep the voters out of the minutes" {
  (label, typed, was) = each(("Yes", "6", "4"), ("Yes", "2", "2"), ("No", "3", "2"))
  tab = open_tab("/")
  for count in [typed, was] { enter(tab, label, count) }
  expect not marked(tab).is_empty()
  tab.click(rest)
  record(tab)
  expect copy_minutes(tab) == first
}

test "a show of hands doesn't confirm who's in the room, or whom a count chose" {
  no_voters = "{attendance} Recused: Jonas."
  (label, count, chair, roll) = each(
    ("Present", "11", "Luis: Yes (a guess)", ""),
    ("Recused, in the room", "0", "Jonas: Yes (a guess)", ""),
    ("Yes", "5", "Greta: Yes (a guess)", no_voters),
    ("No", "3", "Greta: No (a guess)", no_voters),
    ("No", "1", "Farid: Yes (a guess)", no_voters),  // It may be Esi who changed her mind.
  )

  tab = open_tab("/")
  enter(tab, label, count)
  tab.reload()
  tab.click(rest)
  expect marked(tab) == [chair]
  tab.click("Record this motion")
  expect question(tab).contains("out of the record: {chair.cut(':').0}’s chair.")
  tab.click("Record it")
  expect tab.texts(css(".roll")).join("") == roll
}

test "an abstention that a count took back keeps the voters out of that motion's roll, and no other" {
  tab = open_tab("/")
  pick(tab, "Greta: Yet to vote", "Abstained")
  enter(tab, "Abstained", "0")
  tab.click(rest)
  expect score(tab) == "7–2, yes to no" and marked(tab) == ["Greta: Yes (a guess)"]

  tab.click("Record this motion")
  expect question(tab).contains("out of the record: Greta’s chair.")
  tab.click("Record it")
  expect tab.texts(css(".roll")) == ["{attendance} Recused: Jonas."] and marked(tab).is_empty()
}

test "once a count has taken back every no, a show of hands leaves nobody in doubt" {
  tab = open_tab("/")
  enter(tab, "No", "0")
  tab.click(rest)
  expect score(tab) == "9–0, yes to no" and marked(tab).is_empty()
}

test "a press keeps the no that another tab has just recorded" {
  (tab, other) = (open_tab("/"), open_tab("/"))
  pick(other, "Hiro: Yet to vote", "No")
  wait(1s)
  tab.click(rest)
  wait(1s)
  for either in [tab, other] { expect score(either) == "6–3, yes to no" }
}

test "on a phone the button is beside Clear votes, and a tap enters a last count first" {
  set_time_limit(120s)
  tab = open_in_chromium()
  tab.resize(340, 700)
  (button, clear) = (tab.bounding_box(rest), tab.bounding_box("Clear votes"))
  expect button.y == clear.y and button.height == clear.height and button.width >= clear.width
  expect not tab.overflows_horizontally(css("html"))

  tab.type(role(:field, "No"), "3")
  tab.tap(rest)
  expect score(tab) == "6–3, yes to no"
}

test "at 1280 by 800, Record this motion shows without scrolling" {
  set_time_limit(120s)
  tab = open_tab("/")
  tab.resize(1280, 800)
  expect tab.bounding_box(rest).y == tab.bounding_box("Clear votes").y
  button = tab.bounding_box("Record this motion")
  expect button.y + button.height <= 800.0
}
