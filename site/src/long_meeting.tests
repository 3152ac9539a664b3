// Meetings that go on for a while.
import json
import test_tabs { BrowserTab, css, open_tab }
import ./clerk
import ./rules/board { Board, Seat }
import ./rules/meeting { Meeting }
import ./rules/tally { Status }
import ./secretary { copy_minutes, open_saved, record, reopen, results, saved_meeting }
import ./words/minutes

with test_tabs

table Press  | label: Str {
  more_yes   | "Yes: one more"
  one_leaves | "Present: one fewer"
  rest       | "The rest vote yes"
  one_off    | "For this motion only"
  stricter   | "Majority: 3/4"
  quorum     | "Quorum: 3/4"
}

type Step = press(Press) | other_tab_renames | record | reopen | undo | reload
type Steps = List<Step> where it.size <= 5

// The clerk keeps each meeting as it stood when it was recorded, and writes the minutes from those.
test "whatever she does next, the minutes show each motion as it was recorded" (steps: Steps) {
  set_time_limit(120s)
  tab = open_tab("/")
  var recorded = List<Meeting>(), earlier = List<(Meeting, List<Meeting>)>()
  for step in [Step.record] + steps + [Step.record] {
    before = (saved_meeting(tab), copy recorded)
    match step {
      :press(button) => {
        tab.click(button.label)
        if tab.is_visible("These numbers don’t add up.") { tab.click("Undo") }
      }
      :other_tab_renames => {
        var renamed = copy before.0
        renamed.board.seats[0].name += "h"
        tab.store(:unsent, "meeting", json.encode(renamed))
      }
      :record => {
        record(tab)
        recorded.push(before.0)
      }
      :reopen => {
        stood = recorded.pop() else continue
        reopen(tab)
        expect saved_meeting(tab) == stood
      }
      :undo => {
        (meeting, motions) = earlier.pop() else continue
        tab.click("Undo")
        expect saved_meeting(tab) == meeting
        recorded = motions
      }
      :reload => tab.reload()
    }

    if step is :other_tab_renames | :reload { earlier.clear() }
    if step is not :undo | :other_tab_renames and saved_meeting(tab) != before.0 {
      earlier.push(before)
    }

    entries = recorded.map(meeting => clerk.write_up(meeting))
    expect results(tab) == entries.map(entry => entry.result)
    expect tab.texts(css(".recorded li p")) == entries.flat_map(entry => entry.lines)
  }
}

// The largest board, with this many motions recorded and a vote under way.
pub fn open_largest(motions: Int) -> BrowserTab {
  seats = List.filled_by(60, i => Seat { name: "Member number {i + 1}", status: Status.all[i % 7] })
  var meeting = Meeting { board: Board { seats } }
  for number in 1..=motions {
    meeting.motion = "Item {number}"
    minutes.record(edit meeting)
    meeting.board = Board { seats }
  }

  open_saved(meeting)
}

test "the fiftieth motion is recorded, and the next is refused until there's room" {
  set_time_limit(120s)
  tab = open_largest(49)
  record(tab)
  tab.reload()
  full = saved_meeting(tab)
  expect results(tab).size == 50 and copy_minutes(tab).lines().size == 3 * 50 - 1

  tab.click("Record this motion")
  expect not tab.is_visible("Record it") and saved_meeting(tab) == full
  expect tab.is_visible(
    "The motion wasn’t recorded. The minutes are full, at 50 motions. Copy them and clear them first."
  )

  reopen(tab)
  record(tab)
  expect saved_meeting(tab) == full
}

test "on a phone, each result stands clear of its paragraph, and a long title wraps" {
  set_time_limit(120s)
  tab = open_tab("/")
  tab.resize(340, 700)
  tab.type("Motion", "W".repeat(200))
  record(tab)
  expect not tab.overflows_horizontally(css("html"))
  (tag, words) = (css(".recorded .tone-carries .tag"), css(".recorded li > p:not(.roll)"))
  expect tab.bounding_box(tag).y + tab.bounding_box(tag).height <= tab.bounding_box(words).y
}
