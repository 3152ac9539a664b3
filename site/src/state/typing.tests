import json
import test_tabs { BrowserTab, css, open_tab, role }
import ../examples
import ../rules/counts { Counts, Field }
import ../secretary { Bylaw, enter, saved_meeting }

with test_tabs

// What each field would read if it showed the saved meeting, which is the one in force.
fn in_force(tab: BrowserTab) -> List<(Text, Text)> {
  meeting = saved_meeting(tab)
  counts = Counts.from_tally(meeting.board.tally())
  var fields = Field.all.map(field => ("{field.label}", "{counts.get(field)}"))
  for (bylaw, requirement) in [
    (Bylaw.quorum, meeting.bylaws.quorum.requirement),
    (Bylaw.majority, meeting.bylaws.majority.requirement),
  ] {
    if requirement.share is some(share) {
      fields.push((bylaw.fraction, "{share.numerator}/{share.denominator}"))
      fields.push((bylaw.minimum, "{requirement.minimum}"))
    } else {
      fields.push((bylaw.fixed, "{requirement.minimum}"))
    }
  }

  fields
}

// The page gives a plain verdict exactly when every field shows what's in force.
fn check_answer(tab: BrowserTab) {
  fields = in_force(tab)
  expect tab.count(css(".workspace input:not([type=checkbox])")) == fields.size
  differs = fields.any(((label, text)) => tab.value(role(:field, label)) != text)
  is_pending = tab.texts(css(".answer .tag")) == ["Not entered yet"]
  if tab.texts(css(".answer h2")) != ["These numbers don’t add up."] {
    expect differs == is_pending
  }

  expect not (differs and tab.has_text(css(".answer"), "Settled"))
  expect is_pending == (tab.texts(css(".ticker")) == ["Not entered yet"])
  expect is_pending == tab.is_visible(css(".answer.pending"))
}

fn open_settled() -> BrowserTab {
  tab = open_tab("/")
  tab.resize(390, 800)
  enter(tab, "Yes", "6")
  tab
}

test "an edit in any field withholds the verdict, until it's entered or typed away" {
  tab = open_settled()
  if each(false, true) {
    tab.click("Quorum: a number")
    tab.click("Majority: a number")
  }

  for (label, text) in in_force(tab) {
    for typed in ["", "{text}0", text] {
      tab.type(role(:field, label), typed)
      check_answer(tab)
    }
  }
}

type Typed = nothing | three | five | letters | two_thirds
type Place = Int where 0 <= it < 12

// A `tap` is a press that leaves the focus in the field, as it does in Safari.
type Move = write(Place, Typed) | press_enter | leave | tap(Button) | other_tab_votes
type Moves = List<Move> where it.size <= 5

table Button | label: Str {
  more_yes   | "Yes: one more"
  fixed      | "Majority: a number"
  fraction   | "Majority: more than"
  clear      | "Clear votes"
  rest       | "The rest vote yes"
  undo       | "Undo"
}

table spelling(typed: Typed) -> Str {
  :nothing    => ""
  :three      => "3"
  :five       => "5"
  :letters    => "3x"
  :two_thirds => "2/3"
}

test "whatever follows an edit, the answer owns up to any field that isn't in force" (
  place: Place,
  typed: Typed,
  moves: Moves,
) {
  tab = open_settled()
  var label = ""
  for move in [Move.write(place, typed)] + moves {
    match move {
      :write(index, text) => {
        fields = in_force(tab)
        label = fields[index % fields.size].0
        tab.type(role(:field, label), spelling(text))
      }
      :press_enter => if tab.is_visible(role(:field, label)) {
        tab.press_in(role(:field, label), "enter")
      }
      :leave => tab.focus("Motion")
      :tap(button) => if tab.is_enabled(button.label) { tab.fire_event(button.label, "click") }
      :other_tab_votes => {
        var meeting = saved_meeting(tab)
        meeting.board.seats[0].status = if meeting.board.seats[0].status == :yes {
          :no
        } else {
          :yes
        }

        tab.store(:unsent, "meeting", json.encode(meeting))
      }
    }

    check_answer(tab)
    if move is :press_enter | :leave { expect not tab.is_visible("Not entered yet") }
  }
}

test "a refused show of hands doesn't pass for the answer once another tab mends the counts" {
  tab = open_settled()
  tab.type(role(:field, "Seats"), "3")
  tab.fire_event("The rest vote yes", "click")
  expect tab.texts(css(".answer h2")) == ["These numbers don’t add up."]
  tab.store(:unsent, "meeting", json.encode(examples.blank))
  expect tab.texts(css(".answer h2")) == ["It could go either way."]
  check_answer(tab)
}
