// What page tests do and read, in the secretary's terms.
import codec
import json
import test_tabs { BrowserTab, css, open_blank_tab, open_tab, role }
import ./examples
import ./rules/counts { Counts, Field }
import ./rules/meeting { Meeting }

// How a roll of "A close vote" begins.
pub const attendance =
  "Present: Amara, Bao, Carmen, Dmitri, Esi, Farid, Greta, Hiro, Imani, Jonas. "
    + "Absent: Kavya, Luis."

pub fn link_to(meeting: Meeting) -> Text { "/#{codec.base64_url(json.encode(meeting))}" }

pub fn open_meeting(meeting: Meeting) -> BrowserTab { open_tab(link_to(meeting)) }

// Reloads the page with this text as its saved meeting.
pub fn reload_with(tab: BrowserTab, saved: Str) {
  tab.store(:unsent, "meeting", saved)
  tab.reload()
}

// Opens a meeting from a save, which unlike a link holds the minutes and adds no step of Undo.
pub fn open_saved(meeting: Meeting) -> BrowserTab {
  tab = open_tab("/")
  reload_with(tab, json.encode(meeting))
  tab
}

// The simulated browser has no touch screen, so asking for one moves a test to Chromium.
pub fn open_in_chromium() -> BrowserTab {
  tab = open_blank_tab()
  tab.add_touch_screen()
  tab.visit("/")
  tab
}

// Copies a link to the current vote, and returns an address that another tab can open.
pub fn copy_link(tab: BrowserTab) -> Text {
  tab.click("Copy a link to this vote")
  (_, some(fragment)) = (tab.copied() else "").cut('#') else panic("no link was copied")
  "/#{fragment}"
}

// The labels of each bylaw's fields.
pub table Bylaw | fraction: Str        | minimum: Str         | fixed: Str {
  quorum        | "Quorum: fraction"   | "Minimum attendance" | "Members needed"
  majority      | "Majority: fraction" | "Minimum yes votes"  | "Yes votes needed"
}

// Every field of the counts and the bylaws, when both bylaws are fixed numbers or both are shares.
pub fn field_labels(is_fixed: Bool) -> List<Text> {
  var labels = Field.all.map(field => "{field.label}")
  for bylaw in Bylaw.all {
    if is_fixed { labels.push(bylaw.fixed) } else { labels += [bylaw.fraction, bylaw.minimum] }
  }

  labels
}

pub fn enter(tab: BrowserTab, label: Str, text: Str) {
  tab.type(role(:field, label), text)
  tab.press("enter")
}

// Fills in the whole form, from the top.
pub fn enter_counts(tab: BrowserTab, typed: Counts) {
  for field in Field.all { enter(tab, field.label, "{typed.get(field)}") }
}

// The numbers in the form, from the top.
pub fn shown_counts(tab: BrowserTab) -> Text {
  Field.all.map(field => tab.value(role(:field, field.label))).join(" ")
}

pub fn headline(tab: BrowserTab) -> Text { tab.texts(css(".answer h2, .answer .tag")).join(" ") }

pub fn reasons(tab: BrowserTab) -> List<Text> { tab.texts(css(".answer li")) }

// A ring, clockwise from the top: # is counted, o is only in the denominator and . is left out.
pub fn ring(tab: BrowserTab, name: Str) -> Text {
  var marks = ""
  for number in 1..=tab.count(css("g.ring-{name} path")) {
    marks += match tab.attribute(css("g.ring-{name} path:nth-child({number})"), "class") {
      some(class) if class.contains("counted") => "#"
      some(class) if class.contains("denominator_only") => "o"
      some(class) if class.contains("left_out") => "."
      else => "?"
    }
  }

  marks
}

pub fn rows(tab: BrowserTab, panel: Str) -> List<Text> {
  tab.texts(css(".{panel} tbody td")).chunks(4).map(cells => cells.join(" | "))
}

// Picks from the menu of the chair with this label, such as "Greta: Yet to vote".
pub fn pick(tab: BrowserTab, chair: Str, status: Str) {
  tab.click(chair)
  tab.click(css("[role=menuitemradio] span", text: status))
}

// The labels of the chairs that have a mark on the table.
pub fn marked(tab: BrowserTab) -> List<Text> {
  var labels = List<Text>()
  for number in 1..=tab.count(css(".place")) {
    place = ".place:nth-of-type({number})"
    if tab.is_visible(css("{place} .guess")) {
      labels.push(tab.name_of(css("{place} button.chair")))
    }
  }

  labels
}

// The button of a seat's menu under Names. Seats are numbered from 1.
pub fn menu_of(seat: Int) -> Text { css(".names button[aria-label^='State of seat {seat}:']") }

// Picks from a seat's menu under Names, which has to be open.
pub fn call_roll(tab: BrowserTab, seat: Int, status: Str) {
  tab.click(menu_of(seat))
  tab.click(css("[role=menuitemradio] span", text: status))
}

// Safari's press leaves the focus in the field.
pub fn press(tab: BrowserTab, button: Str, is_safari: Bool) {
  if is_safari { tab.fire_event(button, "click") } else { tab.click(button) }
}

pub fn record(tab: BrowserTab) {
  tab.click("Record this motion")
  tab.click("Record it")
}

pub fn reopen(tab: BrowserTab) {
  tab.click("Reopen")
  tab.click("Reopen it")
}

// What each toast says, without the buttons that follow its last sentence.
pub fn messages(tab: BrowserTab) -> List<Text> {
  tab.texts(css(".toast")).map(text => "{text.cut_last('.').0}.")
}

// What the open question says, below its heading.
pub fn question(tab: BrowserTab) -> Text { tab.texts(css("dialog p")).join(" ") }

// The result of each recorded motion, as the list shows it.
pub fn results(tab: BrowserTab) -> List<Text> { tab.texts(css(".recorded .tag")) }

pub fn copy_minutes(tab: BrowserTab) -> Text {
  tab.click("Copy the minutes")
  tab.copied() else panic("the minutes weren't copied")
}

pub fn score(tab: BrowserTab) -> Text { tab.texts(css(".score > *")).join(", ") }

// Nothing is saved until the first change.
pub fn saved_meeting(tab: BrowserTab) -> Meeting {
  text = tab.stored(:unsent, "meeting") else return examples.close_vote
  json.try_decode<Meeting>(text) else panic("the saved meeting is damaged")
}
