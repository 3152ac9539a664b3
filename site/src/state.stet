// The meeting on the page, and every way of changing it.
import storage
import extra/undo { History }
import ./examples
import ./rules/board { Seat }
import ./rules/bylaws { MajorityRule, QuorumRule }
import ./rules/counts { Counts }
import ./rules/meeting { Meeting }
import ./rules/tally { Status }
import ./state/session { Session, SetAside }

type TextField = motion | name(index: Int)

pub var set_aside = SetAside {}
var history = History<Session>.new()

// Where the latest change was typed, if it was.
var last_typed_in: TextField? = none

// Typed counts that don't add up. The meeting keeps the last ones that did.
var unfinished: Counts? = none

// An edit that isn't entered yet, in the field with this label. Any other change drops it.
pub data Draft { label: Text, text: Text }
pub var draft: Draft? = none

live saved =
  storage.slot("meeting", examples.close_vote, area: :unsent, on.outside_change: follow_other_tab())

pub live meeting = @saved.value
pub live is_save_unreadable = @saved.is_unreadable
pub live bylaws = @meeting.bylaws
pub live tally = @meeting.board.tally()

pub live majority_set_aside = if @meeting.is_one_off() {
  @set_aside.one_off
} else {
  @set_aside.majority
}

pub live typed_counts = @unfinished else Counts.from_tally(@tally)
pub live mismatch = @typed_counts.mismatch()
pub live can_undo = @history.can_undo() or @unfinished is not none
pub live can_redo = @history.can_redo()

// Undoing this tab's steps would now erase the other tab's work.
fn follow_other_tab() {
  @history.clear()
  @set_aside.before_recording = none
  forget_typing()
}

fn forget_typing() {
  @unfinished = none
  @last_typed_in = none
  @draft = none
}

pub fn set_draft(label: Str, text: Str) { @draft = Draft { label, text } }
pub fn drop_draft() { @draft = none }

fn set_unfinished(counts: Counts?) {
  @unfinished = counts
  @draft = none
}

fn current() -> Session { Session { meeting: @meeting, set_aside: @set_aside } }

fn restore(restored: Session) {
  @saved.set(restored.meeting)
  @set_aside = restored.set_aside
  forget_typing()
}

// Saves a change as a step that can be undone. A run of typing in one field is a single step.
// A change to what's set aside is no step by itself, since she can't see it.
fn change(make_change: fn(edit Session), typed_in: TextField? = none) {
  var next = current()
  make_change(edit next)
  if next.meeting != @meeting {
    if typed_in is none or typed_in != @last_typed_in { @history.record(current()) }
    @last_typed_in = typed_in
    @draft = none
    @saved.set(next.meeting)
  }

  @set_aside = next.set_aside
}

pub fn undo() {
  if @unfinished is not none { return discard_unfinished_counts() }
  var restored = current()
  if @history.undo(edit restored) { restore(restored) }
}

pub fn redo() {
  var restored = current()
  if @history.redo(edit restored) { restore(restored) }
}

pub fn set_counts(typed: Counts) {
  if typed.tally() is some(target) {
    change(it => it.meeting.board.rearrange(target))
    set_unfinished(none)
  } else {
    set_unfinished(typed)
  }
}

pub fn discard_unfinished_counts() { set_unfinished(none) }

pub fn set_quorum(rule: QuorumRule) { change(it => it.set_quorum(rule)) }
pub fn set_majority(rule: MajorityRule) { change(it => it.set_majority(rule)) }
pub fn set_one_off(is_one_off: Bool) { change(it => it.set_one_off(is_one_off)) }

pub fn set_status(index: Int, status: Status) {
  // Counts that don't add up couldn't show the pick, and mending them would wipe it.
  if @unfinished is not none { panic("no menu takes a pick while the counts don't add up") }
  seat = Seat { ..@meeting.board.seats[index], status, guess: none }
  change(it => it.meeting.board.seats[index] = seat)
}

pub fn set_motion(motion: Str) { change(it => it.meeting.motion = motion, typed_in: :motion) }

pub fn set_name(index: Int, name: Str) {
  change(it => it.meeting.board.seats[index].name = name, typed_in: :name(index))
}

pub fn clear_votes() {
  change(it => it.meeting.board.clear_votes())
  set_counts(Counts { ..@typed_counts, yes: 0, no: 0, abstain: 0 })
}

pub fn vote_the_rest_yes() { change(it => it.meeting.board.vote_the_rest_yes()) }

pub fn record() { change(it => it.record()) }

pub fn reopen() {
  set_unfinished(none)
  change(it => it.reopen())
}

pub fn clear_minutes() { change(it => it.clear_minutes()) }

// Undo doesn't outlast the tab, so she has to be asked before `open` when this is true.
pub fn would_lose_work(other: Meeting) -> Bool {
  @unfinished is not none or (@meeting != other and not examples.is_untouched(@meeting))
}

pub fn open(other: Meeting) {
  set_unfinished(none)
  if other != @meeting { change(it => it = Session { meeting: other }) }
}
