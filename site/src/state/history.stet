// The saved meeting, and the steps of Undo that led to it. Every change goes through here.
import storage
import extra/undo { History }
import ../examples
import ./session { Session, SetAside }
import ./typing

live saved =
  storage.slot("meeting", examples.close_vote, area: :unsent, on.outside_change: follow_other_tab())

// The two halves of the current session. Only the meeting is saved.
pub live meeting = @saved.value
pub var set_aside = SetAside {}

var steps = History<Session>.new()

// Where the latest change was typed, if it was.
pub type TextField = motion | name(index: Int)
var last_typed_in: TextField? = none

pub live is_save_unreadable = @saved.is_unreadable
pub live can_undo = @steps.can_undo() or typing.unfinished is not none
pub live can_redo = @steps.can_redo()

fn current() -> Session { Session { meeting: @meeting, set_aside: @set_aside } }

// Saves a change as a step that can be undone. A run of typing in one field is a single step.
// A change to what's set aside is no step by itself, since she can't see it.
pub fn change(make_change: fn(edit Session), typed_in: TextField? = none) {
  var next = current()
  make_change(edit next)
  if next.meeting != @meeting {
    if typed_in is none or typed_in != @last_typed_in { @steps.record(current()) }
    @last_typed_in = typed_in
    typing.drop_draft()
    @saved.set(next.meeting)
  }

  @set_aside = next.set_aside
}

// Counts that don't add up are taken back before any step.
pub fn undo() {
  if typing.unfinished is not none { return typing.discard() }
  var restored = current()
  if @steps.undo(edit restored) { restore(restored) }
}

pub fn redo() {
  var restored = current()
  if @steps.redo(edit restored) { restore(restored) }
}

fn restore(restored: Session) {
  @saved.set(restored.meeting)
  @set_aside = restored.set_aside
  forget_typing()
}

// Undoing this tab's steps would now erase the other tab's work, and the last recorded motion may
// no longer be this tab's.
fn follow_other_tab() {
  @steps.clear()
  @set_aside.before_recording = none
  forget_typing()
}

fn forget_typing() {
  typing.discard()
  @last_typed_in = none
}
