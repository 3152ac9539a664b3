// The meeting on the page, and every way of changing it.
import storage
import extra/undo { History }
import ./examples
import ./rules/bylaws { MajorityRule, QuorumRule }
import ./rules/counts { Counts }
import ./rules/meeting { Meeting }
import ./rules/tally { Status }

var history = History<Meeting>.new()

// Typed counts that don't add up. The meeting keeps the last ones that did.
var unfinished: Counts? = none

live saved =
  storage.slot("meeting", examples.close_vote, area: :unsent, on.outside_change: follow_other_tab())

pub live meeting = @saved.value
pub live bylaws = @meeting.bylaws
pub live tally = @meeting.board.tally()
pub live typed_counts = @unfinished else Counts.from_tally(@tally)
pub live mismatch = @typed_counts.mismatch()
pub live can_undo = @history.can_undo() or @unfinished is not none
pub live can_redo = @history.can_redo()

// Undoing this tab's steps would now erase the other tab's work.
fn follow_other_tab() {
  @history.clear()
  @unfinished = none
}

// Saves a change as one step that can be undone.
fn change(make_change: fn(edit Meeting)) {
  var next = copy @meeting
  make_change(edit next)
  if next == @meeting { return }

  @history.record(@meeting)
  @saved.set(next)
}

pub fn undo() {
  if @unfinished is not none { return discard_unfinished_counts() }
  var restored = copy @meeting
  if @history.undo(edit restored) { @saved.set(restored) }
}

pub fn redo() {
  var restored = copy @meeting
  if not @history.redo(edit restored) { return }
  @saved.set(restored)
  @unfinished = none
}

pub fn set_counts(typed: Counts) {
  if typed.tally() is some(target) {
    change(it => it.board.rearrange(target))
    @unfinished = none
  } else {
    @unfinished = typed
  }
}

pub fn discard_unfinished_counts() { @unfinished = none }

pub fn set_quorum(rule: QuorumRule) { change(it => it.bylaws.quorum = rule) }
pub fn set_majority(rule: MajorityRule) { change(it => it.bylaws.majority = rule) }

pub fn set_status(index: Int, status: Status) {
  change(it => it.board.seats[index].status = status)
}
