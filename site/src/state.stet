// The meeting on the page, and every way of changing it.
import storage
import extra/undo { History }
import ./examples
import ./rules/board { Seat }
import ./rules/bylaws { MajorityRule, QuorumRule }
import ./rules/counts { Counts }
import ./rules/meeting { Meeting }
import ./rules/tally { Status }
import ./rules/threshold { Proportion, Requirement }
import ./words/recording

type TextField = motion | name(index: Int)

// The fractions to go back to from fixed numbers. They belong to this meeting, but aren't saved.
// A majority for one motion has its own, so that the usual majority's waits untouched.
pub data SetAside {
  quorum: Proportion = Proportion {},
  majority: Proportion = Proportion {},
  one_off: Proportion = Proportion {},
}

pub var set_aside = SetAside {}

// What was set aside as each of the latest motions was recorded in this tab, for Reopen.
var set_aside_earlier = List<SetAside>()

// What Undo brings back.
data Snapshot { meeting: Meeting, set_aside: SetAside, set_aside_earlier: List<SetAside> }
var history = History<Snapshot>.new()

// Where the latest change was typed, if it was.
var last_typed_in: TextField? = none

// Typed counts that don't add up. The meeting keeps the last ones that did.
var unfinished: Counts? = none

// An edit that isn't entered yet, in the field with this label. Any other change drops it.
pub data Draft { label: Text, text: Text }
pub var draft: Draft? = none

live saved =
  storage.slot("meeting", examples.close_vote, area: :unsent, on.outside_change: follow_other_tab())

pub live meeting = @saved.value
pub live is_save_unreadable = @saved.is_unreadable
pub live bylaws = @meeting.bylaws
pub live tally = @meeting.board.tally()

pub live majority_set_aside = if @meeting.is_one_off() {
  @set_aside.one_off
} else {
  @set_aside.majority
}

pub live typed_counts = @unfinished else Counts.from_tally(@tally)
pub live mismatch = @typed_counts.mismatch()
pub live can_undo = @history.can_undo() or @unfinished is not none
pub live can_redo = @history.can_redo()

// Undoing this tab's steps would now erase the other tab's work.
fn follow_other_tab() {
  @history.clear()
  @set_aside_earlier.clear()
  forget_typing()
}

fn forget_typing() {
  @unfinished = none
  @last_typed_in = none
  @draft = none
}

pub fn set_draft(label: Str, text: Str) { @draft = Draft { label, text } }
pub fn drop_draft() { @draft = none }

fn set_unfinished(counts: Counts?) {
  @unfinished = counts
  @draft = none
}

fn snapshot() -> Snapshot {
  Snapshot { meeting: @meeting, set_aside: @set_aside, set_aside_earlier: @set_aside_earlier }
}

fn restore(restored: Snapshot) {
  @saved.set(restored.meeting)
  @set_aside = restored.set_aside
  @set_aside_earlier = restored.set_aside_earlier
  forget_typing()
}

// Saves a change as a step that can be undone. A run of typing in one field is a single step.
fn change(make_change: fn(edit Meeting), typed_in: TextField? = none) {
  var next = copy @meeting
  make_change(edit next)
  if next == @meeting { return }

  if typed_in is none or typed_in != @last_typed_in { @history.record(snapshot()) }
  @last_typed_in = typed_in
  @draft = none
  @saved.set(next)
}

pub fn undo() {
  if @unfinished is not none { return discard_unfinished_counts() }
  var restored = snapshot()
  if @history.undo(edit restored) { restore(restored) }
}

pub fn redo() {
  var restored = snapshot()
  if @history.redo(edit restored) { restore(restored) }
}

pub fn set_counts(typed: Counts) {
  if typed.tally() is some(target) {
    change(it => it.board.rearrange(target))
    set_unfinished(none)
  } else {
    set_unfinished(typed)
  }
}

pub fn discard_unfinished_counts() { set_unfinished(none) }

pub fn set_quorum(rule: QuorumRule) {
  kept = put_aside(@bylaws.quorum.requirement, rule.requirement, @set_aside.quorum)
  change(it => it.bylaws.quorum = rule)
  @set_aside.quorum = kept
}

pub fn set_majority(rule: MajorityRule) {
  kept = put_aside(@bylaws.majority.requirement, rule.requirement, @majority_set_aside)
  change(it => it.bylaws.majority = rule)
  if @meeting.is_one_off() { @set_aside.one_off = kept } else { @set_aside.majority = kept }
}

pub fn set_one_off(is_one_off: Bool) {
  change(it => it.set_one_off(is_one_off))
  @set_aside.one_off = if is_one_off { @set_aside.majority } else { Proportion {} }
}

// A fraction is kept only for as long as a fixed number stands in its place.
fn put_aside(before: Requirement, after: Requirement, earlier: Proportion) -> Proportion {
  if after.share is none { before.proportion() else earlier } else { Proportion {} }
}

pub fn set_status(index: Int, status: Status) {
  // Counts that don't add up couldn't show the pick, and mending them would wipe it.
  if @unfinished is not none { panic("no menu takes a pick while the counts don't add up") }
  change(it => it.board.seats[index] = Seat { ..it.board.seats[index], status, guess: none })
}

pub fn set_motion(motion: Str) { change(it => it.motion = motion, typed_in: :motion) }

pub fn set_name(index: Int, name: Str) {
  change(it => it.board.seats[index].name = name, typed_in: :name(index))
}

pub fn clear_votes() {
  change(it => it.board.clear_votes())
  set_counts(Counts { ..@typed_counts, yes: 0, no: 0, abstain: 0 })
}

pub fn vote_the_rest_yes() { change(it => it.board.vote_the_rest_yes()) }

pub fn record() {
  change(it => recording.record(edit it))
  @set_aside_earlier.push(@set_aside)
  @set_aside.one_off = Proportion {}
}

pub fn reopen() {
  set_unfinished(none)
  change(it => it.reopen())
  @set_aside = @set_aside_earlier.pop() else SetAside {}
}

pub fn clear_minutes() {
  change(it => it.minutes = [])
  @set_aside_earlier.clear()
}

// Undo doesn't outlast the tab, so she has to be asked before `open` when this is true.
pub fn would_lose_work(other: Meeting) -> Bool {
  @unfinished is not none or (@meeting != other and not examples.is_untouched(@meeting))
}

pub fn open(other: Meeting) {
  set_unfinished(none)
  if other == @meeting { return }
  change(it => it = other)
  @set_aside = SetAside {}
  @set_aside_earlier.clear()
}
