// The meeting as the views read it, and every way in which they change it.
import ./examples
import ./rules/board { Seat }
import ./rules/bylaws { MajorityRule, QuorumRule }
import ./rules/counts { Counts }
import ./rules/meeting { Meeting }
import ./rules/tally { Status }
import ./state/history { change }
import ./state/session { Session }
import ./state/typing

pub live meeting = history.meeting
pub live bylaws = @meeting.bylaws
pub live tally = @meeting.board.tally()

pub live quorum_set_aside = history.set_aside.quorum

pub live majority_set_aside = if @meeting.is_one_off() {
  history.set_aside.one_off
} else {
  history.set_aside.majority
}

pub live typed_counts = typing.unfinished else Counts.from_tally(@tally)
pub live mismatch = @typed_counts.mismatch()

pub fn set_counts(typed: Counts) {
  target = typed.tally() else return typing.set_unfinished(typed)
  change(it => it.meeting.board.rearrange(target))
  typing.discard()
}

pub fn set_quorum(rule: QuorumRule) { change(it => it.set_quorum(rule)) }
pub fn set_majority(rule: MajorityRule) { change(it => it.set_majority(rule)) }
pub fn set_one_off(is_one_off: Bool) { change(it => it.set_one_off(is_one_off)) }

pub fn set_status(index: Int, status: Status) {
  // Counts that don't add up couldn't show the pick, and mending them would wipe it.
  if typing.unfinished is not none { panic("no menu takes a pick while the counts don't add up") }
  seat = Seat { ..@meeting.board.seats[index], status, guess: none }
  change(it => it.meeting.board.seats[index] = seat)
}

pub fn set_motion(motion: Str) { change(it => it.meeting.motion = motion, typed_in: :motion) }

pub fn set_name(index: Int, name: Str) {
  change(it => it.meeting.board.seats[index].name = name, typed_in: :name(index))
}

// The votes can be in two places. The chairs are cleared directly, since a count would mark them
// as guesses. The form may also hold counts that don't add up, and that never reached the chairs.
// Those lose their votes too, and take effect if they then add up.
pub fn clear_votes() {
  change(it => it.meeting.board.clear_votes())
  set_counts(Counts { ..@typed_counts, yes: 0, no: 0, abstain: 0 })
}

pub fn vote_the_rest_yes() { change(it => it.meeting.board.vote_the_rest_yes()) }
pub fn record() { change(it => it.record()) }
pub fn clear_minutes() { change(it => it.clear_minutes()) }

pub fn reopen() {
  typing.discard()
  change(it => it.reopen())
}

// Undo doesn't outlast the tab, so she has to be asked before `open` when this is true.
pub fn would_lose_work(other: Meeting) -> Bool {
  typing.unfinished is not none or (@meeting != other and not examples.is_untouched(@meeting))
}

pub fn open(other: Meeting) {
  typing.discard()
  if other != @meeting { change(it => it = Session { meeting: other }) }
}
