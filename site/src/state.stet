// The meeting on the page, and every way of changing it.
import ./examples
import ./rules/bylaws { MajorityRule, QuorumRule }
import ./rules/counts { Counts }
import ./rules/tally { Status }

pub var meeting = examples.close_vote

// Typed counts that don't add up. The meeting keeps the last ones that did.
var unfinished: Counts? = none

pub live bylaws = @meeting.bylaws
pub live tally = @meeting.board.tally()
pub live typed_counts = @unfinished else Counts.from_tally(@tally)
pub live mismatch = @typed_counts.mismatch()

pub fn set_counts(typed: Counts) {
  if typed.tally() is some(target) {
    @meeting.board.rearrange(target)
    @unfinished = none
  } else {
    @unfinished = typed
  }
}

pub fn discard_unfinished_counts() { @unfinished = none }

pub fn set_quorum(rule: QuorumRule) { @meeting.bylaws.quorum = rule }
pub fn set_majority(rule: MajorityRule) { @meeting.bylaws.majority = rule }

pub fn set_status(index: Int, status: Status) { @meeting.board.seats[index].status = status }
