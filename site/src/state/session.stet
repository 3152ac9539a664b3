// The meeting as one tab knows it: what's saved, and the fractions that the tab has set aside.
// A method here changes both at once, and a step of Undo brings back both.
import ../rules/bylaws { MajorityRule, QuorumRule }
import ../rules/meeting { Meeting }
import ../rules/threshold { Proportion, Requirement }
import ../words/minutes

// The fractions to go back to from fixed numbers. They belong to this meeting, but aren't saved.
pub data SetAside {
  quorum: Proportion = Proportion {},
  majority: Proportion = Proportion {},
  // A majority for one motion has its own, so that the usual majority's waits untouched.
  one_off: Proportion = Proportion {},
  // What Reopen brings back, if this tab recorded the last motion.
  before_recording: Frozen<SetAside>? = none,
}

pub data Session { meeting: Meeting, set_aside: SetAside = SetAside {} }

pub fn Session.set_quorum(edit self, rule: QuorumRule) {
  put_aside(edit @set_aside.quorum, @meeting.bylaws.quorum.requirement, rule.requirement)
  @meeting.bylaws.quorum = rule
}

pub fn Session.set_majority(edit self, rule: MajorityRule) {
  edit kept = if @meeting.is_one_off() { @set_aside.one_off } else { @set_aside.majority }
  put_aside(edit kept, @meeting.bylaws.majority.requirement, rule.requirement)
  @meeting.bylaws.majority = rule
}

// A fraction is kept only for as long as a fixed number stands in its place.
fn put_aside(edit kept: Proportion, before: Requirement, after: Requirement) {
  kept = if after.share is none { before.proportion() else kept } else { Proportion {} }
}

pub fn Session.set_one_off(edit self, is_one_off: Bool) {
  @meeting.set_one_off(is_one_off)
  @set_aside.one_off = if is_one_off { @set_aside.majority } else { Proportion {} }
}

pub fn Session.record(edit self) {
  minutes.record(edit @meeting)
  @set_aside.before_recording = Frozen.of(@set_aside)
  @set_aside.one_off = Proportion {}
}

pub fn Session.reopen(edit self) {
  @meeting.reopen()
  @set_aside = @set_aside.before_recording?.value else SetAside {}
}

pub fn Session.clear_minutes(edit self) {
  @meeting.minutes = []
  @set_aside.before_recording = none
}
