import json { Json }
import ./board { Board, Seat }
import ./bylaws { Bylaws, MajorityRule, Outcome }

// One motion, under the bylaws in force for it. This is all that a link holds.
pub data Vote is Json { motion: Text = "", board: Board, bylaws: Bylaws = Bylaws {} }

// The vote as it goes on the record. Without a quorum, that's just as it stands.
pub fn Vote.closed(self) -> Vote {
  spec tally = @board.tally()
  claim result.motion == @motion and result.bylaws == @bylaws
  claim result.board.tally() == if @bylaws.has_quorum(tally) { tally.ending(0, 0) } else { tally }

  // Closing a vote changes nobody's name or mark, and no vote that was cast.
  claim result.board.seats.size == @board.seats.size
  claim every i, was in @board.seats {
    result.board.seats[i]
      == if was.status == :waiting and @bylaws.has_quorum(tally) {
        Seat { ..was, status: :abstain }
      } else {
        was
      }
  }

  var board = copy @board
  if @bylaws.has_quorum(board.tally()) { board.abstain_the_rest() }
  Vote { ..self, board }
}

// A motion in the minutes. Its result and its words are kept as they were written, so that not even
// a later version of this page rewords them. `before` and `usual_majority` are for reopening it.
pub data Recorded is Json {
  outcome: Outcome,
  paragraph: Text,
  roll: Text? = none,
  before: Vote,
  usual_majority: MajorityRule? = none,
}

pub const max_recorded = 50

// Each step of Undo has its own list, but they all share the motions in it.
pub type Minutes = List<Frozen<Recorded>> where it.size <= max_recorded

// Everything that the secretary has entered. It repeats the fields of Vote, rather than holding
// one, because saves have those at their top level. So a save from before the minutes still reads
// as a Meeting, and an older link, which held a whole Meeting, still reads as a Vote.
pub data Meeting is Json {
  motion: Text = "",
  board: Board,
  bylaws: Bylaws = Bylaws {},
  // The majority to go back to, while the one in `bylaws` is for this motion only.
  usual_majority: MajorityRule? = none,
  minutes: Minutes = [],
}

pub fn Meeting.from_vote(vote: Vote) -> Meeting {
  Meeting { motion: vote.motion, board: vote.board, bylaws: vote.bylaws }
}

pub fn Meeting.vote(self) -> Vote { Vote { motion: @motion, board: @board, bylaws: @bylaws } }

// Whether the majority is for this motion only.
pub fn Meeting.is_one_off(self) -> Bool { @usual_majority is not none }

pub fn Meeting.set_one_off(edit self, is_one_off: Bool) {
  spec usual = old @usual_majority else old @bylaws.majority
  claim @usual_majority == if is_one_off { some(usual) } else { none }
  claim @bylaws.majority == if is_one_off { old @bylaws.majority } else { usual }
  claim self == Meeting {
    ..old self,
    bylaws: Bylaws { ..old @bylaws, majority: @bylaws.majority },
    usual_majority: @usual_majority,
  }

  if is_one_off {
    @usual_majority = @usual_majority else @bylaws.majority
  } else if @usual_majority.take() is some(remembered) {
    @bylaws.majority = remembered
  }
}

// Leaves the table ready for the next motion.
pub fn Meeting.move_on(edit self) {
  claim @motion == "" and @usual_majority is none and @minutes == old @minutes
  claim @bylaws == Bylaws {
    quorum: old @bylaws.quorum,
    majority: old @usual_majority else old @bylaws.majority,
  }

  // No vote or recusal counts in the next motion, and whoever was in the room still is.
  claim @board.seats.size == old @board.seats.size
  claim every i, was in old @board.seats {
    @board.seats[i] == Seat {
      name: was.name,
      status: match was.status {
        :yes | :no | :abstain | :waiting | :recused => :waiting
        :recused_away | :absent => :absent
        :vacant => :vacant
      },
      guess: if was.guess == :attendance { was.guess } else { none },
    }
  }

  @motion = ""
  @board.clear_votes()
  @board.lift_recusals()
  @set_one_off(false)
}

// Takes the last recorded motion off the list, and puts it in place of the current one.
pub fn Meeting.reopen(edit self) {
  require not @minutes.is_empty()
  claim @minutes.size == old @minutes.size - 1
  claim every i, motion in @minutes { motion == (old @minutes)[i] }

  last = @minutes.pop() else panic("there's a recorded motion")
  self = Meeting {
    ..Meeting.from_vote(last.before),
    usual_majority: last.usual_majority,
    minutes: @minutes,
  }
}
