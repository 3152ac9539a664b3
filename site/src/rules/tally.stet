// Where each seat stands on the motion, and how many seats stand each way.
import ./threshold { Count, max_seats }

// `waiting` is a member who is in the room and has yet to vote. A member with a conflict of
// interest is `recused` while in the room, and `recused_away` when out of it.
pub table Status | label: Str           | is_present: Bool | is_recused: Bool {
  yes            | "Yes"                | true             | false
  no             | "No"                 | true             | false
  abstain        | "Abstained"          | true             | false
  waiting        | "Yet to vote"        | true             | false
  recused        | "Recused"            | true             | true
  recused_away   | "Recused and absent" | false            | true
  absent         | "Absent"             | false            | false
  vacant         | "Vacant"             | false            | false
}

pub data Tally {
  yes: Count = 0,
  no: Count = 0,
  abstain: Count = 0,
  waiting: Count = 0,
  recused: Count = 0,
  recused_away: Count = 0,
  absent: Count = 0,
  vacant: Count = 0,
} where yes + no + abstain + waiting + recused + recused_away + absent + vacant <= max_seats

pub fn Tally.number(self, status: Status) -> Count {
  match status {
    :yes => @yes
    :no => @no
    :abstain => @abstain
    :waiting => @waiting
    :recused => @recused
    :recused_away => @recused_away
    :absent => @absent
    :vacant => @vacant
  }
}

// How many seats have a status that passes the test.
pub fn Tally.count(self, is_counted: fn(Status) -> Bool) -> Count {
  Status.all.sum(status => if is_counted(status) { @number(status) } else { 0 })
}

pub fn Tally.present(self) -> Count {
  claim result == @yes + @no + @abstain + @waiting + @recused

  @count(status => status.is_present)
}

pub fn Tally.in_office(self) -> Count {
  claim result == @present() + @recused_away + @absent

  @count(status => status != :vacant)
}

pub fn Tally.seats(self) -> Count {
  claim result == @in_office() + @vacant

  @count(_ => true)
}

// The tally once this many of the waiting members have voted or abstained.
pub fn Tally.after(self, yes: Count = 0, no: Count = 0, abstain: Count = 0) -> Tally {
  require yes + no + abstain <= @waiting
  claim result.yes == @yes + yes and result.no == @no + no and result.abstain == @abstain + abstain
  claim result.present() == @present() and result.recused == @recused
  claim (result.recused_away, result.absent, result.vacant) == (@recused_away, @absent, @vacant)

  Tally {
    ..self,
    yes: @yes + yes,
    no: @no + no,
    abstain: @abstain + abstain,
    waiting: @waiting - yes - no - abstain,
  }
}

// The final tally, if this many more vote yes and no, and the rest abstain.
pub fn Tally.ending(self, yes: Count, no: Count) -> Tally {
  require yes + no <= @waiting
  claim result.yes == @yes + yes and result.no == @no + no and result.waiting == 0
  claim result.present() == @present() and result.recused == @recused
  claim (result.recused_away, result.absent, result.vacant) == (@recused_away, @absent, @vacant)

  @after(yes, no, @waiting - yes - no)
}
