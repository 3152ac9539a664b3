// The seats round the table, and who is in them.
import json { Json }
import ./tally { Status, Tally }
import ./threshold { max_seats }

// A count can't say who did what, so a chair that it changes is a guess. `vote` means that counts
// have only moved it between voting, abstaining and waiting. `standing` means that one has changed
// its attendance, its recusal or its vacancy.
pub type Guess = vote | standing

pub data Seat is Json { name: Text = "", status: Status, guess: Guess? = none }

pub data Board is Json { seats: List<Seat> } where 1 <= seats.size <= max_seats

fn Board.number(self, status: Status) -> Int { @seats.count(seat => seat.status == status) }

pub fn Board.tally(self) -> Tally {
  claim every status: Status {
    result.number(status) == @seats.count(seat => seat.status == status)
  }

  claim result.seats() == @seats.size

  Tally {
    yes: @number(:yes),
    no: @number(:no),
    abstain: @number(:abstain),
    waiting: @number(:waiting),
    recused: @number(:recused),
    recused_away: @number(:recused_away),
    absent: @number(:absent),
    vacant: @number(:vacant),
  }
}

// Makes the board match a tally by changing few seats, so that the others keep their names and
// their votes.
pub fn Board.rearrange(edit self, target: Tally) {
  require target.seats() >= 1
  claim @tally() == target
  claim terminates

  // Every chair that isn't a guess is one that was there before, exactly as it was.
  claim every seat: Seat {
    seat.guess is not none or @seats.count(it => it == seat) <= old @seats.count(it => it == seat)
  }

  // Unless the board shrinks, every name stays in its chair.
  claim if target.seats() >= old @seats.size {
    every i, was in old @seats { @seats[i].name == was.name }
  }

  loop {
    decreases distance(@tally(), target)
    invariant if target.seats() >= old @seats.size {
      old @seats.size <= @seats.size <= target.seats()
        and every i, was in old @seats { @seats[i].name == was.name }
    }

    spec before = @tally()
    spare = Status.all.first_where(status => @number(status) > target.number(status))
    lacking = Status.all.first_where(status => @number(status) < target.number(status))

    match (spare, lacking) {
      (some(from), some(to)) => @seats[@next_to_change(from)].status = to
      (some(from), none) => @drop_seat(from)
      (none, some(to)) => @seats.push(Seat { status: to })
      (none, none) => return
    }

    // Each pass moves one or two counts a step toward the target, and leaves the others alone.
    prove every status: Status {
      @number(status) == before.number(status) - Int(spare == status) + Int(lacking == status)
    }

    proof a_step_comes_closer(before, @tally(), target, spare, lacking)
  }
}

spec fn distance(from: Tally, to: Tally) -> Int {
  Status.all.sum(status => (from.number(status) - to.number(status)).abs())
}

proof fn a_step_comes_closer(
  before: Tally,
  after: Tally,
  target: Tally,
  spare: Status?,
  lacking: Status?,
) {
  require spare is not none or lacking is not none
  require if spare is some(status) { before.number(status) > target.number(status) }
  require if lacking is some(status) { before.number(status) < target.number(status) }
  require every status: Status {
    after.number(status) == before.number(status) - Int(spare == status) + Int(lacking == status)
  }

  claim 0 <= distance(after, target) < distance(before, target)
}

// Leaves one seat fewer with this status, and keeps every name if a nameless chair can go instead.
fn Board.drop_seat(edit self, status: Status) {
  proved require @number(status) > 0 and @seats.size > 1
  claim @seats.size == old @seats.size - 1
  claim every other: Status { @number(other) == old @number(other) - Int(other == status) }

  if @last_nameless(status) is some(index) {
    _ = @seats.remove(index)
  } else if @last_nameless(:vacant) is some(index) {
    // The name waits on a vacant chair, since the vacancies are often the next count to be lowered.
    @seats[@next_to_change(status)].status = :vacant
    _ = @seats.remove(index)
  } else {
    _ = @seats.remove(@next_to_change(status))
  }
}

fn Board.last_nameless(self, status: Status) -> Int? {
  @seats.find_last_where(seat => seat.status == status and seat.name.is_blank())
}

// Votes fill the table clockwise, and are taken back from the far end.
fn Board.next_to_change(self, status: Status) -> Int {
  require @number(status) > 0

  index = if status == :waiting {
    @seats.find_where(seat => seat.status == status)
  } else {
    @seats.find_last_where(seat => seat.status == status)
  }

  index else panic("no seat has the status that's spare")
}

// Takes back every vote and abstention, and leaves attendance and recusals as they are.
pub fn Board.clear_votes(edit self) {
  claim @seats.size == old @seats.size
  claim every i, was in old @seats {
    @seats[i]
      == if was.status is :yes | :no | :abstain { Seat { ..was, status: :waiting } } else { was }
  }

  for edit seat in @seats {
    if seat.status is :yes | :no | :abstain { seat.status = :waiting }
  }
}
