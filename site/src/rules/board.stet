// The seats round the table, and who is in them.
import json { Json }
import ./tally { Status, Tally }
import ./threshold { max_seats }

pub data Seat is Json { name: Text = "", status: Status }

pub data Board is Json { seats: List<Seat> } where 1 <= seats.size <= max_seats

fn Board.number(self, status: Status) -> Int { @seats.count(seat => seat.status == status) }

pub fn Board.tally(self) -> Tally {
  claim every status: Status {
    result.number(status) == @seats.count(seat => seat.status == status)
  }

  Tally {
    yes: @number(:yes),
    no: @number(:no),
    abstain: @number(:abstain),
    waiting: @number(:waiting),
    recused: @number(:recused),
    recused_away: @number(:recused_away),
    absent: @number(:absent),
    vacant: @number(:vacant),
  }
}

// Makes the board match a tally by changing as few seats as it can, so that the others keep their
// names and their votes.
pub fn Board.rearrange(edit self, target: Tally) {
  require target.seats() >= 1
  claim @tally() == target

  loop {
    spare = Status.all.first_where(status => @number(status) > target.number(status))
    lacking = Status.all.first_where(status => @number(status) < target.number(status))

    match (spare, lacking) {
      (some(from), some(to)) => @seats[@next_to_change(from)].status = to
      (some(from), none) => _ = @seats.remove(@next_to_change(from))
      (none, some(to)) => @seats.push(Seat { status: to })
      (none, none) => return
    }
  }
}

// Votes fill the table clockwise, and are taken back from the far end.
fn Board.next_to_change(self, status: Status) -> Int {
  index = if status == :waiting {
    @seats.find_where(seat => seat.status == status)
  } else {
    @seats.find_last_where(seat => seat.status == status)
  }

  index else panic("no seat has the status that's spare")
}

// Takes back every vote and abstention, and leaves attendance and recusals as they are.
pub fn Board.clear_votes(edit self) {
  claim @seats.size == old @seats.size
  claim every i, was in old @seats {
    @seats[i]
      == if was.status is :yes | :no | :abstain { Seat { ..was, status: :waiting } } else { was }
  }

  for edit seat in @seats {
    if seat.status is :yes | :no | :abstain { seat.status = :waiting }
  }
}
