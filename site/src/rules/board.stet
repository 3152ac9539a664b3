// The seats round the table, and who is in them.
import json { Json }
import ./tally { Status, Tally }
import ./threshold { max_seats }

pub data Seat is Json { name: Text = "", status: Status }

pub data Board is Json { seats: List<Seat> } where 1 <= seats.size <= max_seats

fn Board.number(self, status: Status) -> Int { @seats.count(seat => seat.status == status) }

pub fn Board.tally(self) -> Tally {
  claim every status: Status {
    result.number(status) == @seats.count(seat => seat.status == status)
  }

  Tally {
    yes: @number(:yes),
    no: @number(:no),
    abstain: @number(:abstain),
    waiting: @number(:waiting),
    recused: @number(:recused),
    recused_away: @number(:recused_away),
    absent: @number(:absent),
    vacant: @number(:vacant),
  }
}

// Makes the board match a tally by changing as few seats as it can, so that the others keep their
// names and their votes.
pub fn Board.rearrange(edit self, target: Tally) {
  require target.seats() >= 1
  tested claim @tally() == target

  current = @tally()
  var lacking = Status.all.flat_map(status => surplus(target, current, status))

  for status in Status.all.flat_map(status => surplus(current, target, status)) {
    index = @next_to_change(status) else panic("a surplus status has a seat")
    if lacking.pop() is some(wanted) {
      @seats[index].status = wanted
    } else {
      _ = @seats.remove(index)
    }
  }

  for status in lacking { @seats.push(Seat { status }) }
}

// The status, once for each seat by which `tally` has more of it than `other`.
fn surplus(tally: Tally, other: Tally, status: Status) -> List<Status> {
  List.filled(max(0, tally.number(status) - other.number(status)), status)
}

// Votes fill the table clockwise, and are taken back from the far end.
fn Board.next_to_change(self, status: Status) -> Int? {
  if status == :waiting { return @seats.find_where(seat => seat.status == status) }
  @seats.find_last_where(seat => seat.status == status)
}

// Takes back every vote and abstention, and leaves attendance and recusals as they are.
pub fn Board.clear_votes(edit self) {
  for edit seat in @seats {
    if seat.status is :yes | :no | :abstain { seat.status = :waiting }
  }
}
