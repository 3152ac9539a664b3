// Meetings to start from.
import ./rules/board { Board, Seat }
import ./rules/bylaws { Bylaws, MajorityRule }
import ./rules/meeting { Meeting }
import ./rules/tally { Status, Tally }

const names: List<Text> = [
  "Amara", "Bao", "Carmen", "Dmitri", "Esi", "Farid", "Greta", "Hiro", "Imani", "Jonas", "Kavya",
  "Luis",
]

fn seated(tally: Tally) -> Board {
  var seats = List<Seat>()
  for index, status in Status.all.flat_map(status => List.filled(tally.number(status), status)) {
    seats.push(Seat { name: if status == :vacant { "" } else { names[index] }, status })
  }

  Board { seats }
}

pub const close_vote = Meeting {
  motion: "Relicense the compiler under Apache 2.0",
  board: seated(Tally { yes: 4, no: 2, waiting: 3, recused: 1, absent: 2, vacant: 1 }),
  bylaws: Bylaws { majority: MajorityRule { base: :cast } },
}
