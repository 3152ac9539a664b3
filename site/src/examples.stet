// Meetings to start from.
import ./rules/board { Board, Seat }
import ./rules/bylaws { Bylaws, MajorityRule, QuorumRule }
import ./rules/meeting { Meeting }
import ./rules/tally { Status, Tally }
import ./rules/threshold { Requirement, Threshold }

const names: List<Text> = [
  "Amara", "Bao", "Carmen", "Dmitri", "Esi", "Farid", "Greta", "Hiro", "Imani", "Jonas", "Kavya",
  "Luis",
]

fn seated(tally: Tally) -> Board {
  var seats = List<Seat>()
  for index, status in Status.all.flat_map(status => List.filled(tally.number(status), status)) {
    seats.push(Seat { name: if status == :vacant { "" } else { names[index] }, status })
  }

  Board { seats }
}

pub const close_vote = Meeting {
  motion: "Relicense the compiler under Apache 2.0",
  board: seated(Tally { yes: 4, no: 2, waiting: 3, recused: 1, absent: 2, vacant: 1 }),
  bylaws: Bylaws { majority: MajorityRule { base: :cast } },
}

const dead_heat = Meeting {
  motion: "Move the annual conference online",
  board: seated(Tally { yes: 4, no: 4, absent: 1 }),
}

const last_train = Meeting {
  motion: "Approve next year’s budget",
  board: seated(Tally { yes: 4, no: 1, waiting: 1, absent: 5 }),
}

const sponsors_contract = Meeting {
  motion: "Award the hosting contract to a sponsor",
  board: seated(Tally { yes: 3, waiting: 1, recused: 4, absent: 1 }),
  bylaws: Bylaws { quorum: QuorumRule { recused: :not_counted } },
}

const two_thirds = Threshold { comparison: :at_least, numerator: 2, denominator: 3 }

const amendment = Meeting {
  motion: "Amend the bylaws to add term limits",
  board: seated(Tally { yes: 6, no: 1, abstain: 2, waiting: 1, absent: 2, vacant: 3 }),
  bylaws: Bylaws {
    majority: MajorityRule { requirement: Requirement { share: two_thirds }, base: :in_office },
  },
}

const silent_protest = Meeting {
  motion: "Adopt the new trademark policy",
  board: seated(Tally { yes: 3, no: 1, waiting: 5, absent: 3 }),
  bylaws: Bylaws {
    quorum: QuorumRule { counts_abstainers: false },
    majority: MajorityRule { base: :cast },
  },
}

pub data Example { key title: Text, meeting: Meeting }

pub const all: List<Example> = [
  Example { title: "A close vote", meeting: close_vote },
  Example { title: "Exactly half", meeting: dead_heat },
  Example { title: "Someone has a train to catch", meeting: last_train },
  Example { title: "A full room with no quorum", meeting: sponsors_contract },
  Example { title: "Six to one, and it fails", meeting: amendment },
  Example { title: "Abstaining to break the quorum", meeting: silent_protest },
]

pub const blank = Meeting { board: Board { seats: List.filled(7, Seat { status: :waiting }) } }

// Whether the toolbar could bring this meeting back exactly as it is.
pub fn is_untouched(meeting: Meeting) -> Bool {
  meeting == blank or all.any(example => example.meeting == meeting)
}
