// Fitting the seats to a typed count, and marking the chairs that this has to guess.
part of board

// Makes the board match a tally by changing few seats, so that the others keep their names and
// their votes. Those that it changes or adds become guesses, and so does every member if a chair
// goes that may be a named member's.
pub fn Board.rearrange(edit self, target: Tally) {
  require target.seats() >= 1
  claim @tally() == target
  claim terminates
  claim unmarked_chairs_were_there(old @seats, @seats)

  // Unless the board shrinks, every name stays in its chair.
  claim if target.seats() >= old @seats.size {
    every i, was in old @seats { @seats[i].name == was.name }
  }

  // If a name has left the table, and she hadn't said that its chair was vacant, no member's
  // attendance is taken as known.
  claim every was in old @seats {
    if not was.name.is_blank() and not (was.status == :vacant and was.guess is none) {
      @seats.any(seat => seat.name == was.name)
        or @seats.all(seat => seat.status == :vacant or seat.guess == :attendance)
    }
  }

  has_lost_a_member = @shrink(target)
  @reseat(target)

  // This comes last, since marks have a say in which chairs are reseated.
  if has_lost_a_member { @doubt_attendance() }
}

// Every chair that isn't a guess is one that was there before, exactly as it was.
spec fn unmarked_chairs_were_there(before: [Seat], after: [Seat]) -> Bool {
  every seat: Seat {
    seat.guess is not none or after.count(it => it == seat) <= before.count(it => it == seat)
  }
}

// The wrong member may have gone, and a chair that has gone can't carry the mark.
fn Board.doubt_attendance(edit self) {
  claim @tally() == old @tally() and @seats.size == old @seats.size
  claim every i, was in old @seats {
    @seats[i] == if was.status == :vacant { was } else { Seat { ..was, guess: :attendance } }
  }

  claim unmarked_chairs_were_there(old @seats, @seats)

  for edit seat in @seats {
    if seat.status != :vacant { seat.guess = :attendance }
  }
}

fn Board.spare(self, target: Tally) -> Status? {
  Status.all.first_where(status => @number(status) > target.number(status))
}

fn Board.lacking(self, target: Tally) -> Status? {
  Status.all.first_where(status => @number(status) < target.number(status))
}

// Removes the chairs that the target has no room for. Those are the ones left over when a copy of
// the table is filled in plain order, so guesses have no say in which names are kept.
// Returns whether any of them may have been a named member's.
fn Board.shrink(edit self, target: Tally) -> Bool {
  proved require target.seats() >= 1
  claim terminates
  claim @seats.size == min(old @seats.size, target.seats())
  claim if target.seats() >= old @seats.size { identical(self, old self) }
  claim every seat: Seat {
    @seats.count(it => it == seat) <= old @seats.count(it => it == seat)
  }

  claim result or every was in old @seats { not was.may_be_named_member() or @seats.has(was) }

  var trial = copy self, has_lost_a_member = false
  while @seats.size > target.seats() {
    decreases distance(trial.tally(), target)
    invariant trial.seats.size == @seats.size

    spec before = trial.tally()
    (spare, lacking) = (trial.spare(target), trial.lacking(target))
    from = spare else panic("a board that's too large has a seat to spare")
    match lacking {
      some(to) => trial.seats[trial.next_in_order(from)].status = to
      none => {
        gone = @seats.remove(trial.drop_seat(from))
        if gone.may_be_named_member() { has_lost_a_member = true }
      }
    }

    prove every status: Status {
      trial.number(status) == before.number(status) - Int(spare == status) + Int(lacking == status)
    }

    proof a_step_comes_closer(before, trial.tally(), target, spare, lacking)
  }

  has_lost_a_member
}

// If the vacancy is only a guess, it may still be.
fn Seat.may_be_named_member(self) -> Bool {
  (@status != :vacant or @is_guess()) and not @name.is_blank()
}

// Changes and adds chairs until they match the target.
fn Board.reseat(edit self, target: Tally) {
  proved require target.seats() >= @seats.size
  claim terminates
  claim @tally() == target
  claim only_guesses_differ(old @seats, @seats)
  claim unmarked_chairs_were_there(old @seats, @seats)

  loop {
    decreases distance(@tally(), target)
    invariant @seats.size <= target.seats() and only_guesses_differ(old @seats, @seats)

    spec before = @tally()
    (spare, lacking) = (@spare(target), @lacking(target))
    to = lacking else return
    match spare {
      some(from) => @seats[@next_to_change(from)].guess_at(to)
      none => @seats.push(Seat { status: to, guess: :attendance })
    }

    // Each pass moves one or two counts a step toward the target, and leaves the others alone.
    prove every status: Status {
      @number(status) == before.number(status) - Int(spare == status) + Int(lacking == status)
    }

    proof a_step_comes_closer(before, @tally(), target, spare, lacking)
  }
}

fn Seat.guess_at(edit self, status: Status) {
  is_only_a_vote = may_vote(@status) and may_vote(status) and not @is_attendance_guessed()
  is_withdrawn = @guess == :withdrawal or (@guess is none and @status is :no | :abstain)
  @guess = if not is_only_a_vote { :attendance } else if is_withdrawn { :withdrawal } else { :vote }
  @status = status
}

fn may_vote(status: Status) -> Bool { status.is_present and not status.is_recused }

spec fn only_guesses_differ(before: [Seat], after: [Seat]) -> Bool {
  before.size <= after.size and every i, was in before {
    after[i] == was or (after[i].name == was.name and after[i].guess is not none)
  }
}

spec fn distance(from: Tally, to: Tally) -> Int {
  Status.all.sum(status => (from.number(status) - to.number(status)).abs())
}

proof fn a_step_comes_closer(
  before: Tally,
  after: Tally,
  target: Tally,
  spare: Status?,
  lacking: Status?,
) {
  require spare is not none or lacking is not none
  require if spare is some(status) { before.number(status) > target.number(status) }
  require if lacking is some(status) { before.number(status) < target.number(status) }
  require every status: Status {
    after.number(status) == before.number(status) - Int(spare == status) + Int(lacking == status)
  }

  claim 0 <= distance(after, target) < distance(before, target)
}

// Leaves one seat fewer with this status, and keeps every name if a nameless chair can go instead.
// Returns where the chair was that went.
fn Board.drop_seat(edit self, status: Status) -> Int {
  proved require @number(status) > 0 and @seats.size > 1
  claim @seats.size == old @seats.size - 1 and 0 <= result < old @seats.size
  claim every other: Status { @number(other) == old @number(other) - Int(other == status) }

  index = if @nameless(status) is some(own) {
    own
  } else if @nameless(:vacant) is some(vacant) {
    // The name waits on a vacant chair, since the vacancies are often the next count to be lowered.
    @seats[@next_in_order(status)].status = :vacant
    vacant
  } else {
    @next_in_order(status)
  }

  _ = @seats.remove(index)
  index
}

// The last nameless chair with this status, and a guessed one if there is one.
fn Board.nameless(self, status: Status) -> Int? {
  @seats.find_last_where(seat => seat.status == status and seat.name.is_blank() and seat.is_guess())
    else @seats.find_last_where(seat => seat.status == status and seat.name.is_blank())
}

// Votes fill the table clockwise, and are taken back from the far end.
fn Board.find_in_order(self, status: Status, is_wanted: fn(Seat) -> Bool) -> Int? {
  if status == :waiting {
    @seats.find_where(seat => seat.status == status and is_wanted(seat))
  } else {
    @seats.find_last_where(seat => seat.status == status and is_wanted(seat))
  }
}

fn Board.next_in_order(self, status: Status) -> Int {
  proved require @number(status) > 0

  @find_in_order(status, _ => true) else panic("no seat has the status that's spare")
}

fn Board.next_to_change(self, status: Status) -> Int {
  proved require @number(status) > 0

  // What she recorded herself is changed only when there's no guess to change instead.
  claim @seats[result].status == status
  claim @seats[result].is_guess() == @seats.any(seat => seat.status == status and seat.is_guess())

  @find_in_order(status, seat => seat.is_guess()) else @next_in_order(status)
}
