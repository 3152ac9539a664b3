// The numbers that a secretary types. They may be typed in any order, so for a while they may not
// add up, and none of them is ever adjusted to make the others fit.
import ./tally { Tally }
import ./threshold { Count }

// `present` includes the `recused`, who are in the room, but not the `recused_away`.
pub data Counts {
  seats: Count,
  vacancies: Count = 0,
  present: Count = 0,
  recused: Count = 0,
  recused_away: Count = 0,
  yes: Count = 0,
  no: Count = 0,
  abstain: Count = 0,
}

pub table Field | label: Str {
  seats         | "Seats"
  vacancies     | "Vacancies"
  present       | "Present"
  recused       | "Recused, in the room"
  recused_away  | "Recused and absent"
  yes           | "Yes"
  no            | "No"
  abstain       | "Abstained"
}

pub fn Counts.get(self, field: Field) -> Count {
  match field {
    :seats => @seats
    :vacancies => @vacancies
    :present => @present
    :recused => @recused
    :recused_away => @recused_away
    :yes => @yes
    :no => @no
    :abstain => @abstain
  }
}

pub fn Counts.changed(self, field: Field, count: Count) -> Counts {
  claim every other: Field {
    result.get(other) == if other == field { count } else { @get(other) }
  }

  match field {
    :seats => Counts { ..self, seats: count }
    :vacancies => Counts { ..self, vacancies: count }
    :present => Counts { ..self, present: count }
    :recused => Counts { ..self, recused: count }
    :recused_away => Counts { ..self, recused_away: count }
    :yes => Counts { ..self, yes: count }
    :no => Counts { ..self, no: count }
    :abstain => Counts { ..self, abstain: count }
  }
}

pub type Mismatch =
  | no_seats
  | too_many_vacancies(vacancies: Int, seats: Int)
  | too_many_present(present: Int, in_office: Int)
  | too_many_recused(recused: Int, present: Int)
  | too_many_recused_away(recused: Int, away: Int)
  | too_many_votes(votes: Int, voters: Int)

pub fn Counts.from_tally(tally: Tally) -> Counts {
  claim every field: Field {
    result.get(field) == match field {
      :seats => tally.seats()
      :vacancies => tally.vacant
      :present => tally.present()
      :recused => tally.recused
      :recused_away => tally.recused_away
      :yes => tally.yes
      :no => tally.no
      :abstain => tally.abstain
    }
  }

  Counts {
    seats: tally.seats(),
    vacancies: tally.vacant,
    present: tally.present(),
    recused: tally.recused,
    recused_away: tally.recused_away,
    yes: tally.yes,
    no: tally.no,
    abstain: tally.abstain,
  }
}

// The first reason, from the top of the form, why no meeting could have these numbers.
pub fn Counts.mismatch(self) -> Mismatch? {
  in_office = @seats - @vacancies
  away = in_office - @present
  voters = @present - @recused
  votes = @yes + @no + @abstain

  if @seats == 0 { return :no_seats }
  if @vacancies > @seats { return :too_many_vacancies(@vacancies, @seats) }
  if @present > in_office { return :too_many_present(@present, in_office) }
  if @recused > @present { return :too_many_recused(@recused, @present) }
  if @recused_away > away { return :too_many_recused_away(@recused_away, away) }
  if votes > voters { return :too_many_votes(votes, voters) }
  none
}

pub fn Counts.tally(self) -> Tally? {
  claim (result is none) == (@mismatch() is not none)
  claim if result is some(tally) { Counts.from_tally(tally) == self }

  if @mismatch() is not none { return none }
  Tally {
    yes: @yes,
    no: @no,
    abstain: @abstain,
    waiting: @present - @recused - @yes - @no - @abstain,
    recused: @recused,
    recused_away: @recused_away,
    absent: @seats - @vacancies - @present - @recused_away,
    vacant: @vacancies,
  }
}

pub proof fn every_real_meeting_can_be_typed(tally: Tally) {
  require tally.seats() >= 1
  claim Counts.from_tally(tally).tally() == tally
}

// Raising Yes by those yet to vote gives the tally that a show of hands does, and so its answer.
pub proof fn a_show_of_hands_can_be_typed(tally: Tally) {
  require tally.seats() >= 1
  claim Counts.from_tally(tally).changed(:yes, tally.yes + tally.waiting).tally()
    == tally.ending(tally.waiting, 0)
}
