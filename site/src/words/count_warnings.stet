// What the page says about counts that don't add up, or that need checking.
must not panic  // This covers the rules that it imports too.

import ../rules/counts { Mismatch }
import ../rules/shifts { Shift }

pub const mismatch_headline = "These numbers don’t add up."

pub fn explain_mismatch(mismatch: Mismatch) -> Text {
  match mismatch {
    :no_seats => "A board needs at least one seat."
    :too_many_vacancies(vacancies, seats) =>
      "There are more vacancies ({vacancies}) than seats ({seats})."
    :too_many_present(present, in_office) =>
      "More members are present ({present}) than are in office ({in_office})."
    :too_many_recused(recused, present) =>
      "More are recused in the room ({recused}) than are present ({present})."
    :too_many_recused_away(recused, away) =>
      "More are recused and absent ({recused}) than are out of the room ({away})."
    :too_many_votes(votes, voters) =>
      "There are more votes and abstentions ({votes}) than members present who may vote ({voters})."
  }
}

pub fn ask_to_check(shifts: [Shift]) -> Text {
  changes = shifts.map(it => "{it.field.label} went from {it.before} to {it.after}.").join(" ")
  if shifts.size == 1 {
    "{changes} That count rested on a guess, so please check it."
  } else {
    "{changes} Those counts rested on a guess, so please check them."
  }
}
