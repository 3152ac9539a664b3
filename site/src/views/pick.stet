import widgets/toasts
import ../rules/shifts { Shift, shifts_to_check }
import ../rules/tally { Status }
import ../state
import ../words/count_warnings

var warned_of = List<Shift>()

// Records a pick from a seat's menu, at the table or under Names.
pub fn pick_status(index: Int, status: Status) {
  before = copy state.meeting.board
  state.set_status(index, status)
  shifts = shifts_to_check(before, state.meeting.board)
  if not shifts.is_empty() { warn(shifts) }
}

// A toast with a button goes when its action stops, so a roll call doesn't pile them up.
action warn(shifts: List<Shift>) {
  restart if running

  @warned_of = shifts
  _ = await toasts.show_with_button(
    count_warnings.ask_to_check(shifts),
    "OK",
    kind: :warning,
    duration: 20s,
  )
}

task drop_outdated_warning {
  restart on state.typed_counts

  if @warned_of.all(shift => state.typed_counts.get(shift.field) != shift.after) { warn.stop() }
}
