import widgets/dialog
import widgets/toasts
import ../state

// Asks before a step that takes recorded motions away. Her yes covers just those that were there
// when she was asked, so it doesn't count if another tab changes them meanwhile.
pub fn agrees(title: Str, detail: Str, accept: Str, decline: Str) -> Bool {
  asked_about = copy state.meeting.minutes
  if not await dialog.confirm(title, detail: detail, accept: accept, decline: decline) {
    return false
  }

  if state.meeting.minutes == asked_about { return true }

  toasts.show("Nothing was done, since the minutes changed while you were asked.", kind: :error)
  false
}
