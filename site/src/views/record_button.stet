import icons { Icon }
import widgets/dialog
import widgets/toasts
import ../rules/meeting { max_recorded }
import ../state
import ../words/recording
import ../words/verdict
import ./entry { enter_draft, keep_draft }

// The button is never disabled, so that a press can enter a last count, or be told what's wrong.
pub view RecordButton() {
  <button id="record" class="primary" on.mousedown={keep_draft(event)} on.click={ask_to_record()}>
    <Icon name={icons.gavel}/>"Record this motion"
  </button>
}

action ask_to_record() {
  skip if running

  if await enter_draft("button#record") is some(reason) { return refuse(reason) }
  if obstacle() is some(reason) { return refuse(reason) }
  asked_about = copy state.meeting
  is_wanted = await dialog.confirm(
    "Record this motion?",
    detail: recording.preview(asked_about),
    accept: "Record it",
    decline: "Not yet",
  )

  if not is_wanted { return }
  if state.meeting != asked_about or state.mismatch is not none {
    return refuse("The meeting changed while you were asked.")
  }

  state.record()
  toasts.show("Motion {state.meeting.minutes.size} is in the minutes.", kind: :success)
}

fn obstacle() -> Text? {
  if state.meeting.minutes.size == max_recorded {
    return "The minutes are full, at {max_recorded} motions. Copy them and clear them first."
  }

  state.mismatch.map(it => "These numbers don’t add up. {verdict.explain_mismatch(it)}")
}

fn refuse(reason: Str) {
  toasts.show("The motion wasn’t recorded. {reason}", kind: :error)
}
