import icons { Icon }
import widgets/toasts
import ../sharing
import ../state
import ../words/minutes

pub action put_on_clipboard(text: Text) {
  queue if running

  if await Clipboard.write(text) {
    toasts.show("Copied.", kind: :success)
  } else {
    toasts.show("This browser wouldn’t copy it.", kind: :error)
  }
}

pub view Record() {
  live paragraph = minutes.write(state.meeting.vote())

  <section class="panel">
    <h2>"For the minutes"</h2>
    <p class="minutes">{@paragraph}</p>
    <div class="row">
      <button on.click={put_on_clipboard(@paragraph)}>
        <Icon name={icons.copy_icon}/>"Copy the text"
      </button>
      <button on.click={put_on_clipboard(sharing.link())}>
        <Icon name={icons.link}/>"Copy a link to this vote"
      </button>
    </div>
    <p class="hint">
      "A link holds the motion, the bylaws, and each chair’s name and vote as they are now, with any guesses marked."
    </p>
  </section>
}
