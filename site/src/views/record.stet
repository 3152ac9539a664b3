import icons { Icon }
import widgets/toasts
import ../state
import ../words/minutes

action put_on_clipboard(text: Text) {
  queue if running

  if await Clipboard.write(text) {
    toasts.show("Copied.", kind: :success)
  } else {
    toasts.show("This browser wouldn’t copy it.", kind: :error)
  }
}

pub view Record() {
  live paragraph = minutes.write(state.meeting)

  <section class="panel">
    <h2>"For the minutes"</h2>
    <p class="minutes">{@paragraph}</p>
    <div class="row">
      <button on.click={put_on_clipboard(@paragraph)}>
        <Icon name={icons.copy_icon}/>"Copy the text"
      </button>
    </div>
  </section>
}
