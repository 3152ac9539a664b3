import icons { Icon }
import ../sharing
import ../state
import ../words/paragraph
import ./clipboard

// The current vote's paragraph, and a link to it, ready to copy.
pub view ParagraphPanel() {
  live text = paragraph.write(state.meeting.vote())

  <section class="panel">
    <h2>"For the minutes"</h2>
    <p class="minutes">{@text}</p>
    <div class="row">
      <button on.click={clipboard.put(@text)}>
        <Icon name={icons.copy_icon}/>"Copy the text"
      </button>
      <button on.click={clipboard.put(sharing.link())}>
        <Icon name={icons.link}/>"Copy a link to this vote"
      </button>
    </div>
    <p class="hint">
      "A link holds the motion, the bylaws, and each chair’s name and vote as they are now, with any guesses marked."
    </p>
  </section>
}
