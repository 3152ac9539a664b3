import icons { Icon }
import ../state
import ../words/recording
import ./record

pub view MinutesList() {
  live motions = state.meeting.minutes

  <section class="panel recorded">
    <h2>"The minutes"</h2>
    if @motions.is_empty() {
      <p class="hint">"Nothing is recorded yet. When a vote is over, press “Record this motion”."</p>
    } else {
      <ol>
        for index, motion in @motions key index {
          <li class="tone-{motion.outcome.name}">
            <header>
              <h3>"Motion {index + 1}"</h3>
              <span class="tag">{recording.result_label(motion.outcome)}</span>
            </header>
            <p>{motion.paragraph}</p>
            if motion.roll is some(roll) { <p class="roll">{roll}</p> }
          </li>
        }
      </ol>
      <div class="row">
        <button on.click={record.put_on_clipboard(recording.as_text(@motions))}>
          <Icon name={icons.copy_icon}/>"Copy the minutes"
        </button>
      </div>
    }
  </section>
}
