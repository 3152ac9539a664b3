import icons { Icon }
import ../state
import ../words/minutes
import ./ask { agrees }
import ./clipboard

action ask_to_reopen() {
  skip if running

  is_wanted = await agrees(
    "Reopen motion {state.meeting.minutes.size}?",
    "It will come off the minutes, and replace the current motion and its votes. "
      + "The names, attendance and bylaws will go back to how they stood before it was recorded.",
    "Reopen it",
    "Leave it",
  )

  if is_wanted { state.reopen() }
}

action ask_to_clear() {
  skip if running

  is_wanted = await agrees(
    "Clear the minutes?",
    "{minutes.count_motions(state.meeting.minutes)} would go. Everything else stays as it is.",
    "Clear them",
    "Keep them",
  )

  if is_wanted { state.clear_minutes() }
}

pub view MinutesList() {
  live motions = state.meeting.minutes

  <section class="panel recorded" tabindex="-1">
    <h2>"The minutes"</h2>
    if @motions.is_empty() {
      <p class="hint">
        "Nothing is recorded yet. When a vote is over, press “Record this motion”."
      </p>
    } else {
      <ol>
        for index, motion in @motions key index {
          <li class="tone-{motion.outcome.name}">
            <header>
              <h3>"Motion {index + 1}"</h3>
              <span class="tag">{minutes.result_label(motion.outcome)}</span>
              if index == @motions.size - 1 {
                <button class="small" on.click={ask_to_reopen()}>
                  <Icon name={icons.rotate_ccw}/>"Reopen"
                </button>
              }
            </header>
            <p>{motion.paragraph}</p>
            if motion.roll is some(roll) { <p class="roll">{roll}</p> }
          </li>
        }
      </ol>
      <div class="row">
        <button on.click={clipboard.put(minutes.as_text(@motions))}>
          <Icon name={icons.copy_icon}/>"Copy the minutes"
        </button>
        <button on.click={ask_to_clear()}><Icon name={icons.trash_2}/>"Clear the minutes"</button>
      </div>
    }
  </section>
}
