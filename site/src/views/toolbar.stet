import icons { Icon }
import widgets/menus
import widgets/toasts
import ../examples
import ../rules/meeting { Meeting }
import ../state
import ../state/history
import ../words/minutes { with_loss }
import ./ask { agrees }

action open(other: Meeting) {
  skip if running

  if state.would_lose_work(other) {
    warning = "It will replace the names, bylaws and votes that are saved in this browser."
    detail = with_loss(warning, state.meeting.minutes)
    is_wanted = await agrees("Open another meeting?", detail, "Open it", "Keep mine")
    if not is_wanted { return }
  }

  if other != state.meeting { toasts.show("Undo brings back the meeting that you had.") }
  state.open(other)
}

pub view Toolbar() {
  <div class="toolbar">
    <menus.Menu class="ghost">
      view label() { <Icon name={icons.book_open}/> "Examples" }
      for example in examples.all {
        <menus.MenuItem on.click={open(example.meeting)}>{example.title}</menus.MenuItem>
      }
    </menus.Menu>
    <button class="ghost" on.click={open(examples.blank)}>
      <Icon name={icons.file_plus}/>"New"
    </button>
    <button
      class="ghost icon"
      aria-label="Undo"
      data-tip="Undo"
      disabled={not history.can_undo}
      on.click={history.undo()}
    >
      <Icon name={icons.undo_2}/>
    </button>
    <button
      class="ghost icon"
      aria-label="Redo"
      data-tip="Redo"
      disabled={not history.can_redo}
      on.click={history.redo()}
    >
      <Icon name={icons.redo_2}/>
    </button>
  </div>
}
