import icons { Icon }
import widgets/dialog
import widgets/menus
import ../rules/board { Seat }
import ../state
import ../undo_keys
import ../words/count_warnings
import ./chair { StatusItems, status_label }

pub view NamesButton() {
  var is_open = false

  <button on.click={@is_open = true}><Icon name={icons.users}/>"Names"</button>
  if @is_open {
    <dialog.Dialog
      aria-label="Name the members"
      on.close={@is_open = false}
      on.keydown={undo_keys.hear(event)}
    >
      <form on.submit={@is_open = false}>
        <h2>"Name the members"</h2>
        <p class="hint">
          "The seats go clockwise from the top. Names are optional. A guess was set by a count. Pick a state under a name to set or confirm it, as at that member’s chair."
        </p>
        if state.mismatch is some(mismatch) {
          <p class="alert warning" role="alert">
            "No state can be picked while the counts don’t add up. {count_warnings.explain_mismatch(mismatch)}"
          </p>
        }
        <div class="names">
          for index, seat in state.meeting.board.seats key index {
            <Member seat={seat} index={index}/>
          }
        </div>
        <footer><button class="primary">"Done"</button></footer>
      </form>
    </dialog.Dialog>
  }
}

view Member(seat: Seat, index: Int) {
  <div class="member">
    <label>
      "Seat {index + 1}"
      <input
        aria-label="Seat {index + 1}"
        autocomplete="off"
        value={seat.name}
        on.input={state.set_name(index, value)}
      />
    </label>
    <menus.Menu
      class="ghost small"
      aria-label="State of seat {index + 1}: {status_label(seat)}"
      disabled={state.mismatch is not none}
    >
      view label() {
        <small>{status_label(seat)}</small> <Icon name={icons.chevron_down}/>
      }
      <StatusItems seat={seat} index={index}/>
    </menus.Menu>
  </div>
}
