import icons { Icon }
import widgets/dialog
import ../state
import ./chair { status_label }

pub view NamesButton() {
  var is_open = false

  <button on.click={@is_open = true}><Icon name={icons.users}/>"Names"</button>
  if @is_open {
    <dialog.Dialog aria-label="Name the members" on.close={@is_open = false}>
      <form on.submit={@is_open = false}>
        <h2>"Name the members"</h2>
        <p class="hint">
          "The seats go clockwise from the top. Names are optional. A guess was set by a count, and not at that member’s chair."
        </p>
        <div class="names">
          for index, seat in state.meeting.board.seats key index {
            <label>
              <span>"Seat {index + 1} " <small>{status_label(seat)}</small></span>
              <input
                aria-label="Seat {index + 1}"
                autocomplete="off"
                value={seat.name}
                on.input={state.set_name(index, value)}
              />
            </label>
          }
        </div>
        <footer><button class="primary">"Done"</button></footer>
      </form>
    </dialog.Dialog>
  }
}
