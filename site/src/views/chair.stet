import icons { Drawing, Icon }
import widgets/menus
import ../rules/board { Seat }
import ../rules/tally { Status }
import ../words/names { seat_name }
import ./geometry
import ./pick { pick_status }

// With more seats than this, the names would overlap, so they're left to the tooltips.
const max_named_seats = 17

table icon(status: Status) -> Drawing {
  :yes                      => icons.check
  :no                       => icons.x
  :abstain                  => icons.minus
  :waiting                  => icons.hourglass
  :recused or :recused_away => icons.hand
  :absent                   => icons.door_open
  :vacant                   => icons.armchair
}

table shortcut(status: Status) -> Str? {
  :yes     => "Y"
  :no      => "N"
  :abstain => "A"
  :recused => "R"
  else     => none
}

// A nameless chair speaks for nobody, so its guess isn't shown.
fn is_marked(seat: Seat) -> Bool { seat.is_guess() and not seat.name.is_blank() }

pub fn status_label(seat: Seat) -> Text {
  if is_marked(seat) { "{seat.status.label} (a guess)" } else { seat.status.label }
}

pub view GuessMark() { <span class="guess" aria-hidden="true">"?"</span> }

// A seat at the table, which opens a menu of what its member can do.
pub view Chair(seat: Seat, index: Int, seats: Int) {
  live direction = geometry.direction(index, seats)
  live title = "{seat_name(seat, index)}: {status_label(seat)}"
  live card = if seat.status == :vacant { "Vacant" } else { seat.name }

  <div
    class="place"
    class.away={not seat.status.is_present and seat.status != :vacant}
    class.crowded={seats > max_named_seats}
    style.--x={@direction.0}
    style.--y={@direction.1}
  >
    <menus.Menu class="plain chair status-{seat.status.name}" aria-label={@title} data-tip={@title}>
      view label() { <Icon name={icon(seat.status)}/> }
      <StatusItems seat={seat} index={index}/>
    </menus.Menu>
    if is_marked(seat) { <GuessMark/> }
    if seats <= max_named_seats and not @card.is_blank() {
      <span class="name-card" aria-hidden="true">{@card}</span>
    }
  </div>
}

// The items of a seat's menu. Picking the state that it already has confirms a guess.
pub view StatusItems(seat: Seat, index: Int) {
  for status in Status.all {
    <menus.RadioItem
      checked={status == seat.status}
      aria-keyshortcuts={shortcut(status)}
      on.click={pick_status(index, status)}
    >
      <span class="chair sample status-{status.name}"><Icon name={icon(status)}/></span>
      <span>{status.label}</span>
      if shortcut(status) is some(key) { <kbd aria-hidden="true">{key}</kbd> }
    </menus.RadioItem>
  }
}
