// The table. It has a ring for each fraction, with a segment in front of each seat.
import ../rules/bylaws { Measure, Role }
import ../state
import ../words/names { seat_name }
import ../words/working
import ./chair { Chair, GuessMark }
import ./gauge { Gauge }
import ./geometry

const ring_width = 4.0

pub view Boardroom() {
  live seats = state.meeting.board.seats
  live quorum = state.bylaws.quorum.measure(state.tally)
  live majority = state.bylaws.majority.measure(state.tally)

  <div class="boardroom">
    <div class="diagram" style.--seats={@seats.size}>
      <svg viewBox="-50 -50 100 100">
        <circle class="wood" r="34.5"/>
        <circle class="baize" r="32.5"/>
        <Ring
          name="quorum"
          radius={26.5}
          roles={@seats.map(seat => state.bylaws.quorum.role(seat.status))}
        />
        <Ring
          name="majority"
          radius={21.0}
          roles={@seats.map(seat => state.bylaws.majority.role(seat.status))}
        />
      </svg>
      <p class="score">
        <strong>"{state.tally.yes}–{state.tally.no}"</strong>
        <span>
          if state.tally.waiting == 0 { "yes to no" } else { "{state.tally.waiting} yet to vote" }
        </span>
      </p>
      for index, seat in @seats key index { <Chair seat={seat} index={index} seats={@seats.size}/> }
    </div>
    <div class="key">
      <Gauge
        name="quorum"
        title="Quorum"
        ring="outer ring"
        measure={@quorum}
        working={working.of_quorum(state.bylaws.quorum, state.tally)}
      />
      <Gauge
        name="majority"
        title="Yes votes"
        ring="inner ring"
        measure={@majority}
        working={working.of_majority(state.bylaws.majority, state.tally)}
      />
      <ul class="legend">
        for role in Role.all {
          <li>
            <svg viewBox="0 0 10 6" aria-hidden="true">
              <rect class={role.name} x="1.5" y="1.3" width="7" height="3.4"/>
            </svg>
            {role.label}
          </li>
        }
      </ul>
      <p class="hint">"Pick a chair to record a vote, a recusal or a departure."</p>
    </div>
    <p class="hint footnote">
      <GuessMark/>
      " marks a guess: a count changed that chair or removed a named member’s, and a count can’t say who did what. Pick a state at the chair to confirm or correct it."
    </p>
  </div>
}

view Ring(name: Literal, radius: F64, roles: List<Role>) {
  <g
    class="ring-{name}"
    role="img"
    aria-label="In the {name}’s denominator: {names_in_denominator(roles)}"
  >
    for index, role in roles key index {
      <path class={role.name} d={geometry.segment(index, roles.size, radius, radius + ring_width)}/>
    }
  </g>
}

fn names_in_denominator(roles: [Role]) -> Text {
  var names = List<Text>()
  for index, seat in state.meeting.board.seats {
    if roles[index] != :left_out { names.push(seat_name(seat, index)) }
  }

  if names.is_empty() { "nobody" } else { names.join(", ") }
}
