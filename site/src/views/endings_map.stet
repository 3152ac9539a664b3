// Every way in which the vote could end, as a staircase of cells.
import ../rules/bylaws { Outcome }
import ../rules/forecast { Ending, endings }
import ../state
import ../words/nouns { members }

// With more members waiting than this, a cell has no room for its score.
const max_waiting_with_scores = 6

table symbol(outcome: Outcome) -> Str {
  :carries  => "✓"
  :defeated => "✕"
  :void     => "∅"
}

pub view EndingsMap() {
  live waiting = state.tally.waiting
  live splits = endings(state.bylaws, state.tally)

  <section class="panel">
    <h2>"Every way it could end"</h2>
    if @waiting == 0 {
      <p class="hint">"Nobody is left to vote, so there’s only one way it could end."</p>
    } else {
      <p class="hint">
        "Each tile is something that the {members(@waiting)} yet to vote could do. Anyone who doesn’t vote abstains."
      </p>
    }
    <div
      class="chart"
      class.dense={@waiting > max_waiting_with_scores}
      style.--steps={@waiting + 1}
    >
      <span class="axis upright">"More no votes →"</span>
      <div class="map">
        <Ticks waiting={@waiting}/>
        for index, split in @splits key index { <Tile split={split} waiting={@waiting}/> }
      </div>
      <span class="axis level">"More yes votes →"</span>
    </div>
    <ul class="totals">
      for outcome in Outcome.all {
        count = @splits.count(split => split.outcome == outcome)
        if count == 0 { continue }
        <li class="tone-{outcome.name}">
          "{symbol(outcome)} {outcome.label} in {count} of {@splits.size}"
        </li>
      }
    </ul>
  </section>
}

view Ticks(waiting: Int) {
  live spacing = if waiting > 15 { 5 } else { 1 }

  for number in 0..=waiting {
    if number % @spacing != 0 { continue }
    <span
      class="tick"
      aria-hidden="true"
      style.grid-row={waiting + 1 - number}
      style.grid-column="1"
    >
      "{number}"
    </span>
    <span
      class="tick"
      aria-hidden="true"
      style.grid-row={waiting + 2}
      style.grid-column={number + 2}
    >
      "{number}"
    </span>
  }
}

view Tile(split: Ending, waiting: Int) {
  live title = "{split.yes} yes, {split.no} no, {split.abstain} abstaining: {split.outcome.label}"

  <div
    class="tile tone-{split.outcome.name}"
    role="img"
    aria-label={@title}
    data-tip={@title}
    style.grid-row={waiting + 1 - split.no}
    style.grid-column={split.yes + 2}
  >
    <b>{symbol(split.outcome)}</b>
    if waiting <= max_waiting_with_scores {
      <span>" {state.tally.yes + split.yes}–{state.tally.no + split.no}"</span>
    }
  </div>
}
