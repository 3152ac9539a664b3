import icons { Icon }
import ../rules/counts { Mismatch }
import ../rules/door { one_departure_voids }
import ../rules/forecast { forecast }
import ../state
import ../state/typing
import ../words/count_warnings
import ../words/scenarios
import ../words/verdict

const not_entered = "Not entered yet"

live is_pending = typing.draft is not none

pub view Answer() {
  <div role="status">
    if state.mismatch is some(mismatch) { <NoVerdict mismatch={mismatch}/> } else { <Verdict/> }
  </div>
}

view Verdict() {
  live reading = verdict.reading(forecast(state.bylaws, state.tally))

  <div class="answer tone-{@reading.tone}" class.pending={@is_pending}>
    <header>
      <h2>{@reading.headline}</h2>
      <span class="tag">
        {if @is_pending { not_entered } else { @reading.tag }}
      </span>
    </header>
    <ul>
      <li><Icon name={icons.scale}/>{verdict.position(state.bylaws, state.tally)}</li>
      <li><Icon name={icons.hourglass}/>{verdict.remaining_votes(state.bylaws, state.tally)}</li>
      <li class.urgent={one_departure_voids(state.bylaws, state.tally)}>
        <Icon name={icons.door_open}/>{verdict.departure_risk(state.bylaws, state.tally)}
      </li>
      if scenarios.arrivals_warning(state.bylaws, state.tally) is some(warning) {
        <li><Icon name={icons.log_in}/>{warning}</li>
      }
    </ul>
  </div>
}

view NoVerdict(mismatch: Mismatch) {
  <div class="answer tone-mismatch" class.pending={@is_pending}>
    <header>
      <h2>{count_warnings.mismatch_headline}</h2>
      if @is_pending { <span class="tag">{not_entered}</span> }
    </header>
    <p>{count_warnings.explain_mismatch(mismatch)}</p>
    <button on.click={typing.discard()}>"Go back to the last ones that did"</button>
  </div>
}

// On a phone the forms are a screen away from the answer, so its headline stays in sight.
pub view Ticker() {
  live reading = verdict.reading(forecast(state.bylaws, state.tally))

  if @is_pending {
    <p class="ticker pending" aria-hidden="true">{not_entered}</p>
  } else if state.mismatch is some(mismatch) {
    <p class="ticker tone-mismatch" aria-hidden="true">
      {count_warnings.explain_mismatch(mismatch)}
    </p>
  } else {
    <p class="ticker tone-{@reading.tone}" aria-hidden="true">
      <span>"{@reading.headline} "</span>
      <span>"{state.tally.yes}–{state.tally.no}"</span>
    </p>
  }
}
