import widgets/toasts
import ../state
import ../words/verdict
import ./entry { enter_draft, keep_draft }

// The button is never disabled, so that a press can enter a last count, or be told what's wrong.
pub view RestButton() {
  <button id="rest" on.mousedown={keep_draft(event)} on.click={vote_the_rest_yes()}>
    "The rest vote yes"
  </button>
}

action vote_the_rest_yes() {
  skip if running

  if await enter_draft("button#rest") is some(reason) { return refuse(reason) }
  if state.mismatch is some(mismatch) {
    return refuse("These numbers don’t add up. {verdict.explain_mismatch(mismatch)}")
  }

  if state.tally.waiting == 0 { return refuse("Nobody is yet to vote.") }
  state.vote_the_rest_yes()
}

fn refuse(reason: Str) { toasts.show("No votes were added. {reason}", kind: :error) }
