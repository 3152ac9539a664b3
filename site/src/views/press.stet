// A press of "The rest vote yes" or "Record this motion", from start to end. It enters any edit
// that's still in its field, and then either does its job or says why it can't.
import browser
import icons { Icon }
import widgets/dialog
import widgets/toasts
import ../rules/meeting { max_recorded }
import ../state
import ../state/typing
import ../words/count_warnings
import ../words/minutes

// A job's name is also the id of its button.
table Job | refusal: Str {
  rest    | "No votes were added."
  record  | "The motion wasn’t recorded."
}

pub view RestButton() { <JobButton job={:rest}>"The rest vote yes"</JobButton> }

pub view RecordButton() {
  <JobButton job={:record} class="primary">
    <Icon name={icons.gavel}/>"Record this motion"
  </JobButton>
}

// The button is never disabled, so that a press can enter a last count, or be told what's wrong.
view JobButton(job: Job, children: view(), ...button) {
  action press() {
    skip if running

    if await enter_draft(job) is some(reason) { return refuse(job, reason) }
    if obstacle(job) is some(reason) { return refuse(job, reason) }
    match job {
      :rest => state.vote_the_rest_yes()
      :record => await ask_to_record()
    }
  }

  // Most browsers move the focus on mousedown. That would enter the edit before the click, which
  // then couldn't tell its refusal from an earlier one.
  <button
    id={job.name}
    on.mousedown={if typing.draft is not none { event.prevent_default() }}
    on.click={press()}
    ...
  >
    children()
  </button>
}

// How the edit that a press is entering has fared. It's none at any other time.
type Entering = under_way | refused(reason: Text)
var entering: Entering? = none

// A field enters its edit as it loses the focus, so this gives the focus to the button.
// Returns the reason if the field refuses the edit.
fn enter_draft(job: Job) -> Text? {
  if typing.draft is none { return none }

  button = document.get_element_by_id(job.name) else panic("the pressed button is on the page")
  @entering = :under_way
  button.focus()
  await next_draw()
  if @entering.take() is some(:refused(reason)) { reason } else { none }
}

// A field calls this as it refuses an edit. If a press was entering the edit, the press stops and
// gives the reason. Otherwise a toast gives it, unless the field's own form does.
pub fn report_refusal(reason: Str, is_shown_in_form: Bool = false) {
  if @entering is not none {
    @entering = :refused(reason)
  } else if not is_shown_in_form {
    toasts.show(reason, kind: :error)
  }
}

// The first reason why the job can't be done, once every edit is in.
fn obstacle(job: Job) -> Text? {
  if job == :record and state.meeting.minutes.size == max_recorded {
    return "The minutes are full, at {max_recorded} motions. Copy them and clear them first."
  }

  if state.mismatch is some(mismatch) {
    return "{count_warnings.mismatch_headline} {count_warnings.explain_mismatch(mismatch)}"
  }

  if job == :rest and state.tally.waiting == 0 { return "Nobody is yet to vote." }
  none
}

fn ask_to_record() {
  asked_about = copy state.meeting
  is_wanted = await dialog.confirm(
    "Record this motion?",
    detail: minutes.preview(asked_about),
    accept: "Record it",
    decline: "Not yet",
  )

  if not is_wanted { return }
  if state.meeting != asked_about or state.mismatch is not none {
    return refuse(:record, "The meeting changed while you were asked.")
  }

  state.record()
  toasts.show("Motion {state.meeting.minutes.size} is in the minutes.", kind: :success)
}

fn refuse(job: Job, reason: Str) { toasts.show("{job.refusal} {reason}", kind: :error) }
