import browser
import ../state

// A field of the counts or the bylaws, whose text takes effect on Enter or on leaving it. It shows
// what's in force or else the state's draft, so it can't hold an edit that the answer is blind to.
pub view Entry(label: Str, in_force: Text, on.enter: Text, ...input) {
  live text = if state.draft is some(draft) and draft.label == label {
    draft.text
  } else {
    in_force
  }

  <input
    aria-label={label}
    value={@text}
    on.input={if value == in_force { state.drop_draft() } else { state.set_draft(label, value) }}
    on.change={
      state.drop_draft()
      on.enter(value)
    }
    ...
  />
}

// Whether a button is entering an edit, and why the field refused it, if it did.
var is_button_entering = false
var refusal: Text? = none

// A field calls this as it refuses an edit. Returns whether a button will pass the reason on.
pub fn tell_button(reason: Str) -> Bool {
  @refusal = reason
  @is_button_entering
}

// For the mousedown of a button that calls `enter_draft`. Most browsers would move the focus here,
// and the click couldn't tell the edit's refusal from an earlier one.
pub fn keep_draft(event: PointerEvent) {
  if state.draft is not none { event.prevent_default() }
}

// Enters an edit that's still in its field, by giving the focus to the button that was pressed.
// Returns the reason if it's refused, and the press must then stop.
pub fn enter_draft(button: Literal) -> Text? {
  if state.draft is none { return none }

  (@is_button_entering, @refusal) = (true, none)
  document.element(button).focus()
  await next_draw()
  @is_button_entering = false
  @refusal
}
