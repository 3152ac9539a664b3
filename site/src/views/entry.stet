import ../state/typing

// A field of the counts or the bylaws, whose text takes effect on Enter or on leaving it. It shows
// what's in force or else the draft, so it can't hold an edit that the answer is blind to.
pub view Entry(label: Str, in_force: Text, on.enter: Text, ...input) {
  live text = if typing.draft is some(draft) and draft.label == label {
    draft.text
  } else {
    in_force
  }

  <input
    aria-label={label}
    value={@text}
    on.input={if value == in_force { typing.drop_draft() } else { typing.set_draft(label, value) }}
    on.change={
      typing.drop_draft()
      on.enter(value)
    }
    ...
  />
}
