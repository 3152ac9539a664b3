import icons { Icon }
import ../rules/counts { Field }
import ../state
import ./press { RecordButton, RestButton }
import ./stepper { Stepper }

pub view CountsForm() {
  <Group
    title="The board"
    note="{state.tally.in_office()} in office"
    fields={[Field.seats, Field.vacancies]}
  />
  <Group
    title="Attendance"
    note="{state.tally.in_office() - state.tally.present()} absent"
    fields={[Field.present, Field.recused, Field.recused_away]}
  />
  <Group
    title="Votes so far"
    note="{state.tally.waiting} yet to vote"
    fields={[Field.yes, Field.no, Field.abstain]}
  />
  <div class="row all-votes">
    <button on.click={state.clear_votes()}><Icon name={icons.eraser}/>"Clear votes"</button>
    <RestButton/>
  </div>
  <p class="hint">"These numbers fill chairs by guessing. A pick changes only its own chair."</p>
  <RecordButton/>
}

view Group(title: Str, note: Str, fields: [Field]) {
  <div class="group">
    <h3>
      {title} if state.mismatch is none { <small>{note}</small> }
    </h3>
    for field in fields {
      <Stepper
        label={field.label}
        count={state.typed_counts.get(field)}
        least={if field == :seats { 1 } else { 0 }}
        on.set={state.set_counts(state.typed_counts.changed(field, value))}
      />
    }
  </div>
}
