import icons { Icon }
import extra/data_table
import ../state
import ../words/scenarios { Scenario }

pub view Departures() {
  <section class="panel departures">
    <h2>"If one person leaves"</h2>
    <p class="hint">
      "They go before the vote closes, and any vote that they’ve cast goes with them."
    </p>
    <Scenarios heading="Who leaves" rows={scenarios.if_one_leaves(state.bylaws, state.tally)}/>
    if scenarios.late_arrivals(state.bylaws, state.tally) is some(sentence) {
      <p class="arrivals"><Icon name={icons.log_in}/>{sentence}</p>
    }
  </section>
}

pub view OtherWordings() {
  <section class="panel wordings">
    <h2>"A majority of what?"</h2>
    if state.bylaws.majority.requirement.share is none {
      <p class="hint">
        "Your bylaws ask for a fixed number of yes votes, so the denominator makes no difference."
      </p>
    } else {
      <p class="hint">
        "These are the same votes and the same fraction, under each of the usual wordings."
      </p>
      <Scenarios heading="Out of" rows={scenarios.under_each_base(state.bylaws, state.tally)}/>
    }
  </section>
}

view Scenarios(heading: Str, rows: List<Scenario>) {
  live columns = [
    data_table.column("change", heading, sortable: false),
    data_table.column("quorum", "Quorum", sortable: false),
    data_table.column("majority", "Yes votes", sortable: false),
    data_table.column("reading", "Result", sortable: false),
  ]
  live table = data_table.table(rows, row => row.change, @columns)

  <data_table.Table table={@table} label={heading} empty="Nobody is in the room.">
    view cell(row, field) {
      match field {
        "reading" => <span class="tag tone-{row.reading.tone}">{row.reading.summary}</span>
        else => "{@table.cell_text(row, field)}"
      }
    }
  </data_table.Table>
}
