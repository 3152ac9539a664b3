import icons { Icon }
import site
import widgets/tooltips
import ./views/answer { Answer }
import ./state
import ./views/boardroom { Boardroom }
import ./views/bylaws_form { BylawsForm }
import ./views/counts_form { CountsForm }
import ./views/endings_map { EndingsMap }
import ./views/what_if { Departures, OtherWordings }

const config = site.Config { base: "./" }

view Page() {
  // While the typed numbers don't add up, the table still has the last ones that did.
  live is_stale = state.mismatch is not none

  <div class="page">
    <header class="masthead">
      <h1><Icon name={icons.gavel}/>"Does the Motion Carry?"</h1>
    </header>
    <main>
      <div class="workspace">
        <div class="stage">
          <Answer/>
          <div class.stale={@is_stale} inert={@is_stale}><Boardroom/></div>
        </div>
        <section class="panel room">
          <h2>"The meeting"</h2>
          <CountsForm/>
        </section>
        <section class="panel bylaws">
          <h2>"Your bylaws"</h2>
          <BylawsForm/>
        </section>
      </div>
      <div class="what-if" class.stale={@is_stale} inert={@is_stale}>
        <EndingsMap/>
        <Departures/>
        <OtherWordings/>
      </div>
    </main>
    <tooltips.Tooltips/>
  </div>
}
