import icons { Icon }
import site
import widgets/dialog
import widgets/toasts
import widgets/tooltips
import ./sharing { IncomingLink }
import ./state
import ./state/history
import ./undo_keys
import ./views/answer { Answer, Ticker }
import ./views/boardroom { Boardroom }
import ./views/bylaws_form { BylawsForm }
import ./views/counts_form { CountsForm }
import ./views/endings_map { EndingsMap }
import ./views/minutes_list { MinutesList }
import ./views/names { NamesButton }
import ./views/paragraph_panel { ParagraphPanel }
import ./views/toolbar { Toolbar }
import ./views/what_if { Departures, OtherWordings }

const config = site.Config { base: "./" }

view Page() {
  <div class="page" on.keydown={undo_keys.hear(event)}>
    <Masthead/>
    <main>
      if history.is_save_unreadable {
        <p class="alert warning" role="alert">
          "The meeting that was saved in this browser couldn’t be read, so this is an example."
        </p>
      }
      <div class="workspace">
        <div class="stage">
          <Answer/>
          <DimmedIfStale><Boardroom/></DimmedIfStale>
        </div>
        <section class="panel room">
          <div class="title"><h2>"The meeting"</h2><NamesButton/></div>
          <CountsForm/>
        </section>
        <section class="panel bylaws"><h2>"Your bylaws"</h2><BylawsForm/></section>
      </div>
      <DimmedIfStale>
        <div class="what-if"><EndingsMap/><Departures/><OtherWordings/><ParagraphPanel/></div>
      </DimmedIfStale>
      <MinutesList/>
    </main>
    <footer class="hint">
      "“Settled” means that nothing the members yet to vote could do, by voting or abstaining, would change the result. "
      "There are no proxies or casting votes here, and your bylaws have the last word. "
      "What you enter is saved in this browser, apart from counts that don’t add up."
    </footer>
    <Ticker/>
    <IncomingLink/>
    <dialog.ConfirmDialog/>
    <toasts.ToastList/>
    <tooltips.Tooltips/>
  </div>
}

view Masthead() {
  <header class="masthead">
    <h1><Icon name={icons.gavel}/>"Does the Motion Carry?"</h1>
    <label class="motion">
      "Motion"
      <input
        placeholder="What is the board voting on?"
        value={state.meeting.motion}
        on.input={state.set_motion(value)}
      />
    </label>
    <Toolbar/>
  </header>
}

// While the typed numbers don't add up, these views still show the last ones that did.
view DimmedIfStale(children: view()) {
  live is_stale = state.mismatch is not none

  <div class.stale={@is_stale} inert={@is_stale}>children()</div>
}
