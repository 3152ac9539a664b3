import icons { Icon }
import site
import ./views/answer { Answer }
import ./views/bylaws_form { BylawsForm }
import ./views/counts_form { CountsForm }

const config = site.Config { base: "./" }

view Page() {
  <div class="page">
    <header class="masthead">
      <h1><Icon name={icons.gavel}/>"Does the Motion Carry?"</h1>
    </header>
    <main>
      <div class="workspace">
        <div class="stage"><Answer/></div>
        <section class="panel room">
          <h2>"The meeting"</h2>
          <CountsForm/>
        </section>
        <section class="panel bylaws">
          <h2>"Your bylaws"</h2>
          <BylawsForm/>
        </section>
      </div>
    </main>
  </div>
}
