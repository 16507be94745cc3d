import site
import widgets/shortcuts
import ./keys
import ./saves
import ./session
import ./sound { Brass, Loudspeaker }
import ./views/back_issues { BackIssues }
import ./views/diagram { Diagram }
import ./views/docket { Orders }
import ./views/front_page { FrontPage }
import ./views/pots { Pots }
import ./views/stage { Stage }
import ./views/wheel { Readings, Wheel }
import ./views/whos_who { WhosWho }

const config = site.Config { base: "./" }

with Brass = Loudspeaker {}

view Page() {
  <main class="paper light" on.keydown={keys.hear(event)}>
    <header class="banner">
      <p class="ear"><b>"The Daily Revolution"</b>"“Somebody must have done it”"</p>
      <h1>"Panic on the Rim"</h1>
      if saves.back_issues.issues.is_empty() {
        <p class="ear"><b>"Weather"</b>"Wet underfoot, turning later"</p>
      } else {
        <p class="ear record">
          <b>"Record: {saves.back_issues.record_turns.to_fixed(1)} turns"</b>
          "Can any bowl last longer?"
        </p>
      }
    </header>
    <div class="spread">
      <Stage/>
      <WhosWho/>
      <aside class="desk">
        <Wheel/>
        <Readings/>
        <Orders/>
        <Diagram/>
      </aside>
      <Pots/>
    </div>
    <div class="below-the-fold">
      <BackIssues/>
      <section class="keys">
        <h2>"For typists"</h2>
        <shortcuts.Sheet commands={keys.all}/>
      </section>
    </div>
    if session.current.phase is :front_page(charge, ending) {
      <FrontPage charge={charge} ending={ending}/>
    }
  </main>
}
