import site
import ./session
import ./views/front_page { FrontPage }
import ./views/stage { Stage }
import ./views/wheel { Readings, Wheel }

const config = site.Config { base: "./" }

view Page() {
  <main class="paper light">
    <header class="banner">
      <p class="ear"><b>"The Daily Revolution"</b>"“Somebody must have done it”"</p>
      <h1>"Panic on the Rim"</h1>
      <p class="ear"><b>"Weather"</b>"Wet underfoot, turning later"</p>
    </header>
    <div class="spread">
      <Stage/>
      <aside class="desk">
        <Wheel/>
        <Readings/>
      </aside>
    </div>
    if session.current.phase is :front_page(charge) { <FrontPage charge={charge}/> }
  </main>
}
