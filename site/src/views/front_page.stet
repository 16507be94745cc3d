// The newspaper that comes out when the bowl flops or is fired.
import browser
import widgets/dialog
import ../hand
import ../press/clipping
import ../press/shop
import ../rules/editor { Charge }
import ../rules/show { Ending }
import ../rules/story { Story }
import ../scene/wardrobe
import ../saves
import ../session
import ./portrait { Portrait }

// How long style.css takes to bring the paper in, unless the device asks for less motion.
const entrance = 1450ms

pub view FrontPage(charge: Charge, ending: Ending) {
  var has_landed = Window.matches_media("(prefers-reduced-motion: reduce)")
  var flashes = 0
  live news = story.of(session.current.bowl, charge, ending)

  // A dialog that the browser closes is opened again, which replays the flash. `closedby` forbids
  // that until the paper has landed, and this keeps Escape from a browser that doesn't know it.
  // It's the document that listens, since Tab can take the focus out of the dialog.
  task land {
    document.on_keydown(
      event => if event.key == "Escape" and not @has_landed { event.prevent_default() },
      capture: true,
    )
    await sleep(entrance)
    @has_landed = true
  }

  // A key that's pressed before the paper can be read was meant for the bowl.
  fn put_down() {
    if @has_landed { session.put_down_paper() }
  }

  // A test can't see the backdrop, so it reads this count.
  fn count_flashes(paper: HTMLElement) {
    paper.on_animationstart(event => if event.animation_name == "flashbulb" { @flashes += 1 })
  }

  <dialog.AlertDialog
    class="front-page"
    aria-label="The front page"
    data-flashes={@flashes}
    closedby={if @has_landed { "closerequest" } else { "none" }}
    on.close={put_down()}
    on.mount={count_flashes(element)}
  >
    <article>
      <p class="masthead">"The Daily Revolution"</p>
      <p class="dateline">
        <span>"Extra, No. {saves.issue_number}"</span>
        <b class="kicker">{@news.kicker}</b>
        <span>"One penny"</span>
      </p>
      <h2 class="headline">{@news.headline}</h2>
      <p class="deck">{@news.deck}</p>
      <div class="report">
        <figure>
          <canvas
            id="evidence"
            key={shop.restorations}
            width="1920"
            height="1440"
            role="img"
            aria-label="{@news.subject}, with {charge.accused.person.name} circled"
            on.mount={develop(element, charge, ending)}
          ></canvas>
          <figcaption>{@news.caption}</figcaption>
        </figure>
        <Column news={@news} charge={charge}/>
      </div>
    </article>
    <footer>
      <button class="primary" autofocus on.click={put_down()}>"Throw the next bowl"</button>
      <button on.click={await save_clipping(@news)}>"Save the clipping"</button>
    </footer>
  </dialog.AlertDialog>
}

view Column(news: Story, charge: Charge) {
  <div class="copy">
    for paragraph in news.paragraphs { <p>{paragraph}</p> }
    if not news.other_charges.is_empty() {
      <h3>"The accused also"</h3>
      <Portrait shapes={wardrobe.drawing(charge.accused.person.trade, :standing)}/>
      <ul>
        for other in news.other_charges { <li>{other}</li> }
      </ul>
    }
    <h3 class="leader">"The editor says"</h3>
    <p><i>{news.editorial}</i></p>
  </div>
}

fn save_clipping(news: Story) {
  photograph = document.element("canvas#evidence")
  picture = await clipping.cut_out(news, photograph).blob("image/png") else return
  Files.download(File([picture], "daily-revolution-{saves.issue_number}.png"))
}

fn develop(canvas: HTMLCanvasElement, charge: Charge, ending: Ending) {
  pen = canvas.get_context("2d") else return
  pen.scale(2, 2)
  shop.printer.print_evidence(pen, session.current, hand.aim, charge.accused.person.id, ending)
}
