// The heavyweights, each with a button that catches them wherever they are.
import ../adviser
import ../hand
import ../rules/notables { Notable }
import ../scene/wardrobe { Shape }
import ../session
import ./portrait { Portrait }

fn likeness(notable: Notable) -> List<Shape> {
  if notable == :piano { wardrobe.piano } else { wardrobe.drawing(notable.trade, :standing) }
}

pub view WhosWho() {
  <section class="notables">
    <h2>"Persons of weight"</h2>
    <ul>
      for notable in Notable.all {
        <li>
          <button
            aria-label="Lift {notable.title}"
            aria-pressed={hand.is_holding(notable)}
            aria-describedby="about-{notable.name}"
            on.click={hand.lift_or_set_down(notable)}
          >
            <Portrait shapes={likeness(notable)}/>
            <span id="about-{notable.name}">
              <b>{notable.name}</b>
              <span class="weight">"{notable.weight()} grains"</span>
              <i>{notable.note}</i>
              if adviser.suggestion == :carry(notable) { <mark>"Move me"</mark> }
            </span>
          </button>
        </li>
      }
    </ul>
    <p>
      <b>"To calm the bowl, "</b>
      if session.current.job.order == :basin {
        "use your thumb. The keys reach the near side, so press O as the blue mark comes by, "
        "and D when it's at the back. "
      } else {
        "carry someone heavy to the blue mark. "
      }
      "If everyone is running, slow the wheel right down. The clay gets wetter all the while."
    </p>
  </section>
}
