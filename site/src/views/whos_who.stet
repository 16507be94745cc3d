// The heavyweights, each with a button that catches them wherever they are.
import ../rules/notables { Notable }
import ../scene/wardrobe { Shape }
import ../session
import ./portrait { Portrait }

fn likeness(notable: Notable) -> List<Shape> {
  if notable == :piano { wardrobe.piano } else { wardrobe.drawing(notable.trade, :standing) }
}

pub view WhosWho() {
  var suggestion: Notable? = none

  // The advice would flicker if it were worked out for every frame.
  task advise {
    restart on session.current.hand

    loop {
      is_free = session.current.is_spinning() and session.current.hand is not :holding(_)
      @suggestion = if is_free { notables.most_in_the_way(session.current.bowl) } else { none }
      await sleep(1s)
    }
  }

  <section class="notables">
    <h2>"Persons of weight"</h2>
    <ul>
      for notable in Notable.all {
        <li>
          <button
            aria-label="Lift {notable.title}"
            aria-pressed={session.is_holding(notable)}
            aria-describedby="about-{notable.name}"
            on.click={session.lift_or_set_down(notable)}
          >
            <Portrait shapes={likeness(notable)}/>
            <span id="about-{notable.name}">
              <b>{notable.name}</b>
              <span class="weight">"{notable.weight()} grains"</span>
              <i>{notable.note}</i>
              if @suggestion == notable { <mark>"Move me"</mark> }
            </span>
          </button>
        </li>
      }
    </ul>
    <p>
      <b>"To calm the bowl, "</b>
      "carry someone heavy to the blue mark. If everyone is running, slow the wheel right down. "
      "The clay gets wetter all the while."
    </p>
  </section>
}
