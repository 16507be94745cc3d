// The bowl from above, with the two pulls that make it lean.
import ../rules/ground
import ../rules/rim
import ../rules/vector { Vector }
import ../session

const radius = 78.0

// An arrow's length goes by the square root of its pull, so that small and large ones both show.
const arrow_scale = 1.7

pub view Diagram() {
  live wheel_degrees = session.current.bowl.wheel_angle().to_degrees()
  live loads = session.current.bowl.town.loads()
  live crowd = session.current.bowl.town.pull()
  live clay = session.current.bowl.clay.pull()

  <section class="diagram">
    <h2>"What science says"</h2>
    <svg viewBox="-100 -100 200 200" role="img" aria-label="The bowl from above">
      <g transform="rotate({@wheel_degrees})">
        for panel, load in @loads key panel {
          at = rim.outward(ground.middle_of(panel)) * radius
          <circle cx={at.x} cy={at.y} r={0.5 + 0.72 * load.sqrt()}/>
        }
        <g class="crowd"><Arrow pull={@crowd}/></g>
        <g class="clay"><Arrow pull={@clay}/></g>
        <circle r="4"/>
      </g>
    </svg>
    <p class="pulls">
      "Seen from above, "
      <b class="crowd">"the crowd pulls {@crowd.length().to_fixed(0)}"</b>
      " grains off center, and "
      <b class="clay">"the clay {@clay.length().to_fixed(0)}"</b>
      "."
    </p>
  </section>
}

view Arrow(pull: Vector) {
  length = pull.length().sqrt() * arrow_scale

  <path transform="rotate({pull.angle().to_degrees().round()})" d="M0 0H{length}m-8-6l8 6l-8 6"/>
}
