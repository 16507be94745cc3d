// The wheel's controls, and the figures that say how the bowl is doing.
import icons { Icon }
import ../rules/bowl
import ../session
import ../sound

pub view Wheel() {
  live speed: Int = session.current.bowl.speed

  <section class="wheel">
    <h2>"The wheel"</h2>
    <input
      type="range"
      aria-label="Speed"
      min={bowl.slowest}
      max={bowl.fastest}
      value={@speed}
      on.input={session.set_speed(value)}
    />
    <p class="speed"><b>"{@speed}"</b>" turns a minute"</p>
    <div class="row">
      <button on.click={session.toggle_pause()}>
        if session.is_paused {
          <Icon name={icons.play}/> "Resume"
        } else {
          <Icon name={icons.pause}/> "Pause"
        }
      </button>
      <button aria-pressed={sound.is_on} on.click={sound.toggle()}>
        <Icon name={icons.music}/>
        "Sound"
      </button>
    </div>
  </section>
}

pub view Readings() {
  live turns = session.current.bowl.turns.to_fixed(1)

  // It's rounded down, so that a bowl that's steady never shows 3.0.
  live tilt = ((session.current.bowl.tilt_in_degrees() * 10.0).floor() / 10.0).to_fixed(1)
  live runners = session.current.bowl.town.panic_count()
  live sag = (session.current.bowl.clay.worst_sag() * 100.0).to_int_clamped()

  <dl class="readings">
    <div><dt>"Turns"</dt><dd>{@turns}</dd></div>
    <div><dt>"Lean"</dt><dd>"{@tilt}°"</dd></div>
    <div><dt>"In a panic"</dt><dd class.alarming={@runners >= 50}>"{@runners}"</dd></div>
    <div><dt>"Sag"</dt><dd class.alarming={@sag > 0}>"{@sag}%"</dd></div>
  </dl>
}
