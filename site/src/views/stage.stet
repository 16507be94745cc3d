// The moving picture.
import browser
import ../adviser
import ../clock
import ../hand
import ../press/marks
import ../press/shop
import ../rules/advice { Advice }
import ../rules/bulletin
import ../rules/census { people }
import ../rules/show { Hand }
import ../rules/vector { Vector }
import ../scene/camera
import ../scene/reach { Pointing }
import ../session
import ./docket { Docket }

pub view Stage() {
  live news = bulletin.latest(session.current)
  live is_basin = session.current.job.order == :basin

  <figure class="stage">
    <h2 class="bulletin"><span>"Latest"</span><b>{@news}</b></h2>
    <div class="frame">
      <canvas
        role="img"
        aria-label="Two hundred citizens on the rim of a spinning bowl"
        on.pointerdown={if event.button == 0 { hand.pointer_down(event.id, place_of(event)) }}
        on.pointermove={hand.pointer_move(event.id, place_of(event))}
        on.pointerup={hand.pointer_up(event.id)}
        on.pointercancel={hand.pointer_cancel(event.id)}
        on.pointerleave={hand.stop_pointing()}
        on.mount={await animate(element)}
      ></canvas>
    </div>
    <Docket/>
    <figcaption>
      if session.current.hand is :holding(id) {
        <b>"You have {people[id].name} by the collar. "</b>
        if @is_basin {
          // A phone has no Escape key.
          "Setting them down would spoil the basin. "
          <button class="small" on.click={hand.let_go()}>"Put back"</button>
        } else {
          "The blue pencil shows where weight is wanted. Whoever you set down stays put for a while."
        }
      } else if session.current.is_standing() and hand.pointing is :at_citizen(id) {
        <b>"{people[id].name_tag()}. "</b>
        "Press the up arrow to lift them by the collar, or Escape to stop pointing."
      } else if @is_basin {
        <b>"Use your thumb, and set nobody down. "</b>
        "Push the clay out at the blue mark, but only while the picture says “Push out here”."
      } else {
        <b>"Drag anyone by the collar, or press the clay to dent it. "</b>
        "They all run for the high side, but the wheel has turned by the time they get there."
      }
    </figcaption>
  </figure>
}

fn place_of(event: PointerEvent) -> Vector {
  scale = camera.width / max(1.0, event.width)
  Vector {
    x: (event.x * scale).clamp(0.0, camera.width),
    y: (event.y * scale).clamp(0.0, camera.height),
  }
}

// Enough to tell whether the picture has changed, so that a still one isn't printed over and over.
data Fingerprint {
  elapsed: Int,
  pull: Vector,
  hand: Hand,
  aim: Vector,
  pointing: Pointing,
  advice: Advice?,
  width: Int,
  restorations: Int,
}

fn fingerprint(canvas: HTMLCanvasElement) -> Fingerprint {
  Fingerprint {
    elapsed: session.current.elapsed,
    pull: session.current.bowl.pull(),
    hand: session.current.hand,
    aim: hand.aim,
    pointing: hand.tagged(),
    advice: adviser.suggestion,
    width: canvas.width,
    restorations: shop.restorations,
  }
}

fn animate(canvas: HTMLCanvasElement) {
  pen = canvas.get_context("2d") else return
  var printed: Fingerprint? = none
  var last_frame = (await Window.next_frame()).to_int_clamped()
  loop {
    now = (await Window.next_frame()).to_int_clamped()
    clock.run_frame(now - last_frame)
    last_frame = now
    fit_to_screen(pen)
    if printed == fingerprint(canvas) { continue }
    printed = fingerprint(canvas)

    // The cue comes first, since nobody who's under it gets a name tag.
    cue = marks.push_cue(pen, session.current.bowl, adviser.suggestion)
    hand.see_cue(cue)
    shop.printer.print_live(pen, session.current, hand.aim, hand.tagged(), adviser.suggestion, cue)
  }
}

// The canvas is always a whole multiple of the picture's size, since any other makes the dots
// shimmer.
fn fit_to_screen(pen: CanvasRenderingContext2D) {
  canvas = pen.canvas
  screen_pixels = F64(canvas.client_width) * window.device_pixel_ratio
  scale = if screen_pixels > 1.25 * camera.width { 2.0 } else { 1.0 }
  if F64(canvas.width) != scale * camera.width {
    canvas.width = scale * camera.width
    canvas.height = scale * camera.height
  }

  pen.set_transform(scale, 0, 0, scale, 0, 0)
}
