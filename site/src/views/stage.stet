// The moving picture.
import browser
import ../press/picture { Printer }
import ../rules/bulletin
import ../rules/vector { Vector }
import ../scene/camera
import ../scene/cast
import ../session

pub view Stage() {
  live news = bulletin.latest(session.current)

  <figure class="stage">
    <h2 class="bulletin"><span>"Latest"</span>{@news}</h2>
    <div class="frame">
      <canvas
        role="img"
        aria-label="Two hundred citizens on the rim of a spinning bowl"
        on.mount={await animate(element)}
      ></canvas>
    </div>
  </figure>
}

fn animate(canvas: HTMLCanvasElement) {
  pen = canvas.get_context("2d") else return
  printer = Printer()
  var last_frame = (await Window.next_frame()).to_int_clamped()
  loop {
    now = (await Window.next_frame()).to_int_clamped()
    session.advance(now - last_frame)
    last_frame = now
    fit_to_screen(pen)
    printer.print(pen, session.current, cast.figures(session.current, Vector {}))
  }
}

// The canvas is always a whole multiple of the picture's size, since any other makes the dots
// shimmer.
fn fit_to_screen(pen: CanvasRenderingContext2D) {
  canvas = pen.canvas
  screen_pixels = F64(canvas.client_width) * window.device_pixel_ratio
  scale = if screen_pixels > 1.25 * camera.width { 2.0 } else { 1.0 }
  if F64(canvas.width) != scale * camera.width {
    canvas.width = scale * camera.width
    canvas.height = scale * camera.height
  }

  pen.set_transform(scale, 0, 0, scale, 0, 0)
}
