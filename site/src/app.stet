import browser
import ./press/picture { Printer }
import ./rules/show { Show }
import ./rules/vector { Vector }
import ./scene/cast

var current = Show(Random.below(1_000_000))

fn animate(canvas: HTMLCanvasElement) {
  pen = canvas.get_context("2d") else return
  printer = Printer()
  var last_frame = (await Window.next_frame()).to_int_clamped()
  loop {
    now = (await Window.next_frame()).to_int_clamped()
    @current.advance(min(now - last_frame, 250))
    last_frame = now
    printer.print(pen, @current, cast.figures(@current, Vector {}))
  }
}

view Page() {
  <main>
    <canvas
      width="960"
      height="720"
      role="img"
      aria-label="The bowl"
      on.mount={await animate(element)}
    ></canvas>
  </main>
}
