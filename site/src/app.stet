import browser
import ./press/dots
import ./rules/bowl { Bowl }
import ./scene/pose { Pose }
import ./scene/studio

var current = Bowl(Random.below(1_000_000))

fn animate(canvas: HTMLCanvasElement) {
  pen = canvas.get_context("2d") else return
  plate = dots.Plate()
  var last_frame = (await Window.next_frame()).to_int_clamped()
  loop {
    now = (await Window.next_frame()).to_int_clamped()
    @current.run(min(now - last_frame, 250))
    last_frame = now
    plate.print(pen, studio.photograph(Pose(@current)))
  }
}

view Page() {
  <main>
    <canvas
      width="960"
      height="720"
      role="img"
      aria-label="The bowl"
      on.mount={await animate(element)}
    ></canvas>
  </main>
}
