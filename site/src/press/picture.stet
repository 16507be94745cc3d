// Prints the whole scene: dots first, and then line drawings over them.
import browser
import ../rules/rim { degree }
import ../rules/show { Show }
import ../scene/camera { ease }
import ../scene/cast { Figure }
import ../scene/pose { Pose, lip }
import ../scene/studio
import ./dots { Plate }
import ./inks
import ./sprites { Sprites }

pub type Printer { plate: Plate, sprites: Sprites }

pub fn Printer.new() -> Printer { Printer { plate: Plate(), sprites: Sprites() } }

pub fn Printer.print(self, pen: CanvasRenderingContext2D, show: Show, figures: [Figure]) {
  pose = cast.pose_of(show)
  @plate.print(pen, studio.photograph(pose))
  outline_rim(pen, pose)
  for figure in figures { @sprites.stamp(pen, figure) }
}

// The rim is inked in by hand, as a retoucher would. It's thinner once it has folded over itself.
fn outline_rim(pen: CanvasRenderingContext2D, pose: Pose) {
  pen.stroke_style = inks.black
  pen.line_join = :round
  pen.line_width = 2.2 - ease(pose.collapse, 0.0, 0.3)
  for reach in [1.0 - lip, 1.0 + lip] {
    pen.begin_path()
    for degrees in 0..360 by 2 {
      at = pose.point(degrees * degree, reach, 1.0).in_picture()
      pen.line_to(at.x, at.y)
    }

    pen.close_path()
    pen.stroke()
  }
}
