// Draws the townsfolk. Each drawing is made once, and then stamped wherever it's needed.
import browser
import ../rules/census { Trade }
import ../scene/cast { Figure, Stance, waist }
import ../scene/wardrobe { Shape }
import ./inks

// Each drawing has a square cell, with its feet this far down the middle.
const cell = 56.0
const foot_line = 48.0
const sharpness = 2.5

// A sheet with a column for each trade, one more for the piano, and a row for each stance.
pub type Sprites { canvas: HTMLCanvasElement }

const piano_column = Trade.all.size

pub fn Sprites.new() -> Sprites {
  size = cell * sharpness
  pen = inks.blank_canvas(size * F64(piano_column + 1), size * F64(Stance.all.size))
  sprites = Sprites { canvas: pen.canvas }
  sprites.draw_sheet()
  sprites
}

// The sheet comes back blank, so it's drawn again before anyone is told.
pub fn Sprites.on_restored(self, tell: later nonblocking fn()) {
  @canvas.on_contextrestored(_ => {
    @draw_sheet()
    tell()
  })
}

// The sheet has to be blank, as it is when it's new or has just been restored.
fn Sprites.draw_sheet(self) {
  pen = @canvas.get_context("2d") else panic("the sheet has a 2D context")
  for stance in Stance.all {
    draw_cell(pen, piano_column, stance, wardrobe.piano)
    for trade in Trade.all {
      draw_cell(pen, Int(trade), stance, wardrobe.drawing(trade, stance))
    }
  }
}

fn draw_cell(pen: CanvasRenderingContext2D, column: Int, stance: Stance, shapes: [Shape]) {
  pen.reset_transform()
  pen.scale(sharpness, sharpness)
  pen.translate((F64(column) + 0.5) * cell, F64(Int(stance)) * cell + foot_line)

  // A runner's stoop is drawn in, since stamping at an angle is three times as slow without a GPU.
  if stance is :leaping | :scrambling { pen.transform(1, 0, -0.22, 1, -0.22 * waist, 0) }
  engrave(pen, shapes)
}

// Draws shapes with a margin of bare paper round them, which keeps them clear of the dots.
pub fn engrave(pen: CanvasRenderingContext2D, shapes: [Shape]) {
  pen.line_cap = :round
  pen.line_join = :round
  pen.stroke_style = inks.paper
  pen.line_width = 3.2
  for shape in shapes { pen.stroke(Path2D(shape.path)) }

  pen.stroke_style = inks.black
  for shape in shapes {
    path = Path2D(shape.path)
    pen.fill_style = inks.color_of(shape.fill)
    pen.fill(path)
    pen.line_width = if shape.fill == :hollow { 1.4 } else { 1.1 }
    pen.stroke(path)
  }
}

// Draws a bold line, which is kept clear of the dots in the same way.
pub fn ink_in(pen: CanvasRenderingContext2D, path: Str) {
  pen.line_cap = :round
  for (color, width) in [(inks.paper, 8.0), (inks.black, 3.0)] {
    pen.stroke_style = color
    pen.line_width = width
    pen.stroke(Path2D(path))
  }
}

pub fn Sprites.stamp(self, pen: CanvasRenderingContext2D, figure: Figure) {
  column = figure.trade.map(trade => Int(trade)) else piano_column
  (middle, size) = (figure.middle(), cell * sharpness)
  showing = if figure.sunk > 0.0 { foot_line - figure.sunk } else { cell }
  pen.save()
  pen.translate(middle.x, middle.y)
  pen.rotate(figure.angle)
  pen.scale(if figure.faces_left { -figure.scale } else { figure.scale }, figure.scale)
  (left, top) = (F64(column) * size, F64(Int(figure.stance)) * size)
  (x, y) = (-cell / 2.0, waist - foot_line + figure.sunk)
  pen.draw_image(@canvas, left, top, size, showing * sharpness, x, y, cell, showing)
  pen.restore()
}
