// A printer's screen: a slanted grid of dots, each with its own amount of black and of red ink.
import ../rules/vector { Vector }

// Dots are this far apart along a row, and every other row is shifted by half of that.
pub const pitch = 12.0
pub const row_gap = pitch / 2.0
pub const columns = 81
pub const rows = 121

// An ink's amount is the share of the paper that its dots cover. Above 0.8 they run together.
pub data Tone { black: F64 = 0.0, red: F64 = 0.0 }

pub data Corner { at: Vector, nearness: F64, tone: Tone }

pub type Screen { tones: List<Tone>, nearness: List<F64> }

pub fn dot_at(column: Int, row: Int) -> Vector {
  Vector { x: (F64(column) + F64(row % 2) / 2.0) * pitch, y: F64(row) * row_gap }
}

pub fn Screen.new(backdrop: fn(Vector) -> Tone) -> Screen {
  Screen {
    tones: List.filled_by(columns * rows, dot => backdrop(dot_at(dot % columns, dot / columns))),
    nearness: List.filled(columns * rows, F64.min_value()),
  }
}

pub fn Screen.tone(self, column: Int, row: Int) -> Tone { @tones[row * columns + column] }

// Shades the dots inside a triangle, except those that already show something nearer.
pub fn Screen.shade(edit self, a: Corner, b: Corner, c: Corner) {
  top = (min(a.at.y, min(b.at.y, c.at.y)) / row_gap).ceil().to_int_clamped(0, rows - 1)
  bottom = (max(a.at.y, max(b.at.y, c.at.y)) / row_gap).to_int_clamped(0, rows - 1)
  left = (min(a.at.x, min(b.at.x, c.at.x)) / pitch).to_int_clamped(0, columns - 1)
  right = (max(a.at.x, max(b.at.x, c.at.x)) / pitch).to_int_clamped(0, columns - 1)
  for row in top..=bottom {
    for column in left..=right {
      (of_a, of_b, of_c) = shares(dot_at(column, row), a.at, b.at, c.at) else continue
      nearness = a.nearness * of_a + b.nearness * of_b + c.nearness * of_c
      dot = row * columns + column
      if nearness < @nearness[dot] { continue }
      @nearness[dot] = nearness
      @tones[dot] = Tone {
        black: a.tone.black * of_a + b.tone.black * of_b + c.tone.black * of_c,
        red: a.tone.red * of_a + b.tone.red * of_b + c.tone.red * of_c,
      }
    }
  }
}

// How much of each corner goes into a point, or none if the point is outside the triangle.
pub fn shares(point: Vector, a: Vector, b: Vector, c: Vector) -> (F64, F64, F64)? {
  whole = area(a, b, c)
  if whole == 0.0 { return none }
  (of_a, of_b) = (area(point, b, c) / whole, area(a, point, c) / whole)

  // The slack keeps rounding from dropping a dot that's on the edge between two triangles.
  slack = 1e-9
  if of_a < -slack or of_b < -slack or of_a + of_b > 1.0 + slack { return none }
  (of_a, of_b, 1.0 - of_a - of_b)
}

fn area(a: Vector, b: Vector, c: Vector) -> F64 {
  (b.x - a.x) * (c.y - a.y) - (b.y - a.y) * (c.x - a.x)
}
