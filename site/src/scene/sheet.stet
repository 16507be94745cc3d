// Stamps a screen's dots into pixels. That's several times quicker than having a canvas fill ten
// thousand circles.
import math { pi }
import ./camera
import ./halftone { Screen, columns, pitch, row_gap, rows }
import ./palette { Color, black_ink, paper, red_ink }

// The sheet is larger than the picture, so that no dot runs off its edge.
pub const margin = 20
pub const width = camera.width.to_int_clamped() + 2 * margin
pub const height = camera.height.to_int_clamped() + 2 * margin

// The red dots fall between the black ones, and a little out of register.
const red_shift = 5

// One pixel of a dot: how many bytes it is from the dot's middle, and its ink out of 256.
data Speck { offset: i32, ink: i32 }

const largest_radius = 6
const sizes_per_pixel = 10.0
const stamps: List<List<Speck>> = List.filled_by(61, size => cut_stamp(F64(size) / sizes_per_pixel))

// The press can't hold a dot with less ink than this.
const faintest = 0.012

fn cut_stamp(radius: F64) -> List<Speck> {
  var specks = List<Speck>()
  for y in -largest_radius..=largest_radius {
    for x in -largest_radius..=largest_radius {
      ink = ((radius + 0.5 - F64(x * x + y * y).sqrt()) * 256.0).to_int_clamped(0, 256)
      if ink > 0 {
        specks.push(Speck { offset: i32(4 * (y * width + x)), ink: i32(ink) })
      }
    }
  }

  specks
}

// Each pixel has four bytes: red, green, blue and alpha. Bare paper is left transparent.
pub fn print(edit pixels: [u8], screen: Screen) {
  pixels.fill(0)
  for row in 0..rows {
    for column in 0..columns {
      stamp(
        edit pixels,
        middle_of(column, row) + 4 * red_shift,
        screen.tone(column, row).red,
        red_ink,
      )
    }
  }

  for row in 0..rows {
    for column in 0..columns {
      stamp(edit pixels, middle_of(column, row), screen.tone(column, row).black, black_ink)
    }
  }
}

fn middle_of(column: Int, row: Int) -> i32 {
  at = halftone.dot_at(column, row)
  (x, y) = (at.x.to_int_clamped(0, width) + margin, at.y.to_int_clamped(0, height) + margin)
  i32(4 * (y * width + x))
}

fn stamp(edit pixels: [u8], middle: i32, amount: F64, color: Color) {
  if amount < faintest { return }
  radius = (amount * pitch * row_gap / pi).sqrt()
  for speck in stamps[(radius * sizes_per_pixel).to_int_clamped(0, stamps.size - 1)] {
    at = middle + speck.offset
    is_bare = pixels[at + 3] == 0
    pixels[at] = mix(if is_bare { paper.red } else { pixels[at] }, color.red, speck.ink)
    pixels[at + 1] = mix(if is_bare { paper.green } else { pixels[at + 1] }, color.green, speck.ink)
    pixels[at + 2] = mix(if is_bare { paper.blue } else { pixels[at + 2] }, color.blue, speck.ink)
    pixels[at + 3] = 255
  }
}

fn mix(under: i32, over: i32, ink: i32) -> u8 { u8.wrap(under + (((over - under) * ink) >> 8)) }
