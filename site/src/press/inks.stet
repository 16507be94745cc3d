// The palette's colors and the paper's typefaces, as a canvas takes them.
import browser
import ../scene/palette
import ../scene/wardrobe { Fill }

pub const paper = palette.paper.css()
pub const black = palette.black_ink.css()
pub const red = palette.red_ink.css()
pub const pencil = palette.pencil.css()

pub const text_face = "Georgia, 'Times New Roman', 'Liberation Serif', serif"

pub const headline_face =
  "'Arial Narrow', 'Liberation Sans Narrow', sans-serif-condensed, Impact, sans-serif"

pub table color_of(fill: Fill) -> Str {
  :black  => black
  :paper  => paper
  :red    => red
  :hollow => "transparent"
}

// The pen of a new canvas that isn't on the page.
pub fn blank_canvas(width: F64, height: F64) -> CanvasRenderingContext2D {
  canvas = document.create_element("canvas")
  canvas.width = width
  canvas.height = height
  canvas.get_context("2d") else panic("a new canvas has a 2D context")
}
