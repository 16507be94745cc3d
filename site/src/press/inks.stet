// The press has two inks, and the editor has a blue pencil. style.css uses the same colors.
import browser
import ../scene/wardrobe { Fill }

pub const paper = "#f1e8d2"
pub const black = "#1f1b18"
pub const red = "#d63d1f"
pub const pencil = "#1456c4"

pub const text_face = "Georgia, 'Times New Roman', 'Liberation Serif', serif"

pub const headline_face =
  "'Arial Narrow', 'Liberation Sans Narrow', sans-serif-condensed, Impact, sans-serif"

pub table color_of(fill: Fill) -> Str {
  :black  => black
  :paper  => paper
  :red    => red
  :hollow => "transparent"
}

// The pen of a new canvas that isn't on the page.
pub fn blank_canvas(width: F64, height: F64) -> CanvasRenderingContext2D {
  canvas = document.create_element("canvas")
  canvas.width = width
  canvas.height = height
  canvas.get_context("2d") else panic("a new canvas has a 2D context")
}
