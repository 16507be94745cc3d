// The top of the front page as one picture, to keep or to send to a friend.
import browser
import ../rules/story { Story }
import ./inks

const width = 1080.0
const height = 1200.0
const margin = 60.0
const measure = width - 2.0 * margin

pub fn cut_out(news: Story, photograph: HTMLCanvasElement) -> HTMLCanvasElement {
  pen = inks.blank_canvas(width, height)
  pen.fill_style = inks.paper
  pen.fill_rect(0, 0, width, height)
  pen.fill_style = inks.black
  set_line(pen, "The Daily Revolution", "bold 64px {inks.text_face}", 88.0)
  for y in [110, 150, 156] { pen.fill_rect(margin, y, measure, 2) }
  set_line(pen, news.kicker.upper_ascii(), "bold 22px {inks.text_face}", 139.0)

  (first, second) = in_two_lines(news.headline.upper_ascii())
  size = if news.headline.size > 56 { 64 } else { 88 }
  set_line(pen, first, "bold {size}px {inks.headline_face}", 244.0)
  set_line(pen, second, "bold {size}px {inks.headline_face}", 328.0)
  set_line(pen, news.deck, "italic 30px {inks.text_face}", 376.0)

  pen.fill_rect(margin - 3.0, 397, measure + 6.0, 726)
  pen.draw_image(photograph, margin, 400, measure, 720)
  set_line(pen, news.caption, "25px {inks.text_face}", 1162.0)
  pen.canvas
}

// A line that's too long is squeezed to fit.
fn set_line(pen: CanvasRenderingContext2D, words: Str, font: Str, baseline: F64) {
  pen.font = font
  pen.text_align = :center
  pen.fill_text(words, width / 2.0, baseline, max_width: measure)
}

// Breaks a headline at the space that's nearest its middle.
fn in_two_lines(headline: Str) -> (Text, Text) {
  spaces = List.filled_by(headline.size, at => at).filter(at => headline[at] == ' ')
  space = spaces.min_by(at => (2 * at - headline.size).abs()) else return (headline, "")
  (headline[..space], headline[space + 1..])
}

expect in_two_lines("NUN CHANGED DIRECTION TWICE") == ("NUN CHANGED", "DIRECTION TWICE")
