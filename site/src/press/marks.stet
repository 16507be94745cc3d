// What's drawn over the photograph: the visitor's hand, labels, and the editor's pencil.
import browser
import math { tau }
import ../rules/advice { Advice }
import ../rules/bowl { Bowl }
import ../rules/census { people }
import ../rules/rim { Spot }
import ../rules/show { Show }
import ../rules/vector { Vector }
import ../scene/camera
import ../scene/cast { Figure }
import ../scene/cue { Cue }
import ../scene/pose { Pose }
import ../scene/reach
import ../scene/wardrobe { Shape }
import ./inks
import ./sprites

// The angle of an arm that reaches down into the picture.
const from_above = 0.45

pub fn draw_visitor(pen: CanvasRenderingContext2D, show: Show, pointed_at: Figure?, at: Vector) {
  pose = cast.pose_of(show)
  match show.hand {
    :empty => name_tag(pen, pointed_at else return)
    :pressing(press) => {
      from_below = if at.x < camera.hub.x { -2.1 } else { 2.1 }
      draw_hand(pen, wardrobe.thumb, at, if press.is_inside { from_above } else { from_below })
    }
    :holding(_) => {
      plumb_line(pen, at, pose.rim_at(reach.nearest_spot(pose, at)))
      draw_hand(pen, wardrobe.pinch, at - cast.hoist - Vector { x: -9.0, y: 30.0 }, from_above)
    }
  }
}

fn draw_hand(pen: CanvasRenderingContext2D, shapes: [Shape], at: Vector, angle: F64) {
  pen.save()
  pen.translate(at.x, at.y)
  pen.scale(2.2, 2.2)
  pen.rotate(angle)
  sprites.engrave(pen, shapes)
  pen.restore()
}

fn name_tag(pen: CanvasRenderingContext2D, figure: Figure) {
  ring(pen, figure.middle(), 24.0 * figure.scale, 3.0)
  words = people[figure.id].name_tag()
  label(pen, words, figure.middle() - Vector { y: 24.0 * figure.scale + 22.0 })
}

fn plumb_line(pen: CanvasRenderingContext2D, aim: Vector, landing: Vector) {
  take_pencil(pen, 3.0)
  pen.save()
  pen.set_line_dash([1, 8])
  pen.move_to(aim.x, aim.y - cast.hoist.y)
  pen.line_to(landing.x, landing.y)
  pen.stroke()
  pen.restore()
  pen.begin_path()
  pen.ellipse(landing.x, landing.y, 22, 10, 0, 0, tau)
  pen.stroke()
}

pub fn ask_for_weight(pen: CanvasRenderingContext2D, bowl: Bowl, advice: Advice) {
  (pose, spot) = (Pose(bowl), advice.mark(bowl))
  mark_light_side(pen, pose, spot)
  label(pen, "Weight wanted here", pose.rim_at(spot) + Vector { y: 56.0 })
}

const push_out = "Push out here"

// The cue that goes with this advice, if it has one and there's room for the words.
pub fn push_cue(pen: CanvasRenderingContext2D, bowl: Bowl, advice: Advice?) -> Cue? {
  if advice != :use_thumb { return none }
  (_, half) = set_type(pen, push_out, usual_size)
  cue.at_spot(bowl, Advice.use_thumb.mark(bowl), half)
}

pub fn ask_for_thumb(pen: CanvasRenderingContext2D, bowl: Bowl, push: Cue?) {
  mark_light_side(pen, Pose(bowl), Advice.use_thumb.mark(bowl))
  if push is some(shown) { label(pen, push_out, shown.words) }
}

pub fn ring_weakest(pen: CanvasRenderingContext2D, pose: Pose) {
  at = pose.rim_at(pose.weakest)
  ring(pen, at, 46.0, 6.0, color: inks.black)
  label(pen, "GIVING WAY", at - Vector { y: 72.0 }, color: inks.red)
}

fn mark_light_side(pen: CanvasRenderingContext2D, pose: Pose, spot: Spot) {
  take_pencil(pen, cue.mark_width)
  for at in cue.mark_at(pose, spot) { pen.line_to(at.x, at.y) }
  pen.stroke()
}

// The flag that everyone is trying to reach.
pub fn flag_high_side(pen: CanvasRenderingContext2D, foot: Vector) {
  top = max(22.0, foot.y - 92.0)
  take_pencil(pen, 3.0)
  pen.stroke_style = inks.black
  pen.move_to(foot.x, foot.y)
  pen.line_to(foot.x, top)
  pen.stroke()
  label(pen, "HIGH SIDE", Vector { x: foot.x, y: top }, least_size: 19.0, color: inks.black)
}

pub fn speech_bubble(pen: CanvasRenderingContext2D, words: Str, speaker: Figure) {
  pen.font = "italic 19px {inks.text_face}"
  half = pen.measure_text(words).width / 2.0 + 11.0
  mouth = speaker.feet - Vector { y: 31.0 * speaker.scale }
  (x, y) = (mouth.x.clamp(half + 2.0, camera.width - half - 2.0), max(32.0, mouth.y - 14.0))
  outline = Path2D("M{x - 6.0} {y - 2.0}H{x + 6.0}L{mouth.x} {mouth.y}Z")
  outline.round_rect(x - half, y - 29.0, 2.0 * half, 29, 14)
  pen.stroke_style = inks.black
  pen.line_width = 3.5
  pen.stroke(outline)
  pen.fill_style = inks.paper
  pen.fill(outline)
  pen.fill_style = inks.black
  pen.text_align = :center
  pen.fill_text(words, x, y - 8.0)
}

// Clears a space round someone in the photograph, rings it, and points at it from the roomier side.
pub fn single_out(pen: CanvasRenderingContext2D, middle: Vector) {
  pen.fill_style = inks.paper
  pen.begin_path()
  pen.arc(middle.x, middle.y, 64, 0, tau)
  pen.fill()
  ring(pen, middle, 66.0, 9.0)

  way = Vector {
    x: if middle.x < camera.width / 2.0 { 0.9 } else { -0.9 },
    y: if middle.y < 170.0 { 0.44 } else { -0.44 },
  }

  tip = middle + way * 88.0
  take_pencil(pen, 8.0)
  for stroke in [way * 150.0, way.turned(0.5) * 36.0, way.turned(-0.5) * 36.0] {
    pen.move_to(tip.x, tip.y)
    pen.line_to(tip.x + stroke.x, tip.y + stroke.y)
  }

  pen.stroke()
  label(pen, "THIS ONE", tip + way * 160.0, least_size: 38.0)
}

fn take_pencil(pen: CanvasRenderingContext2D, width: F64) {
  pen.stroke_style = inks.pencil
  pen.line_width = width
  pen.line_cap = :round
  pen.begin_path()
}

// A ring that's drawn by hand overshoots, and doesn't meet itself.
fn ring(
  pen: CanvasRenderingContext2D,
  middle: Vector,
  radius: F64,
  width: F64,
  color: Str = inks.pencil,
) {
  take_pencil(pen, width)
  pen.stroke_style = color
  for step in 0..=46 {
    share = F64(step) / 40.0
    at = middle + Vector.toward(share * tau - 2.2) * (radius * (0.92 + 0.18 * share))
    pen.line_to(at.x, at.y)
  }

  pen.stroke()
}

const usual_size = 22.0

// Chooses the font for a label. Returns its size, and half the width and height of the slip.
fn set_type(pen: CanvasRenderingContext2D, words: Str, least_size: F64) -> (F64, Vector) {
  // The picture shrinks on a phone, but its words have to stay legible.
  size = max(least_size, 13.0 * camera.width / max(340.0, F64(pen.canvas.client_width)))
  pen.font = "bold {size}px {inks.headline_face}"
  (size, Vector { x: pen.measure_text(words).width / 2.0 + 9.0, y: 0.7 * size })
}

// Prints words on a slip of color, which is moved if it would stick out of the picture.
fn label(
  pen: CanvasRenderingContext2D,
  words: Str,
  at: Vector,
  least_size: F64 = usual_size,
  color: Str = inks.pencil,
) {
  (size, half) = set_type(pen, words, least_size)
  (x, y) = (min(max(half.x, at.x), camera.width - half.x), at.y.clamp(size, camera.height - size))
  pen.fill_style = color
  pen.fill_rect(x - half.x, y - half.y, 2.0 * half.x, 2.0 * half.y)
  pen.fill_style = inks.paper
  pen.text_align = :center
  pen.fill_text(words, x, y + 0.35 * size)
}
