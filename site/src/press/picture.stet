// Prints the whole scene: dots first, and then line drawings over them.
import browser
import ../rules/advice { Advice }
import ../rules/census { Id, people }
import ../rules/orders { Pot }
import ../rules/rim { degree }
import ../rules/show { Ending, Show }
import ../rules/vector { Vector }
import ../scene/camera { ease }
import ../scene/cast { Figure }
import ../scene/cries
import ../scene/cue { Cue }
import ../scene/kiln { Kiln, arch_start, mouth_radius }
import ../scene/ladders { Ladder }
import ../scene/pose { Pose, lip }
import ../scene/reach { Pointing }
import ../scene/still_life
import ../scene/studio
import ./dots { Plate }
import ./inks
import ./marks
import ./sprites { Sprites }

pub type Printer { plate: Plate, sprites: Sprites }

pub fn Printer.new() -> Printer { Printer { plate: Plate(), sprites: Sprites() } }

// Calls back whenever the browser has restored one of the printer's own canvases.
pub fn Printer.on_restored(self, tell: later nonblocking fn()) {
  @plate.on_restored(tell)
  @sprites.on_restored(tell)
}

pub fn Printer.print_live(
  self,
  pen: CanvasRenderingContext2D,
  show: Show,
  aim: Vector,
  pointing: Pointing,
  advice: Advice?,
  cue: Cue?,
) {
  figures = cast.figures(show, aim)
  @print_scene(pen, show, figures)
  if not show.is_standing() { return }
  ground = show.bowl.ground()
  if ground.tilt > 2 * degree {
    marks.flag_high_side(pen, Pose(show.bowl).rim_at(ground.high_side))
  }

  if cries.cry(show.bowl) is some(cry) {
    marks.speech_bubble(pen, cry.words, cast.find(figures, cry.speaker))
  }

  if advice == :use_thumb { marks.ask_for_thumb(pen, show.bowl, cue) }
  if advice is some(:carry(notable)) { marks.ask_for_weight(pen, show.bowl, :carry(notable)) }
  if show.bowl.clay.is_giving_way() { marks.ring_weakest(pen, Pose(show.bowl)) }
  marks.draw_visitor(pen, show, pointing.figure(figures, aim), aim)

  // This comes later than other advice, or the hand would hide it.
  if advice == :set_down { marks.ask_for_weight(pen, show.bowl, :set_down) }

  // Whoever is held is drawn again, in front of the fingers.
  for figure in figures {
    if show.bowl.town.citizens[figure.id].is_held { @sprites.stamp(pen, figure) }
  }
}

// The front page's photograph, in which the accused has been enlarged and circled.
pub fn Printer.print_evidence(
  self,
  pen: CanvasRenderingContext2D,
  show: Show,
  aim: Vector,
  accused: Id,
  ending: Ending,
) {
  figure = match ending {
    :flop => {
      figures = cast.figures(show, aim)
      @print_scene(pen, show, figures)
      cast.find(figures, accused)
    }
    :firing(pot) => {
      @print_pot(pen, pot, 0.95)
      cast.beside_pot(people[accused])
    }
  }

  marks.single_out(pen, figure.middle())
  @sprites.stamp(pen, figure.enlarged(2.2))
}

pub fn Printer.print_pot(self, pen: CanvasRenderingContext2D, pot: Pot, scale: F64) {
  pose = still_life.pose_of(pot, scale)
  @plate.print(pen, still_life.photograph(pose))
  outline_rim(pen, pose)
}

fn Printer.print_scene(self, pen: CanvasRenderingContext2D, show: Show, figures: [Figure]) {
  pose = cast.pose_of(show)
  @plate.print(pen, studio.photograph(pose, kiln: kiln.of(show)))
  outline_rim(pen, pose)
  if kiln.of(show) is some(oven) { draw_door(pen, oven) }
  if show.phase is :climbing_off(_) | :climbing_on and ladders.share_off(show) < 1.0 {
    for is_left in [true, false] { draw_ladder(pen, ladders.against(pose, is_left)) }
  }

  for figure in figures { @sprites.stamp(pen, figure) }
}

// The rim is inked in by hand, as a retoucher would. It's thinner once it has folded over itself.
fn outline_rim(pen: CanvasRenderingContext2D, pose: Pose) {
  pen.stroke_style = inks.black
  pen.line_join = :round
  pen.line_width = 2.2 - ease(pose.collapse, 0.0, 0.3)
  for reach in [1.0 - lip, 1.0 + lip] {
    pen.begin_path()
    for degrees in 0..360 by 2 {
      at = pose.point(degrees * degree, reach, 1.0).in_picture()
      pen.line_to(at.x, at.y)
    }

    pen.close_path()
    pen.stroke()
  }
}

fn draw_ladder(pen: CanvasRenderingContext2D, ladder: Ladder) {
  (top, down) = (ladder.top, ladder.foot - ladder.top)
  var path = "M{top.x - 14.0} {top.y}l{down.x} {down.y}M{top.x + 14.0} {top.y}l{down.x} {down.y}"
  for rung in 1..12 {
    at = top + down * (F64(rung) / 12.0)
    path.add("M{at.x - 14.0} {at.y}h28")
  }

  sprites.ink_in(pen, path)
}

// It slides down inside the kiln's mouth.
fn draw_door(pen: CanvasRenderingContext2D, oven: Kiln) {
  if oven.shut == 0.0 { return }
  (radius, height) = (mouth_radius + 6.0, kiln.floor - arch_start)
  arch = Path2D("M{-radius} {height}V0A{radius} {radius} 0 0 1 {radius} 0V{height}Z")
  pen.save()
  pen.translate(oven.x, arch_start)
  pen.clip(arch)
  pen.translate(0, (oven.shut - 1.0) * (radius + height))
  pen.fill_style = inks.black
  pen.fill_rect(-radius, -radius, 2.0 * radius, radius + height)
  pen.fill_style = inks.red
  for slot in -3..=3 { pen.fill_rect(32.0 * F64(slot) - 8.0, 60, 16, 54) }
  pen.fill_style = inks.paper
  pen.font = "bold 84px {inks.headline_face}"
  pen.text_align = :center
  pen.fill_text("KILN", 0, 10)
  pen.restore()
}
