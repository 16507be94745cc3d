// The page's state, and everything that the visitor can do to it.
import router
import ./rules/bowl { Speed }
import ./rules/census { Id }
import ./rules/notables { Notable }
import ./rules/orders { Order }
import ./rules/rim { Spot }
import ./rules/show { Press, Show }
import ./rules/vector { Vector }
import ./saves
import ./scene/camera
import ./scene/cast
import ./scene/cue { Cue, Cues }
import ./scene/pose { Pose }
import ./scene/reach { Pointing, stray }
import ./scene/surface { Surface }

// A hidden tab gets no frames, so a longer gap than this isn't caught up on.
const longest_frame = 250

// An address that ends in "?bowl=7" always starts with the same bowl.
fn first_seed() -> Int {
  asked = router.query("bowl")?.parse_digits(10) else Random.below(1_000_000)
  asked % 1_000_000
}

// The saved order is read only as the page opens, so that a choice in another tab can't spoil this
// one's count.
pub var current = Show(first_seed(), order: saves.last_order)
pub var is_paused = Window.matches_media("(prefers-reduced-motion: reduce)")

pub fn advance(duration: Int) {
  if @is_paused or @current.phase is :front_page(_) { return }
  @current.advance(duration.clamp(0, longest_frame))
  @cues.note_time(@current)
  if not @current.is_spinning() { @pressed_pointer = none }
  if @current.phase is :front_page(charge) { saves.file_issue(@current, charge) }
}

pub fn put_down_paper() { @current.put_down_paper() }

pub fn toggle_pause() { @is_paused = not @is_paused }

pub fn pick(order: Order) {
  if not @current.is_spinning() { return }
  @current.pick(order)
  saves.keep_order(order)
}

pub fn fire() {
  if not @current.can_fire() { return }
  let_go()
  @current.fire()
  @is_paused = false
}

pub fn set_speed(speed: Int) {
  if Speed.of(speed) is some(allowed) { @current.set_speed(allowed) }
}

// Where the hand is aimed in the picture, and who gets a name tag.
pub var aim = Vector {}
pub var pointing = Pointing.nowhere

// The pointer that's down. Any other is ignored until this one is up.
var pressed_pointer: Int? = none

// Where someone was caught, until the pointer strays from there. A click that doesn't stray leaves
// them dangling, to be set down by another click.
var caught_at: Vector? = none

var cues = Cues()

// The picture says which cue it has printed, so that a press goes by what the visitor can see.
pub fn note_printed(cue: Cue?) { @cues.printed = cue }

// Nobody gets a name tag where a press wouldn't lift them.
pub fn tagged() -> Pointing {
  if @pointing == :at_aim and @cues.under(@current, @aim) is not none {
    :nowhere
  } else {
    @pointing
  }
}

// The aim stays as it was during a collapse, since anyone who was held falls from there.
fn is_heard(pointer: Int) -> Bool {
  @current.is_spinning() and (@pressed_pointer is none or @pressed_pointer == pointer)
}

pub fn pointer_down(pointer: Int, at: Vector) {
  if not is_heard(pointer) { return }
  @pressed_pointer = pointer
  @aim = at
  @caught_at = none
  if @current.hand is :holding(_) { return }
  @cues.note_press(@current, at)
  if @cues.followed() is some(cue) {
    @current.press(cue.press)
  } else if reach.figure_at(cast.figures(@current, at), at) is some(figure) {
    @current.lift(figure.id)
    @caught_at = at
  } else {
    press_clay()
  }
}

pub fn pointer_move(pointer: Int, at: Vector) {
  if not is_heard(pointer) { return }
  @aim = at
  @pointing = :at_aim
  @cues.note_move(at, @pressed_pointer is not none)
  if @caught_at is some(start) and (at - start).length() > stray { @caught_at = none }
  if @current.hand is :pressing(_) { press_clay() }
}

pub fn pointer_up(pointer: Int) {
  if @pressed_pointer != pointer { return }
  @pressed_pointer = none
  if @current.hand is :pressing(_) { @current.let_go() }
  if @caught_at is none { set_down() }
}

pub fn pointer_cancel(pointer: Int) {
  if @pressed_pointer == pointer { let_go() }
}

pub fn stop_pointing() { @pointing = :nowhere }

pub fn point_along(places: Int) {
  if @current.is_spinning() and @current.hand is :empty {
    @pointing.move_along(@current.bowl, places)
  }
}

// A thumb that slides off the clay stops pressing. Till then, one that began on a cue keeps to it.
fn press_clay() {
  match (@cues.followed(), Surface(Pose(@current.bowl)).press_at(@aim)) {
    (some(cue), none) if cue.is_within(stray, @aim) => @current.press(cue.press)
    (some(cue), some(_)) => @current.press(cue.press)
    (none, some(press)) => @current.press(press)
    (_, none) => @current.let_go()
  }
}

fn spot_aimed_at() -> Spot { reach.nearest_spot(Pose(@current.bowl), @aim) }

pub fn set_down() { @current.set_down(@current.bowl.bearing_of(spot_aimed_at())) }

pub fn let_go() {
  @pressed_pointer = none
  @current.let_go()
}

pub fn is_holding(notable: Notable) -> Bool {
  @current.hand is :holding(id) and notable.includes(id)
}

pub fn lift_or_set_down(notable: Notable) {
  if is_holding(notable) { set_down() } else { lift(notable.id()) }
}

pub fn lift_pointed_out() {
  if @pointing is :at_citizen(id) { lift(id) }
}

fn lift(id: Id) {
  if not @current.is_spinning() { return }
  @current.lift(id)
  aim_at(@current.bowl.town.middle_of_party(id))
}

pub fn carry(degrees: Int) { aim_at(rim.wrap(spot_aimed_at() + degrees * rim.degree)) }

fn aim_at(spot: Spot) { @aim = Pose(@current.bowl).rim_at(spot) }

pub fn dent_near_side(is_inside: Bool) {
  if @current.hand != :empty { return }
  @current.press(Press { bearing: camera.near_side, is_inside })
  @current.let_go()
}

// A button that's released in another window is never reported.
task let_go_on_leaving {
  loop {
    await Window.wait_for(["blur"])
    let_go()
  }
}
