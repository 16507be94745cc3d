// The visitor's hand, which is worked by the pointer, the keys and the "Lift" buttons.
// scene/gesture.stet decides what the pointer does.
import ./rules/census { Id }
import ./rules/notables { Notable }
import ./rules/rim { Spot }
import ./rules/show { Press }
import ./rules/vector { Vector }
import ./scene/camera
import ./scene/cue { Cue }
import ./scene/gesture { Gesture, set_down_near }
import ./scene/pose { Pose }
import ./scene/reach { Pointing }
import ./session

// Where the hand is aimed in the picture, and who it's pointing at.
pub var aim = Vector {}
pub var pointing = Pointing.nowhere

var gesture = Gesture()

pub fn see_cue(cue: Cue?) { @gesture.printed_cue = cue }

pub fn keep_time() { @gesture.keep_time(session.current) }

// Who gets a name tag. Nobody does where a press wouldn't lift them.
pub fn tagged() -> Pointing {
  if @pointing == :at_aim and @gesture.cue_under(session.current, @aim) is not none {
    :nowhere
  } else {
    @pointing
  }
}

// The aim stays as it was during a collapse, since anyone who was held falls from there.
fn is_heard(pointer: Int) -> Bool { session.current.is_standing() and @gesture.hears(pointer) }

pub fn pointer_down(pointer: Int, at: Vector) {
  if not is_heard(pointer) { return }
  @aim = at
  if @gesture.press(session.current, pointer, at) is some(act) { session.perform(act) }
}

pub fn pointer_move(pointer: Int, at: Vector) {
  if not is_heard(pointer) { return }
  @aim = at
  @pointing = :at_aim
  if @gesture.move(session.current, at) is some(act) { session.perform(act) }
}

pub fn pointer_up(pointer: Int) {
  if not @gesture.is_down(pointer) { return }
  if @gesture.release(session.current, @aim) is some(act) { session.perform(act) }
}

pub fn pointer_cancel(pointer: Int) {
  if @gesture.is_down(pointer) { let_go() }
}

// Takes the thumb away, or puts back whoever is held.
pub fn let_go() {
  @gesture.cancel()
  session.perform(:let_go)
}

// A button that's released in another window is never reported.
task let_go_on_leaving {
  loop {
    await Window.wait_for(["blur"])
    let_go()
  }
}

pub fn stop_pointing() { @pointing = :nowhere }

pub fn point_along(places: Int) {
  if session.current.is_standing() and session.current.hand is :empty {
    @pointing.move_along(session.current.bowl, places)
  }
}

pub fn is_holding(notable: Notable) -> Bool {
  session.current.hand is :holding(id) and notable.includes(id)
}

pub fn lift_or_set_down(notable: Notable) {
  if is_holding(notable) { set_down() } else { lift(notable.id()) }
}

pub fn lift_pointed_out() {
  if @pointing is :at_citizen(id) { lift(id) }
}

fn lift(id: Id) {
  if not session.current.is_standing() { return }
  session.perform(:lift(id))
  aim_at(session.current.bowl.town.middle_of_party(id))
}

pub fn carry(degrees: Int) {
  spot = reach.nearest_spot(Pose(session.current.bowl), @aim)
  aim_at(rim.wrap(spot + degrees * rim.degree))
}

fn aim_at(spot: Spot) { @aim = Pose(session.current.bowl).rim_at(spot) }

pub fn set_down() { session.perform(set_down_near(session.current.bowl, @aim)) }

pub fn dent_near_side(is_inside: Bool) {
  if session.current.hand != :empty { return }
  session.perform(:press(Press { bearing: camera.near_side, is_inside }))
  session.perform(:let_go)
}
