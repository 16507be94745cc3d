// What a pointer does to the bowl, from its press to its release.
import ../rules/bowl { Bowl }
import ../rules/census { Id }
import ../rules/show { Press, Show }
import ../rules/vector { Vector }
import ./cast
import ./cue { Cue }
import ./pose { Pose }
import ./reach
import ./surface { Surface }

// All that the hand can do.
pub type Act = lift(Id) | set_down(bearing: F64) | press(Press) | let_go

pub fn Act.perform(self, edit show: Show) {
  match self {
    :lift(id) => show.lift(id)
    :set_down(bearing) => show.set_down(bearing)
    :press(press) => show.press(press)
    :let_go => show.let_go()
  }
}

pub fn set_down_near(bowl: Bowl, aim: Vector) -> Act {
  :set_down(bowl.bearing_of(reach.nearest_spot(Pose(bowl), aim)))
}

// A pointer that has moved no further than this is still in the same place.
const stray = 14.0

// What a press has hold of, which decides what a slide and the release will do. It's `on_collar`
// until it strays from where it caught someone, and is then `carrying` them.
type Grip = on_cue(Cue) | on_clay | on_collar(caught_at: Vector) | carrying

data Touch { pointer: Int, grip: Grip }

// A push moves its own cue, or ends it. So for a while it can be repeated where it was, or the
// second half of a double click would land on the crowd. `place` is where the thumb last was, and
// `time` is when, by the bowl's clock.
data Repeat { cue: Cue, place: Vector, time: Int }

// The milliseconds of turning for which a push can be repeated.
const patience = 2000

fn Repeat.reaches(self, at: Vector) -> Bool {
  @cue.is_within(stray, at) or (at - @place).length() <= stray
}

pub type Gesture {
  pub printed_cue: Cue? = none,  // A press goes by what the visitor can see.
  touch: Touch? = none,          // The pointer that's down.
  repeat: Repeat? = none,
}

pub fn Gesture.new() -> Gesture { Gesture {} }

// While one pointer is down, any other is ignored.
pub fn Gesture.hears(self, pointer: Int) -> Bool { @touch is none or @is_down(pointer) }

pub fn Gesture.is_down(self, pointer: Int) -> Bool { @touch?.pointer == pointer }

// A press goes to whoever is already held, or else to a cue, a citizen or the clay, in that order.
pub fn Gesture.press(edit self, show: Show, pointer: Int, at: Vector) -> Act? {
  if show.hand is :holding(_) {
    @touch = Touch { pointer, grip: :carrying }
    return none
  }

  if @cue_under(show, at) is some(cue) {
    @touch = Touch { pointer, grip: :on_cue(cue) }
    @repeat = Repeat { cue, place: at, time: show.bowl.town.now }
    return :press(cue.press)
  }

  @repeat = none
  if reach.figure_at(cast.figures(show, at), at) is some(figure) {
    @touch = Touch { pointer, grip: :on_collar(at) }
    return :lift(figure.id)
  }

  @touch = Touch { pointer, grip: :on_clay }
  thumb_at(show.bowl, at)
}

pub fn Gesture.move(edit self, show: Show, at: Vector) -> Act? {
  some(touch) = @touch else {
    if @repeat is some(repeat) and not repeat.reaches(at) { @repeat = none }
    return none
  }

  if edit @repeat is some(repeat) { repeat.place = at }
  is_pressing = show.hand is :pressing(_)
  match touch.grip {
    // A thumb that slides off the clay stops pressing. Till then, one that began on a cue keeps to
    // it.
    :on_cue(cue) if is_pressing => {
      has_left = not cue.is_within(stray, at) and thumb_at(show.bowl, at) == :let_go
      if has_left { :let_go } else { :press(cue.press) }
    }
    :on_clay if is_pressing => thumb_at(show.bowl, at)
    :on_collar(caught_at) if (at - caught_at).length() > stray => {
      @touch = Touch { ..touch, grip: :carrying }
      none
    }
    else => none
  }
}

pub fn Gesture.release(edit self, show: Show, at: Vector) -> Act? {
  touch = try @touch.take()
  match (show.hand, touch.grip) {
    (:empty, _) => none
    (:pressing(_), _) => :let_go
    // A click leaves whoever it caught dangling, to be set down by another click.
    (:holding(_), :on_collar(_)) => none
    (:holding(_), _) => set_down_near(show.bowl, at)
  }
}

// Ends the press, so that its release will do nothing.
pub fn Gesture.cancel(edit self) { @touch = none }

// A repeat's time runs from when the thumb comes off, and nothing outlasts a flop or a firing.
pub fn Gesture.keep_time(edit self, show: Show) {
  now = show.bowl.town.now
  if not show.is_standing() {
    @touch = none
    @repeat = none
  } else if show.hand is :pressing(_) {
    if edit @repeat is some(repeat) { repeat.time = now }
  } else if @repeat is some(repeat) and now - repeat.time > patience {
    @repeat = none
  }
}

// On a phone, one of the screen's pixels is this many of the picture's.
const pixel = 3.0

// The cue that a press at this place would follow.
pub fn Gesture.cue_under(self, show: Show, at: Vector) -> Cue? {
  if show.job.order != :basin { return none }
  if @printed_cue is some(cue) and cue.is_within(pixel, at) { return cue }
  repeat = try @repeat
  if repeat.reaches(at) { repeat.cue } else { none }
}

// Presses the clay that's at this place in the picture, or lets go if there's none.
fn thumb_at(bowl: Bowl, at: Vector) -> Act {
  :press(Surface(Pose(bowl)).press_at(at) else return :let_go)
}
