// "Push out here" and its blue mark, which take a press ahead of anyone who's standing there.
import ../rules/bowl { Bowl }
import ../rules/rim { Spot, degree }
import ../rules/show { Press, Show }
import ../rules/vector { Vector }
import ./pose { Pose, lip }
import ./reach { stray }

pub const mark_width = 9.0

// The blue mark's line along the rim.
pub fn mark_at(pose: Pose, spot: Spot) -> List<Vector> {
  List.filled_by(37, step => {
    pose.point(rim.wrap(spot + (step - 18) * degree), 1.0 + lip, 1.0).in_picture()
  })
}

pub data Cue { words: Vector, half_size: Vector, mark: List<Vector>, press: Press }

// There's none unless words of this size can be seen inside the wall at that spot.
pub fn at_spot(bowl: Bowl, spot: Spot, half_size: Vector) -> Cue? {
  pose = Pose(bowl)
  Cue {
    words: try reach.place_inside(pose, spot, half_size),
    half_size,
    mark: mark_at(pose, spot),
    press: Press { bearing: bowl.bearing_of(spot), is_inside: true },
  }
}

// On a phone, one of the screen's pixels is this many of the picture's.
const pixel = 3.0

pub fn Cue.is_within(self, slack: F64, at: Vector) -> Bool {
  away = at - @words
  (away.x.abs() <= @half_size.x + slack and away.y.abs() <= @half_size.y + slack)
    or @mark.any(point => (at - point).length() <= mark_width / 2.0 + slack)
}

// The latest push on a cue, with where the thumb last was, and when by the bowl's clock.
data Push { cue: Cue, place: Vector, time: Int }

fn Push.is_repeated_at(self, at: Vector) -> Bool {
  @cue.is_within(stray, at) or (at - @place).length() <= stray
}

// The milliseconds of turning for which a push can be repeated.
const patience = 2000

// A push moves its own cue, or ends it. So the last one that was pushed is remembered, or the
// second half of a double click would land on the crowd.
pub type Cues { pub printed: Cue? = none, last_push: Push? = none }

pub fn Cues.new() -> Cues { Cues {} }

// The cue that a press at this place would follow.
pub fn Cues.under(self, show: Show, at: Vector) -> Cue? {
  if show.job.order != :basin { return none }
  if @printed is some(cue) and cue.is_within(pixel, at) { return cue }
  push = try @last_push
  if push.is_repeated_at(at) { push.cue } else { none }
}

// The cue that the latest press followed, if it's still remembered.
pub fn Cues.followed(self) -> Cue? { @last_push?.cue }

pub fn Cues.note_press(edit self, show: Show, at: Vector) {
  @last_push = @under(show, at).map(cue => Push { cue, place: at, time: show.bowl.town.now })
}

pub fn Cues.note_move(edit self, at: Vector, is_down: Bool) {
  push = @last_push else return
  if is_down {
    @last_push = Push { ..push, place: at }
  } else if not push.is_repeated_at(at) {
    @last_push = none
  }
}

pub fn Cues.note_time(edit self, show: Show) {
  (push, now) = (@last_push else return, show.bowl.town.now)
  if show.hand is :pressing(_) {
    @last_push = Push { ..push, time: now }
  } else if not show.is_spinning() or now - push.time > patience {
    @last_push = none
  }
}
