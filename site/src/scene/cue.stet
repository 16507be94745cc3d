// "Push out here" and its blue mark, which take a press ahead of anyone who's standing there.
import ../rules/bowl { Bowl }
import ../rules/rim { Spot, degree }
import ../rules/show { Press }
import ../rules/vector { Vector }
import ./pose { Pose, lip }
import ./reach

pub const mark_width = 9.0

// The blue mark's line along the rim.
pub fn mark_at(pose: Pose, spot: Spot) -> List<Vector> {
  List.filled_by(37, step => {
    pose.point(rim.wrap(spot + (step - 18) * degree), 1.0 + lip, 1.0).in_picture()
  })
}

pub data Cue { words: Vector, half_size: Vector, mark: List<Vector>, press: Press }

// There's none unless words of this size can be seen inside the wall at that spot.
pub fn at_spot(bowl: Bowl, spot: Spot, half_size: Vector) -> Cue? {
  pose = Pose(bowl)
  Cue {
    words: try reach.place_inside(pose, spot, half_size),
    half_size,
    mark: mark_at(pose, spot),
    press: Press { bearing: bowl.bearing_of(spot), is_inside: true },
  }
}

pub fn Cue.is_within(self, slack: F64, at: Vector) -> Bool {
  away = at - @words
  (away.x.abs() <= @half_size.x + slack and away.y.abs() <= @half_size.y + slack)
    or @mark.any(point => (at - point).length() <= mark_width / 2.0 + slack)
}
