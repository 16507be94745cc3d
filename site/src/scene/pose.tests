import ../rules/bowl { posed }
import ../rules/clay { Clay }

fn round_bowl() -> Bowl {
  var bowl = Bowl(1)
  bowl.clay = Clay.round()
  bowl
}

test "the side that the citizens call high is drawn highest, however far the wheel has turned" {
  bowl = posed(round_bowl(), each(0.0, 0.3, 5.8), lean: Vector { x: 0.1, y: -0.1 })
  heights = List.filled_by(360, degrees => Pose(bowl).point(degrees * rim.degree, 1.0, 1.0).z)
  top = Pose(bowl).point(bowl.ground().high_side, 1.0, 1.0).z
  expect top > bowl_height + 0.1 and heights.all(height => height <= top + 1e-6)
}

test "a dent is drawn where it was made" {
  var bowl = round_bowl()
  bowl.clay.dent(0, -0.1)
  expect Pose(bowl).point(0, 1.0, 1.0).x.is_near(0.9, 0.005)
  expect Pose(bowl).point(half_lap, 1.0, 1.0).x.is_near(-1.0, 0.005)
}

test "every bowl ends as the same puddle" (spot: Spot) {
  (one, other) = (Pose(Bowl(1), collapse: 1.0), Pose(Bowl(2), collapse: 1.0))
  expect (one.rim_at(spot) - other.rim_at(spot)).length() < 1e-6
}
