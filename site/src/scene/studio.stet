// The whole photograph in dots: the wall, the bench, the wheel, and the bowl on top of them.
import ../rules/vector { Vector }
import ./camera { ease, hub, pixels_per_unit, squash }
import ./halftone { Screen, Tone }
import ./kiln { Kiln }
import ./pose { Pose }
import ./surface { Surface }

const wheel_radius = 0.86
const wheel_thickness = 24.0
const bench_top = 440.0

pub fn photograph(pose: Pose, kiln: Kiln? = none) -> Screen {
  var screen = Screen(at => kiln?.tone_at(at) else Tone { black: backdrop(at, pose) })
  Surface(pose).print_on(edit screen)
  screen
}

fn backdrop(at: Vector, pose: Pose) -> F64 {
  on_wheel = from_above(at.x, at.y)
  if on_wheel.length() < wheel_radius {
    return wheel_top(on_wheel, pose.wheel_angle) + shadow(on_wheel, pose)
  }

  if from_above(at.x, at.y - wheel_thickness).length() < wheel_radius {
    return 0.55 + 0.6 * (on_wheel.x + 0.35).abs()
  }

  if at.y < bench_top { wall(at) } else { 0.13 + shadow(on_wheel, pose) }
}

// The place on the plane of the wheel that's seen at this place in the picture.
fn from_above(x: F64, y: F64) -> Vector {
  Vector { x: (x - hub.x) / pixels_per_unit, y: (y - hub.y) / (pixels_per_unit * squash) }
}

// The wall is bare paper behind the citizens, and darkens toward the corners.
fn wall(at: Vector) -> F64 {
  (x, y) = (at.x - hub.x, (at.y - 330.0) * 1.3)
  0.12 * ease((x * x + y * y).sqrt(), 380.0, 680.0)
}

// The wheel has twelve marks round its edge, by which its speed can be seen.
fn wheel_top(at: Vector, wheel_angle: F64) -> F64 {
  if at.length() < 0.68 { return 0.06 }
  0.03 + 0.55 * ease((12.0 * (at.angle() - wheel_angle)).cos(), 0.2, 0.8)
}

fn shadow(at: Vector, pose: Pose) -> F64 {
  middle = Vector { x: 0.35 + pose.lean.x, y: -0.18 + pose.lean.y }
  0.34 * ease((at - middle).length(), 1.0, 0.55) * ease(pose.scale, 0.4, 1.0)
}
