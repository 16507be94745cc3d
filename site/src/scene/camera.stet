// Where things in the room fall in the picture.
import math
import ../rules/vector { Vector }

pub const width = 960.0
pub const height = 720.0

// The middle of the wheel, in the picture.
pub const hub = Vector { x: 480.0, y: 556.0 }
pub const pixels_per_unit = 345.0

// The bearing that faces the camera.
pub const near_side = math.pi / 2.0

// The sine and cosine of the angle that the camera looks down at.
pub const squash = 0.42
const rise = 0.907

// A place in the room, measured from the hub in radii of the bowl. `y` comes toward the camera, and
// `z` goes up.
pub data Point { x: F64 = 0.0, y: F64 = 0.0, z: F64 = 0.0 }
pub Point is vector

pub fn Point.in_picture(self) -> Vector {
  Vector { x: hub.x + @x * pixels_per_unit, y: hub.y + (@y * squash - @z * rise) * pixels_per_unit }
}

pub fn Point.nearness(self) -> F64 { @y * rise + @z * squash }

// Turns a point about the hub, so that what's above it comes toward the camera.
pub fn Point.tipped(self, angle: F64) -> Point {
  if angle == 0.0 { return self }
  from_side = Vector { x: @y, y: @z }.turned(-angle)
  Point { x: @x, y: from_side.x, z: from_side.y }
}

pub fn Point.dot(self, other: Point) -> F64 { @x * other.x + @y * other.y + @z * other.z }

// The direction, of length 1, that's at right angles to both.
pub fn Point.normal_with(self, other: Point) -> Point {
  normal = Point {
    x: @y * other.z - @z * other.y,
    y: @z * other.x - @x * other.z,
    z: @x * other.y - @y * other.x,
  }

  normal * (1.0 / max(normal.dot(normal).sqrt(), 1e-12))
}

// Goes smoothly from 0 to 1 as the value goes from `start` to `end`.
pub fn ease(value: F64, start: F64, end: F64) -> F64 {
  share = ((value - start) / (end - start)).clamp(0.0, 1.0)
  share * share * (3.0 - 2.0 * share)
}
