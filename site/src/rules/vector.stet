// A place or a push in a plane.
pub data Vector { x: F64 = 0.0, y: F64 = 0.0 }
pub Vector is vector

// The vector of length 1 at this angle, in radians.
pub fn Vector.toward(angle: F64) -> Vector { Vector { x: angle.cos(), y: angle.sin() } }

pub fn Vector.length(self) -> F64 { @dot(self).sqrt() }
pub fn Vector.angle(self) -> F64 { @y.atan2(@x) }
pub fn Vector.dot(self, other: Vector) -> F64 { @x * other.x + @y * other.y }

pub fn Vector.turned(self, angle: F64) -> Vector {
  (cos, sin) = (angle.cos(), angle.sin())
  Vector { x: @x * cos - @y * sin, y: @x * sin + @y * cos }
}
