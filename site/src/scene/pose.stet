// The bowl's shape in the room at one instant: turned, leaning, dented, sagging or in a heap.
import ../rules/bowl { Bowl }
import ../rules/clay { Panel }
import ../rules/ground { panel_count }
import ../rules/rim { Spot, half_lap, lap }
import ../rules/vector { Vector }
import ./camera { Point, ease }

const bowl_height = 0.78

// The rim is a flat road, which reaches this far to each side of the bowl's radius.
pub const lip = 0.075

// `collapse` goes from 0 for a standing bowl to 1 for a puddle. A bowl that's off the wheel is
// tipped toward the camera by `tip` radians, and then scaled and shifted.
pub data Pose {
  panels: List<Panel>,
  wheel_angle: F64,
  lean: Vector = Vector {},
  weakest: Spot = 0,
  collapse: F64 = 0.0,
  tip: F64 = 0.0,
  scale: F64 = 1.0,
  shift: Point = Point {},
}

pub fn Pose.new(bowl: Bowl, collapse: F64 = 0.0) -> Pose {
  // A slight lean is played up, and a wild one is played down so that the rim isn't seen edge on.
  emphasis = 1.35 / (1.0 + 2.4 * bowl.lean.length())
  Pose {
    panels: bowl.clay.panels,
    wheel_angle: bowl.wheel_angle(),
    lean: bowl.lean * emphasis * (1.0 - collapse * collapse),
    weakest: bowl.clay.weakest_spot(),
    collapse,
  }
}

// Where a piece of the wall is. On a perfect bowl it would be `reach` from the axis, and `level` of
// the way up.
pub fn Pose.point(self, spot: Spot, reach: F64, level: F64) -> Point {
  panel = @panel_at(spot)
  bearing = rim.radians(spot) + @wheel_angle
  standing_radius = reach * (1.0 + (panel.radius() - 1.0) * level)
  standing_height = bowl_height * level * (1.0 - 0.26 * panel.sag * level)

  // Every bowl makes the same puddle, so that the next can rise out of it without a jump.
  (fallen, fold) = (@fallen_at(spot), (7.0 * bearing).sin() + 0.6 * (12.0 * bearing).cos())
  fallen_radius = reach * (1.0 + level * (0.13 + 0.05 * fold))
  fallen_height = 0.02 + level * (0.1 - 0.035 * fold)
  radius = standing_radius + (fallen_radius - standing_radius) * fallen
  height = standing_height + (fallen_height - standing_height) * fallen

  // The foot stays on the wheel, so the wall bends more the higher it goes.
  flat = Vector.toward(bearing) * radius
  on_wheel = Point {
    x: flat.x + @lean.x * height * level,
    y: flat.y + @lean.y * height * level,
    z: max(0.0, height - @lean.dot(flat) * level),
  }

  on_wheel.tipped(@tip) * @scale + @shift
}

// The middle of the rim at a spot, in the picture.
pub fn Pose.rim_at(self, spot: Spot) -> Vector { @point(spot, 1.0, 1.0).in_picture() }

// A collapse begins at the weakest spot, and spreads both ways round.
pub fn Pose.fallen_at(self, spot: Spot) -> F64 {
  delay = 0.45 * F64(rim.distance(spot, @weakest)) / F64(half_lap)
  ease(@collapse, delay, delay + 0.55)
}

// A blend of the two panels whose middles are on either side of the spot.
pub fn Pose.panel_at(self, spot: Spot) -> Panel {
  panel_width = lap / panel_count
  past_first = rim.wrap(spot - panel_width / 2)
  (index, share) = (past_first / panel_width, F64(past_first % panel_width) / F64(panel_width))
  @panels[index] * (1.0 - share) + @panels[(index + 1) % panel_count] * share
}
