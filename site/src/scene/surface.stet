// The clay's skin, as a net of shaded corners. Light sets the black dots, and strain swells both
// inks.
import ../rules/rim { Spot, lap }
import ../rules/show { Press }
import ../rules/vector { Vector }
import ./camera { Point, ease }
import ./halftone { Corner, Screen, Tone }
import ./pose { Pose, lip }

const staves = 72

// The ring of the profile that's well up the inside of the wall, and so is where a label goes.
pub const label_ring = (0.81, 0.62)

// The bowl's cross-section, as (reach, level). It runs from the middle of the floor up the inside,
// over the rim, and down the outside to the foot.
const profile: List<(F64, F64)> = [
  (0.01, 0.08), (0.25, 0.1), (0.45, 0.19), (0.6, 0.31), (0.72, 0.46), label_ring, (0.87, 0.78),
  (0.9, 0.9), (0.915, 0.98), (1.0 - lip, 1.0), (1.0, 1.0), (1.0 + lip, 1.0), (1.085, 0.95),
  (1.03, 0.9), (0.98, 0.76), (0.92, 0.6), (0.83, 0.44), (0.71, 0.28), (0.56, 0.15), (0.44, 0.07),
  (0.47, 0.0),
]

const crest = profile.find((1.0, 1.0)) else panic("the profile crosses the rim")

const lamp = Point { x: -0.62, y: 0.5, z: 0.6 }

// Wet clay glints where it faces halfway between the lamp and the camera.
const glint = Point { x: -0.42, y: 0.76, z: 0.5 }

pub type Surface { corners: List<Corner>, wheel_angle: F64 }

fn spot_of(stave: Int) -> Spot { rim.wrap(stave * lap / staves) }

fn index_of(ring: Int, stave: Int) -> Int {
  ring.clamp(0, profile.size - 1) * staves + stave.floor_mod(staves)
}

pub fn Surface.new(pose: Pose) -> Surface {
  points = profile.flat_map(((reach, level)) => {
    List.filled_by(staves, stave => pose.point(spot_of(stave), reach, level))
  })

  corners = List.filled_by(points.size, index => {
    (ring, stave, point) = (index / staves, index % staves, points[index])
    along = points[index_of(ring + 1, stave)] - points[index_of(ring - 1, stave)]
    around = points[index_of(ring, stave + 1)] - points[index_of(ring, stave - 1)]
    tone = tone_of(pose, spot_of(stave), profile[ring].1, along.normal_with(around))
    Corner { at: point.in_picture(), nearness: point.nearness(), tone }
  })

  Surface { corners, wheel_angle: pose.wheel_angle }
}

fn tone_of(pose: Pose, spot: Spot, level: F64, facing: Point) -> Tone {
  strain = pose.panel_at(spot).strain * (1.0 - ease(pose.collapse, 0.3, 1.0))
  swell = ease(strain, 0.1, 1.15) * ease(level, -0.1, 0.7)
  shadow = ease(facing.dot(lamp), 0.95, -0.75)

  // The potter's fingers leave a spiral, which shows that even a calm bowl is turning.
  spiral = (3.0 * rim.radians(spot) + 11.0 * level).sin()
  shine = 1.0 - 0.9 * ease(facing.dot(glint), 0.975, 1.0) * (1.0 - swell)

  // The road along the rim is kept pale, so that feet show against it.
  paleness = if level == 1.0 { 0.45 } else { 1.0 }
  Tone {
    black: max(0.0, 0.035 + 0.56 * shadow + 0.025 * spiral + 0.12 * swell) * shine * paleness,
    red: ((0.15 + 0.04 * spiral) * paleness + 0.72 * swell) * shine,
  }
}

pub fn Surface.print_on(self, edit screen: Screen) {
  for ring in 0..profile.size - 1 {
    for stave in 0..staves {
      for (a, b, c) in triangles(ring, stave) {
        screen.shade(@corners[a], @corners[b], @corners[c])
      }
    }
  }
}

// Where a thumb at this place in the picture would meet the clay.
pub fn Surface.press_at(self, aim: Vector) -> Press? {
  var press: Press? = none, nearest = F64.min_value()
  for ring in 0..profile.size - 1 {
    for stave in 0..staves {
      nearness = @corners[index_of(ring, stave)].nearness
      if nearness < nearest or not @covers(ring, stave, aim) { continue }
      nearest = nearness
      press = Press { bearing: rim.radians(spot_of(stave)) + @wheel_angle, is_inside: ring < crest }
    }
  }

  press
}

fn Surface.covers(self, ring: Int, stave: Int, aim: Vector) -> Bool {
  triangles(ring, stave).any(((a, b, c)) => {
    halftone.shares(aim, @corners[a].at, @corners[b].at, @corners[c].at) is not none
  })
}

fn triangles(ring: Int, stave: Int) -> [(Int, Int, Int); 2] {
  (first, last) = (index_of(ring, stave), index_of(ring + 1, stave + 1))
  [(first, index_of(ring, stave + 1), last), (first, index_of(ring + 1, stave), last)]
}
