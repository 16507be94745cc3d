// The kiln. It's wheeled in along the back of the bench, takes the bowl, and is wheeled away.
import math { pi }
import ../rules/show { Show }
import ../rules/vector { Vector }
import ./camera { Point, ease, hub, pixels_per_unit }
import ./halftone { Tone }
import ./pose { Pose }

// `x` is its middle in the picture. `loaded` and `shut` go from 0 to 1 as the bowl goes in, and as
// the door comes down.
pub data Kiln { x: F64, loaded: F64, shut: F64 }

// The dome and its mouth are arches on the same floor, whose curves begin at the same height.
pub const floor = 440.0
pub const arch_start = 300.0
pub const mouth_radius = 150.0
const dome_radius = 240.0

const offstage = 740.0

pub fn of(show: Show) -> Kiln? {
  progress = show.progress()
  match show.phase {
    :entering_kiln(_) => Kiln {
      x: hub.x + offstage * ease(progress, 0.25, 0.0),
      loaded: ease(progress, 0.25, 0.7),
      shut: ease(progress, 0.75, 0.95),
    }
    :front_page(_, :firing(_)) | :cooling(_) => {
      Kiln { x: hub.x - offstage * ease(progress, 0.0, 1.0), loaded: 1.0, shut: 1.0 }
    }
    else => none
  }
}

// Takes a bowl from the wheel, and sets it inside the mouth.
pub fn Kiln.carry(self, pose: Pose) -> Pose {
  inside = Point { x: (@x - hub.x) / pixels_per_unit, y: -0.95 }
  lift = Point { z: 0.2 * (pi * @loaded).sin() }
  Pose { ..pose, scale: 1.0 - 0.7 * @loaded, shift: inside * @loaded + lift }
}

// The dots at a place in the picture, if the kiln is there.
pub fn Kiln.tone_at(self, at: Vector) -> Tone? {
  if at.y > floor { return none }
  across = at.x - @x
  reach = Vector { x: across, y: min(0.0, at.y - arch_start) }.length()
  if reach < mouth_radius {
    flames = ease(at.y + 28.0 * (across / 9.0).sin(), 170.0, 330.0)
    return Tone { black: 0.9 * (1.0 - flames), red: 0.9 }
  }

  is_chimney = (across - 130.0).abs() < 36.0 and at.y < arch_start
  if reach > dome_radius and not is_chimney { return none }
  course = (at.y / 36.0).floor()
  is_mortar = at.y - 36.0 * course < 6.0 or (across / 84.0 + course / 2.0 + 99.0) % 1.0 < 0.1
  if is_mortar { Tone { black: 0.03 } } else { Tone { black: 0.5 + across / 900.0, red: 0.3 } }
}
