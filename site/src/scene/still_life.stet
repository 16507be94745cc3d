// A fired pot, sitting for its photograph in the middle of the picture.
import ../rules/clay { Panel }
import ../rules/ground
import ../rules/orders { Pot }
import ../rules/rim
import ./camera { Point, ease }
import ./halftone { Screen, Tone }
import ./pose { Pose }
import ./surface { Surface }

// A spout shows best at this bearing, which is to the right and a little toward the camera.
const spout_bearing = 0.3

pub fn pose_of(pot: Pot, scale: F64) -> Pose {
  panels = pot.clay.panels
  var proudest = 0
  for index, panel in panels {
    if panel.dent > panels[proudest].dent { proudest = index }
  }

  Pose {
    // Nothing strains once it's fired, so the dots swell where the thumb pushed it out instead.
    panels: panels.map(panel => Panel { ..panel, strain: 1.1 * ease(panel.dent, 0.04, 0.16) }),
    wheel_angle: spout_bearing - rim.radians(ground.middle_of(proudest)),
    tip: 0.13,
    scale,
    shift: Point { z: 0.6 - 0.56 * scale },
  }
}

pub fn photograph(pose: Pose) -> Screen {
  foot = pose.shift.in_picture()
  var screen = Screen(at => {
    (x, y) = ((at.x - foot.x) / pose.scale - 70.0, 2.6 * (at.y - foot.y) / pose.scale - 20.0)
    Tone { black: 0.35 * ease((x * x + y * y).sqrt(), 380.0, 180.0) }
  })

  Surface(pose).print_on(edit screen)
  screen
}
