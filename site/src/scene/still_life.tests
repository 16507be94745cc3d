import ../rules/fixtures { at_count }
import ../rules/rim { degree }

test "a pot is drawn in its own shape, with its spout turned to the right and in red" {
  var show = at_count(:jug, 30, seed: each(1..=2))
  show.fire()
  pose = pose_of(show.phase.pot() else panic("it was fired"), 1.0)
  expect pose.panels.map(it => it.radius()) == show.bowl.clay.panels.map(it => it.radius())

  // The spout was made at 90 degrees.
  (spout, back) = (90 * degree, 270 * degree)
  middle = (Point { z: 0.78 }.tipped(pose.tip) + pose.shift).in_picture()
  expect pose.rim_at(spout).x - middle.x > 1.1 * (middle.x - pose.rim_at(back).x)
  expect pose.panel_at(spout).strain > 1.0 and pose.panel_at(back).strain == 0.0
}
