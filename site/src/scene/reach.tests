import ../rules/bowl { Bowl, posed }
import ../rules/census { first_of }
import ../rules/fixtures { in_a_panic }
import ../rules/show { Show }
import ./surface { Surface }

test "pointing near the cow catches the cow and not her neighbors, and the sky catches nobody" {
  figures = cast.figures(Show(1), Vector {})
  cow = figures.first_where(figure => figure.trade == :cow) else panic("there's a cow")
  expect figure_at(figures, cow.middle() + Vector { x: each(-10.0, 10.0) })?.id == first_of(:cow)
  expect figure_at(figures, Vector { x: 480.0, y: 40.0 }) is none
}

test "going either way round, the keys point at every citizen, even in a crush" {
  show = in_a_panic(1, each(0, 160))
  var pointing = Pointing.nowhere, seen = Set<Int>()
  (figures, places) = (cast.figures(show, Vector {}), each(1, -1))
  for _ in 0..200 {
    pointing.move_along(show.bowl, places)
    _ = seen.add(pointing.figure(figures, Vector {})?.id else panic("nobody is pointed at"))
  }

  expect seen.size == 200
}

test "pointing at a spot on the rim finds that spot" {
  (pose, spot) = (Pose(posed(Bowl(1), 0.3)), each(0, 95, 181, 359) * degree)
  expect nearest_spot(pose, pose.rim_at(spot)) == spot
}

test "a thumb finds the outside of the near wall, the inside of the far wall, and no clay in the sky" {
  surface = Surface(Pose(posed(Bowl(1), each(0.0, 0.3))))
  near = surface.press_at(Vector { x: 480.0, y: 520.0 }) else panic("that's on the bowl")
  far = surface.press_at(Vector { x: 480.0, y: 250.0 }) else panic("that's on the bowl")
  expect not near.is_inside and near.bearing.sin() > 0.99
  expect far.is_inside and far.bearing.sin() < -0.99
  expect surface.press_at(Vector { x: 480.0, y: 40.0 }) is none
}

// Half of "Push out here", on a wide screen and on a phone.
const slips = [Vector { x: 70.0, y: 15.4 }, Vector { x: 110.0, y: 25.7 }]

test "a label on the inside is given a place at the back, and none at the sides or the front" {
  (bowl, half) = (posed(Bowl(1), each(0.0, 0.3)), each(slips))
  for degrees in 0..360 by 5 {
    place =
      place_inside(Pose(bowl), bowl.spot_at(camera.near_side + rim.radians(degrees * degree)), half)
    if 150 <= degrees <= 210 { expect place is not none }
    if degrees <= 90 or degrees >= 270 { expect place is none }
  }
}

test "a press anywhere on such a label pushes out, however the bowl leans or is dented" {
  set_time_limit(120s)
  lean = Vector { x: each(-0.3, 0.0, 0.3), y: each(-0.3, 0.0, 0.3) }
  var bowl = posed(Bowl(1), 0.3, lean: lean)
  depth = each(0.0, 0.2, -0.2)
  for place in 0..3 { bowl.clay.dent(place * 120 * degree, depth) }
  (pose, surface) = (Pose(bowl), Surface(Pose(bowl)))
  for half in slips {
    for degrees in 0..360 by 5 {
      middle = place_inside(pose, degrees * degree, half) else continue
      press = surface.press_at(middle) else panic("the label is on the clay")
      expect rim.distance(bowl.spot_at(press.bearing), degrees * degree) <= 10 * degree
      for x in [-half.x, 0.0, half.x] {
        for y in [-half.y, 0.0, half.y] {
          expect surface.press_at(middle + Vector { x, y })?.is_inside == true
        }
      }
    }
  }
}
