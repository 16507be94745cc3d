import ../rules/bowl { Bowl, posed }
import ../rules/census { first_of }
import ../rules/show { Show }
import ./surface { Surface }

test "pointing near the cow catches the cow and not her neighbors, and the sky catches nobody" {
  figures = cast.figures(Show(1), Vector {})
  cow = figures.first_where(figure => figure.trade == :cow) else panic("there's a cow")
  expect figure_at(figures, cow.middle() + Vector { x: each(-10.0, 10.0) })?.id == first_of(:cow)
  expect figure_at(figures, Vector { x: 480.0, y: 40.0 }) is none
}

test "going either way round, the keys point at every citizen, even in a crush" {
  var show = Show(1), pointing = Pointing.nowhere, seen = Set<Int>()
  runners = each(0, 160)
  while show.bowl.town.panic_count() < runners { show.advance(100) }
  (figures, places) = (cast.figures(show, Vector {}), each(1, -1))
  for _ in 0..200 {
    pointing.move_along(show.bowl, places)
    _ = seen.add(pointing.figure(figures, Vector {})?.id else panic("nobody is pointed at"))
  }

  expect seen.size == 200
}

test "pointing at a spot on the rim finds that spot" {
  (pose, spot) = (Pose(posed(Bowl(1), 0.3)), each(0, 95, 181, 359) * degree)
  expect nearest_spot(pose, pose.rim_at(spot)) == spot
}

test "a thumb finds the outside of the near wall, the inside of the far wall, and no clay in the sky" {
  surface = Surface(Pose(posed(Bowl(1), each(0.0, 0.3))))
  near = surface.press_at(Vector { x: 480.0, y: 520.0 }) else panic("that's on the bowl")
  far = surface.press_at(Vector { x: 480.0, y: 250.0 }) else panic("that's on the bowl")
  expect not near.is_inside and near.bearing.sin() > 0.99
  expect far.is_inside and far.bearing.sin() < -0.99
  expect surface.press_at(Vector { x: 480.0, y: 40.0 }) is none
}
