fn corner(x: F64, y: F64, nearness: F64, black: F64) -> Corner {
  Corner { at: Vector { x, y }, nearness, tone: Tone { black } }
}

test "a triangle blends its corners, and hides what's behind it" {
  var screen = Screen(_ => Tone { black: 0.1 })
  screen.shade(corner(0, 0, 1, 0), corner(120, 0, 1, 1), corner(0, 120, 1, 0))
  screen.shade(corner(0, 0, 0, 0.9), corner(240, 0, 0, 0.9), corner(0, 240, 0, 0.9))
  expect screen.tone(5, 2).black.is_near(0.5, 1e-9)
  expect screen.tone(12, 2).black.is_near(0.9, 1e-9)
  expect screen.tone(30, 2).black == 0.1
}
