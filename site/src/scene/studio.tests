import ../rules/bowl { Bowl, posed }
import ../rules/clay { Burden }

// All the ink in some columns of the picture.
fn ink(bowl: Bowl, from: Int, to: Int) -> Tone {
  screen = photograph(Pose(bowl))
  var total = Tone {}
  for row in 0..halftone.rows {
    for column in from..to {
      total.black += screen.tone(column, row).black
      total.red += screen.tone(column, row).red
    }
  }

  total
}

test "the dots swell on the side that's straining, and nowhere else" {
  // Either way, the wheel has brought the straining side round to the right of the picture.
  (turns, lean) = each((0.0, Vector { x: 0.2 }), (0.25, Vector { y: -0.2 }))
  relaxed = posed(Bowl(1), turns)
  var strained = copy relaxed
  burden = Burden { lean, loads: List.filled(48, 0.0), spin: 0.0, softness: 1.0 }
  for _ in 0..30 { strained.clay.bear(burden, 0.02) }
  expect ink(strained, 55, 81).red > 3.0 * ink(relaxed, 55, 81).red
  expect ink(strained, 55, 81).black > ink(relaxed, 55, 81).black
  expect ink(strained, 0, 35) == ink(relaxed, 0, 35)
}
