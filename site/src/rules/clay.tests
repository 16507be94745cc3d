const north = 90 * degree
const south = 270 * degree

fn Clay.bear_for(edit self, seconds: Int, lean: Vector, load_on_first: F64 = 0.0) {
  loads = List.filled_by(panel_count, index => if index == 0 { load_on_first } else { 0.0 })
  for _ in 0..seconds * 50 {
    @bear(Burden { lean, loads, spin: 0.0, softness: 1.0 }, 0.02)
  }
}

expect Clay.round().pull().length() < 0.001

// An offset of 0.03 in a ring that weighs 7,200 grains pulls with half of 0.03 times 7,200.
expect Clay.thrown(each(0..5)).pull().length().is_near(108.0, 0.001)

test "a side that's pushed out gets heavier, and one that's pushed in gets lighter" {
  (depth, heavy_side) = each((0.1, north), (-0.1, south))
  var clay = Clay.round()
  clay.dent(north, depth)
  expect rim.spot_at(clay.pull().angle()) == heavy_side
  expect 70.0 < clay.pull().length() < 80.0
}

test "no amount of pressing goes through the wall" {
  var clay = Clay.round()
  for _ in 0..100 { clay.dent(north, -0.1) }
  expect clay.panels.all(panel => panel.radius() >= 0.8)
}

test "the low side sags under a steep lean, and recovers when the bowl is level" {
  var clay = Clay.round()
  clay.bear_for(3, Vector { y: 0.25 })
  expect rim.distance(clay.weakest_spot(), north) < 4 * degree and clay.worst_sag() > 0.3
  expect clay.panels[ground.panel_under(south)].strain == 0.0
  clay.bear_for(20, Vector {})
  expect clay.worst_sag() == 0.0
}

test "a crush of people strains the clay under them" {
  var clay = Clay.round()
  clay.bear_for(2, Vector {}, load_on_first: 1500.0)
  expect clay.panels[0].is_straining() and clay.panels[3].strain == 0.0
}
