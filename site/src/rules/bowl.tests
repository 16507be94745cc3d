import ./census { first_of, people }
import ./deeds
import ./visitors { move_heaviest }

const minute = 60_000

fn deserted(take clay: Clay) -> Bowl {
  var bowl = Bowl { clay, town: Town(1) }
  for person in people { bowl.town.lift(person.id) }
  bowl
}

// Only a test can put a bowl at an angle that its pulls didn't.
pub fn posed(bowl: Bowl, turns: F64, lean: Vector = Vector {}) -> Bowl {
  Bowl { ..bowl, turns, lean }
}

test "a round bowl with nobody on it doesn't wobble at any speed" {
  var bowl = deserted(Clay.round())
  bowl.speed = each(slowest, usual_speed, fastest)
  bowl.run(20_000)
  expect bowl.tilt_in_degrees() < 0.000001
}

test "a dent alone makes it lean, and a dent twice as deep leans it twice as far" {
  tilts = [0.05, 0.1].map(depth => {
    var bowl = deserted(Clay.round())
    bowl.clay.dent(0, depth)
    bowl.run(10_000)
    bowl.tilt_in_degrees()
  })

  expect tilts[0] > 0.4 and tilts[1].is_near(2.0 * tilts[0], 0.001)
}

test "a lone cow makes her side the low one, but a faster wheel has carried her past it" {
  (speed, least, most) = each((2, 10, 25), (7, 70, 90), (16, 135, 170))
  var bowl = deserted(Clay.round())
  bowl.speed = speed
  bowl.town.set_down(first_of(:cow), 0)
  bowl.run(20_000)
  expect least * degree < rim.way(bowl.ground().low_side(), 0) < most * degree
}

test "a cow across from a bulge of her own weight cancels it, and beside it she doubles it" {
  tilts = [none, some(0), some(180)].map(degrees_from_bulge => {
    var bowl = deserted(Clay.round())
    bowl.clay.panels[0].bulge = 200.0 / 150.0
    if degrees_from_bulge is some(degrees) {
      bowl.town.set_down(first_of(:cow), ground.middle_of(0) + degrees * degree)
    }

    bowl.run(10_000)
    bowl.tilt_in_degrees()
  })

  expect tilts[0] > 2.0 and tilts[1].is_near(2.0 * tilts[0], 0.001) and tilts[2] < 0.000001
}

test "a long frame is nothing more than its ticks" {
  var whole = Bowl(1, speed: fastest)
  whole.run(7000)
  var ticked = copy whole
  frame = each(21, 33, 250)
  whole.run(frame)
  for _ in 0..frame / 20 { ticked.run(20) }
  ticked.run(frame % 20)
  expect whole.lean == ticked.lean and whole.lean_rate == ticked.lean_rate
  expect whole.clay == ticked.clay and whole.town.citizens == ticked.town.citizens
  expect whole.turns == ticked.turns and not whole.has_flopped()
}

test "citizens feel a dent, and the strain, where the clay has them" {
  var bowl = deserted(Clay.round())
  bowl.clay.dent(0, -0.1)
  bowl.lean = Vector { x: -0.3 }
  bowl.run(300)
  felt = bowl.ground()
  expect felt.is_dented[0] and not felt.is_dented[24]
  expect felt.is_straining[24] and not felt.is_straining[0]
}

test "from the throw to the flop, every step is judged by the clay that's really underfoot" {
  set_time_limit(120s)
  var bowl = Bowl(each(1..=2), speed: 10)
  bowl.clay.dent(90 * degree, each(0.0, -0.1, 0.1))
  while not bowl.has_flopped() {
    before = bowl
    bowl.run(20)
    for id, citizen in bowl.town.citizens {
      earlier = before.town.citizens[id]
      if citizen.spot == earlier.spot { continue }
      noted =
        deeds.all_deeds.filter(deed => citizen.record.times(deed) > earlier.record.times(deed))
      panel = before.clay.panels[citizen.spot / 750]
      expect noted.has(:trod_on_dent) == (panel.dent.abs() > 0.02)
      expect noted.has(:trod_on_strain) == (panel.strain > 0.6)

      // The high side is felt only to the nearest spot, so a step that's all but level can go
      // either way.
      (from, to) = (before.bearing_of(earlier.spot), before.bearing_of(citizen.spot))
      drop = before.lean.dot(Vector.toward(to) - Vector.toward(from))
      if drop.abs() > 0.00001 {
        expect noted.has(:went_downhill) == (drop > 0.0 and before.tilt_in_degrees() >= 1.0)
      }
    }
  }
}

test "the clay strains on its low side, however far the wheel has turned" {
  var bowl = posed(deserted(Clay.round()), each(0.1, 0.25, 5.8), lean: Vector { x: 0.3 })
  bowl.run(300)
  felt = bowl.ground()
  expect felt.is_straining[ground.panel_under(felt.low_side())]

  // The spin alone strains every panel by this much.
  expect bowl.clay.panels[ground.panel_under(felt.high_side)].strain < 0.011
}

test "the wheel makes as many turns in a minute as its speed says" {
  var bowl = deserted(Clay.round())
  bowl.run(minute)
  expect bowl.turns.is_near(7.0, 0.001)
}

test "left alone, the crowd can balance a slow bowl, but wrecks a quicker one" {
  (speed, flops) = each((slowest, false), (usual_speed, true), (fastest, true))
  var bowl = Bowl(each(1..=3), speed: speed)
  bowl.run(80_000)
  expect bowl.has_flopped() == flops
}

// The average degrees from the piano to the runners' mean direction, on twelve bowls that are left
// alone. It's measured ten times a second, while fifty or more are in a panic.
fn piano_lag(first_bowl: Int, speed: Speed) -> F64 {
  var angles = List<F64>()
  for seed in first_bowl..first_bowl + 12 {
    var bowl = Bowl(seed, speed: speed)
    while not bowl.has_flopped() {
      bowl.run(100)
      if bowl.town.panic_count() < 50 { continue }
      var runners = Vector {}, piano = Vector {}
      for citizen in bowl.town.citizens {
        if citizen.plan.errand == :running_for_high_side { runners += rim.outward(citizen.spot) }
        if citizen.person.trade == :piano_mover { piano += rim.outward(citizen.spot) }
      }

      angles.push(piano.turned(-runners.angle()).angle().abs().to_degrees())
    }
  }

  angles.sum() / F64(angles.size)
}

test "in a panic, the piano averages 130 degrees or more from the runners" {
  set_time_limit(120s)
  expect piano_lag(0, each(7, 10, 13, 16)) >= 130.0
}

test "the piano lags as far on other bowls too, at every speed from the usual one up" {
  set_time_limit(120s)
  speed = each(usual_speed..=fastest)
  expect piano_lag(100 * speed, speed) >= 130.0
}

test "moving the right people to the right place calms a panic" {
  var bowl = Bowl(each(1..=4))
  while bowl.town.panic_count() < 60 { bowl.run(100) }
  move_heaviest(edit bowl, 80)
  expect not bowl.has_flopped() and bowl.town.panic_count() == 0 and bowl.tilt_in_degrees() < 2.0
}

test "even when nearly everyone is running, it can be done on the slowest wheel" {
  var bowl = Bowl(each(1..=4))
  while bowl.town.panic_count() < 150 { bowl.run(100) }
  bowl.speed = slowest
  move_heaviest(edit bowl, 40)
  expect not bowl.has_flopped() and bowl.town.panic_count() == 0
}

test "moving them to the wrong place doesn't" {
  var bowl = Bowl(each(1..=4))
  move_heaviest(edit bowl, 80, miss: 180)
  expect bowl.has_flopped()
}

test "nothing moves once the bowl has flopped" {
  var bowl = Bowl(1, speed: fastest)
  bowl.run(minute)
  before = bowl
  bowl.run(1000)
  expect bowl.turns == before.turns and bowl.town.now == before.town.now
}
