// The last step of an errand, which ends this far round from the high side.
fn arrival(errand: Errand, at: Spot) -> Step {
  Step { from: at - degree, to: at, goal: at, errand, stride_before: degree }
}

fn leaning_by(tilt: Int) -> Ground { Ground { high_side: 0, tilt } }

test "only a runner reaches the low side too late, and only by stopping there" {
  (errand, ground) = (each(Errand.all), leaning_by(5 * degree))
  step = arrival(errand, 180 * degree)
  expect step.amounts_to(:arrived_too_late, ground) == (errand == :running_for_high_side)
  expect not Step { ..step, goal: 200 * degree }.amounts_to(:arrived_too_late, ground)
}

test "a bowl has no downhill and no low side until it leans by a degree" {
  (tilt, is_done) = each((0, false), (degree - 1, false), (degree, true))
  deed = each(Deed.went_downhill, Deed.arrived_too_late)
  expect arrival(:running_for_high_side, 180 * degree).amounts_to(deed, leaning_by(tilt)) == is_done
}

test "exactly halfway down isn't yet the low side" {
  (at, is_late) = each((90 * degree, false), (90 * degree + 1, true), (270 * degree, false))
  step = arrival(:running_for_high_side, at)
  expect step.amounts_to(:arrived_too_late, leaning_by(5 * degree)) == is_late
}

test "a step across the bottom that ends as high as it began isn't downhill" {
  step = arrival(:strolling, 180 * degree + degree / 2)
  expect not step.amounts_to(:went_downhill, leaning_by(5 * degree))
}

test "stepping onto bad clay is treading on it, and stepping off isn't" {
  var ground = Ground {}
  ground.is_dented[1] = true  // From 7.5 to 15 degrees.
  ground.is_straining[1] = true
  deed = each(Deed.trod_on_dent, Deed.trod_on_strain)
  expect arrival(:strolling, 8 * degree).amounts_to(deed, ground)
  expect not arrival(:strolling, 15 * degree).amounts_to(deed, ground)
}
