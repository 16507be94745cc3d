import ./census { first_of, people }
import ./deeds { all_deeds }

fn nun_at(degrees: Int) -> Citizen { Citizen.climb_on(people[first_of(:nun)], degrees * degree) }

// Runs in strides of four degrees, with more than enough chances to get there.
fn Citizen.run_to(edit self, degrees: Int, ground: Ground) {
  goal = degrees * degree
  @plan = Plan { errand: :running_for_high_side, goal, stride: 4 * degree, review_at: 0 }
  for beat in 1..=50 { @step(beat * 100, ground) }
}

fn Citizen.deeds(self) -> List<(Deed, Int)> {
  all_deeds.map(deed => (deed, @record.times(deed))).filter(((_, times)) => times > 0)
}

test "a run takes the short way round, and stops at its goal" {
  var nun = nun_at(350)
  nun.run_to(8, Ground {})
  expect nun.spot == 8 * degree and nun.stepped_at == 500
  expect nun.deeds() == [(:climbed_on, 1), (:stepped(:running_for_high_side), 5)]
}

test "turning back is noted once, and each step against the wheel is counted" {
  var nun = nun_at(0)
  nun.run_to(20, Ground {})
  nun.run_to(8, Ground {})
  expect nun.record.times(:turned_round) == 1
  expect nun.record.times(:went_against_wheel) == 3
}

test "only the steps beyond the top are downhill, and only an end in the low half is too late" {
  ground = Ground { high_side: 20 * degree, tilt: 5 * degree }
  var nun = nun_at(0)
  nun.run_to(100, ground)
  expect nun.record.times(:went_downhill) == 20 and nun.record.times(:arrived_too_late) == 0
  nun.run_to(120, ground)
  expect nun.record.times(:went_downhill) == 25 and nun.record.times(:arrived_too_late) == 1
}

test "a dent or a strain counts only where a foot lands" {
  var ground = Ground {}
  ground.is_dented[1] = true     // From 7.5 to 15 degrees.
  ground.is_straining[3] = true  // From 22.5 to 30 degrees.
  var nun = nun_at(0)
  nun.run_to(24, ground)
  expect nun.record.times(:trod_on_dent) == 2 and nun.record.times(:trod_on_strain) == 1
}

test "someone who is held by the collar takes no steps" {
  var nun = nun_at(0)
  nun.lift()
  nun.run_to(40, Ground {})
  nun.set_down(90 * degree, 5000)
  expect nun.deeds() == [(:climbed_on, 1)] and nun.was_lifted
  expect nun.stepped_at == 0 and nun.home == 90 * degree
}
