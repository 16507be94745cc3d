import ./census { first_of }

const leaning = Ground { high_side: 90 * degree, tilt: 10 * degree }

fn Town.run(edit self, seconds: Int, ground: Ground) {
  for _ in 0..seconds * 50 { @advance(20, ground) }
}

// How far each of the band is behind the one in front.
fn Town.band_gaps(self) -> List<Int> {
  List.filled_by(11, id => rim.way(@citizens[id + 1].spot, @citizens[id].spot))
}

test "the crowd's weight gathers on the high side, and the runners go home when the bowl is level" {
  var town = Town(1)
  expect town.pull().length().is_near(342.0, 1.0)
  town.run(6, leaning)
  expect town.pull().y > 1000.0 and town.panic_count() == 164
  town.run(13, Ground {})
  expect town.panic_count() == 0
  runners = town.citizens.filter(citizen => citizen.person.trade.habit == :panics)
  expect runners.all(citizen => rim.distance(citizen.spot, citizen.home) <= 8 * degree)
}

test "the mayor gets to the low side after it has stopped being low" {
  var town = Town(1)
  mayor = first_of(:mayor)
  town.run(5, leaning)
  expect rim.distance(town.citizens[mayor].spot, 270 * degree) > 120 * degree
  town.run(7, Ground {})
  expect rim.distance(town.citizens[mayor].spot, 270 * degree) < 45 * degree
}

test "officials have nowhere to hurry to on a bowl that has hardly leaned" {
  (tilt, hurriers) = each((2 * degree - 1, 0), (2 * degree, 9))
  var town = Town(1)
  town.run(10, Ground { tilt })
  errand = Deed.stepped(:chasing_old_trouble)
  expect town.citizens.count(citizen => citizen.record.times(errand) > 0) == hurriers
}

test "the truants catch up with the band, wherever it's put" {
  var town = Town(1)
  town.lift(habits.band_leader)
  town.set_down(habits.band_leader, each(0, 200) * degree)
  town.run(12, Ground {})
  band = town.citizens[habits.band_leader].spot
  truants = town.citizens.filter(citizen => citizen.person.trade == :truant)
  expect truants.all(truant => 50 * degree < rim.way(truant.spot, band) < 80 * degree)
}

test "a lifted cow weighs nothing, and then weighs on the spot where she's put" {
  var town = Town(1)
  (cow, before) = (first_of(:cow), town.pull())
  town.lift(cow)
  without = town.pull()
  expect (before - without - rim.outward(200 * degree) * 200.0).length() < 0.001
  town.set_down(cow, 0)
  expect (town.pull() - without - Vector { x: 200.0 }).length() < 0.001
}

test "a lifted cow takes her weight off the panel that she stood on, and off no other" {
  var town = Town(1)
  var loads = town.loads()
  loads[26] -= 200.0  // From 195 to 202.5 degrees.
  town.lift(first_of(:cow))
  expect town.loads() == loads
}

test "the band keeps formation through a panic, a lift and a landing" {
  var town = Town(1)
  town.run(2, leaning)
  town.lift(5)
  expect town.citizens.count(citizen => citizen.is_held) == 12
  town.run(1, leaning)
  town.set_down(5, 0)
  town.run(17, leaning)
  expect town.citizens[5].spot > 0 and town.band_gaps() == List.filled(11, 450)
}

test "the movers keep a piano's length apart, however the high side swings about" {
  var town = Town(1)
  front = first_of(:piano_mover)
  for tick in 0..1500 {
    town.advance(20, Ground { ..leaning, high_side: rim.wrap(tick * degree) })
    expect rim.way(town.citizens[front + 1].spot, town.citizens[front].spot) == 10 * degree
  }

  expect town.citizens[front].record.times(:turned_round) > 1
}

test "someone who is set down stays for fifteen seconds, and then panics like anyone else" {
  var town = Town(1)
  nun = first_of(:nun)
  town.lift(nun)
  town.set_down(nun, 270 * degree)
  town.run(14, leaning)
  expect town.citizens[nun].spot == 270 * degree
  town.run(2, leaning)
  expect town.citizens[nun].spot != 270 * degree
}
