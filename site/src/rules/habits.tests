import ./census { Trade, first_of, people }

// The plan of someone who stands at 0, when the bowl is high at 100 degrees.
fn plan_of(trade: Trade, tilt: Int, old_trouble: Spot? = none) -> Plan {
  var rng = random.new(1)
  ground = Ground { high_side: 100 * degree, tilt: tilt * degree }
  outlook = Outlook { now: 0, ground, band: 200 * degree, old_trouble }
  decide(Citizen.climb_on(people[first_of(trade)], 0), outlook, edit rng)
}

fn Plan.ends_near(self, degrees: Int, within: Int) -> Bool {
  rim.distance(@goal, degrees * degree) <= within * degree
}

test "ordinary people stroll on a level bowl, and run for the high side of a leaning one" {
  trade = each(Trade.all.filter(it => it.habit == :panics))
  expect plan_of(trade, 1).errand == :strolling and plan_of(trade, 1).ends_near(0, 8)
  expect plan_of(trade, 9).errand == :running_for_high_side and plan_of(trade, 9).ends_near(100, 60)
}

test "the piano is bound for a spot half a lap behind the crowd's" {
  expect plan_of(:piano_mover, 9).goal == 285 * degree  // This one has the front end.
}

test "officials ignore the trouble that there is, and go to the trouble that there was" {
  expect plan_of(:mayor, 9).errand == :strolling
  expect plan_of(:mayor, 0, old_trouble: 40 * degree).ends_near(40, 16)
}

test "the band and the cow take no notice of the bowl" {
  trade = each(Trade.drummer, Trade.cow)
  expect plan_of(trade, 0) == plan_of(trade, 20)
}
