// The whole crowd, and the clock that it runs by.
import random { Rng }
import ./census { Id, Person, people, population }
import ./citizen { Citizen, daze, is_undisturbed }
import ./deeds { Deed, Step }
import ./formation
import ./ground { Ground }
import ./habits { Outlook }
import ./rim { Spot, degree }
import ./vector { Vector }
import ./wobble

// A tick is shorter than anyone's beat, so nobody takes two steps in one.
pub const longest_tick = 20
pub type Tick = Int where 1 <= it <= longest_tick

pub proof fn one_beat_to_a_tick(person: Person, first: Size, second: Size) {
  require habits.since_beat(person, first) == 0, habits.since_beat(person, second) == 0
  claim first == second or (first - second).abs() > longest_tick
}

// A report of trouble spends this long in the in-tray, and is then acted on for as long again.
const paperwork_time = 4000
const reportable_tilt = 2 * degree

pub type Town {
  pub readonly citizens: List<Citizen>,
  pub readonly now: Int = 0,
  in_tray: Spot? = none,
  old_trouble: Spot? = none,
  rng: Rng,
}
  // Nobody is ever lost, doubled or changed.
  claim @citizens.size == population
  claim every id, citizen in @citizens { citizen.person == people[id] and citizen.person.id == id }
  // No step is dated in the future, so a new step is later than all those of earlier ticks.
  claim every citizen in @citizens { 0 <= citizen.stepped_at <= @now }
  // The band never breaks formation, and the movers never pull the piano apart.
  claim formation.is_kept(@citizens)

// Everyone climbs onto a new bowl, with nothing held against them.
pub fn Town.new(seed: Int) -> Town {
  claim every citizen in result.citizens {
    not citizen.is_held and not citizen.was_lifted and not citizen.was_set_down
  }

  claim every citizen in result.citizens {
    every deed: Deed { deed == :climbed_on or citizen.record.times(deed) == 0 }
  }

  proof census.ids_are_positions()
  citizens = List.filled_by(population, id => Citizen.climb_on(people[id], address(people[id])))
  Town { citizens, rng: random.new(seed) }
}

// The heavy ones start out a little out of balance, and the rest are spread evenly.
pub fn address(person: Person) -> Spot {
  golden_angle = 13_751
  place = match person.trade {
    :cow => 200 * degree
    :strongwoman => 140 * degree
    :piano_mover => 315 * degree
    _ if person.is_in_formation() => 130 * degree
    else => person.id * golden_angle
  }

  rim.wrap(place + habits.place_in_formation(person))
}

pub fn Town.advance(edit self, tick: Tick, ground: Ground) {
  // Nothing is ever held against someone for a moment in which they stood still.
  claim every id, citizen in @citizens {
    before = (old @citizens)[id]
    is_unmarked =
      identical(citizen.record, before.record) and citizen.stepped_at == before.stepped_at
    citizen.spot != before.spot or is_unmarked
  }

  // Only the hand lifts anyone, or sets them down.
  claim every id, citizen in @citizens { citizen.is_held == (old @citizens)[id].is_held }

  // Someone in the air makes no new plan, so they can be put back on the same errand.
  claim every id, citizen in @citizens {
    if citizen.is_held { identical(citizen, (old @citizens)[id]) }
  }

  // A step is timed to the very millisecond of this tick in which that foot was due.
  claim @now == old @now + tick
  claim every id, citizen in @citizens {
    is_on_beat = habits.since_beat(citizen.person, citizen.stepped_at) == 0
    citizen.spot == (old @citizens)[id].spot
      or (old @now < citizen.stepped_at <= @now and is_on_beat)
  }

  // And a foot that's due does fall, unless its owner is in the air or has arrived.
  claim every id, citizen in @citizens {
    before = (old @citizens)[id]
    is_due = habits.since_beat(citizen.person, @now) < tick
    (citizen.spot != before.spot)
      == (is_due and not before.is_held and before.spot != citizen.plan.goal)
  }

  // A record gains just what the step amounts to, on this ground and on the errand in hand.
  claim every id, citizen in @citizens {
    before = (old @citizens)[id]
    plan = citizen.plan
    step = Step {
      from: before.spot,
      to: citizen.spot,
      goal: plan.goal,
      errand: plan.errand,
      stride_before: before.last_stride,
    }

    every deed: Deed {
      was_done = step.to != step.from and step.amounts_to(deed, ground)
      citizen.record.times(deed) == before.record.times(deed) + (if was_done { 1 } else { 0 })
    }
  }

  // A new plan goes by this ground, by where the band stood, and by the report that's in force.
  claim every id, citizen in @citizens {
    (before, band) = ((old @citizens)[id], (old @citizens)[habits.band_leader].spot)
    outlook = Outlook { now: @now, ground, band, old_trouble: @old_trouble }
    citizen.plan == before.plan or habits.is_truthful(citizen.plan, before, outlook)
  }

  // Trouble is where the bowl really was low, and it always goes through the in-tray.
  claim @in_tray == old @in_tray
    or @in_tray is none
    or (ground.has_slope() and @in_tray == ground.low_side())
  claim @old_trouble == old @old_trouble or @old_trouble == old @in_tray

  @now += tick
  if @now % paperwork_time < tick {
    @old_trouble = @in_tray
    @in_tray = if ground.tilt >= reportable_tilt { ground.low_side() } else { none }
  }

  band = @citizens[habits.band_leader].spot
  outlook = Outlook { now: @now, ground, band, old_trouble: @old_trouble }
  for at, edit citizen in @citizens {
    invariant every done in 0..at {
      formation.has_drilled((old @citizens)[done], @citizens[done], outlook, tick)
    }

    if citizen.is_held { continue }
    if citizen.plan.review_at <= @now { citizen.adopt(habits.decide(citizen, outlook, edit @rng)) }
    since_beat = habits.since_beat(citizen.person, @now)
    if since_beat < tick { citizen.step(@now - since_beat, ground) }
  }

  proof formation.survives_a_tick(old @citizens, @citizens, outlook, tick)
}

// Lifts someone by the collar, along with anyone who won't be parted from them.
pub fn Town.lift(edit self, id: Id) {
  // The party goes up without taking a step or getting a mark, and nobody else is touched.
  claim every other, citizen in @citizens {
    before = (old @citizens)[other]
    if census.are_one_party(people[id], citizen.person) {
      citizen.is_held
        and citizen.was_lifted
        and is_undisturbed(before, citizen)
        and citizen.stepped_at == before.stepped_at
        and identical(citizen.record, before.record)
    } else {
      identical(citizen, before)
    }
  }

  for edit citizen in @citizens {
    if people[id].goes_with(citizen.person) { citizen.lift() }
  }
}

// Ends a lift with the party where it was, to carry on with whatever it was doing.
pub fn Town.put_back(edit self, id: Id) {
  claim every other, citizen in @citizens {
    before = (old @citizens)[other]
    if census.are_one_party(people[id], citizen.person) {
      not citizen.is_held and is_undisturbed(before, citizen)
    } else {
      identical(citizen, before)
    }
  }

  for edit citizen in @citizens {
    if people[id].goes_with(citizen.person) { citizen.put_back() }
  }
}

// Sets someone down at a spot. A formation lands in its usual order, with its middle there.
pub fn Town.set_down(edit self, id: Id, spot: Spot) {
  claim @middle_of_party(id) == spot

  // The party lands without taking a step or getting a mark, and nobody else is touched.
  claim every other, citizen in @citizens {
    before = (old @citizens)[other]
    if census.are_one_party(people[id], citizen.person) {
      not citizen.is_held
        and citizen.stepped_at == before.stepped_at
        and identical(citizen.record, before.record)
    } else {
      identical(citizen, before)
    }
  }

  shift = spot - @middle_of_party(id)
  for edit citizen in @citizens {
    if people[id].goes_with(citizen.person) {
      citizen.set_down(rim.wrap(citizen.spot + shift), @now)
    }
  }

  proof formation.survives_a_landing(old @citizens, @citizens, people[id], shift, @now + daze)
}

pub fn Town.middle_of_party(self, id: Id) -> Spot {
  rim.wrap(@citizens[id].spot - habits.place_in_formation(people[id]))
}

// Which way the crowd's weight pulls the bowl, in grains at the rim.
pub fn Town.pull(self) -> Vector {
  claim identical(result, wobble.pull_of_crowd(@citizens))

  @total(citizen => pull_from(citizen, citizen.spot))
}

// What the pull will be when the ordinary people have got where they're going.
pub fn Town.coming_pull(self) -> Vector {
  @total(citizen => {
    is_ordinary = citizen.person.trade.habit == :panics
    pull_from(citizen, if is_ordinary { citizen.plan.goal } else { citizen.spot })
  })
}

pub fn Town.pull_of_party(self, id: Id) -> Vector {
  @total(citizen => {
    if people[id].goes_with(citizen.person) { pull_from(citizen, citizen.spot) } else { Vector {} }
  })
}

fn Town.total(self, share: fn(Citizen) -> Vector) -> Vector {
  var total = Vector {}
  for citizen in @citizens { total += share(citizen) }
  total
}

fn pull_from(citizen: Citizen, spot: Spot) -> Vector { rim.outward(spot) * weight_on_rim(citizen) }

// The grains that stand on each panel of clay.
pub fn Town.loads(self) -> List<F64> {
  var loads = List.filled(ground.panel_count, 0.0)
  for citizen in @citizens {
    loads[ground.panel_under(citizen.spot)] += weight_on_rim(citizen)
  }

  loads
}

fn weight_on_rim(citizen: Citizen) -> F64 {
  if citizen.is_held { 0.0 } else { F64(citizen.person.trade.weight) }
}

pub fn Town.panic_count(self) -> Int {
  @citizens.count(citizen => citizen.plan.errand == :running_for_high_side)
}

// Whoever's foot came down last. If several came down in the same millisecond, as a formation's
// always do, they draw lots.
pub fn Town.last_to_step(self) -> Citizen {
  claim @citizens.has(result)
  claim every citizen in @citizens { citizen.stepped_at <= result.stepped_at }

  latest = @citizens.max_by(citizen => citizen.stepped_at) else panic("the town is never empty")
  tied = @citizens.filter(citizen => citizen.stepped_at == latest.stepped_at)
  var lots = random.new(latest.stepped_at)
  tied[lots.below(tied.size)]
}
