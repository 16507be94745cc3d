// How each kind of citizen decides where to go. A goal is a spot on the clay, so the wheel carries
// it off while they run, and that's the whole of the town's problem.
import random { Rng }
import ./census { Person }
import ./citizen { Citizen, Plan, Stride }
import ./deeds { Errand }
import ./ground { Ground }
import ./rim { Spot, degree, distance, wrap }

// All that anyone has to go on.
pub data Outlook { now: Size, ground: Ground, band: Spot, old_trouble: Spot? }

// The milliseconds between someone's steps. Those in a formation keep the same beat.
pub fn beat(person: Person) -> Int {
  if person.is_in_formation() { 140 } else { 90 + person.id * 7 % 53 }
}

// The milliseconds since someone's foot was last due to fall. Strangers who happen to share a beat
// are out of step, or the same one of them would always get the blame.
pub fn since_beat(person: Person, now: Int) -> Int {
  head_start = if person.is_in_formation() { 0 } else { person.id * 13 }
  (now + head_start) % beat(person)
}

// The tilt that someone can bear without running. Each one who bolts makes the next more likely to.
pub fn nerve(person: Person) -> Int {
  claim 2 * degree <= result <= 7 * degree

  if person.is_in_formation() { 4 * degree } else { 2 * degree + person.id * 37 % 101 * 5 }
}

fn is_alarmed(person: Person, ground: Ground) -> Bool { ground.tilt > nerve(person) }

// Whether a plan really heads where its errand says, for the reason that it gives.
pub spec fn is_truthful(plan: Plan, citizen: Citizen, outlook: Outlook) -> Bool {
  (goal, ground) = (plan.goal, outlook.ground)
  match plan.errand {
    :strolling => goal == citizen.spot or distance(goal, citizen.home) <= 8 * degree
    :running_for_high_side => ground.has_slope() and distance(goal, ground.high_side) <= 60 * degree
    :marching => rim.way(citizen.spot, goal) > 0
    :hauling_piano => ground.has_slope() and distance(goal, ground.low_side()) <= 5 * degree
    :chasing_old_trouble => {
      outlook.old_trouble is some(trouble) and distance(goal, trouble) <= 16 * degree
    }
    :following_band => 0 < rim.way(goal, outlook.band) <= 80 * degree
    :sleepwalking => rim.way(citizen.spot, goal) < 0
  }
}

pub fn decide(citizen: Citizen, outlook: Outlook, edit rng: Rng) -> Plan {
  proved require citizen.person == census.people[citizen.person.id]
  claim deeds.suits(result.errand, citizen.person.trade)
  claim is_truthful(result, citizen, outlook)
  claim if citizen.person.is_in_formation() { result == drill(citizen, outlook) }

  // A stroll suits anyone, so this says that nobody strolls who has something better to do.
  claim (result.errand == :strolling) == match citizen.person.trade.habit {
    :panics | :lags => outlook.ground.tilt <= nerve(citizen.person)
    :inspects => outlook.old_trouble is none
    :stands_firm => true
    :marches | :tags_along | :sleepwalks => false
  }

  (person, now, ground) = (citizen.person, outlook.now, outlook.ground)
  match person.trade.habit {
    :panics if is_alarmed(person, ground) => {
      goal = wrap(ground.high_side + elbow_room(person, 60))
      hurry(person, :running_for_high_side, goal, now + rng.between(2400, 4200))
    }
    :marches | :lags => drill(citizen, outlook)
    :inspects if outlook.old_trouble is some(trouble) => {
      hurry(person, :chasing_old_trouble, wrap(trouble + elbow_room(person, 16)), now + 500)
    }
    :tags_along => {
      goal = wrap(outlook.band - 66 * degree + elbow_room(person, 12))
      hurry(person, :following_band, goal, now + rng.between(600, 1800))
    }
    :sleepwalks => hurry(person, :sleepwalking, wrap(citizen.spot - 90 * degree), now + 1000)
    :stands_firm => hurry(person, :strolling, citizen.spot, now + 1000)
    :panics | :inspects => potter_about(citizen, now, edit rng)
  }
}

// A formation leaves nothing to chance, which is how its members all decide alike.
pub fn drill(citizen: Citizen, outlook: Outlook) -> Plan {
  (person, now, ground) = (citizen.person, outlook.now, outlook.ground)
  match person.trade.habit {
    :marches => hurry(person, :marching, wrap(citizen.spot + 90 * degree), now + 1000)
    :lags if is_alarmed(person, ground) => {
      goal = wrap(rim.opposite(ground.high_side) + place_in_formation(person))
      hurry(person, :hauling_piano, goal, now + 3000)
    }
    else => hurry(person, :strolling, citizen.spot, now + 1000)
  }
}

// How far ahead of the middle of their formation someone walks.
pub fn place_in_formation(person: Person) -> Int {
  match person.trade.habit {
    :marches => 25 * degree - (person.id - band_leader) * 9 * degree / 2
    :lags => 5 * degree - (person.id - piano_leader) * 10 * degree
    else => 0
  }
}

pub const band_leader = census.first_of(:drum_major)
pub const piano_leader = census.first_of(:piano_mover)

// People who share a goal each keep their own distance from it, of up to this many degrees.
fn elbow_room(person: Person, degrees: Int) -> Int { (person.id * 76 % 201 - 100) * degrees }

fn hurry(person: Person, errand: Errand, goal: Spot, review_at: Int) -> Plan {
  Plan { errand, goal, stride: stride_for(person, person.trade.pace), review_at }
}

// With nothing to fear, people drift home, which spreads the crowd's weight out again.
fn potter_about(citizen: Citizen, now: Int, edit rng: Rng) -> Plan {
  is_home = distance(citizen.spot, citizen.home) <= 8 * degree
  nearby = wrap(citizen.home + rng.between(-8 * degree, 8 * degree))
  Plan {
    errand: :strolling,
    goal: if is_home and rng.chance(0.7) { citizen.spot } else { nearby },
    stride: stride_for(citizen.person, if is_home { 5 } else { 22 }),
    review_at: now + rng.between(500, 1500),
  }
}

fn stride_for(person: Person, pace: Int) -> Stride { pace * degree * beat(person) / 1000 }
