// What it means to keep formation, and why a party does. It's only for proofs.
import ./census { Person, are_one_party }
import ./citizen { Citizen, Plan }
import ./habits { Outlook, place_in_formation }
import ./rim { Spot, lap }

pub spec fn is_kept(citizens: [Citizen]) -> Bool {
  every one in citizens {
    every other in citizens {
      if are_comrades(one, other) { are_in_step(one, other) }
    }
  }
}

spec fn are_comrades(one: Citizen, other: Citizen) -> Bool {
  one.person.id != other.person.id and are_one_party(one.person, other.person)
}

// Both are in their places about the same middle, and mean to move alike.
spec fn are_in_step(one: Citizen, other: Citizen) -> Bool {
  gap = place_in_formation(other.person) - place_in_formation(one.person)
  other.spot == (one.spot + gap).floor_mod(lap)
    and other.is_held == one.is_held
    and other.plan.goal == (one.plan.goal + gap).floor_mod(lap)
    and other.plan.stride == one.plan.stride
    and other.plan.review_at == one.plan.review_at
}

// What a tick does to one member of a formation.
pub spec fn has_drilled(before: Citizen, after: Citizen, outlook: Outlook, tick: Int) -> Bool {
  plan = after.plan
  is_reviewed = before.plan.review_at <= outlook.now and not before.is_held
  is_due = habits.since_beat(before.person, outlook.now) < tick and not before.is_held
  stride = rim.way(before.spot, plan.goal).clamp(-plan.stride, plan.stride)
  after.person == before.person
    and after.is_held == before.is_held
    and after.spot == (if is_due { (before.spot + stride).floor_mod(lap) } else { before.spot })
    and if before.person.is_in_formation() {
      plan == (if is_reviewed { habits.drill(before, outlook) } else { before.plan })
    }
}

pub proof fn survives_a_tick(before: [Citizen], after: [Citizen], outlook: Outlook, tick: Int) {
  require is_kept(before), after.size == before.size
  require every id, citizen in after { has_drilled(before[id], citizen, outlook, tick) }
  claim is_kept(after)

  prove every i, one in after {
    every j, other in after {
      if are_comrades(one, other) { are_in_step(one, other) }
    }
  } by {
    pair_survives_a_tick(before[i], before[j], one, other, outlook, tick)
  }
}

proof fn pair_survives_a_tick(
  one: Citizen,
  other: Citizen,
  one_after: Citizen,
  other_after: Citizen,
  outlook: Outlook,
  tick: Int,
) {
  require has_drilled(one, one_after, outlook, tick), has_drilled(other, other_after, outlook, tick)
  claim if are_comrades(one, other) and are_in_step(one, other) {
    are_in_step(one_after, other_after)
  }

  if are_comrades(one, other) and are_in_step(one, other) {
    gap = place_in_formation(other.person) - place_in_formation(one.person)
    prove one.person.is_in_formation() and other.person.trade.habit == one.person.trade.habit
    if one.plan.review_at <= outlook.now and not one.is_held {
      drills_alike(one, other, one_after.plan, other_after.plan, outlook)
    }

    // Their feet fall together, and carry them equally far.
    prove habits.since_beat(one.person, outlook.now) == habits.since_beat(other.person, outlook.now)
    same_way(one.spot, one_after.plan.goal, other.spot, other_after.plan.goal, gap)
    stride =
      rim.way(one.spot, one_after.plan.goal).clamp(-one_after.plan.stride, one_after.plan.stride)
    shifts_commute(one.spot, gap, stride)
  }
}

proof fn drills_alike(
  one: Citizen,
  other: Citizen,
  plan: Plan,
  other_plan: Plan,
  outlook: Outlook,
) {
  require are_comrades(one, other), are_in_step(one, other)
  require plan == habits.drill(one, outlook), other_plan == habits.drill(other, outlook)

  spec gap = place_in_formation(other.person) - place_in_formation(one.person)
  claim other_plan.goal == (plan.goal + gap).floor_mod(lap)
  claim other_plan.stride == plan.stride
  claim other_plan.review_at == plan.review_at

  prove other.person.trade.habit == one.person.trade.habit
  prove other.person.trade.pace == one.person.trade.pace
  shifts_commute(one.spot, gap, rim.way(one.spot, plan.goal))
  shifts_add(outlook.ground.low_side(), place_in_formation(one.person), gap)
}

proof fn shifts_add(spot: Int, first: Int, second: Int) {
  claim ((spot + first).floor_mod(lap) + second).floor_mod(lap)
    == (spot + first + second).floor_mod(lap)
}

proof fn same_way(from: Spot, to: Spot, other_from: Spot, other_to: Spot, gap: Int) {
  require other_from == (from + gap).floor_mod(lap), other_to == (to + gap).floor_mod(lap)
  claim rim.way(other_from, other_to) == rim.way(from, to)
}

proof fn shifts_commute(spot: Int, first: Int, second: Int) {
  claim ((spot + first).floor_mod(lap) + second).floor_mod(lap)
    == ((spot + second).floor_mod(lap) + first).floor_mod(lap)
}

// What being carried round the rim by `shift` does to one member of a party.
pub spec fn has_landed(before: Citizen, after: Citizen, shift: Int, until: Int) -> Bool {
  opaque

  after.person == before.person
    and after.spot == (before.spot + shift).floor_mod(lap)
    and not after.is_held
    and after.plan.goal == after.spot
    and after.plan.stride == 1
    and after.plan.review_at == until
}

pub proof fn survives_a_landing(
  before: [Citizen],
  after: [Citizen],
  carried: Person,
  shift: Int,
  until: Int,
) {
  require is_kept(before), after.size == before.size
  require every citizen in before { citizen.person.id != carried.id or citizen.person == carried }
  require every id, citizen in after {
    if are_one_party(carried, before[id].person) {
      has_landed(before[id], citizen, shift, until)
    } else {
      identical(citizen, before[id])
    }
  }

  claim is_kept(after)

  prove every i, one in after {
    every j, other in after {
      if are_comrades(one, other) { are_in_step(one, other) }
    }
  } by {
    prove if are_comrades(one, other) { are_in_step(before[i], before[j]) }

    shifts_commute(
      before[i].spot,
      place_in_formation(other.person) - place_in_formation(one.person),
      shift,
    )
  }
}
