import ./bowl { Bowl, Speed }
import ./census { Id, Trade, people }
import ./fixtures { town_of_one }
import ./ground { Ground }
import ./rim { Spot, degree }

test "the only people who moved get the blame, for the worst that they did" {
  charge = accuse(town_of_one(:piano_mover, 2000), [])
  expect charge.accused.person.trade == :piano_mover
  expect charge.deed == :stepped(:hauling_piano) and charge.times() == 2000 / 140
}

test "old news gives way to a fresh charge, but is better than none" {
  town = town_of_one(:piano_mover, 2000)
  hauled = Deed.stepped(:hauling_piano)
  expect accuse(town, [hauled]).deed == :went_downhill
  expect accuse(town, all_deeds).deed != :climbed_on
}

expect accuse(Town(1), []).deed == :climbed_on

test "in a stampede, the blame could fall on any trade that's running" {
  var town = Town(1), blamed = Set<Trade>()
  for tick in 0..500 {
    town.advance(20, Ground { high_side: rim.wrap(tick * degree), tilt: 10 * degree })
    _ = blamed.add(accuse(town, []).accused.person.trade)
  }

  expect Trade.all.all(trade => trade.habit != :panics or blamed.has(trade))
}

test "the drum major isn't blamed for everyone who steps in time with him" {
  var town = Town(1), blamed = Set<Trade>()
  for tick in 0..500 {
    town.advance(20, Ground { high_side: rim.wrap(tick * degree), tilt: 10 * degree })
    _ = blamed.add(accuse(town, []).accused.person.trade)
  }

  for trade in [Trade.trumpeter, Trade.tuba_player, Trade.drummer, Trade.piano_mover] {
    expect blamed.has(trade)
  }
}

test "those whose feet fall together share the blame, whoever they are" {
  set_time_limit(120s)
  var town = Town(each(1..=3)), blamed = List.filled(200, 0.0), deserved = List.filled(200, 0.0)
  tilt = each(0, 10) * degree
  for tick in 0..5000 {
    town.advance(20, Ground { high_side: rim.wrap(tick * degree), tilt })
    accused = accuse(town, []).accused
    blamed[accused.person.id] += 1.0
    tied = town.citizens.filter(citizen => citizen.stepped_at == accused.stepped_at)
    for citizen in tied { deserved[citizen.person.id] += 1.0 / F64(tied.size) }
  }

  // Chance alone strays from a fair share by about its square root.
  for id, share in deserved { expect blamed[id].is_near(share, 1.0 + 4.0 * share.sqrt()) }
}

test "the blame doesn't depend on how time is cut into ticks" {
  // The runners make their plans in the first tick, and keep to them for over two seconds.
  ground = Ground { high_side: 0, tilt: 10 * degree }
  var town = Town(1)
  for person in people {
    if person.trade.habit != :panics { town.lift(person.id) }
  }

  town.advance(20, ground)

  // A copy is watched a millisecond at a time, which shows the order that the feet really fall in.
  var watched = copy town, last_to_move = List<Int>()
  tick = each(7, 16, 17, 20)
  for _ in 0..50 {
    for _ in 0..tick {
      before = watched.citizens.map(citizen => citizen.spot)
      watched.advance(1, ground)
      movers = watched.citizens.filter(citizen => citizen.spot != before[citizen.person.id])
      if not movers.is_empty() { last_to_move = movers.map(citizen => Int(citizen.person.id)) }
    }

    town.advance(tick, ground)
    expect last_to_move.has(accuse(town, []).accused.person.id)
  }
}

type Meddling = wait | lift(Id) | set_down(Spot) | dent(Spot) | spin(Speed)

// What a bystander would count, who sees only where each citizen is from one moment to the next.
data Seen { steps: Int = 0, backward: Int = 0, turns: Int = 0, stride: Int = 0, moved_at: Int = 0 }

fn watch(edit bowl: Bowl, edit seen: [Seen], ticks: Int) {
  for _ in 0..ticks {
    before = bowl.town.citizens.map(citizen => citizen.spot)
    bowl.run(20)
    for id, edit notes in seen {
      stride = rim.way(before[id], bowl.town.citizens[id].spot)
      if stride == 0 { continue }
      notes.steps += 1
      if stride < 0 { notes.backward += 1 }
      if stride * notes.stride < 0 { notes.turns += 1 }
      notes.stride = stride
      notes.moved_at = bowl.town.now
    }
  }
}

test "a bystander agrees with every record, and saw the accused move last" (
  seed: u8,
  meddling: [Meddling; 6],
) {
  var bowl = Bowl(seed), seen = List.filled(200, Seen {}), held: Id = 0
  for act in meddling {
    match act {
      :wait => watch(edit bowl, edit seen, 100)
      :lift(id) => {
        bowl.town.lift(id)
        held = id
      }
      :set_down(spot) => bowl.town.set_down(held, spot)
      :dent(spot) => bowl.clay.dent(spot, 0.2)
      :spin(speed) => bowl.speed = speed
    }

    watch(edit bowl, edit seen, 40)
  }

  for id, notes in seen {
    record = bowl.town.citizens[id].record
    expect deeds.Errand.all.sum(errand => record.times(:stepped(errand))) == notes.steps
    expect record.times(:went_against_wheel) == notes.backward
    expect record.times(:turned_round) == notes.turns
  }

  accused = accuse(bowl.town, []).accused.person.id
  expect seen.all(notes => notes.moved_at <= seen[accused].moved_at)
}
