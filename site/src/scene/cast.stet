// Where everyone is in the picture: on the rim, in the hand, in the air, in the mud or on the
// bench.
import math { pi, tau }
import ../rules/census { Id, Person, Trade }
import ../rules/citizen { Citizen }
import ../rules/habits { piano_leader }
import ../rules/rim { Spot, degree, half_lap }
import ../rules/show { Show }
import ../rules/town
import ../rules/vector { Vector }
import ./camera { Point, ease }
import ./kiln
import ./ladders
import ./pose { Pose, lip }

pub type Stance = standing | striding | passing | leaping | scrambling | dangling

pub data Figure {
  id: Id,
  trade: Trade?,  // The piano has none.
  feet: Vector,
  depth: F64,  // Figures with more are drawn in front.
  scale: F64,
  stance: Stance = :standing,
  faces_left: Bool = false,
  angle: F64 = 0.0,  // It turns about its middle.
  sunk: F64 = 0.0,   // How much of it is under the mud, before scaling.
}

// Half of an ordinary figure's height, before scaling.
pub const waist = 16.0

pub fn Figure.middle(self) -> Vector { @feet - Vector { y: waist * @scale } }

pub fn Figure.enlarged(self, scale: F64) -> Figure {
  Figure { ..self, scale, feet: @middle() + Vector { y: waist * scale } }
}

pub fn find(figures: [Figure], id: Id) -> Figure {
  // The piano goes by its front mover's id, but mustn't be circled in his place.
  claim result.id == id and result.trade is not none

  figures.first_where(figure => figure.id == id and figure.trade is not none)
    else panic("everyone is in the picture")
}

// Someone who has been stood beside a pot, to be photographed with it.
pub fn beside_pot(person: Person) -> Figure {
  Figure { ..standing(person, Point {}), feet: Vector { x: 90.0, y: 188.0 } }
}

// Someone who's held has their feet this far above the pointer, where a finger won't hide them.
pub const hoist = Vector { y: 34.0 }

// The flashbulb goes off when the collapse has got this far.
const flash_point = 0.6

pub fn pose_of(show: Show) -> Pose {
  (bowl, progress) = (show.bowl, show.progress())
  match show.phase {
    :standing => Pose(bowl)
    :flopping => Pose(bowl, collapse: flash_point * progress)
    :front_page(_, :flop) => Pose(bowl, collapse: flash_point)
    :landing => Pose(bowl, collapse: flash_point + (1.0 - flash_point) * progress)
    :climbing_out => Pose(bowl, collapse: 1.0)
    :rising => Pose(bowl, collapse: 1.0 - progress)
    :climbing_off(_) | :entering_kiln(_) | :front_page(_, :firing(_)) | :cooling(_) => {
      // The bowl stands up straight as they leave it.
      var pose = Pose(bowl)
      pose.lean = pose.lean * (1.0 - ladders.share_off(show))
      kiln.of(show)?.carry(pose) else pose
    }
    // After a firing there's no puddle to rise out of, so the next bowl grows on the bare wheel.
    :climbing_on => Pose { ..Pose(bowl), scale: 0.05 + 0.95 * ease(progress, 0.0, 0.15) }
  }
}

// Every citizen and the piano, from back to front.
pub fn figures(show: Show, aim: Vector) -> List<Figure> {
  pose = pose_of(show)
  var figures = show.bowl.town.citizens.map(citizen => {
    start = if citizen.is_held {
      dangling(citizen.person, aim, show.elapsed)
    } else {
      on_rim(citizen, pose, show.bowl.town.now)
    }

    match show.phase {
      :standing | :rising => start
      :flopping | :front_page(_, :flop) | :landing => flung(citizen, start, pose)
      :climbing_out => wading(citizen, pose, show.progress())
      :climbing_off(_)
        | :entering_kiln(_)
        | :front_page(_, :firing(_))
        | :cooling(_)
        | :climbing_on => by_ladder(citizen, start, show, pose)
    }
  })

  // A wild lurch can swing the rim out of the frame, but whoever is blamed has to be seen.
  for edit figure in figures { figure.feet = in_frame(figure.feet) }

  figures.push(piano_between(figures[piano_leader], figures[piano_leader + 1]))
  figures.sort_with((a, b) => a.depth < b.depth)
  figures
}

// The nearest place for a figure's feet where it can be seen, with this much room to each side.
fn in_frame(feet: Vector, room: F64 = 0.0) -> Vector {
  margin = 12.0 + room
  Vector { x: feet.x.clamp(margin, camera.width - margin), y: feet.y.clamp(40.0, camera.height) }
}

// A number from 0 to 1 that's always the same for one person and one purpose.
fn quirk(person: Person, purpose: Int) -> F64 {
  F64((person.id + 3) * (person.id + purpose * 31) * 97 % 251) / 251.0
}

table stature(trade: Trade) -> F64 {
  :cow or :strongwoman or :mayor or :piano_mover => 1.45
  :drum_major or :trumpeter or :tuba_player or :drummer => 1.25
  :truant => 0.72
  else    => 1.0
}

fn standing(person: Person, point: Point) -> Figure {
  scale = stature(person.trade) * (0.98 + 0.1 * point.y)
  depth = point.y + 0.7 * max(0.0, stature(person.trade) - 1.0)
  Figure { id: person.id, trade: person.trade, feet: point.in_picture(), depth, scale }
}

// The notable keep to the side of the road that's nearest the camera, where they can be seen.
fn place_on_rim(person: Person, pose: Pose, spot: Spot) -> Point {
  nearest = (2.5 * (rim.radians(spot) + pose.wheel_angle).sin()).clamp(-1.0, 1.0)
  lane = if stature(person.trade) > 1.0 { 0.9 * nearest } else { 1.5 * (quirk(person, 0) - 0.5) }
  pose.point(spot, 1.0 + lip * lane, 1.0)
}

fn on_rim(citizen: Citizen, pose: Pose, now: Int) -> Figure {
  // A step takes no time in the rules, so it's drawn as a glide that lasts until the next.
  (person, beat) = (citizen.person, habits.beat(citizen.person))
  left_to_glide = if citizen.is_where_put() { 0 } else { max(0, citizen.stepped_at + beat - now) }
  spot = rim.wrap(citizen.spot - citizen.last_stride * left_to_glide / beat)
  point = place_on_rim(person, pose, spot)
  is_moving = left_to_glide > 0 and citizen.last_stride != 0
  is_panicking = citizen.plan.errand == :running_for_high_side
  faces_left = (citizen.last_stride >= 0) == (point.y > 0.0)
  Figure {
    ..standing(person, point),
    stance: stance_for(is_panicking, is_moving, now / beat % 2 == 0),
    faces_left,
  }
}

table stance_for(is_panicking: Bool, is_moving: Bool, is_on_beat: Bool) -> Stance {
  true  | true  | true  => :leaping
  true  | _     | _     => :scrambling
  false | true  | true  => :striding
  false | true  | false => :passing
  false | false | _     => :standing
}

// How far to the right of their party's middle someone hangs.
fn place_in_hand(person: Person) -> F64 {
  -5.5 * F64(habits.place_in_formation(person)) / F64(degree)
}

// A formation stops as one when either end of it reaches the frame.
fn dangling(person: Person, aim: Vector, elapsed: Int) -> Figure {
  var room = 0.0
  for other in census.people {
    if person.goes_with(other) { room = max(room, place_in_hand(other).abs()) }
  }

  along = place_in_hand(person)
  Figure {
    id: person.id,
    trade: person.trade,
    feet: in_frame(aim - hoist, room: room) + Vector { x: along, y: along * along * 0.001 },
    depth: 9.0,
    scale: 1.6,
    stance: if elapsed / 160 % 2 == 0 { :dangling } else { :leaping },
    faces_left: true,
    angle: 0.14 * (F64(elapsed) / 170.0).sin(),
  }
}

fn landing_place(citizen: Citizen, pose: Pose) -> Point {
  stray = (quirk(citizen.person, 1) - 0.5) * 4.4
  flat = Vector.toward(rim.radians(citizen.spot) + pose.wheel_angle + stray)
  reach = 0.1 + quirk(citizen.person, 2).sqrt()
  Point { x: flat.x * reach, y: flat.y * reach, z: 0.08 }
}

// Those nearest to where the wall gave way are thrown first.
fn flung(citizen: Citizen, start: Figure, pose: Pose) -> Figure {
  person = citizen.person
  delay = 0.3 * F64(rim.distance(citizen.spot, pose.weakest)) / F64(half_lap)
  flown = (pose.collapse - delay) / (1.0 - delay)
  if flown <= 0.0 { return start }
  end = standing(person, landing_place(citizen, pose))
  headroom = min(330.0, min(start.feet.y, end.feet.y) - 30.0)
  loft = headroom * (0.1 + 0.9 * quirk(person, 3)) * 4.0 * flown * (1.0 - flown)
  somersaults = (quirk(person, 4) * 3.6 - 1.8).round()
  Figure {
    ..start,
    feet: start.feet + (end.feet - start.feet) * flown - Vector { y: loft },
    depth: end.depth,
    stance: if person.id % 2 == 0 { :leaping } else { :dangling },
    angle: tau * somersaults * flown + (quirk(person, 5) - 0.5) * 2.0 * (pi * flown).sin(),
  }
}

// Each pops out of the mud in their own time, and trots home to where the next rim will be.
fn wading(citizen: Citizen, pose: Pose, progress: F64) -> Figure {
  person = citizen.person
  freed = 0.08 + 0.35 * quirk(person, 6)
  (popped, walked) =
    (ease(progress, freed, freed + 0.12), ease(progress, freed + 0.1, freed + 0.55))
  start = landing_place(citizen, pose)
  home =
    place_on_rim(person, pose, rim.spot_at(rim.radians(town.address(person)) - pose.wheel_angle))
  hop = Point { z: 0.07 * (pi * popped).sin() }
  is_on_beat = (progress * 25.0 + F64(person.id)).to_int_clamped() % 2 == 0
  Figure {
    ..standing(person, start + (home - start) * walked + hop),
    stance: stance_for(popped < 1.0, walked < 1.0, is_on_beat),
    faces_left: home.x < start.x,
    sunk: 15.0 * max(0.0, 1.0 - 3.0 * popped),
  }
}

// Each goes round the rim to a ladder, down it, and along the bench to wait. Climbing onto the next
// bowl is the same in reverse.
fn by_ladder(citizen: Citizen, start: Figure, show: Show, pose: Pose) -> Figure {
  // A formation goes in file, and waits together.
  person = citizen.person
  leader = census.people.first_where(other => other.goes_with(person)) else panic("they're one")
  setting_off = 0.42 * quirk(leader, 7) + 0.007 * F64(person.id - leader.id)
  gone = ((ladders.share_off(show) - setting_off) / 0.5).clamp(0.0, 1.0)
  if gone == 0.0 { return start }

  is_left = quirk(leader, 8) < 0.5
  ladder = ladders.against(pose, is_left)
  seat = ladders.seat(is_left, quirk(leader, 9), quirk(leader, 10))
    + Vector { x: 0.5 * place_in_hand(person) }
  round_rim = F64(rim.way(citizen.spot, ladder.spot)) * min(1.0, gone / 0.45)
  point = place_on_rim(person, pose, rim.wrap(citizen.spot + round_rim.to_int_clamped()))
  on_ladder = point.in_picture() + (ladder.foot - point.in_picture()) * ease(gone, 0.45, 0.75)
  feet = on_ladder + (seat - ladder.foot) * ease(gone, 0.75, 1.0)
  is_on_beat = (gone * 16.0 + F64(person.id)).to_int_clamped() % 2 == 0
  figure = standing(person, if gone < 0.45 { point } else { Point { y: 0.5 } })
  Figure {
    ..figure,
    feet,
    depth: if gone < 0.45 { figure.depth } else { feet.y },
    stance: stance_for(false, gone < 1.0, is_on_beat),
    faces_left: not is_left,
  }
}

fn piano_between(front: Figure, back: Figure) -> Figure {
  Figure {
    ..front,
    trade: none,
    feet: (front.feet + back.feet) * 0.5,
    depth: (front.depth + back.depth) / 2.0,
    stance: :standing,
  }
}
