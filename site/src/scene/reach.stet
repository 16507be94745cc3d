// What the visitor is pointing at.
import ../rules/bowl { Bowl }
import ../rules/census { Id }
import ../rules/rim { Spot, degree }
import ../rules/vector { Vector }
import ./camera
import ./cast { Figure }
import ./pose { Pose, lip }
import ./surface

// The pointer aims at a place in the picture. The keys pick a citizen, and follow them about.
pub type Pointing = nowhere | at_aim | at_citizen(Id)

pub fn Pointing.figure(self, figures: [Figure], aim: Vector) -> Figure? {
  match self {
    :nowhere => none
    :at_aim => figure_at(figures, aim)
    :at_citizen(id) => cast.find(figures, id)
  }
}

// Moves this many citizens clockwise, or begins with whoever is nearest the camera.
pub fn Pointing.move_along(edit self, bowl: Bowl, places: Int) {
  near_side = bowl.spot_at(camera.near_side)
  queue = bowl.town.citizens.sorted_by(citizen => rim.wrap(citizen.spot - near_side))
  place = queue.find_where(citizen => self == :at_citizen(citizen.person.id))
  next = place.map(at => (at + places).floor_mod(queue.size)) else 0
  self = :at_citizen(queue[next].person.id)
}

// A large figure can be caught from further off, so the cow is easy to pick out of a crowd.
pub fn figure_at(figures: [Figure], aim: Vector) -> Figure? {
  var nearest: Figure? = none, least_miss = 0.0
  for figure in figures {
    miss = (figure.middle() - aim).length() - 21.0 * figure.scale * max(1.0, figure.scale)
    if miss < least_miss {
      nearest = figure
      least_miss = miss
    }
  }

  nearest
}

// Where a label for the inside of the wall at this spot goes, if the camera sees all of it over the
// near rim and under the far one. Anywhere else, a press on it could dent the clay inward.
pub fn place_inside(pose: Pose, spot: Spot, half_size: Vector) -> Vector? {
  (radius, level) = surface.label_ring
  middle = pose.point(spot, radius, level).in_picture()
  for degrees in 0..360 by 3 {
    edge = pose.point(degrees * degree, 1.0 - lip, 1.0)
    away = edge.in_picture() - middle
    is_clear = if edge.y > 0.0 { away.y > half_size.y } else { away.y < -half_size.y }
    if away.x.abs() <= half_size.x and not is_clear { return none }
  }

  middle
}

pub fn nearest_spot(pose: Pose, aim: Vector) -> Spot {
  var nearest: Spot = 0, least_miss = F64.infinity()
  for degrees in 0..360 {
    miss = (pose.rim_at(degrees * degree) - aim).length()
    if miss < least_miss {
      nearest = degrees * degree
      least_miss = miss
    }
  }

  nearest
}
