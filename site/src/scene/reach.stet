// What the visitor is pointing at.
import ../rules/bowl { Bowl }
import ../rules/census { Id }
import ../rules/rim { Spot, degree }
import ../rules/vector { Vector }
import ./camera
import ./cast { Figure }
import ./pose { Pose }

// The pointer aims at a place in the picture. The keys pick a citizen, and follow them about.
pub type Pointing = nowhere | at_aim | at_citizen(Id)

pub fn Pointing.figure(self, figures: [Figure], aim: Vector) -> Figure? {
  match self {
    :nowhere => none
    :at_aim => figure_at(figures, aim)
    :at_citizen(id) => cast.find(figures, id)
  }
}

// Moves this many citizens clockwise, or begins with whoever is nearest the camera.
pub fn Pointing.move_along(edit self, bowl: Bowl, places: Int) {
  near_side = bowl.spot_at(camera.near_side)
  queue = bowl.town.citizens.sorted_by(citizen => rim.wrap(citizen.spot - near_side))
  place = queue.find_where(citizen => self == :at_citizen(citizen.person.id))
  next = place.map(at => (at + places).floor_mod(queue.size)) else 0
  self = :at_citizen(queue[next].person.id)
}

// A large figure can be caught from further off, so the cow is easy to pick out of a crowd.
pub fn figure_at(figures: [Figure], aim: Vector) -> Figure? {
  var nearest: Figure? = none, least_miss = 0.0
  for figure in figures {
    miss = (figure.middle() - aim).length() - 21.0 * figure.scale * max(1.0, figure.scale)
    if miss < least_miss {
      nearest = figure
      least_miss = miss
    }
  }

  nearest
}

pub fn nearest_spot(pose: Pose, aim: Vector) -> Spot {
  var nearest: Spot = 0, least_miss = F64.infinity()
  for degrees in 0..360 {
    miss = (pose.rim_at(degrees * degree) - aim).length()
    if miss < least_miss {
      nearest = degrees * degree
      least_miss = miss
    }
  }

  nearest
}
