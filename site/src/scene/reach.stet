// What's under the visitor's pointer.
import ../rules/rim { Spot, degree }
import ../rules/vector { Vector }
import ./cast { Figure }
import ./pose { Pose }

// A large figure can be caught from further off, so the cow is easy to pick out of a crowd.
pub fn figure_at(figures: [Figure], aim: Vector) -> Figure? {
  var nearest: Figure? = none, least_miss = 0.0
  for figure in figures {
    miss = (figure.middle() - aim).length() - 21.0 * figure.scale * max(1.0, figure.scale)
    if miss < least_miss {
      nearest = figure
      least_miss = miss
    }
  }

  nearest
}

pub fn nearest_spot(pose: Pose, aim: Vector) -> Spot {
  var nearest: Spot = 0, least_miss = F64.infinity()
  for degrees in 0..360 {
    miss = (pose.rim_at(degrees * degree) - aim).length()
    if miss < least_miss {
      nearest = degrees * degree
      least_miss = miss
    }
  }

  nearest
}
