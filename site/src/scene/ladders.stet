// How the town gets off a bowl that's to be fired, and where it waits.
import math { pi }
import ../rules/rim { Spot }
import ../rules/show { Show }
import ../rules/vector { Vector }
import ./camera { ease, hub }
import ./pose { Pose }

// How far the town has got from the rim to the bench, from 0 to 1.
pub fn share_off(show: Show) -> F64 {
  match show.phase {
    :climbing_off(_) => show.progress()
    :entering_kiln(_) | :front_page(_, :firing(_)) | :cooling(_) => 1.0
    :climbing_on => 1.0 - ease(show.progress(), 0.15, 1.0)
    else => 0.0
  }
}

pub data Ladder { spot: Spot, top: Vector, foot: Vector }

// There's one on each side of the bowl.
pub fn against(pose: Pose, is_left: Bool) -> Ladder {
  (bearing, across) = if is_left { (pi - 0.5, -365.0) } else { (0.5, 365.0) }
  spot = rim.spot_at(bearing - pose.wheel_angle)
  Ladder { spot, top: pose.rim_at(spot), foot: Vector { x: hub.x + across, y: 640.0 } }
}

// A place in a near corner of the bench, clear of the wheel. Both shares go from 0 to 1.
pub fn seat(is_left: Bool, sideways: F64, forward: F64) -> Vector {
  from_edge = 28.0 + sideways * (95.0 + 150.0 * forward * forward)
  Vector {
    x: if is_left { from_edge } else { camera.width - from_edge },
    y: 560.0 + 152.0 * forward,
  }
}
