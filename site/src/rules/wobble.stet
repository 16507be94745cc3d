// The law that the bowl's lean obeys. It's only for claims, and is written apart from the code that
// it judges, so that nothing can push the bowl without being named here.
import math { tau }
import ./bowl { Bowl, damping, soaking_time, springiness, stiffness }
import ./citizen { Citizen }
import ./clay { Panel, panel_weight }
import ./ground { panel_count }
import ./rim
import ./town { Tick }
import ./vector { Vector }

// Each panel pulls outward by its weight, times how far it stands from the axis.
pub spec fn pull_of_shape(panels: [Panel]) -> Vector {
  require panels.size <= panel_count

  last = panels.last() else return Vector {}
  index = panels.size - 1
  pull_of_shape(panels[..index])
    + rim.outward(ground.middle_of(index)) * (last.radius() * panel_weight)
}

// Each citizen pulls toward where they stand by their weight, unless they're in the air.
pub spec fn pull_of_crowd(citizens: [Citizen]) -> Vector {
  last = citizens.last() else return Vector {}
  weight = if last.is_held { 0.0 } else { F64(last.person.trade.weight) }
  pull_of_crowd(citizens[..citizens.size - 1]) + rim.outward(last.spot) * weight
}

// Over one tick the bowl moves as a damped spring, and the two pulls are all that drives it. The
// wheel and the wetness only turn their sum and scale it.
pub spec fn is_obeyed(before: Bowl, after: Bowl, tick: Tick) -> Bool {
  opaque

  pull = pull_of_shape(before.clay.panels) + pull_of_crowd(after.town.citizens)
  spin = F64(before.speed) * tau / 60.0
  give = (1.0 + F64(before.town.now) / soaking_time) * (0.1 + spin * spin) / stiffness
  resting_lean = pull.turned(after.turns * tau) * give
  push = (resting_lean - before.lean) * (springiness * springiness) - before.lean_rate * damping
  seconds = F64(tick) / 1000.0
  identical(after.lean_rate, before.lean_rate + push * seconds)
    and identical(after.lean, before.lean + after.lean_rate * seconds)
}
