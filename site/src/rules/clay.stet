// The bowl's wall: its shape, which way that shape pulls, and how it gives under strain.
import json { Json }
import math { tau }
import random
import ./ground { PanelIndex, panel_count }
import ./rim { Spot, degree }
import ./vector { Vector }
import ./wobble

pub const panel_weight = 150.0  // In grains, like a citizen's.
pub const deepest_dent = 0.2
const least_spout = 0.15
const thumb_width = 22 * degree

// A panel that sags also falls outward, by this share of the bowl's radius at the most.
const sag_reach = 0.12

// Above this strain a panel sags, and below it the panel slowly recovers.
pub const yield_strain = 0.6
const sag_rate = 0.3
const recovery_rate = 0.03

// `bulge` is how far the panel stands outside a true circle, as a share of the bowl's radius, and
// `dent` is how much further a thumb has moved it. The bowl flops when any `sag` reaches 1.
pub data Panel { bulge: F64 = 0.0, dent: F64 = 0.0, sag: F64 = 0.0, strain: F64 = 0.0 }
pub Panel is vector

pub fn Panel.radius(self) -> F64 { 1.0 + @bulge + @dent + @sag * sag_reach }
pub fn Panel.is_dented(self) -> Bool { @dent.abs() > 0.02 }
pub fn Panel.is_straining(self) -> Bool { @strain > yield_strain }

pub data Clay { panels: List<Panel> } where panels.size == panel_count
pub Clay is Json

pub fn Clay.round() -> Clay { Clay { panels: List.filled(panel_count, Panel {}) } }

// No bowl comes off the potter's hands quite true. Each is a little off center, and a little oval.
pub fn Clay.thrown(seed: Int) -> Clay {
  var rng = random.new(seed)
  (fat_side, long_side) = (rng.float() * tau, rng.float() * tau)
  panels = List.filled_by(panel_count, index => {
    angle = rim.radians(ground.middle_of(index))
    Panel { bulge: 0.03 * (angle - fat_side).cos() + 0.018 * (2.0 * (angle - long_side)).cos() }
  })

  Clay { panels }
}

fn outward(index: PanelIndex) -> Vector { rim.outward(ground.middle_of(index)) }

// Which way the clay's own weight pulls the bowl, in grains at the rim.
pub fn Clay.pull(self) -> Vector {
  claim identical(result, wobble.pull_of_shape(@panels))

  var pull = Vector {}
  for index, panel in @panels { pull += outward(index) * (panel.radius() * panel_weight) }
  pull
}

// Pushes the wall outward with a thumb, or inward if the depth is negative.
pub fn Clay.dent(edit self, spot: Spot, depth: F64) {
  for index, edit panel in @panels {
    away = F64(rim.distance(spot, ground.middle_of(index))) / F64(thumb_width)
    panel.dent = (panel.dent + depth * (-away * away).exp()).clamp(-deepest_dent, deepest_dent)
  }
}

// Only the thumb's work counts, and not the potter's bulge or a sag.
pub fn Clay.has_spout(self) -> Bool { @panels.any(panel => panel.dent >= least_spout) }

// What the wall has to bear. `lean` points at the low side, and its length is in radians. `loads`
// has the grains on each panel, `spin` is in radians a second, and `softness` starts at 1.
pub data Burden { lean: Vector, loads: List<F64>, spin: F64, softness: F64 }

pub fn Clay.bear(edit self, burden: Burden, seconds: F64) {
  // Strain makes the wall sag, but only a thumb can dent it.
  claim every index, panel in @panels {
    identical(panel, Panel { ..(old @panels)[index], sag: panel.sag, strain: panel.strain })
  }

  for index, edit panel in @panels {
    overhang = max(0.0, burden.lean.dot(outward(index))) * 4.8
    trampling = load_near(burden.loads, index) / 600.0
    thinning = panel.dent.abs() * 1.2 + panel.sag * 0.15
    flinging = burden.spin * burden.spin * 0.02
    strain = (overhang + trampling + thinning + flinging) * burden.softness
    panel.strain += (strain - panel.strain) * 6.0 * seconds

    rate = if panel.is_straining() {
      (panel.strain - yield_strain) * sag_rate
    } else {
      -recovery_rate
    }

    panel.sag = (panel.sag + rate * seconds).clamp(0.0, 1.0)
  }
}

// A panel shares its load with two neighbors on each side.
fn load_near(loads: [F64], index: PanelIndex) -> F64 {
  var total = 0.0
  for offset in -2..=2 {
    total += loads[(index + offset).floor_mod(panel_count)] * F64(3 - offset.abs())
  }

  total / 9.0
}

pub fn Clay.worst_sag(self) -> F64 { @panels[ground.panel_under(@weakest_spot())].sag }

pub fn Clay.is_giving_way(self) -> Bool { @worst_sag() > 0.4 }

pub fn Clay.weakest_spot(self) -> Spot {
  var weakest = 0
  for index, panel in @panels {
    if panel.sag > @panels[weakest].sag { weakest = index }
  }

  ground.middle_of(weakest)
}
