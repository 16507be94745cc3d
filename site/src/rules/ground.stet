// What the citizens can feel through their feet at one moment.
import ./rim { Spot, degree, lap }

// The clay is made of this many upright panels, like the staves of a barrel.
pub const panel_count = 48

pub type PanelIndex = Int where 0 <= it < panel_count

pub fn panel_under(spot: Spot) -> PanelIndex { spot * panel_count / lap }

pub fn middle_of(panel: PanelIndex) -> Spot { (2 * panel + 1) * lap / (2 * panel_count) }

pub data Ground {
  high_side: Spot = 0,
  tilt: Int = 0,  // In hundredths of a degree, like a spot.
  is_dented: [Bool; panel_count] = [false; panel_count],
  is_straining: [Bool; panel_count] = [false; panel_count],
}

pub fn Ground.low_side(self) -> Spot { rim.opposite(@high_side) }

// Below one degree, nobody could fairly be said to go up or down.
pub fn Ground.has_slope(self) -> Bool { @tilt >= degree }
