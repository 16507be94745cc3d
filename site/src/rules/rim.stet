// Places on the rim. They're whole numbers, so that claims about who moved are exact.
import math { tau }
import ./vector { Vector }

pub const degree = 100
pub const lap = 360 * degree
pub const half_lap = lap / 2

// A spot is fixed to the clay, and so goes round with the wheel. Spots count up in the direction
// that the wheel turns.
pub type Spot = Int where 0 <= it < lap

pub fn wrap(place: Int) -> Spot { place.floor_mod(lap) }

pub fn opposite(spot: Spot) -> Spot {
  claim (result - spot).abs() == half_lap

  wrap(spot + half_lap)
}

// The shorter way from one spot to another, which is negative if it's against the wheel.
pub fn way(from: Spot, to: Spot) -> Int {
  claim wrap(from + result) == to
  claim -half_lap <= result < half_lap

  wrap(to - from + half_lap) - half_lap
}

pub fn distance(from: Spot, to: Spot) -> Int {
  claim result == min((to - from).abs(), lap - (to - from).abs())

  way(from, to).abs()
}

pub fn radians(length: Int) -> F64 { F64(length) * tau / F64(lap) }

pub fn spot_at(angle: F64) -> Spot { wrap((angle * F64(lap) / tau).round().to_int_clamped()) }

// The direction from the middle of the bowl to a spot.
pub fn outward(spot: Spot) -> Vector { Vector.toward(radians(spot)) }
