// One bowl on the wheel, from when it's thrown until it flops.
import math { tau }
import ./census { Id }
import ./clay { Burden, Clay }
import ./ground { Ground }
import ./handling
import ./rim { Spot, degree }
import ./town { Tick, Town }
import ./vector { Vector }
import ./wobble

// In turns a minute.
pub const slowest = 2
pub const fastest = 16
pub const usual_speed = 7
pub type Speed = Int where slowest <= it <= fastest

// The bowl rocks on its foot like a damped spring. A pull of `stiffness` grains would lean it by
// one radian, and `springiness` is the rate that it rocks at, in radians a second.
pub const stiffness = 2700.0
pub const springiness = 0.8
pub const damping = 0.9

// The clay gets wetter as the potter works, and is twice as soft after this many milliseconds.
pub const soaking_time = 170_000.0

// Only this file can turn the bowl or lean it.
pub type Bowl {
  pub clay: Clay,
  pub town: Town,
  pub speed: Speed = usual_speed,
  pub readonly turns: F64 = 0.0,
  // This points at the low side as the room sees it, and its length is in radians.
  pub readonly lean: Vector = Vector {},
  pub readonly lean_rate: Vector = Vector {},
}

pub fn Bowl.new(seed: Int, speed: Speed = usual_speed) -> Bowl {
  claim result.lean == Vector {} and result.lean_rate == Vector {}

  Bowl { clay: Clay.thrown(seed), town: Town(seed), speed }
}

// A bearing is an angle in the room, which stays put while the spots go by.
pub fn Bowl.bearing_of(self, spot: Spot) -> F64 { rim.radians(spot) + @wheel_angle() }
pub fn Bowl.spot_at(self, bearing: F64) -> Spot { rim.spot_at(bearing - @wheel_angle()) }
pub fn Bowl.wheel_angle(self) -> F64 { @turns * tau }

pub fn Bowl.tilt_in_degrees(self) -> F64 { @lean.length().to_degrees() }

pub fn Bowl.has_flopped(self) -> Bool { @clay.worst_sag() >= 1.0 }

// The clay's shape and the crowd's weight, which are all that ever makes the bowl lean.
pub fn Bowl.pull(self) -> Vector { @clay.pull() + @town.pull() }

// The spot where more weight would do the most good.
pub fn Bowl.light_side(self) -> Spot { rim.opposite(rim.spot_at(@coming_pull().angle())) }

// Where the light side will be once this person's party has been lifted.
pub fn Bowl.light_side_without(self, id: Id) -> Spot {
  rim.opposite(rim.spot_at((@coming_pull() - @town.pull_of_party(id)).angle()))
}

// This goes by where people are running to. To go by where they are would be to make their mistake.
pub fn Bowl.coming_pull(self) -> Vector { @clay.pull() + @town.coming_pull() }

// The grains of pull that would go if this person's party were carried to the light side.
pub fn Bowl.gain_from_moving(self, id: Id) -> F64 {
  (whole, party) = (@coming_pull(), @town.pull_of_party(id))
  whole.length() - ((whole - party).length() - party.length()).abs()
}

// Runs for this many milliseconds, or until the bowl flops. Nobody takes a step after that.
pub fn Bowl.run(edit self, duration: Int) {
  claim if (old self).has_flopped() { identical(self, old self) }
  claim @has_flopped() or @town.now == (old @town).now + max(0, duration)
  claim if Tick.of(duration) is some(tick) and not (old self).has_flopped() {
    wobble.is_obeyed(old self, self, tick)
  }

  claim handling.is_untouched(old @town, @town)

  var left = duration
  while left > 0 and not @has_flopped() {
    invariant if left == duration { identical(self, old self) }
    invariant if left < duration and Tick.of(duration) is some(only) {
      left == 0 and wobble.is_obeyed(old self, self, only)
    }

    tick = min(left, town.longest_tick)
    @advance(tick)
    left -= tick
  }
}

fn Bowl.advance(edit self, tick: Tick) {
  proved require not @has_flopped()
  claim wobble.is_obeyed(old self, self, tick)

  seconds = F64(tick) / 1000.0
  spin = F64(@speed) * tau / 60.0
  softness = 1.0 + F64(@town.now) / soaking_time
  @town.advance(tick, @ground())
  @turns += spin * seconds / tau

  // A faster wheel flings the heavy side outward harder.
  give = softness * (0.1 + spin * spin) / stiffness
  @rock_toward(@pull().turned(@wheel_angle()) * give, seconds)

  lean = @lean.turned(-@wheel_angle())
  @clay.bear(Burden { lean, loads: @town.loads(), spin, softness }, seconds)
}

fn Bowl.rock_toward(edit self, resting_lean: Vector, seconds: F64) {
  push = (resting_lean - @lean) * (springiness * springiness) - @lean_rate * damping
  @lean_rate += push * seconds
  @lean += @lean_rate * seconds
}

pub fn Bowl.ground(self) -> Ground {
  var ground = Ground {
    high_side: rim.opposite(@spot_at(@lean.angle())),
    tilt: (@tilt_in_degrees() * F64(degree)).to_int_clamped(),
  }

  for index, panel in @clay.panels {
    ground.is_dented[index] = panel.is_dented()
    ground.is_straining[index] = panel.is_straining()
  }

  ground
}
