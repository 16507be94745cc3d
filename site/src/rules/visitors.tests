// The simulated visitors. Four of them carry weight about, and each answers a different question.
//
// - `move_heaviest` asks whether the physics lets anyone calm a bowl, so it ignores the advice.
// - `take_advice` asks whether the advice is sound, so it follows that exactly, on a bare bowl.
// - `Visitor.tend` asks whether a person could follow it, so it has a hand, frames and late aim.
// - `keep_level` only gets a count for other tests to use, so it takes no time at all.
//
// The crowd is chaotic, so any change to a visitor's timing changes how its bowls end. The visitor
// who works the page itself is in ../helpers.tests.
import math { pi }
import ./advice
import ./bowl { Bowl }
import ./census { Id, Trade, first_of }
import ./notables { most_in_the_way }
import ./rim { degree }
import ./show { Press, Show }

// Has a party in the air for 400 ms, and sets it down this many degrees from the light side.
fn carry(edit bowl: Bowl, id: Id, miss: Int = 0) {
  bowl.town.lift(id)
  bowl.run(400)
  bowl.town.set_down(id, rim.wrap(bowl.light_side() + miss * degree))
}

const heavies = [Trade.cow, Trade.tuba_player, Trade.piano_mover, Trade.strongwoman]

// Every four seconds, carries the heavy party that's doing the most harm, however little that is.
pub fn move_heaviest(edit bowl: Bowl, seconds: Int, miss: Int = 0) {
  for _ in 0..seconds / 4 {
    id = heavies.map(first_of).max_by(id => bowl.gain_from_moving(id).to_int_clamped())
      else panic("there are four")
    carry(edit bowl, id, miss: miss)
    bowl.run(3600)
  }
}

// Waits four seconds and carries whoever is advised, this many times.
pub fn take_advice(edit bowl: Bowl, times: Int) {
  for _ in 0..times {
    bowl.run(4000)
    if most_in_the_way(bowl) is some(notable) { carry(edit bowl, notable.id()) }
  }
}

// Someone at a screen, who has only the hand to work with.
pub data Visitor { show: Show, frames_a_second: Int, frames_seen: Int = 0, best_count: Int = 0 }

pub const frame_rates = [10, 30, 60, 144, 240]

// As on the page, frames are timed in whole milliseconds, so at 60 a second they last 16 or 17.
pub fn Visitor.watch(edit self, duration: Int) {
  for _ in 0..duration * @frames_a_second / 1000 {
    before = @frames_seen * 1000 / @frames_a_second
    @frames_seen += 1
    @show.advance(@frames_seen * 1000 / @frames_a_second - before)
    @best_count = max(@best_count, @show.job.tenths())
  }
}

// Takes the advice after each `rest`, until the bowl is this old, and lands the party `miss`
// degrees from the mark. Like anyone, the visitor goes by what the page showed a moment ago.
pub fn Visitor.tend(edit self, until: Int, rest: Int = 4000, miss: Int = 0) {
  while @show.is_standing() and @show.bowl.town.now < until {
    @watch(rest - 1000)
    advice = most_in_the_way(@show.bowl)
    @watch(1000)
    notable = advice else continue
    @show.lift(notable.id())
    @watch(1300)
    bearing = @show.bowl.bearing_of(rim.wrap(@show.bowl.light_side() + miss * degree))
    @watch(300)
    @show.set_down(bearing)
  }
}

// Takes the advice every second, with no time lost in the air, for this many milliseconds.
pub fn keep_level(edit show: Show, duration: Int) {
  for start in 0..duration by 1000 {
    if most_in_the_way(show.bowl) is some(notable) {
      show.lift(notable.id())
      show.set_down(show.bowl.bearing_of(show.bowl.light_side()))
    }

    show.advance(min(1000, duration - start))
  }
}

pub fn jab(edit show: Show, bearing: F64, is_inside: Bool) {
  show.press(Press { bearing, is_inside })
  show.let_go()
}

// Presses outward at the mark and inward across from it by turns, while the bowl is out of balance.
pub fn thumb(edit show: Show, presses: Int) {
  mark = show.bowl.bearing_of(advice.on(show)?.mark(show.bowl) else return)
  if presses % 2 == 0 { jab(edit show, mark, true) } else { jab(edit show, mark + pi, false) }
}
