// Shows and towns in the states that tests begin from.
import math { pi }
import ./bowl
import ./census { Trade, first_of, people }
import ./ground { Ground }
import ./orders { Order }
import ./rim { degree }
import ./show { Show }
import ./town { Town }
import ./visitors { jab, keep_level, thumb }

pub fn make_spout(edit show: Show) {
  for _ in 0..3 { jab(edit show, pi / 2.0, true) }
}

// A show whose count has just reached this many tenths.
pub fn at_count(order: Order, tenths: Int, seed: Int = 1) -> Show {
  var show = Show(seed, order: order)
  if order == :jug { make_spout(edit show) }
  show.set_speed(max(bowl.usual_speed, order.least_speed))
  while show.job.tenths() < tenths {
    expect show.is_standing()
    if order == :basin {
      thumb(edit show, show.bowl.town.now / 500)
    } else {
      keep_level(edit show, 1)
    }

    show.advance(490)
  }

  show
}

// The crowd is chaotic, so the milliseconds in a frame decide how a bowl goes.
pub fn run_to_front_page(edit show: Show, frame: Int = 100) {
  while show.phase is not :front_page(_, _) { show.advance(frame) }
}

// Puts down the paper, and waits until the next bowl is standing.
pub fn run_to_next_bowl(edit show: Show, frame: Int = 100) {
  show.put_down_paper()
  while not show.is_standing() { show.advance(frame) }
}

// A bowl that has been left alone until this many are running.
pub fn in_a_panic(seed: Int, runners: Int) -> Show {
  var show = Show(seed)
  while show.bowl.town.panic_count() < runners { show.advance(100) }
  show
}

// A town in which just one party has had its feet on a steep rim, for this many milliseconds.
pub fn town_of_one(trade: Trade, duration: Int) -> Town {
  var town = Town(1)
  for person in people {
    if not person.goes_with(people[first_of(trade)]) { town.lift(person.id) }
  }

  for _ in 0..duration / 20 { town.advance(20, Ground { high_side: 0, tilt: 10 * degree }) }
  town
}
