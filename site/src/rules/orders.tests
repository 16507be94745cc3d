import math { pi }
import ./advice
import ./census { first_of }
import ./fixtures { at_count, make_spout, run_to_next_bowl }
import ./rim
import ./show { Show }
import ./story
import ./visitors { Visitor, frame_rates, jab, keep_level, thumb }

// A pot that no bowl earned. It isn't in fixtures.tests, since only this module may make a Pot.
pub fn forged_pot(order: Order, tenths: Int, seed: Int) -> Pot {
  Pot { order, tenths, clay: Clay.thrown(seed) }
}

fn Show.count(self) -> Text { in_turns(@job.tenths()) }
fn Show.hitch(self) -> Hitch? { @job.order.hitch(@bowl) }

// On how many of bowls 0 to 11 the count reaches three.
fn bowls_filled(order: Order, frames_a_second: Int, play: fn(edit Visitor)) -> Int {
  var filled = 0
  for seed in 0..12 {
    var visitor = Visitor { show: Show(seed, order: order), frames_a_second }
    play(edit visitor)
    if visitor.best_count >= 30 { filled += 1 }
  }

  filled
}

test "left alone, one bowl in twelve at the most can ever be fired" {
  set_time_limit(120s)
  filled = bowls_filled(:porridge_bowl, each(frame_rates), (edit visitor) => {
    while visitor.show.is_standing() { visitor.watch(1000) }
  })

  expect filled <= 1
}

test "with the advice every four seconds, each porridge bowl can be fired within a minute" {
  set_time_limit(120s)
  filled = bowls_filled(:porridge_bowl, each(frame_rates), (edit visitor) => {
    // A round of advice takes up to 5.6 seconds of the visitor's own time.
    for _ in 0..10 { visitor.tend(visitor.show.bowl.town.now + 1) }
  })

  expect filled == 12
}

test "with a spout, that advice fills the jug on ten bowls in twelve" {
  set_time_limit(120s)
  filled = bowls_filled(:jug, each(frame_rates), (edit visitor) => {
    make_spout(edit visitor.show)
    visitor.tend(90_000)
  })

  expect filled >= 10
}

test "a press a second, and no lifting, fills the basin on nine bowls in twelve" {
  set_time_limit(120s)
  filled = bowls_filled(:basin, each(frame_rates), (edit visitor) => {
    for second in 0..90 {
      visitor.watch(1000)
      thumb(edit visitor.show, second)
    }
  })

  expect filled >= 9
}

// The keys reach only the near side, so this typist waits for the wheel to bring the place round.
test "the keys alone fill the basin on nine bowls in twelve" {
  set_time_limit(120s)
  filled = bowls_filled(:basin, 60, (edit visitor) => {
    for _ in 0..180 {
      visitor.watch(500)
      mark = advice.on(visitor.show)?.mark(visitor.show.bowl) else continue
      away = rim.distance(mark, visitor.show.bowl.spot_at(pi / 2.0)) / rim.degree
      if away < 25 or away > 155 { jab(edit visitor.show, pi / 2.0, away < 25) }
    }
  })

  expect filled >= 9
}

test "settling on a slow wheel, and advice every two seconds, fills eight rush jobs in twelve" {
  set_time_limit(120s)
  filled = bowls_filled(:rush_job, each(frame_rates), (edit visitor) => {
    visitor.show.set_speed(4)
    visitor.tend(10_000, rest: 2000)
    visitor.show.set_speed(12)
    visitor.tend(60_000, rest: 2000)
  })

  expect filled >= 8
}

test "a wheel that's too slow for the order counts nothing" {
  (order, speed) =
    each((Order.porridge_bowl, 2), (Order.jug, 6), (Order.basin, 6), (Order.rush_job, 11))
  var show = Show(1, order: order)
  show.set_speed(speed)
  make_spout(edit show)
  show.advance(200)
  expect show.job.turning == 0 and show.hitch() == :too_slow
  show.set_speed(order.least_speed)
  show.advance(200)
  expect show.job.turning == 200 * order.least_speed
}

test "after a moment at speed 6, three turns take 25.7 seconds all over again" {
  var show = at_count(:porridge_bowl, 25)
  show.set_speed(6)
  show.advance(1)
  show.set_speed(7)
  expect show.count() == "0.0"
  keep_level(edit show, 25_629)  // That's 2.99 turns.
  expect show.count() == "2.9"
  keep_level(edit show, 85)
  expect show.count() == "2.9"
  show.advance(1)
  expect show.count() == "3.0"
}

test "a lean of three degrees sends the count to zero" {
  var show = at_count(:porridge_bowl, 40)
  show.lift(first_of(:cow))
  while show.bowl.tilt_in_degrees() < 3.0 {
    expect show.job.tenths() >= 40
    show.advance(20)
  }

  expect show.job.turning == 0 and show.hitch() == :leaning
}

test "a lurch counts against the bowl even if it's over by the end of the frame" {
  var show = Show(1), ticked = Show(1), has_leaned = false
  while not has_leaned or ticked.job.turning < 1000 {
    ticked.advance(20)
    if ticked.hitch() == :leaning { has_leaned = true }
  }

  show.advance(ticked.bowl.town.now)
  expect show.job == ticked.job and show.count() == "0.0"
}

test "two pushes aren't a spout, three are, and dents inward never are" {
  var show = Show(each(0..12), order: :jug)
  var dented = copy show
  for (percent, hitch) in [
    (7.0, some(Hitch.no_spout)),
    (14.0, some(Hitch.no_spout)),
    (20.0, none),
  ] {
    jab(edit show, pi / 2.0, true)
    expect show.bowl.clay.panels.map(panel => (100.0 * panel.dent).round()).max() == percent
    expect show.hitch() == hitch
    jab(edit dented, pi / 2.0, false)
    expect dented.hitch() == :no_spout
  }
}

test "the bishop forgives putting back, but not setting down, even under another order" {
  var show = at_count(:basin, 10)
  before = show.job
  show.lift(first_of(:cow))
  show.let_go()
  expect show.job == before
  show.advance(100)
  expect show.job.turning == before.turning + 700

  show.pick(each(Order.basin, :porridge_bowl))
  show.lift(first_of(:cow))
  show.set_down(show.bowl.bearing_of(show.bowl.town.middle_of_party(first_of(:cow))))
  show.pick(:basin)
  show.advance(2000)
  expect show.job.turning == 0 and show.hitch() == :someone_set_down
}

test "a rush job keeps its count as a porridge bowl, and as a rush job again" {
  var show = at_count(:rush_job, 35)
  before = show.job
  show.pick(:rush_job)
  expect show.job == before
  show.pick(:porridge_bowl)
  expect show.count() == "3.5" and show.job.order == :porridge_bowl and show.can_fire()
  show.pick(:rush_job)
  expect show.count() == "3.5" and show.job == before
}

test "a porridge bowl with a spout carries on as a jug from 2.0, and is ready 8.6 seconds later" {
  var show = Show(1)
  make_spout(edit show)
  keep_level(edit show, 17_143)
  show.pick(:jug)
  show.fire()
  expect show.count() == "2.0" and show.is_standing()
  keep_level(edit show, 8500)
  expect not show.can_fire()
  keep_level(edit show, 100)
  show.fire()
  expect show.phase.pot() is some(pot) and (pot.order, pot.tenths) == (Order.jug, 30)
}

test "picking an order that the bowl doesn't meet loses the count for good" {
  (order, hitch) = each(
    (Order.rush_job, Hitch.too_slow),
    (Order.jug, Hitch.no_spout),
    (Order.basin, Hitch.someone_set_down),
  )

  var show = at_count(:porridge_bowl, 35)
  expect show.count() == "3.5" and show.bowl.town.citizens[first_of(:cow)].was_set_down
  show.pick(order)
  expect show.count() == "0.0" and show.hitch() == hitch
  show.pick(:porridge_bowl)
  expect show.count() == "0.0" and not show.can_fire()
  show.advance(100)
  expect show.job.turning == 700
}

test "a porridge bowl that only the thumb has steadied can be fired as the basin" {
  var show = Show(1)
  while show.job.tenths() < 35 {
    expect show.is_standing()
    thumb(edit show, show.bowl.town.now / 500)
    show.advance(490)
  }

  show.pick(:basin)
  expect show.count() == "3.5"
  show.fire()
  expect show.phase.pot() is some(pot) and (pot.order, pot.tenths) == (Order.basin, 35)
}

test "a need that's met only at the last moment doesn't earn the turns that went before" {
  var show = at_count(:porridge_bowl, 35)
  make_spout(edit show)
  show.set_speed(12)
  show.pick(each(Order.jug, :rush_job))
  expect show.hitch() is none and show.count() == "0.0" and not show.can_fire()
}

test "of turns at 7 and then at 12, a rush job keeps those at 12, and the rest don't come back" {
  var show = at_count(:porridge_bowl, 35)
  show.set_speed(12)
  keep_level(edit show, 10_000)
  expect show.count() == "5.5"
  show.pick(:rush_job)
  expect show.count() == "2.0"
  show.pick(:porridge_bowl)
  expect show.count() == "2.0"
}

type Move = turn(u8) | speed(Bool) | push(Bool) | set_down | pick(Order)

fn meets(order: Order, bowl: Bowl) -> Bool {
  bowl.speed >= 7 and match order {
    :porridge_bowl => true
    :jug => bowl.clay.panels.any(panel => panel.dent >= 0.15)
    :basin => bowl.town.citizens.all(citizen => not citizen.was_set_down)
    :rush_job => bowl.speed >= 12
  }
}

// The model lists the stretches in the count, each with its turning and the orders that it met.
// They're too short for the bowl to lean by 3°.
test "whatever is picked, the count is made of turning that met the order in hand" (
  moves: [Move; 24],
) {
  var show = Show(1), stretches = List<(Int, List<Order>)>()
  make_spout(edit show)
  for move in moves {
    match move {
      :turn(length) => {
        met = Order.all.filter(order => meets(order, show.bowl))
        stretches.push((show.bowl.speed * (1 + length % 30), met))
        if not met.has(show.job.order) { stretches.clear() }
        show.advance(1 + length % 30)
      }
      :speed(is_faster) =>
        show.set_speed(if is_faster { 12 } else if show.bowl.speed == 12 { 7 } else { 6 })
      :push(is_inside) => jab(edit show, show.bowl.bearing_of(90 * rim.degree), is_inside)
      :set_down => {
        show.lift(50)
        show.set_down(0.0)
      }
      :pick(order) => {
        if order != show.job.order and not meets(order, show.bowl) { stretches.clear() }
        while stretches.any(((_, met)) => not met.has(order)) { _ = stretches.remove(0) }
        show.pick(order)
      }
    }

    expect show.job.turning == stretches.sum(((turning, _)) => turning)
  }
}

test "a still jug that has lost its spout can't be fired until it's pushed out again" {
  var show = at_count(:jug, 34)
  spout = show.bowl.bearing_of(90 * rim.degree)
  jab(edit show, spout, false)
  show.fire()
  expect show.is_standing() and show.count() == "3.4" and show.hitch() == :no_spout
  jab(edit show, spout, true)
  show.fire()
  expect show.phase.pot() is some(pot)
    and (pot.order, pot.tenths) == (Order.jug, 34)
    and pot.clay.has_spout()
}

test "a still basin on which the cow is set down can't be fired, and loses its count once it turns" {
  var show = at_count(:basin, 35)
  show.lift(first_of(:cow))
  show.set_down(0.0)
  show.fire()
  expect show.is_standing() and show.count() == "3.5" and show.hitch() == :someone_set_down
  show.advance(1)
  expect show.count() == "0.0"
}

test "the count goes by the bowl's time while someone dangles" {
  var show = Show(1)
  show.lift(50)
  show.advance(1000)
  expect show.job.turning == 250 * 7
}

// The figures were taken from the page's rules before there were any orders.
test "bowl 7 flops just as it always did, whichever orders are picked" {
  set_time_limit(120s)
  (frame, flopped_at, sum_of_places, headline) = each(
    (16, 62_576, 539_258_557, "Inspector made for where trouble used to be"),
    (100, 48_320, 471_520_882, "Sailor ran for high side, reached low side"),
    (250, 73_580, 525_837_352, "Baker changed direction 11 times"),
  )

  var plain = Show(7), picky = Show(7), last_picked = Order.porridge_bowl
  while plain.phase is not :front_page(_, _) {
    order = Order.all[plain.bowl.town.now / 3000 % 4]
    if picky.is_standing() { last_picked = order }
    picky.pick(if picky.is_standing() { order } else { order.next() })
    plain.advance(frame)
    picky.advance(frame)
  }

  expect picky.bowl.town.citizens == plain.bowl.town.citizens and picky.phase == plain.phase
  expect picky.bowl.clay == plain.bowl.clay and picky.bowl.lean == plain.bowl.lean
  expect picky.bowl.town.now == flopped_at
  expect picky.bowl.town.citizens.sum(it => (it.person.id + 1) * it.spot) == sum_of_places
  expect picky.phase is :front_page(charge, _) and story.flop_headline(charge) == headline

  run_to_next_bowl(edit picky, frame: frame)
  expect picky.job == Job(last_picked)
}
