import ./fixtures { at_count, make_spout }
import ./visitors { keep_level }

test "the bulletin follows a panic as it grows" {
  var show = Show(1), lines = List<Text>()
  show.set_speed(9)  // At the usual speed, a panic may have a lull in it.
  while show.phase is not :front_page(_, _) {
    if not lines.has(latest(show)) { lines.push(latest(show)) }
    show.advance(100)
  }

  expect lines == [
    "Nothing can go wrong, says mayor",
    "Lean noticed; the nervous set off",
    "High side not where it was left",
    "Everybody helping at once",
    "Clay giving way; photographer sent for",
    "It has flopped",
  ]
}

test "no report of a firing speaks of a flop" {
  var show = at_count(:porridge_bowl, 30), lines = List<(Text, Text)>()
  expect on_the_count(show, false) == "Fire it, or risk it for a better pot."
  show.fire()
  while not show.is_standing() {
    line = (latest(show), on_the_count(show, false))
    if not lines.has(line) { lines.push(line) }
    show.put_down_paper()
    show.advance(100)
  }

  expect lines == [
    ("All 200 climb off, grumbling", "The order is filled."),
    ("Empty bowl goes into the kiln", "The order is filled."),
    ("Pot fired; editor unmoved", "The order is filled."),
    ("All 200 report for the next bowl", "The order is filled."),
    ("All 200 report for the next bowl", "The new bowl isn't turning yet."),
  ]

  show.pick(:porridge_bowl)
  expect on_the_count(show, false) == "Counting. The kiln wants three."
}

const not_met = "The earlier turns didn't meet this order."

type Move = turn(u8) | dangle(u8) | speed(Bool) | spout | pick(Order)

// The model keeps the milliseconds of turning for which the page still owes an explanation.
test "whatever is done, the page explains a lowered count for just three seconds of turning" (
  moves: [Move; 16],
) {
  set_time_limit(120s)
  var show = Show(1), owed = 0
  keep_level(edit show, 2000)
  for move in moves {
    (before, began) = (show.job, show.bowl.town.now)
    match move {
      :turn(length) => keep_level(edit show, 250 * (1 + length % 8))
      :dangle(length) => {
        show.lift(50)
        show.advance(250 * (1 + length % 16))
        show.let_go()
      }
      :speed(is_fast) => show.set_speed(if is_fast { 12 } else { 7 })
      :spout => make_spout(edit show)
      :pick(order) => show.pick(order)
    }

    owed -= show.bowl.town.now - began
    if show.job.order != before.order {
      owed = if show.job.tenths() < before.tenths() { 3000 } else { 0 }
    }

    is_due = owed > 0 and show.is_standing() and show.job.order.hitch(show.bowl) is none
    for is_paused in [true, false] { expect (on_the_count(show, is_paused) == not_met) == is_due }
  }
}

test "a pick that takes less than the count shows needs no explanation" {
  var show = Show(1)
  show.advance(100)
  show.set_speed(12)
  show.advance(600)
  show.pick(:rush_job)
  expect show.job.turning == 600 * 12
    and on_the_count(show, true) == "Paused, so the count is held."
}

test "the explanation comes before the offer to fire, and ends with a firing or a flop" {
  var show = at_count(:porridge_bowl, 10)
  show.set_speed(12)
  keep_level(edit show, 15_000)
  show.pick(:rush_job)
  expect show.can_fire() and on_the_count(show, false) == not_met
  if each(true, false) {
    show.fire()
  } else {
    while show.is_standing() { show.advance(250) }
  }

  // The next bowl's clock starts again, so an old explanation could come back on it.
  while not show.is_standing() {
    expect on_the_count(show, true) != not_met
    show.put_down_paper()
    show.advance(250)
  }

  expect on_the_count(show, true) == "Paused, so the count is held."
}
