import ./show { Show }
import ./visitors { Visitor, frame_rates, take_advice }

test "a visitor who takes the page's advice every four seconds keeps the bowl up" {
  var bowl = Bowl(each(1..=4))
  take_advice(edit bowl, 30)
  expect not bowl.has_flopped() and bowl.town.panic_count() < 10
}

test "so does one who only begins after watching for twelve seconds" {
  set_time_limit(120s)
  var bowl = Bowl(each(0..16))
  bowl.run(8000)
  take_advice(edit bowl, 20)
  expect not bowl.has_flopped()
}

// The clay keeps softening, so no bowl lasts for ever.
test "by hand, on any screen, the advice keeps a doomed bowl up for a minute and a half" {
  set_time_limit(120s)
  var helper = Visitor { show: Show(each(0..8)), frames_a_second: each(frame_rates) }
  var idler = copy helper
  helper.tend(90_000)
  idler.watch(90_000)
  expect helper.show.is_standing()
  expect idler.show.phase is :front_page(_, _)
}

fn median(lives: [Int]) -> Int {
  sorted = lives.sorted()
  (sorted[(sorted.size - 1) / 2] + sorted[sorted.size / 2]) / 2
}

test "left alone, the median bowl lasts 45 to 75 seconds, and the advice triples that" {
  set_time_limit(120s)
  frames_a_second = each(10, 60, 240)
  var untended = List<Int>(), tended = List<Int>()
  for seed in 0..12 {
    var helper = Visitor { show: Show(seed), frames_a_second }
    var idler = copy helper
    helper.tend(600_000)
    idler.watch(120_000)
    expect idler.show.bowl.has_flopped() and helper.show.bowl.town.now > idler.show.bowl.town.now
    untended.push(idler.show.bowl.town.now)
    tended.push(helper.show.bowl.town.now)
  }

  expect 45_000 <= median(untended) <= 75_000
  expect median(tended) >= 3 * median(untended)
}

test "on most bowls, a late visitor is at some time advised to carry the piano" {
  set_time_limit(120s)
  var bowls = 0
  for seed in 0..12 {
    var visitor = Visitor { show: Show(seed), frames_a_second: 60 }
    visitor.watch(8000)
    visitor.tend(96_000)
    if visitor.show.bowl.town.citizens[Notable.piano.id()].was_lifted { bowls += 1 }
  }

  expect bowls > 6
}

// The crowd is chaotic. Of a hundred bowls at each rate, this visitor saved from 86 to 94.
test "by hand, on any screen, even a visitor who is both late and slow saves most bowls" {
  set_time_limit(120s)
  frames_a_second = each(frame_rates)
  var saved = 0
  for seed in 0..12 {
    var visitor = Visitor { show: Show(seed), frames_a_second }
    visitor.watch(8000)
    visitor.tend(96_000)
    if visitor.show.is_standing() { saved += 1 }
  }

  expect saved >= 9
}

test "by hand, on any screen, brisk work calms a panic near the mark, and not across from it" {
  set_time_limit(120s)
  var visitor = Visitor { show: Show(each(1..=4)), frames_a_second: each(frame_rates) }
  while visitor.show.bowl.town.panic_count() < 60 { visitor.watch(100) }
  miss = each(-10, 10, 180)
  visitor.tend(visitor.show.bowl.town.now + 80_000, rest: 2000, miss: miss)
  bowl = visitor.show.bowl
  expect bowl.has_flopped() == (miss == 180)
  if miss != 180 { expect bowl.town.panic_count() < 10 }
}
