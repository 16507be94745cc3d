fn take_advice(edit bowl: Bowl, times: Int) {
  for _ in 0..times {
    bowl.run(4000)
    notable = most_in_the_way(bowl) else continue
    bowl.town.lift(notable.id())
    bowl.run(400)
    bowl.town.set_down(notable.id(), bowl.light_side())
  }
}

test "a visitor who takes the page's advice every four seconds keeps the bowl up" {
  var bowl = Bowl(each(1..=4))
  take_advice(edit bowl, 30)
  expect not bowl.has_flopped() and bowl.town.panic_count() < 10
}

test "so does one who only begins after watching for twelve seconds" {
  set_time_limit(120s)
  var bowl = Bowl(each(0..16))
  bowl.run(8000)
  take_advice(edit bowl, 20)
  expect not bowl.has_flopped()
}
