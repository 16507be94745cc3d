test "a visitor who takes the page's advice every four seconds keeps the bowl up" {
  var bowl = Bowl(each(1..=4))
  for _ in 0..30 {
    bowl.run(4000)
    notable = most_in_the_way(bowl) else continue
    bowl.town.lift(notable.id())
    bowl.run(400)
    bowl.town.set_down(notable.id(), bowl.light_side())
  }

  expect not bowl.has_flopped() and bowl.town.panic_count() < 10
}
