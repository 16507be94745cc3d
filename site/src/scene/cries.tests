test "the band speaks first, unless it's in the air" {
  var bowl = Bowl(1)
  bowl.run(20)  // Nobody has an errand until the first tick.
  expect cry(bowl) == Cry { speaker: Notable.band.id(), words: "Oom-pah." }
  bowl.town.lift(Notable.band.id())
  expect cry(bowl) is none
}
