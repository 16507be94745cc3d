test "the band speaks first, unless it's in the air" {
  var bowl = Bowl(1)
  bowl.run(20)  // Nobody has an errand until the first tick.
  expect cry(bowl) == Cry { speaker: Notable.band.id(), words: "Oom-pah." }
  bowl.town.lift(Notable.band.id())
  expect cry(bowl) is none
}

test "only someone who has been set down says that they don't live here" {
  var bowl = Bowl(1)
  nun = census.first_of(:nun)
  bowl.town.lift(nun)
  bowl.town.put_back(nun)
  expect lines_for(bowl.town.citizens[nun]) == ["My best collar!"]
  bowl.town.lift(nun)
  bowl.town.set_down(nun, 0)
  expect lines_for(bowl.town.citizens[nun]).has("I don't live here.")
}
