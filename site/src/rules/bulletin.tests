test "the bulletin follows a panic as it grows" {
  var show = Show(1), lines = List<Text>()
  show.set_speed(9)  // At the usual speed, a panic may have a lull in it.
  while show.phase is not :front_page(_) {
    if not lines.has(latest(show)) { lines.push(latest(show)) }
    show.advance(100)
  }

  expect lines == [
    "Nothing can go wrong, says mayor",
    "Lean noticed; the nervous set off",
    "High side not where it was left",
    "Everybody helping at once",
    "Clay giving way; photographer sent for",
    "It has flopped",
  ]
}

test "no report of a firing speaks of a flop" {
  var show = orders.at_count(:porridge_bowl, 30), lines = List<(Text, Text)>()
  expect on_the_count(show, false) == "Fire it, or risk it for a better pot."
  show.fire()
  while not show.is_spinning() {
    line = (latest(show), on_the_count(show, false))
    if not lines.has(line) { lines.push(line) }
    show.put_down_paper()
    show.advance(100)
  }

  expect lines == [
    ("All 200 climb off, grumbling", "The order is filled."),
    ("Empty bowl goes into the kiln", "The order is filled."),
    ("Pot fired; editor unmoved", "The order is filled."),
    ("All 200 report for the next bowl", "The order is filled."),
    ("All 200 report for the next bowl", "The new bowl isn't turning yet."),
  ]

  show.pick(:porridge_bowl)
  expect on_the_count(show, false) == "Counting. The kiln wants three."
}
