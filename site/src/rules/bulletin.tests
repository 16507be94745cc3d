test "the bulletin follows a panic as it grows" {
  var show = Show(1), lines = List<Text>()
  show.set_speed(9)  // At the usual speed, a panic may have a lull in it.
  while show.phase is not :front_page(_) {
    if not lines.has(latest(show)) { lines.push(latest(show)) }
    show.advance(100)
  }

  expect lines == [
    "Nothing can go wrong, says mayor",
    "Lean noticed; the nervous set off",
    "High side not where it was left",
    "Everybody helping at once",
    "Clay giving way; photographer sent for",
    "It has flopped",
  ]
}
