import ./show { Press }

test "the mark is where it will be once the advised party is in the air" {
  var show = Show(each(0..12))
  show.advance(each(0, 6000, 20_000))
  some(:carry(notable)) = on(show) else panic("an untended bowl needs help")
  mark = Advice.carry(notable).mark(show.bowl)
  show.lift(notable.id())
  expect rim.distance(mark, show.bowl.light_side()) <= 1 and on(show) == :set_down
}

test "for the basin, either way of using the thumb takes away pull" {
  var show = Show(each(0..12), order: :basin)
  is_inside = each(true, false)
  expect on(show) == :use_thumb
  (mark, before) = (Advice.use_thumb.mark(show.bowl), show.bowl.pull().length())
  spot = if is_inside { mark } else { rim.opposite(mark) }
  show.press(Press { bearing: show.bowl.bearing_of(spot), is_inside })
  expect show.bowl.pull().length() < before - 40.0
}
