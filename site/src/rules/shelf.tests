import ./fixtures { at_count }
import ./orders { forged_pot }

test "each place holds the first of the best pots for its order" (firings: List<(Order, u8)>) {
  var shelf = Shelf(), pots = List<Pot>()
  for seed, (order, extra) in firings {
    pot = forged_pot(order, 30 + Int(extra) % 4, seed)
    pots.push(pot)
    shelf.offer(pot)
  }

  for order in Order.all {
    ranked = pots.filter(pot => pot.order == order).sorted_by(pot => -pot.tenths)
    expect shelf.pots.get(order) == ranked.first()
  }
}

test "a pot reads back in just the shape that it was fired in" {
  var show = at_count(:jug, 30), shelf = Shelf()
  show.fire()
  shelf.offer(show.phase.pot() else panic("it was fired"))
  saved = json.try_decode<Shelf>(json.encode(shelf)) else panic("it can be read")
  expect saved.pots.get(:jug)?.clay == show.bowl.clay
}

test "a saved pot that's in the wrong place, short of turns or short of clay is unreadable" {
  var shelf = Shelf()
  shelf.offer(forged_pot(:jug, 34, 1))
  (sound, spoiled) = each(
    (`"order":"jug"`, `"order":"basin"`),
    (`"tenths":34`, `"tenths":29`),
    (`"panels":[`, `"panels":[{},`),
  )

  expect json.try_decode<Shelf>(json.encode(shelf).replace(sound, spoiled)) is none
}
