expect Trade.all.sum(trade => trade.headcount) == 200

test "no two people share a name, so the paper can't blame the wrong one" {
  expect Set.of(people.map(person => person.name)).size == 200
}

fn party_size(trade: Trade) -> Int {
  people.count(other => people[first_of(trade)].goes_with(other))
}

test "only the band and the piano movers come as a set" {
  expect party_size(:tuba_player) == 12
  expect party_size(:piano_mover) == 2
  expect party_size(each(Trade.inspector, Trade.cow, Trade.nun)) == 1
}
