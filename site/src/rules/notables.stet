// The few who are heavy enough to be worth moving.
import ./bowl { Bowl }
import ./census { Id, Trade, people }

pub table Notable | title: Str        | trade: Trade | note: Str {
  cow             | "the cow"         | :cow         | "Stays where she's put."
  band            | "the band"        | :tuba_player | "Won't break formation."
  piano           | "the piano"       | :piano_mover | "Half a lap behind."
  strongwoman     | "the strongwoman" | :strongwoman | "Runs from nothing."
  mayor           | "the mayor"       | :mayor       | "Goes where trouble was."
}

pub fn Notable.id(self) -> Id { census.first_of(@trade) }

pub fn Notable.includes(self, id: Id) -> Bool { people[@id()].goes_with(people[id]) }

pub fn Notable.weight(self) -> Int {
  people.filter(person => @includes(person.id)).sum(person => person.trade.weight)
}

// A move that takes away fewer grains of pull than this isn't worth suggesting.
pub const worthwhile = 50.0

pub fn most_in_the_way(bowl: Bowl) -> Notable? {
  var worst: Notable? = none, best_gain = worthwhile
  for notable in Notable.all {
    gain = bowl.gain_from_moving(notable.id())
    if gain > best_gain {
      worst = notable
      best_gain = gain
    }
  }

  worst
}
