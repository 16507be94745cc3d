// Who lives on the rim. Nothing here changes from one bowl to the next.

pub const population = 200

pub type Id = Int where 0 <= it < population

// What someone does about a leaning bowl. habits.stet acts these out.
pub type Habit = panics | marches | lags | inspects | tags_along | sleepwalks | stands_firm

// A weight is in grains, and includes whatever is carried, such as half a piano. A pace is the
// degrees of rim that are covered in a second, in a hurry.
//
// The movers need a runner's pace to stay across the bowl from the runners. The piano balances the
// crowd from there, so a heavier one makes the game easier.
pub table Trade | title: Str    | headcount: Int | weight: Int | pace: Int | habit: Habit {
  drum_major    | "drum major"  | 1              | 12          | 7         | :marches
  trumpeter     | "trumpeter"   | 6              | 12          | 7         | :marches
  tuba_player   | "tuba player" | 3              | 20          | 7         | :marches
  drummer       | "drummer"     | 2              | 18          | 7         | :marches
  piano_mover   | "piano mover" | 2              | 55          | 42        | :lags
  mayor         | "mayor"       | 1              | 40          | 28        | :inspects
  inspector     | "inspector"   | 8              | 12          | 34        | :inspects
  strongwoman   | "strongwoman" | 1              | 120         | 10        | :stands_firm
  cow           | "cow"         | 1              | 200         | 8         | :stands_firm
  sleepwalker   | "sleepwalker" | 2              | 10          | 9         | :sleepwalks
  truant        | "truant"      | 9              | 4           | 30        | :tags_along
  baker         | "baker"       | 18             | 12          | 44        | :panics
  banker        | "banker"      | 16             | 13          | 40        | :panics
  clerk         | "clerk"       | 28             | 9           | 52        | :panics
  dowager       | "dowager"     | 18             | 11          | 38        | :panics
  nun           | "nun"         | 16             | 9           | 58        | :panics
  nurse         | "nurse"       | 18             | 9           | 54        | :panics
  poet          | "poet"        | 16             | 7           | 46        | :panics
  sailor        | "sailor"      | 18             | 11          | 56        | :panics
  sweep         | "sweep"       | 16             | 9           | 50        | :panics
}

pub data Person { id: Id, name: Text, trade: Trade }

// Everyone, in the order of the table above.
pub const people: List<Person> = take_census()

pub proof fn ids_are_positions() {
  claim every id, person in people { person.id == id }
}

fn take_census() -> List<Person> {
  trades = Trade.all.flat_map(trade => List.filled(trade.headcount, trade))
  List.filled_by(population, id => Person { id, name: name_for(id, trades[id]), trade: trades[id] })
}

pub fn first_of(trade: Trade) -> Id {
  people.first_where(person => person.trade == trade)?.id else panic("every trade has a member")
}

pub fn Person.name_tag(self) -> Text { "{@name}, {@trade.title}, {@trade.weight} grains" }

// The band won't break formation, and the movers won't let go of the piano.
pub fn Person.is_in_formation(self) -> Bool { @trade.habit is :marches | :lags }

pub spec fn is_in_band(trade: Trade) -> Bool {
  trade is :drum_major | :trumpeter | :tuba_player | :drummer
}

// A party is the whole band, both piano movers, or anyone else alone.
pub spec fn are_one_party(a: Person, b: Person) -> Bool {
  are_movers = a.trade == :piano_mover and b.trade == :piano_mover
  a.id == b.id or are_movers or (is_in_band(a.trade) and is_in_band(b.trade))
}

// Whether lifting this person lifts the other too.
pub fn Person.goes_with(self, other: Person) -> Bool {
  claim result == are_one_party(self, other)

  @id == other.id or (@is_in_formation() and @trade.habit == other.trade.habit)
}

// The lists' sizes have no common factor, so no pair of names comes up twice.
fn name_for(id: Id, trade: Trade) -> Text {
  is_woman = trade is :strongwoman | :cow | :dowager | :nun | :nurse or id % 4 == 1
  given_names = (if is_woman { women } else { men }).words().list()
  family_names = families.words().list()
  "{given_names[id % given_names.size]} {family_names[id % family_names.size]}"
}

const women = """
  Ada Agnes Beryl Clara Dorcas Edith Effie Enid Freda Gladys Hattie Hilda Ida Lavinia Mabel Maud
  Myrtle Nellie Olive Prudence Queenie Ursula Winifred
  """

const men = """
  Albert Ambrose Barnaby Basil Cecil Clement Cuthbert Edgar Ernest Felix Godfrey Horace Hubert
  Jasper Lionel Mortimer Norbert Osbert Percy Rupert Septimus Silas Wilfred
  """

const families = """
  Applejohn Bisque Bodkin Bunce Crackle Crock Dimmock Dribble Ewer Fettle Flagon Frit Gallipot
  Grog Gudgeon Hobnail Jigger Jolley Kaolin Kettle Lugg Lustre Marl Muddle Noggin Oddie Pipkin
  Porringer Pottle Pugmill Quill Ramekin Saggar Sherd Slipper Sprigg Tankard Tureen Umber Wedge
  Whirler
  """
