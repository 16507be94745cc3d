// The things that a citizen can do on their own feet, and later be blamed for.
import ./census { Trade }
import ./ground { Ground, panel_under }
import ./rim { Spot, degree, distance }

// Why a step was taken.
pub type Errand =
  | strolling
  | running_for_high_side
  | marching
  | hauling_piano
  | chasing_old_trouble
  | following_band
  | sleepwalking

// Who could truthfully be said to be on each errand. It's for claims, and names the trades so as
// not to share a mistake with the census's column of habits.
pub spec fn suits(errand: Errand, trade: Trade) -> Bool {
  match errand {
    :strolling => true
    :running_for_high_side => {
      trade is :baker | :banker | :clerk | :dowager | :nun | :nurse | :poet | :sailor | :sweep
    }
    :marching => census.is_in_band(trade)
    :hauling_piano => trade == :piano_mover
    :chasing_old_trouble => trade is :mayor | :inspector
    :following_band => trade == :truant
    :sleepwalking => trade == :sleepwalker
  }
}

pub type Deed =
  | climbed_on
  | stepped(Errand)
  | went_downhill
  | went_against_wheel
  | turned_round
  | trod_on_dent
  | trod_on_strain
  | arrived_too_late

pub const all_deeds: List<Deed> = list_deeds()

fn list_deeds() -> List<Deed> {
  others: List<Deed> = [
    :climbed_on, :went_downhill, :went_against_wheel, :turned_round, :trod_on_dent, :trod_on_strain,
    :arrived_too_late,
  ]

  others + Errand.all.map(errand => Deed.stepped(errand))
}

// `stride_before` is the length of the same citizen's previous step, or 0 if this is the first.
pub data Step { from: Spot, to: Spot, goal: Spot, errand: Errand, stride_before: Int }

// Whether taking this step, on this ground, is a case of the deed.
pub fn Step.amounts_to(self, deed: Deed, ground: Ground) -> Bool {
  // "Ran for high side, reached low side" is the end of such a run, in a leaning bowl's low half.
  claim if deed == :arrived_too_late {
    is_in_low_half = distance(@to, ground.low_side()) < distance(@to, ground.high_side)
    has_ended_run = @errand == :running_for_high_side and @to == @goal
    result == (has_ended_run and ground.tilt >= degree and is_in_low_half)
  }

  // A step is downhill if the bowl leans, and it ends nearer the low side than it began.
  claim if deed == :went_downhill {
    is_lower = distance(@to, ground.low_side()) < distance(@from, ground.low_side())
    result == (ground.tilt >= degree and is_lower)
  }

  claim if deed is :stepped(errand) { result == (errand == @errand) }
  claim if deed == :climbed_on { not result }

  stride = rim.way(@from, @to)
  below_top = distance(@to, ground.high_side)
  match deed {
    :climbed_on => false
    :stepped(errand) => errand == @errand
    :went_downhill => ground.has_slope() and below_top > distance(@from, ground.high_side)
    :went_against_wheel => stride < 0
    :turned_round => (stride < 0 and @stride_before > 0) or (stride > 0 and @stride_before < 0)
    :trod_on_dent => ground.is_dented[panel_under(@to)]
    :trod_on_strain => ground.is_straining[panel_under(@to)]
    :arrived_too_late => {
      has_arrived = @errand == :running_for_high_side and @to == @goal
      has_arrived and ground.has_slope() and below_top > 90 * degree
    }
  }
}

// How many times one citizen has done each deed on this bowl.
pub type Record { tally: Map<Deed, Int> }

pub fn Record.new() -> Record {
  claim every deed: Deed { result.times(deed) == 0 }

  Record { tally: Map() }
}

pub fn Record.times(self, deed: Deed) -> Int { @tally.get(deed) else 0 }

pub fn Record.note(edit self, deed: Deed) {
  claim @times(deed) == old @times(deed) + 1
  claim every other: Deed { other == deed or @times(other) == old @times(other) }

  @tally[deed] = @times(deed) + 1
}

pub fn Record.note_step(edit self, step: Step, ground: Ground) {
  claim every deed: Deed {
    @times(deed) == old @times(deed) + (if step.amounts_to(deed, ground) { 1 } else { 0 })
  }

  for deed in all_deeds {
    if step.amounts_to(deed, ground) { @note(deed) }
  }
}
