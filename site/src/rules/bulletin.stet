// The running reports above the picture and below it.
import ./census { people }
import ./orders { Hitch, Order }
import ./show { Show }

pub fn latest(show: Show) -> Text {
  match show.phase {
    :standing => from_the_rim(show)
    :flopping | :front_page(_, :flop) => "It has flopped"
    :landing | :climbing_out => "All 200 climb out unhurt"
    :rising => "New bowl declared unfloppable"
    :climbing_off(_) => "All 200 climb off, grumbling"
    :entering_kiln(_) => "Empty bowl goes into the kiln"
    :front_page(_, :firing(_)) => "Pot fired; editor unmoved"
    :cooling(_) | :climbing_on => "All 200 report for the next bowl"
  }
}

fn from_the_rim(show: Show) -> Text {
  bowl = show.bowl
  runners = bowl.town.panic_count()
  match show.hand {
    :holding(id) => {
      match people[id].trade.habit {
        :marches => "Band declines to break formation"
        :lags => "Movers will not let go of piano"
        else => "Local {people[id].trade.title} lifted by collar"
      }
    }
    :pressing(_) => "Enormous thumb sighted"
    :empty if bowl.clay.is_giving_way() => "Clay giving way; photographer sent for"
    :empty if runners >= 120 => "Everybody helping at once"
    :empty if runners >= 50 => "High side not where it was left"
    :empty if runners >= 1 => "Lean noticed; the nervous set off"
    :empty if bowl.town.now < 10_000 => "Nothing can go wrong, says mayor"
    :empty => "Calm on the rim; editor inconsolable"
  }
}

// Whether the steady turns are being counted, and if not, why.
pub fn on_the_count(show: Show, is_paused: Bool) -> Text {
  match show.phase {
    :standing => {
      if show.job.order.hitch(show.bowl) is some(hitch) { return complaint(hitch) }
      if show.job.was_just_lowered(show.bowl) { return "The earlier turns didn't meet this order." }
      if is_paused { return "Paused, so the count is held." }
      if show.can_fire() {
        "Fire it, or risk it for a better pot."
      } else {
        "Counting. The kiln wants three."
      }
    }
    :climbing_off(_) | :entering_kiln(_) | :front_page(_, :firing(_)) | :cooling(_) =>
      "The order is filled."
    :flopping | :front_page(_, :flop) | :landing | :climbing_out => "The bowl has flopped."
    :rising | :climbing_on => "The new bowl isn't turning yet."
  }
}

table complaint(hitch: Hitch) -> Str {
  :someone_set_down => "Someone has been set down on this bowl."
  :too_slow         => "The wheel is too slow."
  :no_spout         => "It needs a spout. Push one place out."
  :leaning          => "It leans by 3° or more."
}

// However a pick lowers the count that's shown, the page gives the reason, paused or not.
pub proof fn a_lowered_count_is_explained(before: Show, order: Order, is_paused: Bool) {
  spec after = after_pick(before, order)
  claim if after.job.tenths() < before.job.tenths() {
    on_the_count(after, is_paused) == match order.hitch(after.bowl) {
      some(hitch) => complaint(hitch)
      none => "The earlier turns didn't meet this order."
    }
  }
}

// It's only for that claim.
fn after_pick(take show: Show, order: Order) -> Show {
  show.pick(order)
  show
}
