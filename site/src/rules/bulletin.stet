// The running report above the picture.
import ./census { people }
import ./show { Show }

pub fn latest(show: Show) -> Text {
  match show.phase {
    :spinning => from_the_rim(show)
    :flopping | :front_page(_) => "It has flopped"
    :landing | :climbing_out => "All 200 climb out unhurt"
    :rising => "New bowl declared unfloppable"
  }
}

fn from_the_rim(show: Show) -> Text {
  bowl = show.bowl
  runners = bowl.town.panic_count()
  match show.hand {
    :holding(id) => {
      match people[id].trade.habit {
        :marches => "Band declines to break formation"
        :lags => "Movers will not let go of piano"
        else => "Local {people[id].trade.title} lifted by collar"
      }
    }
    :pressing(_) => "Enormous thumb sighted"
    :empty if bowl.clay.worst_sag() > 0.4 => "Clay giving way; photographer sent for"
    :empty if runners >= 120 => "Everybody helping at once"
    :empty if runners >= 50 => "High side not where it was left"
    :empty if runners >= 1 => "Lean noticed; the nervous set off"
    :empty if bowl.town.now < 10_000 => "Nothing can go wrong, says mayor"
    :empty => "Calm on the rim; editor inconsolable"
  }
}
