// What the page suggests doing next.
import ./bowl { Bowl }
import ./notables { Notable }
import ./rim { Spot }
import ./show { Show }

// Whoever is carried is set down at the mark. The thumb pushes out there, or in across from it.
pub type Advice = carry(Notable) | set_down | use_thumb

pub fn on(show: Show) -> Advice? {
  // Following the advice never spoils a Bishop's basin. It's only ever the thumb, and there's no
  // mark at all while a press would set someone down.
  claim if show.job.order == :basin {
    result is none or (result == :use_thumb and show.hand is not :holding(_))
  }

  // Any other order always has a place for whoever is held.
  claim if show.job.order != :basin and show.hand is :holding(_) { result == :set_down }

  if not show.is_standing() { return none }
  if show.hand is :holding(_) {
    return if show.job.order == :basin { none } else { :set_down }
  }

  if show.job.order != :basin { return :carry(try notables.most_in_the_way(show.bowl)) }
  if show.bowl.coming_pull().length() > notables.worthwhile { :use_thumb } else { none }
}

// Where the blue mark goes. It doesn't jump when the one who's to be carried is lifted.
pub fn Advice.mark(self, bowl: Bowl) -> Spot {
  match self {
    :carry(notable) => bowl.light_side_without(notable.id())
    :set_down | :use_thumb => bowl.light_side()
  }
}
