// What the page suggests doing next.
import ./bowl { Bowl }
import ./notables { Notable }
import ./rim { Spot }
import ./show { Show }

// The thumb pushes out at the mark, or in across from it.
pub type Advice = carry(Notable) | use_thumb

pub fn on(show: Show) -> Advice? {
  // Following the advice never spoils a Bishop's basin.
  claim if show.job.order == :basin { result is not some(:carry(_)) }

  if not show.is_spinning() or show.hand is :holding(_) { return none }
  if show.job.order != :basin { return :carry(try notables.most_in_the_way(show.bowl)) }
  if show.bowl.coming_pull().length() > notables.worthwhile { :use_thumb } else { none }
}

// Where the blue mark goes. It doesn't jump when the one who's to be carried is lifted.
pub fn Advice.mark(self, bowl: Bowl) -> Spot {
  match self {
    :carry(notable) => bowl.light_side_without(notable.id())
    :use_thumb => bowl.light_side()
  }
}
