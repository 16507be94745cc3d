// What happens in each frame, before it's drawn.
import ./hand
import ./saves
import ./session

// A hidden tab gets no frames, so a longer gap than this isn't caught up on.
const longest_frame = 250

pub fn run_frame(duration: Int) {
  if session.is_paused or session.current.phase is :front_page(_, _) { return }
  session.advance(duration.clamp(0, longest_frame))
  hand.keep_time()
  if session.current.phase is :front_page(charge, ending) {
    saves.file_issue(session.current.bowl, charge, ending)
  }
}
