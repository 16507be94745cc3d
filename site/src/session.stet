// The page's state, and everything that the visitor can do to it.
import ./rules/bowl { Speed }
import ./rules/show { Show }

// A hidden tab gets no frames, so a longer gap than this isn't caught up on.
const longest_frame = 250

pub var current = Show(Random.below(1_000_000))
pub var is_paused = Window.matches_media("(prefers-reduced-motion: reduce)")

pub fn advance(duration: Int) {
  if not @is_paused { @current.advance(duration.clamp(0, longest_frame)) }
}

pub fn toggle_pause() { @is_paused = not @is_paused }

pub fn set_speed(speed: Int) {
  if Speed.of(speed) is some(allowed) { @current.set_speed(allowed) }
}
