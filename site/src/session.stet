// The show that's on the page, and the controls that change it.
import router
import ./rules/bowl { Speed }
import ./rules/orders { Order }
import ./rules/show { Show }
import ./saves
import ./scene/gesture { Act }

// An address that ends in "?bowl=7" always starts with the same bowl.
fn first_seed() -> Int {
  asked = router.query("bowl")?.parse_digits(10) else Random.below(1_000_000)
  asked % 1_000_000
}

// The saved order is read only as the page opens, so that a choice in another tab can't spoil this
// one's count.
pub var current = Show(first_seed(), order: saves.last_order)
pub var is_paused = Window.matches_media("(prefers-reduced-motion: reduce)")

pub fn advance(duration: Int) { @current.advance(duration) }

pub fn perform(act: Act) { act.perform(edit @current) }

pub fn put_down_paper() { @current.put_down_paper() }

pub fn toggle_pause() { @is_paused = not @is_paused }

pub fn pick(order: Order) {
  if not @current.is_standing() { return }
  @current.pick(order)
  saves.keep_order(order)
}

pub fn fire() {
  if not @current.can_fire() { return }
  @current.fire()
  @is_paused = false
}

pub fn set_speed(speed: Int) {
  if Speed.of(speed) is some(allowed) { @current.set_speed(allowed) }
}
