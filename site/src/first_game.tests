// The first game in README.md, which has to go as it says on any screen.
import test_tabs { css, open_blank_tab, wait }
import ./helpers
import ./rules/notables { Notable }
import ./rules/rim { degree }
import ./rules/show { Show }
import ./rules/visitors { Visitor, frame_rates }

test "on the page, the first game's keys put a porridge bowl on the shelf" with test_tabs {
  set_time_limit(300s)
  (frames_a_second, delay) = each((4, 3s), (10, 500ms))
  tab = open_blank_tab()
  tab.set_frame_rate(frames_a_second)
  tab.visit("/?bowl=21")
  wait(delay)
  for key in ["p", "4"] { tab.press(key) }
  for _ in 0..8 { tab.press("left") }
  for key in ["down", "2", "down", "p"] { tab.press(key) }
  wait(26s)
  expect helpers.remark(tab) == "Fire it, or risk it for a better pot."

  fired_at = helpers.count(tab)
  tab.press("f")
  helpers.wait_for_paper(tab)
  expect tab.texts(css(".headline"))[0].starts_with("Porridge bowl survives despite ")
  wait(1500ms)
  tab.click("Throw the next bowl")
  wait(4s)
  expect tab.texts(css(".shelf li:has(canvas) :is(h3, b)")) == ["Porridge bowl", fired_at]
  expect helpers.order(tab) == "Jug"
}

fn shift(edit show: Show, notable: Notable, along: Int) {
  spot = rim.wrap(show.bowl.town.middle_of_party(notable.id()) + along)
  show.lift(notable.id())
  show.set_down(show.bowl.bearing_of(spot))
}

test "at any frame rate, and however soon it's paused, the first game can be fired up to 3.5" {
  set_time_limit(120s)
  var visitor = Visitor { show: Show(21), frames_a_second: each(frame_rates.list() + [4, 75, 120]) }
  visitor.watch(each(0..=6) * 500)

  // The keys land a party on the nearest whole degree.
  slip = each(-degree / 2, degree / 2)
  shift(edit visitor.show, :strongwoman, -8 * 15 * degree + slip)
  shift(edit visitor.show, :band, slip)
  for _ in 0..26 {
    if not visitor.show.can_fire() { visitor.watch(1000) }
  }

  while visitor.show.job.tenths() <= 35 {
    expect visitor.show.can_fire()
    visitor.watch(250)
  }
}
