import test_tabs { BrowserTab, css, wait }
import ../helpers { on_screen, open_still_page, point }

with test_tabs

const calm = "Nothing can go wrong, says mayor"
const cow_aloft = "Local cow lifted by collar"

fn catch_cow(tab: BrowserTab) {
  point(tab, 178.0, 245.0)
  tab.pointer_down()
}

test "dragging carries the cow to the other side, where she can be caught again" {
  tab = open_still_page()
  catch_cow(tab)
  expect helpers.bulletin(tab) == cow_aloft
  expect tab.has_text(css("figcaption"), "You have Agnes Noggin by the collar.")
  point(tab, 480.0, 455.0)
  tab.pointer_up()
  expect helpers.bulletin(tab) == calm
  point(tab, 480.0, 442.0)
  tab.pointer_down()
  expect helpers.bulletin(tab) == cow_aloft
}

test "a click lifts someone, and a second click sets them down" {
  tab = open_still_page()
  catch_cow(tab)
  tab.pointer_up()
  expect helpers.bulletin(tab) == cow_aloft
  tab.pointer_down()
  tab.pointer_up()
  expect helpers.bulletin(tab) == calm
}

test "a thumb presses until it's lifted, or slides off the clay" {
  tab = open_still_page()
  point(tab, 480.0, 540.0)
  tab.pointer_down()
  expect helpers.bulletin(tab) == "Enormous thumb sighted"
  if each(true, false) { tab.pointer_up() } else { point(tab, 20.0, 20.0) }
  expect helpers.bulletin(tab) == calm
}

test "a second finger can't make the first drop anyone, and an interrupted touch lets go" {
  tab = open_still_page()
  tab.finger_down(helpers.stage(), on_screen(tab, 178.0), on_screen(tab, 245.0))
  tab.finger_down(helpers.stage(), on_screen(tab, 480.0), on_screen(tab, 540.0), finger: 2)
  tab.finger_up(finger: 2)
  expect helpers.bulletin(tab) == cow_aloft
  tab.cancel_touch()
  expect helpers.bulletin(tab) == calm
}
