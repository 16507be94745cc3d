import test_tabs { BrowserTab, css, wait }
import ../helpers { on_screen, open_still_page, point }
import ../rules/census { first_of }
import ../rules/show { Show }
import ../rules/vector { Vector }
import ../scene/cast

with test_tabs

const calm = "Nothing can go wrong, says mayor"
const cow_aloft = "Local cow lifted by collar"

fn catch_cow(tab: BrowserTab) {
  point(tab, 178.0, 245.0)
  tab.pointer_down()
}

test "dragging carries the cow to the other side, where she can be caught again" {
  tab = open_still_page()
  catch_cow(tab)
  expect helpers.bulletin(tab) == cow_aloft
  expect tab.has_text(css("figcaption"), "You have Agnes Noggin by the collar.")
  point(tab, 480.0, 455.0)
  tab.pointer_up()
  expect helpers.bulletin(tab) == calm
  point(tab, 480.0, 442.0)
  tab.pointer_down()
  expect helpers.bulletin(tab) == cow_aloft
}

test "a click lifts someone, and a second click sets them down" {
  tab = open_still_page()
  catch_cow(tab)
  tab.pointer_up()
  expect helpers.bulletin(tab) == cow_aloft
  tab.pointer_down()
  tab.pointer_up()
  expect helpers.bulletin(tab) == calm
}

type Ending = escape | another_lift | canceled_touch | leaving_the_window

// The crowd's pull tells, since the band's weight goes round with it.
test "however a lift ends without setting down, the band marches on" {
  set_time_limit(120s)
  tab = open_still_page(address: "/?bowl=7")
  var untouched = Show(7)
  at = cast.find(cast.figures(untouched, Vector {}), first_of(:drum_major)).middle()
  tab.finger_down(helpers.stage(), on_screen(tab, at.x), on_screen(tab, at.y))
  expect helpers.bulletin(tab) == "Band declines to break formation"
  match each(Ending.all) {
    :escape => tab.press("escape")
    :another_lift => {
      tab.press("1")
      expect helpers.bulletin(tab) == cow_aloft
      tab.press("escape")
    }
    :canceled_touch => tab.cancel_touch()
    :leaving_the_window => {
      tab.hide()
      tab.show()
    }
  }

  expect helpers.bulletin(tab) == calm
  tab.press("p")
  wait(4s)
  for _ in 0..16 { untouched.advance(250) }
  crowd = untouched.bowl.town.pull().length().to_fixed(0)
  expect tab.texts(css("b.crowd")) == ["the crowd pulls {crowd}"]
}

test "a thumb presses until it's lifted, or slides off the clay" {
  tab = open_still_page()
  point(tab, 480.0, 540.0)
  tab.pointer_down()
  expect helpers.bulletin(tab) == "Enormous thumb sighted"
  if each(true, false) { tab.pointer_up() } else { point(tab, 20.0, 20.0) }
  expect helpers.bulletin(tab) == calm
}

test "a second finger can't make the first drop anyone, and an interrupted touch lets go" {
  tab = open_still_page()
  tab.finger_down(helpers.stage(), on_screen(tab, 178.0), on_screen(tab, 245.0))
  tab.finger_down(helpers.stage(), on_screen(tab, 480.0), on_screen(tab, 540.0), finger: 2)
  tab.finger_up(finger: 2)
  expect helpers.bulletin(tab) == cow_aloft
  tab.cancel_touch()
  expect helpers.bulletin(tab) == calm
}
