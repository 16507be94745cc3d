import random
import test_tabs { BrowserTab, css, wait }
import ../helpers { click_at, color_at, has_label, on_screen, open_still_page, pencil, point }
import ../rules/census { first_of }
import ../rules/rim { Spot }
import ../rules/show { Press, Show }
import ../rules/vector { Vector }
import ../scene/cast
import ../scene/pose { Pose, lip }
import ../scene/reach

with test_tabs

const calm = "Nothing can go wrong, says mayor"
const cow_aloft = "Local cow lifted by collar"

fn catch_cow(tab: BrowserTab) {
  point(tab, 178.0, 245.0)
  tab.pointer_down()
}

test "dragging carries the cow to the other side, where she can be caught again" {
  tab = open_still_page()
  catch_cow(tab)
  expect helpers.bulletin(tab) == cow_aloft
  expect tab.has_text(css("figcaption"), "You have Agnes Noggin by the collar.")
  point(tab, 480.0, 455.0)
  tab.pointer_up()
  expect helpers.bulletin(tab) == calm
  point(tab, 480.0, 442.0)
  tab.pointer_down()
  expect helpers.bulletin(tab) == cow_aloft
}

test "a click lifts someone, and a second click sets them down" {
  tab = open_still_page()
  catch_cow(tab)
  tab.pointer_up()
  expect helpers.bulletin(tab) == cow_aloft
  tab.pointer_down()
  tab.pointer_up()
  expect helpers.bulletin(tab) == calm
}

type Ending = escape | another_lift | canceled_touch | leaving_the_window

// The crowd's pull tells, since the band's weight goes round with it.
test "however a lift ends without setting down, the band marches on" {
  set_time_limit(120s)
  tab = open_still_page(address: "/?bowl=7")
  var untouched = Show(7)
  at = cast.find(cast.figures(untouched, Vector {}), first_of(:drum_major)).middle()
  tab.finger_down(helpers.stage(), on_screen(tab, at.x), on_screen(tab, at.y))
  expect helpers.bulletin(tab) == "Band declines to break formation"
  match each(Ending.all) {
    :escape => tab.press("escape")
    :another_lift => {
      tab.press("1")
      expect helpers.bulletin(tab) == cow_aloft
      tab.press("escape")
    }
    :canceled_touch => tab.cancel_touch()
    :leaving_the_window => {
      tab.hide()
      tab.show()
    }
  }

  expect helpers.bulletin(tab) == calm
  tab.press("p")
  wait(4s)
  for _ in 0..16 { untouched.advance(250) }
  crowd = untouched.bowl.town.pull().length().to_fixed(0)
  expect tab.texts(css("b.crowd")) == ["the crowd pulls {crowd}"]
}

test "a thumb presses until it's lifted, or slides off the clay" {
  tab = open_still_page()
  point(tab, 480.0, 540.0)
  tab.pointer_down()
  expect helpers.bulletin(tab) == "Enormous thumb sighted"
  if each(true, false) { tab.pointer_up() } else { point(tab, 20.0, 20.0) }
  expect helpers.bulletin(tab) == calm
}

test "a second finger can't make the first drop anyone, and an interrupted touch lets go" {
  tab = open_still_page()
  tab.finger_down(helpers.stage(), on_screen(tab, 178.0), on_screen(tab, 245.0))
  tab.finger_down(helpers.stage(), on_screen(tab, 480.0), on_screen(tab, 540.0), finger: 2)
  tab.finger_up(finger: 2)
  expect helpers.bulletin(tab) == cow_aloft
  tab.cancel_touch()
  expect helpers.bulletin(tab) == calm
}

test "a finger can put back someone who would spoil the basin" {
  tab = open_still_page()
  tab.tap("Bishop's basin")
  tab.tap("Lift the cow")
  tab.tap("Put back")
  expect tab.count(css(".notables [aria-pressed=true]")) == 0
  expect helpers.remark(tab) == "Paused, so the count is held."
}

const thumb_sighted = "Enormous thumb sighted"
const spoiled = "Someone has been set down on this bowl."

// A basin that has been paused after this many frames, and its replay.
fn open_basin(seed: Int, frames: Int, width: Int = 1280) -> (BrowserTab, Show) {
  tab = open_still_page(address: "/?bowl={seed}")
  var replay = Show(seed, order: :basin)
  tab.resize(width, 900)
  tab.click("Bishop's basin")
  tab.click("Resume")
  helpers.play_frames(edit replay, frames)
  tab.click("Pause")
  wait(1s)
  (tab, replay)
}

// How hard the diagram says that the clay pulls toward a spot, in grains. A first push adds 52.
fn clay_toward(tab: BrowserTab, spot: Spot) -> F64 {
  grains = tab.texts(css("b.clay"))[0].replace("the clay ", "").to_float()
  turn = tab.attribute(css(".clay path"), "transform") else panic("the arrow is turned")
  degrees = turn.replace("rotate(", "").replace(")", "").to_float() else panic("that's an angle")
  Vector.toward(degrees.to_radians()).dot(rim.outward(spot)) * (grains else panic("that's a pull"))
}

// Points at a place, and looks for the name tag of whoever is within reach of it.
fn shows_name_tag(tab: BrowserTab, replay: Show, at: Vector) -> Bool {
  figure = reach.figure_at(cast.figures(replay, at), at) else panic("nobody is within reach")
  point(tab, at.x, at.y)
  wait(250ms)
  margin = figure.middle() - Vector { y: 24.0 * figure.scale + 34.0 }
  [-110.0, 0.0, 110.0].all(x => color_at(tab, margin + Vector { x }) == pencil)
}

const words_on_bowl_3 = Vector { x: 264.0, y: 338.0 }
const mark_on_bowl_7 = Vector { x: 490.0, y: 165.0 }

test "two clicks on Push out here push twice, and leave the piano movers alone" {
  set_time_limit(120s)
  (tab, replay) = open_basin(3, 14)
  expect has_label(tab, words_on_bowl_3) and not shows_name_tag(tab, replay, words_on_bowl_3)
  before = clay_toward(tab, replay.bowl.light_side())
  for _ in 0..2 {
    expect click_at(tab, words_on_bowl_3) == thumb_sighted
    wait(1s)
  }

  expect clay_toward(tab, replay.bowl.light_side()) > before + 95.0
  expect helpers.remark(tab) != spoiled
}

test "a press on Push out here that slides toward the piano lifts nobody" {
  set_time_limit(120s)
  (tab, _) = open_basin(3, 14)
  point(tab, words_on_bowl_3.x, words_on_bowl_3.y)
  tab.pointer_down()
  point(tab, 284.0, 332.0)
  expect helpers.bulletin(tab) == thumb_sighted
  tab.pointer_up()
  expect helpers.remark(tab) != spoiled
}

test "a click on the basin's blue mark pushes the back out, and leaves the nurse alone" {
  set_time_limit(120s)
  (tab, replay) = open_basin(7, 20)
  back = replay.bowl.spot_at(-camera.near_side)
  before = clay_toward(tab, back)
  expect color_at(tab, mark_on_bowl_7) == pencil and click_at(tab, mark_on_bowl_7) == thumb_sighted
  expect clay_toward(tab, back) > before + 45.0
}

test "for the porridge bowl, that same place names the nurse and lifts her" {
  set_time_limit(120s)
  (tab, replay) = open_basin(7, 20)
  tab.click("Porridge bowl")
  expect shows_name_tag(tab, replay, mark_on_bowl_7)
  expect click_at(tab, mark_on_bowl_7) == "Local nurse lifted by collar"
  expect tab.has_text(css("figcaption"), "You have Nellie Fettle by the collar.")
}

test "a name tag goes in the very frame that brings the basin's advice under the pointer" {
  set_time_limit(120s)
  (tab, replay) = open_basin(7, 20)
  tab.click("Porridge bowl")
  expect shows_name_tag(tab, replay, mark_on_bowl_7)
  tab.press_in("Bishop's basin", "enter")
  expect not shows_name_tag(tab, replay, mark_on_bowl_7)
}

test "a thumb that's held on the blue mark goes on pushing, until it slides off into the sky" {
  set_time_limit(120s)
  (tab, _) = open_basin(7, 20)
  point(tab, mark_on_bowl_7.x, mark_on_bowl_7.y)
  tab.pointer_down()
  point(tab, mark_on_bowl_7.x, mark_on_bowl_7.y - 14.0)
  expect helpers.bulletin(tab) == thumb_sighted
  point(tab, mark_on_bowl_7.x, 40.0)
  expect helpers.bulletin(tab) == "High side not where it was left"
}

test "with the basin's advice showing, a press elsewhere still lifts, even just after a push" {
  set_time_limit(120s)
  (tab, replay) = open_basin(7, 20)
  cow = cast.find(cast.figures(replay, Vector {}), first_of(:cow)).middle()
  expect click_at(tab, mark_on_bowl_7) == thumb_sighted and click_at(tab, cow) == cow_aloft
}

// Where "Push out here" is, if there's room for it even on a phone.
fn words_of(replay: Show) -> Vector? {
  spot = try advice.on(replay)?.mark(replay.bowl)
  reach.place_inside(Pose(replay.bowl), spot, Vector { x: 110.0, y: 25.7 })
}

// The corners of the words, on a wide screen and on a phone, and places along both edges of the
// mark.
fn near_advice(replay: Show) -> List<Vector> {
  words = words_of(replay) else return []
  var near = List<Vector>()
  for (x, y) in [(-1.0, -1.0), (1.0, 1.0), (-1.0, 1.0), (1.0, -1.0)] {
    for (wide, high) in [(67.0, 14.0), (99.0, 22.0)] {
      near.push(words + Vector { x: x * wide, y: y * high })
    }
  }

  for (degrees, y) in [(-18, 3.0), (-9, -3.0), (0, 3.0), (9, -3.0), (18, 3.0)] {
    spot = rim.wrap(replay.bowl.light_side() + degrees * rim.degree)
    near.push(Pose(replay.bowl).point(spot, 1.0 + lip, 1.0).in_picture() + Vector { y })
  }

  near
}

// The picture's own blue says which of those are on the advice.
fn crowded_advice(tab: BrowserTab, replay: Show) -> List<Vector> {
  near_advice(replay).filter(at => {
    reach.figure_at(cast.figures(replay, at), at) is not none and color_at(tab, at) == pencil
  })
}

// Bowls take turns at a wide screen and a phone's, and each waits longer for its mark to come
// round.
fn open_at_advice(seed: Int) -> (BrowserTab, Show) {
  var scout = Show(seed, order: :basin), frames = 0
  while frames < seed or words_of(scout) is none {
    expect scout.is_standing()
    scout.advance(250)
    frames += 1
  }

  open_basin(seed, frames, width: if seed % 2 == 0 { 1280 } else { 390 })
}

test "wherever the basin's advice is printed, pointing names nobody and a press is the thumb's" {
  set_time_limit(240s)
  (tab, start) = open_at_advice(each(0..6))
  (crowded, before) = (crowded_advice(tab, start), clay_toward(tab, start.bowl.light_side()))
  expect not crowded.is_empty()
  for at in 0..crowded.size by 3 { expect not shows_name_tag(tab, start, crowded[at]) }

  var replay = copy start, pushes = 0
  for index in reverse 0..near_advice(start).size {
    // The pointer goes away first, so that no press counts as a repeat.
    point(tab, 20.0, 20.0)
    wait(250ms)
    at = near_advice(replay).get(index) else break
    if color_at(tab, at) != pencil { continue }
    expect click_at(tab, at) == thumb_sighted
    replay.press(Press {
      bearing: replay.bowl.bearing_of(replay.bowl.light_side()),
      is_inside: true,
    })

    replay.let_go()
    pushes += 1
  }

  // After two pushes, the words may have no room left.
  expect pushes >= 2 and clay_toward(tab, start.bowl.light_side()) > before + 95.0
  expect tab.texts(css("b.clay")) == ["the clay {replay.bowl.clay.pull().length().to_fixed(0)}"]
}

// Each push moves the mark, and may end the advice altogether.
test "pressing the basin's advice again and again, with a slide, only ever pushes out" {
  set_time_limit(240s)
  seed = each(6..12)
  (tab, replay) = open_at_advice(seed)
  var rng = random.new(seed), pull = clay_toward(tab, replay.bowl.light_side())
  at = rng.choice(crowded_advice(tab, replay)) else panic("the mark is on the rim")
  if seed % 3 == 0 { tab.click("Resume") }
  for _ in 0..4 {
    point(tab, at.x, at.y)
    tab.pointer_down()
    expect helpers.bulletin(tab) == thumb_sighted
    slide = at + Vector.toward(7.0 * rng.float()) * (60.0 * rng.float())
    point(tab, slide.x, slide.y)
    wait(250ms)
    tab.pointer_up()
    wait(if seed % 3 == 0 { 0s } else { 1s })

    // The diagram's figures are rounded.
    expect clay_toward(tab, replay.bowl.light_side()) > pull - 5.0
    pull = clay_toward(tab, replay.bowl.light_side())
    expect helpers.remark(tab) != spoiled
  }
}

test "clicking Push out here every half second fills the basin, with nobody carried" {
  set_time_limit(300s)
  tab = open_still_page(address: "/?bowl=2")
  var replay = Show(2, order: :basin)
  tab.resize(1280, 900)
  tab.click("Bishop's basin")
  tab.click("Resume")
  while helpers.count(tab) != "3.0" {
    expect replay.bowl.town.now < 45_000
    helpers.play_frames(edit replay, 2)
    spot = replay.bowl.light_side()
    words = Pose(replay.bowl).point(spot, 0.81, 0.62).in_picture()
    if not has_label(tab, words) { continue }
    expect click_at(tab, words) == thumb_sighted
    replay.press(Press { bearing: replay.bowl.bearing_of(spot), is_inside: true })
    replay.let_go()
  }

  tab.click("Fire it")
  helpers.wait_for_paper(tab)
  expect tab.texts(css(".headline"))[0].starts_with("Bishop's basin survives despite ")
  expect tab.has_text(css(".front-page"), "hand that dented the clay is")
  expect not tab.has_text(css(".front-page"), "carried")
  tab.click("Throw the next bowl")
  wait(4s)
  expect tab.texts(css(".shelf li:has(canvas) :is(h3, b)")) == ["Bishop's basin", "3.0"]
  expect helpers.order(tab) == "Rush job"
}

test "only the left button presses the clay" {
  tab = open_still_page(address: "/?bowl=7")
  tab.right_click(helpers.stage())
  expect tab.texts(css("b.clay")) == ["the clay 108"]
  tab.click(helpers.stage())
  expect tab.texts(css("b.clay")) != ["the clay 108"]
}
