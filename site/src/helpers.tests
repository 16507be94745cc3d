import test_tabs { BrowserTab, TestColor, becomes_true, css, open_blank_tab, wait }
import ./rules/fixtures { make_spout }
import ./rules/notables
import ./rules/show { Show }
import ./rules/vector { Vector }
import ./scene/pose { Pose }
import ./scene/reach

// Four frames a second is the fewest at which the bowl keeps time.
pub fn open_page() -> BrowserTab {
  tab = open_blank_tab()
  tab.set_frame_rate(4)
  tab.visit("/")
  tab
}

// The turns, the lean, the number in a panic, and the sag.
pub fn readings(tab: BrowserTab) -> List<Text> { tab.texts(css(".readings dd")) }

// The page as it is before the wheel has moved, when everyone is at their own address.
pub fn open_still_page(address: Str = "/") -> BrowserTab {
  tab = open_blank_tab()
  tab.set_frame_rate(4)
  tab.set_reduced_motion(true)
  tab.add_touch_screen()
  tab.visit(address)
  tab
}

pub fn bulletin(tab: BrowserTab) -> Text { tab.texts(css(".bulletin b")).join("") }

pub fn stage() -> Text { css(".stage canvas") }

// Converts a length in the picture, which is 960 wide, to pixels on the screen.
pub fn on_screen(tab: BrowserTab, length: F64) -> F64 {
  length * tab.bounding_box(stage()).width / 960.0
}

pub fn point(tab: BrowserTab, x: F64, y: F64) {
  tab.point_at(stage(), on_screen(tab, x), on_screen(tab, y))
}

// Gives the bulletin for the moment that the button was down.
pub fn click_at(tab: BrowserTab, at: Vector) -> Text {
  point(tab, at.x, at.y)
  tab.pointer_down()
  news = bulletin(tab)
  tab.pointer_up()
  news
}

pub const pencil = TestColor { r: 20, g: 86, b: 196, a: 255 }

pub fn color_at(tab: BrowserTab, at: Vector) -> TestColor {
  tab.color_at(stage(), on_screen(tab, at.x), on_screen(tab, at.y))
}

// This is in a label's top margin, above its words.
pub fn has_label(tab: BrowserTab, at: Vector) -> Bool {
  [-50.0, 0.0, 50.0].all(x => color_at(tab, at + Vector { x, y: -12.0 }) == pencil)
}

pub fn wait_for_paper(tab: BrowserTab, within: Duration = 8s) {
  expect becomes_true(within, () => tab.count(css(".front-page")) == 1)
}

// Sets a still page going at full speed, until the front page comes.
pub fn wreck_bowl(tab: BrowserTab, within: Duration = 40s) {
  tab.type("Speed", "16")
  tab.click("Resume")
  wait_for_paper(tab, within: within)
}

// With less motion, the front page comes without spinning, and can be read at once.
pub fn open_front_page() -> BrowserTab {
  tab = open_still_page(address: "/?bowl=7")
  wreck_bowl(tab)
  tab
}

// What a visitor's browser kept from when the paper still charged people with being lifted.
pub const old_archive = `{"record_turns":12.3,"issues":[`
  + `{"number":1,"headline":"Sailor left post by air once","accused":"Ada Crock","turns":12.3}]}`

pub fn count(tab: BrowserTab) -> Text { tab.texts(css(".count b")).join("") }
pub fn remark(tab: BrowserTab) -> Text { tab.texts(css(".remark")).join("") }
pub fn order(tab: BrowserTab) -> Text { tab.texts(css(".orders [aria-pressed=true]")).join("") }

// Lets the page run, and keeps a replay in step with its four frames a second.
pub fn play_frames(edit replay: Show, frames: Int) {
  wait(250ms * frames)
  for _ in 0..frames { replay.advance(250) }
}

// Clicks the blue mark, to set down whoever is held. The replay says where that is, since the page
// only draws it.
pub fn set_down_at_mark(tab: BrowserTab, edit replay: Show) {
  mark = Pose(replay.bowl).rim_at(replay.bowl.light_side())
  _ = click_at(tab, mark)
  replay.set_down(replay.bowl.bearing_of(reach.nearest_spot(Pose(replay.bowl), mark)))
}

// Takes the advice every two seconds, on a running page and in its replay, until the count has
// reached this many tenths. Unlike the visitors of rules/visitors.tests, it works the page's own
// keys and pointer. It loses no time in the air, so that a test gets its count soon.
pub fn tend(tab: BrowserTab, edit replay: Show, tenths: Int) {
  while replay.job.tenths() < tenths { tend_for_a_frame(tab, edit replay) }
}

pub fn tend_for_a_frame(tab: BrowserTab, edit replay: Show) {
  expect replay.is_standing()
  if replay.bowl.town.now % 2000 == 0 and notables.most_in_the_way(replay.bowl) is some(notable) {
    tab.press("{Int(notable) + 1}")
    replay.lift(notable.id())
    set_down_at_mark(tab, edit replay)
  }

  play_frames(edit replay, 1)
}

// Sets a still page for bowl 1 going as a jug, and tends it until its count is 3.4.
pub fn make_jug(tab: BrowserTab) -> Show {
  var replay = Show(1, order: :jug)
  tab.click("Jug")
  for _ in 0..3 { tab.press("o") }
  make_spout(edit replay)
  tab.press("p")
  tend(tab, edit replay, 34)
  replay
}
