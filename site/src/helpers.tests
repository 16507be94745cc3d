import test_tabs { BrowserTab, becomes_true, css, open_blank_tab }

// Four frames a second is the fewest at which the bowl keeps time.
pub fn open_page() -> BrowserTab {
  tab = open_blank_tab()
  tab.set_frame_rate(4)
  tab.visit("/")
  tab
}

// The turns, the lean, the number in a panic, and the sag.
pub fn readings(tab: BrowserTab) -> List<Text> { tab.texts(css(".readings dd")) }

// The page as it is before the wheel has moved, when everyone is at their own address.
pub fn open_still_page(address: Str = "/") -> BrowserTab {
  tab = open_blank_tab()
  tab.set_frame_rate(4)
  tab.set_reduced_motion(true)
  tab.add_touch_screen()
  tab.visit(address)
  tab
}

pub fn bulletin(tab: BrowserTab) -> Text { tab.texts(css(".bulletin b")).join("") }

pub fn stage() -> Text { css(".stage canvas") }

// Converts a length in the picture, which is 960 wide, to pixels on the screen.
pub fn on_screen(tab: BrowserTab, length: F64) -> F64 {
  length * tab.bounding_box(stage()).width / 960.0
}

pub fn point(tab: BrowserTab, x: F64, y: F64) {
  tab.point_at(stage(), on_screen(tab, x), on_screen(tab, y))
}

// Sets a still page going at full speed, until the front page comes.
pub fn wreck_bowl(tab: BrowserTab) {
  tab.type("Speed", "16")
  tab.click("Resume")
  expect becomes_true(40s, () => tab.count(css(".front-page")) == 1)
}

// With less motion, the front page comes without spinning, and can be read at once.
pub fn open_front_page() -> BrowserTab {
  tab = open_still_page(address: "/?bowl=7")
  wreck_bowl(tab)
  tab
}

// What a visitor's browser kept from when the paper still charged people with being lifted.
pub const old_archive = `{"record_turns":12.3,"issues":[`
  + `{"number":1,"headline":"Sailor left post by air once","accused":"Ada Crock","turns":12.3}]}`

pub fn count(tab: BrowserTab) -> Text { tab.texts(css(".count b")).join("") }
pub fn remark(tab: BrowserTab) -> Text { tab.texts(css(".remark")).join("") }
pub fn order(tab: BrowserTab) -> Text { tab.texts(css(".orders [aria-pressed=true]")).join("") }
