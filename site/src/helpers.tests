import test_tabs { BrowserTab, css, open_blank_tab }

// Four frames a second is the fewest at which the bowl keeps time.
pub fn open_page() -> BrowserTab {
  tab = open_blank_tab()
  tab.set_frame_rate(4)
  tab.visit("/")
  tab
}

// The turns, the lean, the number in a panic, and the sag.
pub fn readings(tab: BrowserTab) -> List<Text> { tab.texts(css(".readings dd")) }
