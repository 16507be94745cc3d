import test_tabs { css }
import ./helpers { open_still_page }

with test_tabs

test "the keys can push a dent back out" {
  tab = open_still_page(address: "/?bowl=7")
  tab.press("d")
  expect tab.texts(css("b.clay")) != ["the clay 108"]
  tab.press("o")
  expect tab.texts(css("b.clay")) == ["the clay 108"]
}

test "the keys can lift an ordinary citizen" {
  tab = open_still_page()
  tab.press("n")
  tab.press("up")
  expect helpers.bulletin(tab).ends_with("lifted by collar")
  expect tab.count(css(".notables [aria-pressed=true]")) == 0
}

test "the keys are listed in a window that's narrow, or zoomed in" {
  tab = helpers.open_page()
  tab.resize(500, 400)
  expect tab.is_visible("Dent the near side")
}
