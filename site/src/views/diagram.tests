import test_tabs { BrowserTab, css }
import ../helpers { open_still_page }

with test_tabs

fn arrow_degrees(tab: BrowserTab, name: Str) -> Int? {
  transform = try tab.attribute(css("g.{name} path"), "transform")
  (try transform.strip_prefix("rotate(")?.strip_suffix(")")).to_int()
}

test "the crowd's pull loses the cow's share when she's lifted" {
  tab = open_still_page()
  expect tab.texts(css("b.crowd")) == ["the crowd pulls 342"] and arrow_degrees(tab, "crowd") == 165

  // 342 grains at 165 degrees, less 200 at 200 degrees, is 213 at 132 degrees.
  tab.press("1")
  expect tab.texts(css("b.crowd")) == ["the crowd pulls 213"] and arrow_degrees(tab, "crowd") == 132
}

test "denting the near side swings the clay's pull to the far side" {
  tab = open_still_page()
  expect tab.texts(css("b.clay")) == ["the clay 108"]
  for _ in 0..20 { tab.press("d") }
  expect arrow_degrees(tab, "clay") is some(-115..=-65)
}
