import test_tabs { becomes_true, css, wait }
import ../helpers { open_front_page, readings }

with test_tabs

test "a collapse freezes a front page, and then everyone climbs out for the next bowl" {
  set_time_limit(120s)
  tab = open_front_page()
  frozen = readings(tab)
  expect frozen[3] == "100%"
  expect tab.texts(css(".kicker")) == ["Bowl flops after {frozen[0]} turns"]
  wait(2s)
  expect readings(tab) == frozen

  tab.click("Save the clipping")
  expect becomes_true(5s, () => tab.downloads().size == 1)
  clipping = tab.downloads()[0]
  expect clipping.name == "daily-revolution-1.png" and clipping.body[1..].starts_with("PNG")

  tab.click("Throw the next bowl")
  expect tab.count(css(".front-page")) == 0 and helpers.bulletin(tab) == "All 200 climb out unhurt"
  tab.type("Speed", "2")
  wait(6s)
  expect helpers.bulletin(tab) == "Nothing can go wrong, says mayor"
  expect readings(tab) == ["0.0", "0°", "0", "0%"]
}

test "a front page is filed once, and is still there after a reload" {
  set_time_limit(120s)
  tab = open_front_page()
  (headline, deck) = (tab.texts(css(".headline"))[0], tab.texts(css(".deck"))[0])
  turns = readings(tab)[0]
  wait(1s)
  tab.press("escape")
  expect tab.count(css(".front-page")) == 0
  tab.reload()
  expect tab.texts(css(".back-issues td")) == ["1", headline, deck.cut(',').0, turns]
  expect tab.texts(css(".record b")) == ["Record: {turns} turns"]
}
