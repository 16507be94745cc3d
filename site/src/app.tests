import test_tabs { css, open_blank_tab, wait }
import ./helpers { open_page, readings }

with test_tabs

test "the wheel turns at the speed that the slider says" {
  set_time_limit(120s)
  tab = open_page()
  tab.type("Speed", "3")
  expect tab.texts(css(".speed")) == ["3 turns a minute"]
  wait(10s)
  expect readings(tab)[0] == "0.5"
}

test "a long gap between frames counts as a quarter of a second" {
  set_time_limit(120s)
  tab = helpers.open_still_page(address: "/?bowl=7")
  tab.set_frame_rate(1)
  tab.type("Speed", "6")
  tab.click("Resume")
  wait(20s)
  expect readings(tab)[0] == "0.5"
}

test "bowl numbers start again after a million" {
  set_time_limit(120s)
  tab = helpers.open_still_page(address: each("/?bowl=7", "/?bowl=1000007"))
  helpers.wreck_bowl(tab)
  expect tab.texts(css(".kicker")) == ["Bowl flops after 1.8 turns"]
  expect tab.texts(css(".headline")) == ["Sweep changed direction once"]
  expect tab.texts(css(".deck"))[0].starts_with("Basil Muddle, ")
}

test "an address whose bowl isn't a number starts some bowl" {
  tab = helpers.open_still_page(address: "/?bowl=teapot")
  tab.click("Resume")
  wait(1s)
  expect readings(tab)[0] == "0.1" and tab.browser_messages().is_empty()
}

test "Pause stops everything until Resume" {
  set_time_limit(120s)
  tab = open_page()
  wait(3s)
  tab.click("Pause")
  before = readings(tab)
  wait(3s)
  expect readings(tab) == before
  tab.click("Resume")
  wait(1s)
  expect readings(tab) != before
}

test "someone who has asked for less motion gets a still picture at first" {
  tab = open_blank_tab()
  tab.set_reduced_motion(true)
  tab.visit("/")
  wait(1s)
  expect readings(tab) == ["0.0", "0.0°", "0", "0%"] and tab.is_visible("Resume")
}

test "the page fits a phone" {
  tab = open_page()
  tab.resize(340, 700)
  expect not tab.overflows_horizontally(css("html"))
}

// The widths include both sides of each of style.css's breakpoints.
test "at every width, the record is on the first screen, and nothing scrolls sideways" {
  set_time_limit(120s)
  tab = helpers.open_still_page()
  tab.store(:local, "back-issues", helpers.old_archive)
  tab.reload()
  for width in [320, 360, 390, 544, 545, 640, 736, 737, 800, 1024, 1056, 1057, 1280, 1920, 2560] {
    tab.resize(width, 600)
    expect tab.texts(css(".record b")) == ["Record: 12.3 turns"]
    box = tab.bounding_box(css(".record"))
    expect 0.0 <= box.x <= F64(width) - box.width and 0.0 <= box.y <= 600.0 - box.height
    for neighbor in ["h1", ".stage"] { expect not box.overlaps(tab.bounding_box(css(neighbor))) }
    expect not tab.overflows_horizontally(css("html, .record"))
  }
}

test "the band is silent until it's asked to play" {
  tab = open_page()
  expect tab.attribute("Sound", "aria-pressed") == "false"
  tab.click("Sound")
  wait(1s)
  expect tab.attribute("Sound", "aria-pressed") == "true" and tab.browser_messages().is_empty()
}

test "random clicks and keys don't break the page" {
  set_time_limit(180s)
  helpers.open_still_page().run_random_steps(30)
}

test "on a small phone, the picture, the count and Fire it are all on the first screen" {
  set_time_limit(120s)
  tab = helpers.open_still_page()
  tab.store(:local, "back-issues", helpers.old_archive)
  tab.press("1")
  tab.press("down")  // The basin now has the longest complaint that there is.
  for order in ["Jug", "Bishop's basin"] {
    tab.click(order)
    for (width, height) in [(320, 480), (360, 560), (390, 660)] {
      tab.resize(width, height)
      top = tab.bounding_box(css(".paper")).y
      for part in [".stage canvas", ".count", ".fire", ".remark", ".needs"] {
        box = tab.bounding_box(css(part))
        expect 0.0 <= box.x <= F64(width) - box.width and box.y - top + box.height <= F64(height)
      }

      expect not tab.overflows_horizontally(css("html, .docket, .orders button"))
    }
  }
}

test "at every width, Move me is clear of the cow" {
  set_time_limit(120s)
  tab = helpers.open_still_page(address: "/?bowl=7")
  for width in [320, 360, 390, 544, 545, 800, 1056, 1057, 1920] {
    tab.resize(width, 600)
    cow = tab.bounding_box(css(".notables button:has(mark) .portrait"))
    expect not tab.bounding_box(css(".notables mark")).overlaps(cow)
    expect not tab.overflows_horizontally(css(".notables mark"))
  }
}

test "on a phone, a back issue's headline has the full width of its card" {
  set_time_limit(120s)
  tab = helpers.open_still_page()
  tab.store(:local, "back-issues", helpers.old_archive)
  tab.reload()
  for width in [320, 360, 390] {
    tab.resize(width, 600)
    headline = tab.bounding_box(css(".back-issues td", text: "Sailor left post by air once"))
    turns = tab.bounding_box(css(".back-issues td", text: "12.3"))
    expect headline.width >= F64(width) - 40.0 and turns.y >= headline.y + headline.height
    expect not tab.overflows_horizontally(css("html, .back-issues td"))
  }
}
