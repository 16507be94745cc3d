import test_tabs { BrowserTab, css, wait }
import ../helpers { count, open_still_page, order, remark }
import ../rules/fixtures { make_spout }
import ../rules/show { Show }

with test_tabs

const not_met = "The earlier turns didn't meet this order."

test "a newcomer starts with the porridge bowl, and each order says what it needs" {
  set_time_limit(120s)
  tab = open_still_page()
  expect order(tab) == "Porridge bowl" and count(tab) == "0.0"
  needs = [
    ("Jug", "the wheel at 7 or faster, and a spout pushed out by 15%."),
    ("Bishop's basin", "the wheel at 7 or faster, and nobody ever set down."),
    ("Rush job", "the wheel at 12 or faster."),
    ("Porridge bowl", "the wheel at 7 or faster."),
  ]

  for (title, words) in needs {
    tab.press_in(title, "enter")
    expect order(tab) == title and tab.texts(css(".needs")) == ["{title}: {words}"]
  }
}

test "the order survives a reload, and another tab's choice doesn't disturb this one" {
  set_time_limit(120s)
  (first, second) = (open_still_page(), open_still_page())
  first.click("Rush job")
  wait(500ms)
  expect order(second) == "Porridge bowl"
  second.reload()
  expect order(second) == "Rush job"
  second.store(:local, "order", `"teapot"`)
  second.reload()
  expect order(second) == "Porridge bowl"
}

test "the page says why it isn't counting" {
  set_time_limit(120s)
  tab = open_still_page(address: "/?bowl=7")
  expect remark(tab) == "Paused, so the count is held."
  tab.type("Speed", "2")
  tab.click("Resume")
  wait(4s)
  expect count(tab) == "0.0" and remark(tab) == "The wheel is too slow."
  tab.type("Speed", "16")
  wait(4s)
  expect count(tab) == "0.0" and remark(tab) == "It leans by 3° or more."
}

test "the jug needs a spout until the third push" {
  set_time_limit(120s)
  tab = open_still_page()
  tab.click("Jug")
  for _ in 0..3 {
    expect remark(tab) == "It needs a spout. Push one place out."
    tab.press("o")
  }

  expect remark(tab) == "Paused, so the count is held."
}

test "the bishop hears of a setting down that was done under another order" {
  set_time_limit(120s)
  tab = open_still_page()
  tab.press("1")
  tab.press("down")
  tab.click("Bishop's basin")
  tab.click("Resume")
  wait(1s)
  expect count(tab) == "0.0" and remark(tab) == "Someone has been set down on this bowl."
}

test "a pause holds the count, firing too soon does nothing, and a slow moment loses it" {
  set_time_limit(240s)
  tab = open_still_page(address: "/?bowl=1")
  var replay = Show(1)
  tab.click("Resume")
  helpers.tend(tab, edit replay, 25)
  expect count(tab) == "2.5" and remark(tab) == "Counting. The kiln wants three."
  tab.click("Pause")
  wait(10s)
  tab.press("1")
  tab.press("f")
  expect count(tab) == "2.5" and tab.attribute("Fire it", "aria-disabled") == "true"
  expect tab.is_visible("Resume") and helpers.bulletin(tab) == "Local cow lifted by collar"
  tab.press("escape")
  tab.click("Resume")
  tab.type("Speed", "6")
  wait(250ms)
  tab.type("Speed", "7")
  wait(250ms)
  expect count(tab) == "0.0"
}

test "a paused jug says that it has lost its spout, and nothing fires or resumes it till that's back" {
  set_time_limit(300s)
  tab = open_still_page(address: "/?bowl=1")
  var replay = Show(1, order: :jug)
  tab.click("Jug")
  for _ in 0..3 { tab.press("o") }
  make_spout(edit replay)

  // Six slow seconds don't count, and so the spout is back within the keys' reach at 3.4.
  tab.type("Speed", "6")
  replay.set_speed(6)
  tab.click("Resume")
  for _ in 0..24 { helpers.tend_for_a_frame(tab, edit replay) }
  tab.type("Speed", "7")
  replay.set_speed(7)
  helpers.tend(tab, edit replay, 34)
  tab.click("Pause")
  for _ in 0..2 { tab.press("d") }
  expect count(tab) == "3.4" and remark(tab) == "It needs a spout. Push one place out."
  expect tab.attribute("Fire it", "aria-disabled") == "true"
  tab.press_in("Fire it", "enter")
  tab.press("f")
  wait(1s)
  expect count(tab) == "3.4" and remark(tab) == "It needs a spout. Push one place out."
  expect tab.is_visible("Resume")

  for _ in 0..2 { tab.press("o") }
  tab.click("Fire it")
  helpers.wait_for_paper(tab)
  expect tab.texts(css(".headline"))[0].starts_with("Jug survives ")
  expect tab.texts(css(".kicker")) == ["Fired after 3.4 steady turns"]
}

test "a jug at 3.4 is fired as a porridge bowl, and the paper, the shelf and the next bowl go by that" {
  set_time_limit(300s)
  tab = open_still_page(address: "/?bowl=1")
  _ = helpers.make_jug(tab)
  tab.click("Porridge bowl")
  expect count(tab) == "3.4" and remark(tab) == "Fire it, or risk it for a better pot."
  tab.click("Fire it")
  helpers.wait_for_paper(tab)
  expect tab.texts(css(".headline"))[0].starts_with("Porridge bowl survives ")
  expect tab.texts(css(".kicker")) == ["Fired after 3.4 steady turns"]

  tab.click("Throw the next bowl")
  wait(4s)
  expect order(tab) == "Jug" and count(tab) == "0.0"
  tab.reload()
  expect order(tab) == "Jug"
  expect tab.texts(css(".shelf li:has(canvas) :is(h3, b)")) == ["Porridge bowl", "3.4"]
  expect tab.name_of(css(".shelf canvas")) == "A pot with a spout"
}

test "picking an order that a paused bowl doesn't meet shows 0.0, and says what's lacking" {
  set_time_limit(300s)
  tab = open_still_page(address: "/?bowl=1")
  var replay = Show(1)
  tab.click("Resume")
  helpers.tend(tab, edit replay, 35)
  tab.click("Pause")
  expect count(tab) == "3.5"
  tab.click("Rush job")
  expect count(tab) == "0.0" and remark(tab) == "The wheel is too slow."
  tab.click("Porridge bowl")
  expect count(tab) == "0.0" and tab.attribute("Fire it", "aria-disabled") == "true"
}

// A porridge bowl that has been paused at 3.5, and its replay. This many tenths were made at 7, and
// the rest at 12.
fn pause_at_three_and_a_half(tenths_at_seven: Int) -> (BrowserTab, Show) {
  tab = open_still_page(address: "/?bowl=1")
  var replay = Show(1)
  tab.click("Resume")
  helpers.tend(tab, edit replay, tenths_at_seven)
  if tenths_at_seven < 35 {
    tab.type("Speed", "12")
    replay.set_speed(12)
    helpers.tend(tab, edit replay, 35)
  }

  tab.click("Pause")
  expect count(tab) == "3.5"
  (tab, replay)
}

test "a need that's met just before the pick loses the count, and the page says why" {
  set_time_limit(300s)
  (tab, _) = pause_at_three_and_a_half(35)
  picked = each("Rush job", "Jug")
  if picked == "Jug" {
    for _ in 0..3 { tab.press("o") }
  } else {
    tab.type("Speed", "12")
  }

  tab.click(picked)
  expect count(tab) == "0.0" and remark(tab) == not_met
  wait(10s)
  expect remark(tab) == not_met

  // That's the longest remark that there is.
  for (width, height) in [(320, 480), (360, 560), (390, 660)] {
    tab.resize(width, height)
    box = tab.bounding_box(css(".needs"))
    expect box.y - tab.bounding_box(css(".paper")).y + box.height <= F64(height)
  }
}

test "a pick that keeps part of the count says so too, for three seconds of turning" {
  set_time_limit(300s)
  (tab, paused) = pause_at_three_and_a_half(15)
  var replay = copy paused
  tab.click("Rush job")
  expect count(tab) == "2.0" and remark(tab) == not_met
  tab.click("Resume")
  for _ in 0..11 { helpers.tend_for_a_frame(tab, edit replay) }
  expect remark(tab) == not_met
  helpers.tend_for_a_frame(tab, edit replay)
  expect count(tab) == "2.6" and remark(tab) == "Counting. The kiln wants three."
}

test "a pick that keeps the whole of a paused count says that it's held" {
  set_time_limit(300s)
  tab = open_still_page(address: "/?bowl=1")
  _ = helpers.make_jug(tab)
  tab.click("Pause")
  tab.click("Porridge bowl")
  expect count(tab) == "3.4" and remark(tab) == "Paused, so the count is held."
}
