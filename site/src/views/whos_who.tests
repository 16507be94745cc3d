import test_tabs { css, wait }
import ../helpers { open_still_page, play_frames, point }
import ../rules/bowl { Bowl }
import ../rules/show { Show }

with test_tabs

test "each party's weight is the sum of its members'" {
  tab = open_still_page()
  weights: List<Text> = ["200 grains", "180 grains", "110 grains", "120 grains", "40 grains"]
  expect tab.texts(css(".weight")) == weights
}

test "the hand holds one party at a time, and Escape puts it back" {
  tab = open_still_page()
  tab.click("Lift the band")
  expect helpers.bulletin(tab) == "Band declines to break formation"
  tab.click("Lift the piano")
  expect tab.texts(css(".notables [aria-pressed=true] b")) == ["piano"]
  tab.press("escape")
  expect tab.count(css(".notables [aria-pressed=true]")) == 0
}

test "the keys carry the cow round from the left to the back" {
  tab = open_still_page()
  tab.press("1")
  for _ in 0..5 { tab.press("right") }
  tab.press("down")
  expect tab.count(css(".notables [aria-pressed=true]")) == 0
  point(tab, 508.0, 158.0)
  tab.pointer_down()
  expect helpers.bulletin(tab) == "Local cow lifted by collar"
}

test "once the cow is near the light side, the only advice left is a small trim" {
  tab = open_still_page(address: "/?bowl=23")
  expect tab.texts(css("button:has(mark) b")) == ["cow"]
  tab.click(css(".notables button:has(mark)"))
  for _ in 0..8 { tab.press("right") }  // This takes the cow to the mark, beside the piano.
  tab.press("down")
  wait(1s)
  expect tab.texts(css("button:has(mark) b")) == ["mayor"]
}

test "carrying whoever is marked to the blue mark calms a panic on the page itself" {
  set_time_limit(240s)
  tab = open_still_page(address: "/?bowl=11")
  tab.click("Resume")
  var replay = Show(11)
  while replay.bowl.town.panic_count() < 60 { play_frames(edit replay, 4) }
  expect helpers.bulletin(tab) == "High side not where it was left"

  // This visitor uses the buttons, and takes a second over each carry and two between them.
  for _ in 0..12 {
    if notables.most_in_the_way(replay.bowl) is some(notable) {
      tab.click("Lift {notable.title}")
      replay.lift(notable.id())
      play_frames(edit replay, 4)
      helpers.set_down_at_mark(tab, edit replay)
    }

    play_frames(edit replay, 8)
  }

  expect helpers.bulletin(tab) == "Calm on the rim; editor inconsolable"
  expect helpers.readings(tab)[0] == replay.bowl.turns.to_fixed(1)

  // The panic wouldn't have ended by itself.
  var untended = Bowl(11)
  untended.run(replay.bowl.town.now)
  expect untended.town.panic_count() >= 60
}
