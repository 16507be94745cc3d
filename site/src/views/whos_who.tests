import test_tabs { BrowserTab, TestColor, css, role, wait }
import ../helpers { color_at, has_label, open_still_page, pencil, play_frames, point }
import ../rules/bowl { Bowl }
import ../rules/rim { Spot }
import ../rules/show { Show }
import ../rules/vector { Vector }
import ../scene/camera
import ../scene/pose { Pose, lip }

with test_tabs

test "each party's weight is the sum of its members'" {
  tab = open_still_page()
  weights: List<Text> = ["200 grains", "180 grains", "110 grains", "120 grains", "40 grains"]
  expect tab.texts(css(".weight")) == weights
}

test "the hand holds one party at a time, and Escape puts it back" {
  tab = open_still_page()
  tab.click("Lift the band")
  expect helpers.bulletin(tab) == "Band declines to break formation"
  tab.click("Lift the piano")
  expect tab.texts(css(".notables [aria-pressed=true] b")) == ["piano"]
  tab.press("escape")
  expect tab.count(css(".notables [aria-pressed=true]")) == 0
}

test "the keys carry the cow round from the left to the back" {
  tab = open_still_page()
  tab.press("1")
  for _ in 0..5 { tab.press("right") }
  tab.press("down")
  expect tab.count(css(".notables [aria-pressed=true]")) == 0
  point(tab, 508.0, 158.0)
  tab.pointer_down()
  expect helpers.bulletin(tab) == "Local cow lifted by collar"
}

test "once the cow is near the light side, the only advice left is a small trim" {
  tab = open_still_page(address: "/?bowl=23")
  expect tab.texts(css("button:has(mark) b")) == ["cow"]
  tab.click(css(".notables button:has(mark)"))
  for _ in 0..8 { tab.press("right") }  // This takes the cow to the mark, beside the piano.
  tab.press("down")
  wait(1s)
  expect tab.texts(css("button:has(mark) b")) == ["mayor"]
}

test "the blue mark is across the bowl from the weight that's left, even before the lift" {
  var without_cow = Bowl(7)
  without_cow.town.lift(Notable.cow.id())
  across = rim.spot_at((without_cow.pull() * -1.0).angle())
  at = Pose(without_cow).point(across, 1.0 + lip, 1.0).in_picture()

  tab = open_still_page(address: "/?bowl=7")
  wait(500ms)
  expect tab.texts(css("button:has(mark) b")) == ["cow"] and color_at(tab, at) == pencil
  tab.click("Lift the cow")
  wait(500ms)
  expect color_at(tab, at) == pencil
}

test "for the basin, the advice is the thumb at the light side, and nobody says Move me" {
  set_time_limit(120s)
  bowl = Bowl(7)

  // This is near the end of the mark that's clear of the cow's.
  at = Pose(bowl)
    .point(rim.spot_at((bowl.pull() * -1.0).angle() + 0.25), 1.0 + lip, 1.0)
    .in_picture()
  tab = open_still_page(address: "/?bowl=7")
  wait(500ms)
  expect tab.is_visible("Move me") and color_at(tab, at) != pencil
  tab.click("Bishop's basin")
  expect not tab.is_visible("Move me")
  wait(500ms)
  expect color_at(tab, at) == pencil
  expect tab.has_text(css("figcaption"), "Push the clay out at the blue mark")
}

// Runs a page until the thumb's mark is within 10° of this bearing, and gives the mark's spot.
fn await_mark(tab: BrowserTab, edit replay: Show, bearing: F64) -> Spot {
  tab.click("Resume")
  while rim.distance(replay.bowl.light_side(), replay.bowl.spot_at(bearing)) > 10 * rim.degree {
    play_frames(edit replay, 1)
  }

  tab.click("Pause")
  replay.bowl.light_side()
}

test "Push out here shows at the back, where pressing it pushes out, and not on the near side" {
  set_time_limit(120s)
  tab = open_still_page(address: "/?bowl=7")
  var replay = Show(7)
  tab.click("Bishop's basin")
  near = await_mark(tab, edit replay, camera.near_side)
  pose = Pose(replay.bowl)
  expect color_at(tab, pose.point(near, 1.0 + lip, 1.0).in_picture()) == pencil
  expect not has_label(tab, pose.rim_at(near) + Vector { y: 56.0 })
  expect not has_label(tab, pose.point(near, 0.81, 0.62).in_picture())

  far = await_mark(tab, edit replay, -camera.near_side)
  at = Pose(replay.bowl).point(far, 0.81, 0.62).in_picture()
  expect has_label(tab, at)
  tab.click("Jug")
  for _ in 0..3 {
    expect helpers.remark(tab) == "It needs a spout. Push one place out."
    point(tab, at.x, at.y)
    tab.pointer_down()
    tab.pointer_up()
  }

  expect helpers.remark(tab) != "It needs a spout. Push one place out."
}

test "a finger can put back someone who would spoil the basin" {
  tab = open_still_page()
  tab.tap("Bishop's basin")
  tab.tap("Lift the cow")
  tab.tap("Put back")
  expect tab.count(css(".notables [aria-pressed=true]")) == 0
  expect helpers.remark(tab) == "Paused, so the count is held."
}

test "for the basin, nothing asks for the weight of someone who's held" {
  set_time_limit(120s)
  var without_cow = Bowl(7)
  without_cow.town.lift(Notable.cow.id())
  (pose, wanted) = (Pose(without_cow), without_cow.light_side())
  mark = pose.point(wanted, 1.0 + lip, 1.0).in_picture()
  words = pose.rim_at(wanted) + Vector { y: 56.0 }

  tab = open_still_page(address: "/?bowl=7")
  tab.click("Bishop's basin")
  tab.click("Lift the cow")
  for order in ["Bishop's basin", "Porridge bowl", "Bishop's basin"] {
    tab.click(order)
    wait(250ms)
    is_basin = order == "Bishop's basin"
    expect (color_at(tab, mark) == pencil) != is_basin
    expect has_label(tab, words) != is_basin
      and tab.is_visible(role(:button, "Put back")) == is_basin
  }

  tab.click("Put back")
  wait(250ms)
  expect helpers.remark(tab) == "Paused, so the count is held."
  expect color_at(tab, pose.point(Bowl(7).light_side(), 1.0 + lip, 1.0).in_picture()) == pencil
  expect tab.has_text(css("figcaption"), "Use your thumb") and not has_label(tab, words)
}

test "the clay that's giving way is labeled once it has sagged past 40%, and not before" {
  set_time_limit(120s)
  tab = open_still_page(address: "/?bowl=7")
  var replay = Show(7)
  tab.type("Speed", "16")
  replay.set_speed(16)
  tab.click("Resume")
  for least_sag in [0.2, 0.4] {
    while replay.bowl.clay.worst_sag() <= least_sag { play_frames(edit replay, 1) }

    // These are in the label's top margin, and are too many to be all on red dots.
    label = Pose(replay.bowl).rim_at(replay.bowl.clay.weakest_spot()) - Vector { y: 84.0 }
    is_labeled = [-40.0, -21.0, -2.0, 17.0, 36.0].all(x => {
      color_at(tab, label + Vector { x }) == TestColor { r: 214, g: 61, b: 31, a: 255 }
    })

    expect is_labeled == (least_sag == 0.4)
  }
}

test "carrying whoever is marked to the blue mark calms a panic on the page itself" {
  set_time_limit(240s)
  tab = open_still_page(address: "/?bowl=11")
  tab.click("Resume")
  var replay = Show(11)
  while replay.bowl.town.panic_count() < 60 { play_frames(edit replay, 4) }
  expect helpers.bulletin(tab) == "High side not where it was left"

  // This visitor uses the buttons, and takes a second over each carry and two between them.
  for _ in 0..12 {
    if notables.most_in_the_way(replay.bowl) is some(notable) {
      tab.click("Lift {notable.title}")
      replay.lift(notable.id())
      play_frames(edit replay, 4)
      helpers.set_down_at_mark(tab, edit replay)
    }

    play_frames(edit replay, 8)
  }

  expect helpers.bulletin(tab) == "Calm on the rim; editor inconsolable"
  expect helpers.readings(tab)[0] == replay.bowl.turns.to_fixed(1)

  // The panic wouldn't have ended by itself.
  var untended = Bowl(11)
  untended.run(replay.bowl.town.now)
  expect untended.town.panic_count() >= 60
}
