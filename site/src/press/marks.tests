import test_tabs { BrowserTab, TestColor, css, role, wait }
import ../helpers { click_at, color_at, has_label, open_still_page, pencil, play_frames }
import ../rules/notables { Notable }
import ../scene/pose { lip }

with test_tabs

test "the blue mark is across the bowl from the weight that's left, even before the lift" {
  var without_cow = Bowl(7)
  without_cow.town.lift(Notable.cow.id())
  across = rim.spot_at((without_cow.pull() * -1.0).angle())
  at = Pose(without_cow).point(across, 1.0 + lip, 1.0).in_picture()

  tab = open_still_page(address: "/?bowl=7")
  wait(500ms)
  expect tab.texts(css("button:has(mark) b")) == ["cow"] and color_at(tab, at) == pencil
  tab.click("Lift the cow")
  wait(500ms)
  expect color_at(tab, at) == pencil
}

test "for the basin, the advice is the thumb at the light side, and nobody says Move me" {
  set_time_limit(120s)
  bowl = Bowl(7)

  // This is near the end of the mark that's clear of the cow's.
  at = Pose(bowl)
    .point(rim.spot_at((bowl.pull() * -1.0).angle() + 0.25), 1.0 + lip, 1.0)
    .in_picture()
  tab = open_still_page(address: "/?bowl=7")
  wait(500ms)
  expect tab.is_visible("Move me") and color_at(tab, at) != pencil
  tab.click("Bishop's basin")
  expect not tab.is_visible("Move me")
  wait(500ms)
  expect color_at(tab, at) == pencil
  expect tab.has_text(css("figcaption"), "Push the clay out at the blue mark")
}

const no_spout = "It needs a spout. Push one place out."

// Runs a page until the thumb's mark is within 10° of this bearing, and gives the mark's spot.
fn await_mark(tab: BrowserTab, edit replay: Show, bearing: F64) -> Spot {
  tab.click("Resume")
  while rim.distance(replay.bowl.light_side(), replay.bowl.spot_at(bearing)) > 10 * rim.degree {
    play_frames(edit replay, 1)
  }

  tab.click("Pause")
  replay.bowl.light_side()
}

// Where "Push out here" goes for a mark at this spot.
fn words_at(replay: Show, spot: Spot) -> Vector {
  Pose(replay.bowl).point(spot, 0.81, 0.62).in_picture()
}

test "Push out here shows at the back, where pressing it pushes out, and not on the near side" {
  set_time_limit(120s)
  tab = open_still_page(address: "/?bowl=7")
  var replay = Show(7)
  tab.click("Bishop's basin")
  near = await_mark(tab, edit replay, camera.near_side)
  pose = Pose(replay.bowl)
  expect color_at(tab, pose.point(near, 1.0 + lip, 1.0).in_picture()) == pencil
  expect not has_label(tab, pose.rim_at(near) + Vector { y: 56.0 })
  expect not has_label(tab, words_at(replay, near))

  far = await_mark(tab, edit replay, -camera.near_side)
  expect has_label(tab, words_at(replay, far))
  for _ in 0..3 {
    expect click_at(tab, words_at(replay, far)) == "Enormous thumb sighted"
  }

  // Only pushes outward can have made a spout.
  tab.click("Jug")
  expect helpers.remark(tab) != no_spout
}

test "the jug has no Push out here, and three ordinary presses in its place make a spout" {
  set_time_limit(120s)
  tab = open_still_page(address: "/?bowl=7")
  var replay = Show(7)
  tab.click("Bishop's basin")
  _ = await_mark(tab, edit replay, camera.near_side)
  far = await_mark(tab, edit replay, -camera.near_side)
  tab.click("Jug")
  for _ in 0..3 {
    expect helpers.remark(tab) == no_spout
    _ = click_at(tab, words_at(replay, far))
  }

  expect helpers.remark(tab) != no_spout
  wait(250ms)
  expect not has_label(tab, words_at(replay, far))
}

test "for the basin, nothing asks for the weight of someone who's held" {
  set_time_limit(120s)
  var without_cow = Bowl(7)
  without_cow.town.lift(Notable.cow.id())
  (pose, wanted) = (Pose(without_cow), without_cow.light_side())
  mark = pose.point(wanted, 1.0 + lip, 1.0).in_picture()
  words = pose.rim_at(wanted) + Vector { y: 56.0 }

  tab = open_still_page(address: "/?bowl=7")
  tab.click("Bishop's basin")
  tab.click("Lift the cow")
  for order in ["Bishop's basin", "Porridge bowl", "Bishop's basin"] {
    tab.click(order)
    wait(250ms)
    is_basin = order == "Bishop's basin"
    expect (color_at(tab, mark) == pencil) != is_basin
    expect has_label(tab, words) != is_basin
      and tab.is_visible(role(:button, "Put back")) == is_basin
  }

  tab.click("Put back")
  wait(250ms)
  expect helpers.remark(tab) == "Paused, so the count is held."
  expect color_at(tab, pose.point(Bowl(7).light_side(), 1.0 + lip, 1.0).in_picture()) == pencil
  expect tab.has_text(css("figcaption"), "Use your thumb") and not has_label(tab, words)
}

test "the clay that's giving way is labeled once it has sagged past 40%, and not before" {
  set_time_limit(120s)
  tab = open_still_page(address: "/?bowl=7")
  var replay = Show(7)
  tab.type("Speed", "16")
  replay.set_speed(16)
  tab.click("Resume")
  for least_sag in [0.2, 0.4] {
    while replay.bowl.clay.worst_sag() <= least_sag { play_frames(edit replay, 1) }

    // These are in the label's top margin, and are too many to be all on red dots.
    label = Pose(replay.bowl).rim_at(replay.bowl.clay.weakest_spot()) - Vector { y: 84.0 }
    is_labeled = [-40.0, -21.0, -2.0, 17.0, 36.0].all(x => {
      color_at(tab, label + Vector { x }) == TestColor { r: 214, g: 61, b: 31, a: 255 }
    })

    expect is_labeled == (least_sag == 0.4)
  }
}
