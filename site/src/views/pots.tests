import json
import test_tabs { BrowserTab, css, wait }
import ../helpers { open_still_page, play_frames }
import ../rules/fixtures { at_count }
import ../rules/orders { forged_pot }
import ../rules/shelf { Shelf }
import ../rules/show { Show }

with test_tabs

const empty = "None fired yet"

fn labels(tab: BrowserTab) -> List<Text> { tab.texts(css(".shelf p")) }

fn shelf_of(pots: [Pot]) -> Text {
  var shelf = Shelf()
  for pot in pots { shelf.offer(pot) }
  json.encode(shelf)
}

// Fires a porridge bowl at this count, and stops at its front page.
fn fire_at(tab: BrowserTab, edit replay: Show, tenths: Int) -> Pot {
  tab.click("Porridge bowl")
  replay.pick(:porridge_bowl)
  helpers.tend(tab, edit replay, tenths)
  expect replay.bowl.turns < 11.0
  tab.click("Fire it")
  replay.fire()
  while replay.phase is not :front_page(_, _) { play_frames(edit replay, 1) }
  replay.phase.pot() else panic("it was fired")
}

test "the best of three pots survives a reload, and a spoiled shelf takes nothing with it" {
  set_time_limit(600s)
  tab = open_still_page(address: "/?bowl=1")
  tab.store(:local, "back-issues", helpers.old_archive)
  tab.reload()
  expect labels(tab) == [empty, empty, empty, empty]

  var replay = Show(1), pots = List<Pot>()
  tab.click("Resume")
  for (tenths, best) in [(34, "3.4"), (50, "5.0"), (41, "5.0")] {
    if not pots.is_empty() {
      tab.click("Throw the next bowl")
      replay.put_down_paper()
      while not replay.is_standing() { play_frames(edit replay, 1) }
    }

    pots.push(fire_at(tab, edit replay, tenths))
    expect labels(tab)[0] == "{best} steady turns"
  }

  tab.reload()
  expect labels(tab) == ["5.0 steady turns", empty, empty, empty] and helpers.order(tab) == "Jug"
  saved = json.decode<Shelf>(tab.stored(:local, "shelf") else "").pots.values()
  expect saved.size == 1 and saved[0].tenths == 50
  for index, panel in saved[0].clay.panels {
    expect panel.radius().is_near(pots[1].clay.panels[index].radius(), 1e-6)
  }

  issues = tab.texts(css(".back-issues td"))
  expect issues.size == 4 * 4 and tab.count(css(".back-issues mark")) == 3
  expect tab.texts(css(".record b")) == ["Record: 12.3 turns"]

  for spoiled in [
    "not JSON",
    `{"pots":[["jug",{"order":"jug","tenths":40,"clay":{"panels":[]}}]]}`,
  ] {
    tab.store(:local, "shelf", spoiled)
    tab.reload()
    expect labels(tab) == [empty, empty, empty, empty] and helpers.order(tab) == "Jug"
    expect tab.texts(css(".back-issues td")) == issues
    expect tab.texts(css(".record b")) == ["Record: 12.3 turns"]
    tab.click("Resume")
    wait(1s)
    expect helpers.readings(tab)[0] == "0.1"
  }
}

test "a worse pot doesn't replace another tab's better one, even before this tab has heard of it" {
  set_time_limit(240s)
  tab = open_still_page(address: "/?bowl=1")
  _ = helpers.make_jug(tab)
  tab.click("Fire it")
  theirs = shelf_of([forged_pot(:jug, 35, 9), forged_pot(:rush_job, 123, 9)])
  tab.store(:local, "shelf", theirs, is_heard: false)
  helpers.wait_for_paper(tab)
  tab.reload()
  expect labels(tab) == [empty, "3.5 steady turns", empty, "12.3 steady turns"]
  expect tab.stored(:local, "shelf") == theirs
}

// How many of some points, at the right of a pot's picture, are inked.
fn ink_at_spout(tab: BrowserTab) -> Int {
  scale = tab.bounding_box(css(".shelf canvas")).width / width
  var inked = 0
  for y in 165..205 by 5 {
    if tab.color_at(css(".shelf canvas"), 418.0 * scale, F64(y) * scale).g < 200 { inked += 1 }
  }

  inked
}

test "a jug's spout stands out on the shelf, where a round pot leaves bare paper" {
  set_time_limit(120s)
  tab = open_still_page()
  tab.store(:local, "shelf", shelf_of([forged_pot(:jug, 30, 1)]))
  wait(250ms)
  expect tab.name_of(css(".shelf canvas")) == "A pot" and ink_at_spout(tab) == 0

  var show = at_count(:jug, 34)
  show.fire()
  tab.store(:local, "shelf", shelf_of([show.phase.pot() else panic("it was fired")]))
  wait(250ms)
  expect labels(tab) == [empty, "3.4 steady turns", empty, empty]
  expect tab.name_of(css(".shelf canvas")) == "A pot with a spout" and ink_at_spout(tab) >= 4
}

test "a saved pot of an absurd size doesn't break the page" {
  set_time_limit(120s)
  tab = open_still_page()
  size = each("1e308", "-1e308", "1e6")
  absurd = shelf_of([forged_pot(:jug, Int.max_value(), 1)]).replace(`"dent":0,`, "\"dent\":{size},")
  expect absurd.contains(size)
  tab.store(:local, "shelf", absurd)
  tab.reload()
  tab.click("Resume")
  wait(1s)
  expect helpers.readings(tab)[0] == "0.1" and tab.browser_messages().is_empty()
}
