import test_tabs { BrowserTab, becomes_true, css, wait }
import ../helpers { open_front_page, readings }
import ../keys
import ../rules/fixtures { run_to_front_page }
import ../rules/show { Show }
import ../rules/vector { Vector }
import ../scene/cast

with test_tabs

test "a collapse freezes a front page, and then everyone climbs out for the next bowl" {
  set_time_limit(120s)
  tab = open_front_page()
  frozen = readings(tab)
  expect frozen[3] == "100%"
  expect tab.texts(css(".kicker")) == ["Bowl flops after {frozen[0]} turns"]
  wait(2s)
  expect readings(tab) == frozen

  tab.click("Save the clipping")
  expect becomes_true(5s, () => tab.downloads().size == 1)
  clipping = tab.downloads()[0]
  expect clipping.name == "daily-revolution-1.png" and clipping.body[1..].starts_with("PNG")

  tab.click("Throw the next bowl")
  expect tab.count(css(".front-page")) == 0 and helpers.bulletin(tab) == "All 200 climb out unhurt"
  tab.type("Speed", "2")
  wait(6s)
  expect helpers.bulletin(tab) == "Nothing can go wrong, says mayor"
  expect readings(tab) == ["0.0", "0.0°", "0", "0%"]
}

test "a front page is filed once, and is still there after a reload" {
  set_time_limit(120s)
  tab = open_front_page()
  (headline, deck) = (tab.texts(css(".headline"))[0], tab.texts(css(".deck"))[0])
  turns = readings(tab)[0]
  wait(1s)
  tab.press("escape")
  expect tab.count(css(".front-page")) == 0
  tab.reload()
  expect tab.texts(css(".back-issues td")) == ["1", headline, deck.cut(',').0, turns]
  expect tab.texts(css(".record b")) == ["Record: {turns} turns"]
}

test "a back issue stays as it was printed, even with a charge that's no longer brought" {
  set_time_limit(120s)
  tab = helpers.open_still_page(address: "/?bowl=7")
  tab.store(:local, "back-issues", helpers.old_archive)
  tab.reload()
  helpers.wreck_bowl(tab)
  tab.reload()
  cells = tab.texts(css(".back-issues td"))
  expect cells[0] == "2"
  expect cells[4..] == ["1", "Sailor left post by air once", "Ada Crock", "12.3"]
}

test "the paper names and circles whoever stepped last in a replay of the same bowl" {
  set_time_limit(120s)
  var replay = Show(7)
  replay.set_speed(16)
  run_to_front_page(edit replay, frame: 250)
  last = replay.bowl.town.last_to_step()
  expect replay.bowl.town.citizens.all(other => other.stepped_at <= last.stepped_at)

  tab = open_front_page()
  expect tab.texts(css(".deck"))[0].starts_with("{last.person.name}, ")
  expect tab.texts(css(".headline"))[0].lower_ascii().starts_with(last.person.trade.title)
  tilt = (10.0 * replay.bowl.tilt_in_degrees()).to_int_clamped()
  runners = replay.bowl.town.panic_count()
  expect readings(tab)[1] == "{tilt / 10}.{tilt % 10}°" and readings(tab)[2] == "{runners}"
  downhill = last.record.times(:went_downhill)
  expect downhill > 1 and tab.has_text(css(".front-page"), "ook {downhill} steps downhill")

  // A quarter of the way along its stroke, the pencil is 64 from the accused's middle.
  on_ring = cast.find(cast.figures(replay, Vector {}), last.person.id).middle()
    + Vector { x: 51.5, y: -37.5 }
  at = on_ring * (tab.bounding_box(css("#evidence")).width / 960.0)
  expect tab.color_at(css("#evidence"), at.x, at.y) == helpers.pencil
}

test "left alone, bowl 7 flops after 8.6 turns, and the baker took the last step" {
  set_time_limit(240s)
  tab = helpers.open_still_page(address: "/?bowl=7")
  tab.click("Resume")
  wait(75s)
  expect tab.texts(css(".kicker")) == ["Bowl flops after 8.6 turns"]
  expect tab.texts(css(".headline")) == ["Baker changed direction 11 times"]
  expect tab.texts(css(".deck"))[0].starts_with("Cuthbert Frit, ")
}

test "a front page keeps its number when a bowl flops in another tab" {
  set_time_limit(120s)
  (first, second) = (open_front_page(), open_front_page())
  expect second.texts(css(".dateline span"))[0] == "Extra, No. 2"
  expect first.texts(css(".dateline span"))[0] == "Extra, No. 1"
}

test "nothing on a front page changes, whatever becomes of the back issues" {
  set_time_limit(120s)
  tab = open_front_page()
  printed = tab.texts(css(".front-page article"))
  later = `{"issues":[{"number":9,"headline":"Moo","accused":"Ida","turns":30}],"record_turns":30}`
  archives: List<Text?> = [later, "not JSON", none]
  for clippings, archive in archives {
    tab.store(:local, "back-issues", archive)
    wait(1s)
    expect tab.texts(css(".front-page article")) == printed
    tab.click("Save the clipping")
    expect becomes_true(5s, () => tab.downloads().size > clippings)
    expect tab.downloads()[clippings].name == "daily-revolution-1.png"
  }
}

// The page just as the flashbulb goes off, before the paper has come spinning in.
fn open_at_flash() -> BrowserTab {
  tab = helpers.open_still_page(address: "/?bowl=7")
  tab.set_reduced_motion(false)
  helpers.wreck_bowl(tab)
  tab
}

fn flashes(tab: BrowserTab) -> Text? { tab.attribute(css(".front-page"), "data-flashes") }

// Escape may have been meant to put someone back.
test "no key puts the paper down while it's spinning in, and then the usual ones do" {
  set_time_limit(120s)
  tab = open_at_flash()
  playing_keys = keys.all.map(command => "{command.keys}")
  for _ in 0..3 {
    for key in playing_keys + ["enter", "space"] {
      tab.press(key)
      expect tab.count(css(".front-page[open]")) == 1
    }

    wait(500ms)
  }

  expect flashes(tab) == "1"
  tab.press(each("escape", "enter", "space"))
  expect helpers.bulletin(tab) == "All 200 climb out unhurt"
}

// Each mix of the modifiers, from "" to "shift+ctrl+alt+meta+".
fn chords() -> List<Text> {
  var mixes: List<Text> = [""]
  for modifier in ["shift", "ctrl", "alt", "meta"] { mixes += mixes.map(mix => "{mix}{modifier}+") }

  mixes
}

// Enough Tabs take the focus out of the paper, where none of its handlers hears a key.
test "wherever the focus is, no key or chord, pressed or held, replays the flash or ends the paper" {
  set_time_limit(240s)
  tab = open_at_flash()
  tab_key = each("tab", "shift+tab")
  for _ in 0..4 {
    for chord in chords() { tab.press("{chord}escape") }
    tab.key_down("shift")
    for _ in 0..5 { tab.press("escape") }
    tab.key_up("shift")
    tab.key_down("escape")
    for _ in 0..3 { tab.key_repeat("escape") }
    tab.key_up("escape")
    wait(250ms)
    expect tab.count(css(".front-page[open]")) == 1 and flashes(tab) == "1"
    tab.press(tab_key)
  }

  for key in ["enter", "space", "backspace", "p", "f"] {
    for chord in ["", "shift+"] { tab.press("{chord}{key}") }
  }

  wait(3s)
  expect tab.count(css(".front-page[open]")) == 1 and flashes(tab) == "1"
  expect tab.bounding_box(css(".front-page[open]")).width == 992.0  // That's its full 62rem.
  tab.press("shift+escape")
  expect tab.count(css(".front-page")) == 0
}

test "there's no flash for someone who has asked for less motion" {
  set_time_limit(120s)
  tab = open_front_page()
  wait(3s)
  expect flashes(tab) == "0"
}

test "a jug that's fired twice, paused and with the mayor in the hand, gets one front page" {
  set_time_limit(240s)
  tab = helpers.open_still_page(address: "/?bowl=1")
  replay = helpers.make_jug(tab)
  tab.click("Pause")
  tab.click("Lift the mayor")
  tab.click("Fire it")
  tab.press("f")
  expect tab.count(css(".notables [aria-pressed=true]")) == 0 and tab.is_visible("Pause")
  expect helpers.bulletin(tab) == "All 200 climb off, grumbling"
  wait(3500ms)
  expect helpers.bulletin(tab) == "Empty bowl goes into the kiln"
  helpers.wait_for_paper(tab)

  last = replay.bowl.town.last_to_step().person
  headline = tab.texts(css(".headline"))[0]
  expect headline.starts_with("Jug survives despite {last.trade.title} who ")
  expect tab.texts(css(".deck"))[0].starts_with("{last.name}, ")
  expect tab.texts(css(".kicker")) == ["Fired after 3.4 steady turns"]
  expect tab.name_of(css("#evidence")) == "The finished pot, with {last.name} circled"
  expect not tab.screen().lower_ascii().contains("flop")
  tab.click("Save the clipping")
  expect becomes_true(5s, () => tab.downloads().size == 1)
  expect tab.downloads()[0].body[1..].starts_with("PNG")

  tab.click("Throw the next bowl")
  wait(4s)
  turns = replay.bowl.turns.to_fixed(1)
  expect helpers.order(tab) == "Bishop's basin" and helpers.count(tab) == "0.0"
  expect tab.texts(css(".back-issues td")) == ["1", "Fired {headline}", last.name, turns]
  expect tab.texts(css(".record b")) == ["Record: {turns} turns"]
  expect tab.texts(css(".shelf li:has(canvas) :is(h3, b)")) == ["Jug", "3.4"]
  expect tab.name_of(css(".shelf canvas")) == "A pot with a spout"
  tab.reload()
  expect helpers.order(tab) == "Bishop's basin" and tab.count(css(".back-issues mark")) == 1
}

test "after a flop, the order stands and the shelf is unchanged" {
  set_time_limit(120s)
  tab = helpers.open_still_page(address: "/?bowl=7")
  tab.click("Rush job")
  helpers.wreck_bowl(tab)
  tab.press("escape")
  wait(6s)
  expect helpers.order(tab) == "Rush job" and tab.count(css(".back-issues mark")) == 0
  tab.reload()
  expect helpers.order(tab) == "Rush job" and tab.stored(:local, "shelf") is none
}

test "a bowl that flops with the cow in the hand lets go of her, and the paper denies the lift" {
  set_time_limit(240s)
  tab = helpers.open_still_page(address: "/?bowl=7")
  tab.click("Lift the cow")
  helpers.wreck_bowl(tab, within: 60s)
  expect tab.texts(css(".kicker")) == ["Bowl flops after 2.8 turns"]
  expect tab.texts(css(".headline")) == ["Inspector made for where trouble used to be"]
  expect tab.texts(css(".deck"))[0].starts_with("Mortimer Hobnail, ")
  expect tab.has_text(css(".front-page"), "hand that carried people about")
  expect tab.count(css(".notables [aria-pressed=true]")) == 0
}

test "between a flop and the next bowl, the reports follow along, and no order can be picked" {
  set_time_limit(120s)
  tab = open_front_page()
  expect helpers.remark(tab) == "The bowl has flopped."
  tab.click("Throw the next bowl")
  tab.press_in("Jug", "enter")
  var reports = List<(Text, Text)>()
  for _ in 0..24 {
    report = (helpers.bulletin(tab), helpers.remark(tab))
    if reports.last() != report { reports.push(report) }
    wait(250ms)
  }

  expect reports == [
    ("All 200 climb out unhurt", "The bowl has flopped."),
    ("New bowl declared unfloppable", "The new bowl isn't turning yet."),
    ("Nothing can go wrong, says mayor", "Counting. The kiln wants three."),
  ]

  expect helpers.order(tab) == "Porridge bowl"
  tab.reload()
  expect helpers.order(tab) == "Porridge bowl"
}
