import test_tabs { wait }
import ./helpers { open_still_page, wreck_bowl }

type Ear { notes: Int = 0, long_notes: Int = 0 }

Ear is Brass {
  fn blow(edit self, _note: F64, _droop: F64, seconds: F64) {
    @notes += 1
    if seconds > 1.0 { @long_notes += 1 }
  }
}

with test_tabs, Brass = Ear {}

test "with the sound on, the band plays its march, and wilts once at the flop" {
  set_time_limit(120s)
  tab = open_still_page(address: "/?bowl=7")
  tab.click("Sound")
  wreck_bowl(tab)
  expect Brass.notes > 20 and Brass.long_notes == 4
}

test "no note starts before the sound is turned on, or after it's turned off" {
  set_time_limit(120s)
  tab = open_still_page(address: "/?bowl=7")
  tab.click("Resume")
  wait(1s)
  expect Brass.notes == 0
  tab.click("Sound")
  wait(1s)
  heard = Brass.notes
  expect heard > 0
  tab.click("Sound")
  tab.click("Pause")
  wreck_bowl(tab)
  expect Brass.notes == heard
}

test "the band stops for a firing, and doesn't wilt" {
  set_time_limit(240s)
  tab = open_still_page(address: "/?bowl=1")
  tab.click("Sound")
  _ = helpers.make_jug(tab)
  tab.press("f")
  heard = Brass.notes
  helpers.wait_for_paper(tab)
  tab.press("escape")
  wait(2s)
  expect heard > 20 and Brass.notes == heard and Brass.long_notes == 0
}
