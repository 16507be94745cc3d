import ./camera
import ../rules/orders

fn cue_of(show: Show) -> Cue {
  at_spot(show.bowl, show.bowl.spot_at(-camera.near_side), Vector { x: 70.0, y: 15.4 })
    else panic("there's room at the back")
}

test "a cue takes a press anywhere on its mark's stroke or its words, and none that's clear of them" {
  show = Show(each(0..4), order: :basin)
  (cue, pose) = (cue_of(show), Pose(show.bowl))
  cues = Cues { printed: cue }
  back = show.bowl.spot_at(-camera.near_side)
  for along in -18 * degree..=18 * degree by 25 {
    at = pose.point(rim.wrap(back + along), 1.0 + lip, 1.0).in_picture()
    for y in [-4.5, 4.5] { expect cues.under(show, at + Vector { y }) == cue }
    for y in [-10.0, 10.0] { expect cues.under(show, at + Vector { y }) is none }
  }

  corner = Vector { x: each(-70.0, 70.0), y: each(-15.4, 15.4) }
  expect cues.under(show, cue.words + corner) == cue
  expect cues.under(show, cue.words + corner * 1.1) is none
  expect Cues().under(show, cue.words) is none
}

type Ending = pointer_leaves | press_elsewhere | two_seconds_pass | another_order | firing

test "a push can be repeated after its cue has gone, until the visitor or the wheel moves on" {
  var show = orders.at_count(:basin, 30)
  (cue, elsewhere) = (cue_of(show), Vector { x: 480.0, y: 520.0 })
  var cues = Cues { printed: cue }
  cues.note_press(show, cue.words)
  cues.printed = none

  // The two seconds begin when the thumb comes off.
  show.press(cue.press)
  show.advance(250)
  cues.note_time(show)
  show.let_go()
  show.advance(2000)
  cues.note_time(show)
  cues.note_move(cue.mark[0] + Vector { y: 12.0 }, false)
  expect cues.under(show, cue.words) == cue and cues.under(show, elsewhere) is none

  match each(Ending.all) {
    :pointer_leaves => cues.note_move(elsewhere, false)
    :press_elsewhere => cues.note_press(show, elsewhere)
    :two_seconds_pass => show.advance(1)
    :another_order => show.pick(:porridge_bowl)
    :firing => show.fire()
  }

  cues.note_time(show)
  expect cues.under(show, cue.words) is none
}

test "a push that has slid can be repeated where it ended" {
  show = Show(1, order: :basin)
  cue = cue_of(show)
  var cues = Cues { printed: cue }
  end = cue.words + Vector { y: 60.0 }
  cues.note_press(show, cue.words)
  expect cues.under(show, end) is none
  cues.note_move(end, true)
  expect cues.under(show, end) == cue
}
