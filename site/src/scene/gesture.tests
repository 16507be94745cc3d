import ../rules/fixtures { at_count }
import ../rules/rim { degree }
import ./camera
import ./cue { at_spot }
import ./pose { lip }

fn cue_of(show: Show) -> Cue {
  at_spot(show.bowl, show.bowl.spot_at(-camera.near_side), Vector { x: 70.0, y: 15.4 })
    else panic("there's room at the back")
}

test "a cue takes a press anywhere on its mark's stroke or its words, and none that's clear of them" {
  show = Show(each(0..4), order: :basin)
  (cue, pose) = (cue_of(show), Pose(show.bowl))
  gesture = Gesture { printed_cue: cue }
  back = show.bowl.spot_at(-camera.near_side)
  for along in -18 * degree..=18 * degree by 25 {
    at = pose.point(rim.wrap(back + along), 1.0 + lip, 1.0).in_picture()
    for y in [-4.5, 4.5] { expect gesture.cue_under(show, at + Vector { y }) == cue }
    for y in [-10.0, 10.0] { expect gesture.cue_under(show, at + Vector { y }) is none }
  }

  corner = Vector { x: each(-70.0, 70.0), y: each(-15.4, 15.4) }
  expect gesture.cue_under(show, cue.words + corner) == cue
  expect gesture.cue_under(show, cue.words + corner * 1.1) is none
  expect Gesture().cue_under(show, cue.words) is none
}

type Ending = pointer_leaves | press_elsewhere | two_seconds_pass | another_order | firing

test "a push can be repeated after its cue has gone, until the visitor or the wheel moves on" {
  var show = at_count(:basin, 30)
  (cue, elsewhere) = (cue_of(show), Vector { x: 480.0, y: 520.0 })
  var gesture = Gesture { printed_cue: cue }
  expect gesture.press(show, 1, cue.words) == :press(cue.press)
  gesture.printed_cue = none

  // The two seconds begin when the thumb comes off.
  show.press(cue.press)
  show.advance(250)
  gesture.keep_time(show)
  expect gesture.release(show, cue.words) == :let_go
  show.let_go()
  show.advance(2000)
  gesture.keep_time(show)
  expect gesture.move(show, cue.mark[0] + Vector { y: 12.0 }) is none
  expect gesture.cue_under(show, cue.words) == cue and gesture.cue_under(show, elsewhere) is none

  match each(Ending.all) {
    :pointer_leaves => _ = gesture.move(show, elsewhere)
    :press_elsewhere => _ = gesture.press(show, 1, elsewhere)
    :two_seconds_pass => show.advance(1)
    :another_order => show.pick(:porridge_bowl)
    :firing => show.fire()
  }

  gesture.keep_time(show)
  expect gesture.cue_under(show, cue.words) is none
}

test "a push that has slid can be repeated where it ended" {
  show = Show(1, order: :basin)
  cue = cue_of(show)
  var gesture = Gesture { printed_cue: cue }
  end = cue.words + Vector { y: 60.0 }
  expect gesture.press(show, 1, cue.words) == :press(cue.press)
  expect gesture.cue_under(show, end) is none
  _ = gesture.move(show, end)
  expect gesture.cue_under(show, end) == cue
}

test "a press that began on a cue keeps to it, and one that began on the clay follows the pointer" {
  var show = Show(1, order: :basin)
  (cue, near_wall, sky) = (cue_of(show), Vector { x: 480.0, y: 520.0 }, Vector { x: 20.0, y: 20.0 })
  var gesture = Gesture { printed_cue: cue }
  is_on_cue = each(true, false)
  start = if is_on_cue { cue.words } else { near_wall + Vector { x: 40.0 } }
  gesture.press(show, 1, start)?.perform(edit show)
  some(:press(press)) = gesture.move(show, near_wall) else panic("the thumb is still on the clay")
  expect (press == cue.press) == is_on_cue and press.is_inside == is_on_cue
  expect gesture.move(show, sky) == :let_go
}
