import ../rules/fixtures { at_count }
import ../rules/orders
import ../rules/rim { degree }
import ./cast

test "the bowl is empty before the kiln comes, and is all inside it before the door shuts" {
  var show = at_count(each(orders.Order.jug, :basin), 30)
  show.fire()
  var has_shut = false
  while show.phase is not :climbing_on {
    show.put_down_paper()
    show.advance(100)
    oven = of(show) else continue

    // A hat or a tuba reaches up to 50 above its owner's feet, before scaling.
    for figure in cast.figures(show, Vector {}) {
      expect figure.feet.y - 50.0 * figure.scale > floor
    }

    if oven.shut == 0.0 { continue }
    has_shut = true
    for degrees in 0..360 by 10 {
      at = cast.pose_of(show).rim_at(degrees * degree)
      expect (at - Vector { x: oven.x, y: arch_start }).length() < mouth_radius and at.y < floor
    }
  }

  expect has_shut
}

test "there's no kiln for a bowl that flops" {
  var show = Show(1)
  show.set_speed(16)
  while show.phase is not :rising {
    show.put_down_paper()
    show.advance(200)
    expect of(show) is none
  }
}
