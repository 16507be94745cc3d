import ../rules/bowl
import ../rules/census { first_of }
import ../rules/fixtures { at_count, in_a_panic }

fn figure_of(show: Show, trade: Trade, aim: Vector = Vector {}) -> Figure {
  figures(show, aim).first_where(figure => figure.trade == trade) else panic("they're missing")
}

test "all two hundred stay in the picture, through a collapse and onto the next bowl" {
  var show = Show(each(1..=4))
  show.set_speed(each(bowl.usual_speed, 11, bowl.fastest))
  while show.phase is not :rising {
    show.put_down_paper()
    show.advance(200)
    citizens = figures(show, Vector {}).filter(figure => figure.trade is not none)
    expect Set.of(citizens.map(figure => figure.id)).size == 200
    expect citizens.all(
      figure => 0.0 < figure.middle().x < 960.0 and 0.0 < figure.middle().y < 720.0
    )
  }
}

test "everyone is out of the mud and on their feet before the next bowl rises" {
  var show = Show(1)
  show.set_speed(bowl.fastest)
  while show.phase is not :climbing_out {
    show.put_down_paper()
    show.advance(200)
  }

  expect figures(show, Vector {}).all(figure => figure.sunk > 0.0)
  show.advance(2990)
  expect show.phase == :climbing_out
  for figure in figures(show, Vector {}) {
    expect figure.sunk == 0.0 and figure.stance == :standing and figure.angle == 0.0
  }
}

test "the cow is drawn where she stands, and the wheel carries her round" {
  var show = Show(1)

  // She lives at 200 degrees, which is on the left. She keeps to the camera's side of the road,
  // and the clay is up to a twentieth out of round.
  expect figure_of(show, :cow).feet.x.is_near(480.0 - 345.0 * 0.94 * 0.93, 20.0)
  show.set_speed(2)
  show.advance(15_000)
  expect figure_of(show, :cow).feet.x.is_near(480.0 + 345.0 * 0.94 * 1.07, 20.0)
}

test "whoever is lifted hangs above the pointer" {
  var show = Show(1)
  show.lift(first_of(:cow))
  aim = Vector { x: 300.0, y: 100.0 }
  expect figure_of(show, :cow, aim: aim).feet == Vector { x: 300.0, y: 66.0 }
}

test "a nun who was caught in mid-stride is drawn where she's put" {
  var show = Show(1)
  nun = first_of(:nun)
  while show.bowl.town.citizens[nun].last_stride.abs() < 4 * degree { show.advance(10) }
  show.lift(nun)
  show.set_down(pi / 2.0)
  landing = pose_of(show).rim_at(show.bowl.spot_at(pi / 2.0))
  expect find(figures(show, Vector {}), nun).feet.x.is_near(landing.x, 1.0)
}

test "whoever is set down stands just there, wherever in a step they were caught" {
  var show = in_a_panic(1, 150)
  show.advance(each(0, 35, 70, 105))
  for id in 0..200 {
    show.lift(id)
    show.set_down(F64(id))
  }

  for citizen in show.bowl.town.citizens {
    figure = find(figures(show, Vector {}), citizen.person.id)
    expect figure.feet == place_on_rim(citizen.person, pose_of(show), citizen.spot).in_picture()
    expect figure.stance == :standing
  }
}

test "the band doesn't pile up when it's carried to the edge of the picture" {
  var show = Show(1)
  show.lift(first_of(:drum_major))
  drawn = figures(show, Vector { x: 0.0, y: 300.0 })
  expect Set.of(List.filled_by(12, id => find(drawn, id).feet.x.to_int_clamped())).size == 12
}

test "a party in the hand keeps its shape and stays in view, wherever it's carried" {
  var show = Show(1)
  lifted = first_of(each(Trade.drummer, Trade.piano_mover, Trade.cow))
  show.lift(lifted)
  aim = Vector { x: each(0.0, 40.0, 135.0, 825.0, 920.0, 960.0), y: each(0.0, 65.0, 300.0, 720.0) }
  (drawn, usual) = (figures(show, aim), figures(show, Vector { x: 480.0, y: 360.0 }))
  shift = find(drawn, lifted).feet - find(usual, lifted).feet
  for citizen in show.bowl.town.citizens.filter(it => it.is_held) {
    figure = find(drawn, citizen.person.id)
    expect (figure.feet - find(usual, figure.id).feet - shift).length() < 0.001
    expect 0.0 < figure.middle().x < 960.0 and 0.0 < figure.middle().y < 720.0
  }
}

test "all two hundred wait on the bench from before the kiln until the next bowl, and then climb on" {
  var show = at_count(:jug, 30, seed: each(1..=2))
  show.lift(first_of(:mayor))
  show.fire()
  var waits = 0
  while not show.is_standing() {
    citizens = figures(show, Vector {}).filter(figure => figure.trade is not none)
    expect Set.of(citizens.map(figure => figure.id)).size == 200
    expect citizens.all(
      figure => 0.0 < figure.middle().x < 960.0 and 0.0 < figure.middle().y < 720.0
    )
    if show.phase is :entering_kiln(_) | :front_page(_, _) | :cooling(_) {
      waits += 1
      expect citizens.all(figure => figure.stance == :standing and figure.feet.y >= 560.0)
    }

    if show.phase is :climbing_on and show.elapsed == 2900 {
      for citizen in show.bowl.town.citizens {
        home = on_rim(citizen, pose_of(show), 0).feet
        expect (find(citizens, citizen.person.id).feet - home).length() < 30.0
      }
    }

    show.put_down_paper()
    show.advance(100)
  }

  expect waits > 20
}
