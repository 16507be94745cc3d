import ./census { first_of, people }
import ./fixtures { at_count, in_a_panic, run_to_front_page, run_to_next_bowl }
import ./rim
import ./story
import ./visitors { keep_level }

fn at_front_page(seed: Int) -> Show {
  var show = Show(seed)
  show.set_speed(bowl.fastest)
  run_to_front_page(edit show)
  show
}

fn Show.spots(self) -> List<Int> { @bowl.town.citizens.map(citizen => Int(citizen.spot)) }
fn Show.held_count(self) -> Int { @bowl.town.citizens.count(citizen => citizen.is_held) }

test "the front page stays frozen, whatever the hand tries" {
  var show = at_front_page(1)
  before = show
  show.lift(7)
  show.press(Press { bearing: 0.0, is_inside: true })
  show.set_speed(2)
  show.advance(60_000)
  expect show.phase == before.phase and show.spots() == before.spots()
  expect show.bowl.clay == before.bowl.clay and show.bowl.speed == 16 and show.held_count() == 0
}

test "everyone is on the next bowl, even a cow who was in the air when the last one fell" {
  var show = Show(1)
  show.set_speed(bowl.fastest)
  show.lift(first_of(:cow))
  run_to_front_page(edit show)
  show.put_down_paper()
  show.put_down_paper()
  expect show.phase == :landing
  run_to_next_bowl(edit show)
  expect show.bowl.town.citizens.map(citizen => citizen.person) == people
  expect show.held_count() == 0 and show.hand == :empty and show.bowl.clay.worst_sag() == 0.0
}

test "each bowl has a shape of its own, and the wheel keeps its speed" {
  var show = Show(1), shapes = List<List<F64>>()
  show.set_speed(bowl.fastest)
  for _ in 0..4 {
    shape = show.bowl.clay.panels.map(panel => panel.radius())
    expect not shapes.has(shape) and show.bowl.speed == bowl.fastest
    shapes.push(shape)
    run_to_front_page(edit show)
    run_to_next_bowl(edit show)
  }
}

test "lifting a second party puts the first back exactly where it was" {
  var show = Show(1)
  before = show.spots()
  show.lift(first_of(:drummer))
  show.lift(first_of(:cow))
  expect show.held_count() == 1 and show.spots() == before
}

test "on a wheel that has turned, a party lands under the hand, or goes back where it was" {
  var show = Show(1)
  show.set_speed(3)
  show.advance(5000)  // That's a quarter of a turn.
  id = first_of(each(census.Trade.cow, :drummer, :piano_mover))
  before = show.spots()
  show.lift(id)
  show.let_go()
  expect show.spots() == before
  show.lift(id)
  show.set_down(0.0)
  expect show.bowl.town.middle_of_party(id) == 270 * rim.degree
  expect show.bowl.town.citizens[id].was_lifted
}

fn Show.carry(edit self, id: Id, bearing: F64) {
  @lift(id)
  @set_down(bearing)
}

fn Show.a_runner(self) -> Id {
  runner = @bowl.town.citizens.first_where(citizen => citizen.plan.errand == :running_for_high_side)
  runner?.person.id else panic("there's a panic")
}

test "lifting a runner, the band and the piano, and putting them back, changes nothing" {
  var untouched = in_a_panic(7, 50)
  var show = copy untouched
  for id in [show.a_runner(), first_of(:drummer), first_of(:piano_mover)] { show.lift(id) }
  show.let_go()
  run_to_front_page(edit show)
  run_to_front_page(edit untouched)
  expect show.bowl.town.now == untouched.bowl.town.now and show.spots() == untouched.spots()

  (:front_page(charge, _), :front_page(usual, _)) =
    (show.phase, untouched.phase) else panic("both papers are out")
  expect story.flop_headline(charge) == story.flop_headline(usual)
  expect story.of(show.bowl, charge, :flop).paragraphs[2].contains("carried people about")
}

test "whoever is put straight back, and whenever, everyone goes where they would have" (
  seed: u8,
  lifts: [(Id, Id, Bool); 6],
) {
  var show = Show(seed), untouched = Show(seed)
  for (first, second, has_just_landed) in lifts {
    if has_just_landed {
      show.carry(first, 1.0)
      untouched.carry(first, 1.0)
    }

    show.advance(1500)
    untouched.advance(1500)
    show.lift(first)
    show.lift(second)
    show.let_go()
  }

  show.advance(16_000)
  untouched.advance(16_000)
  expect show.spots() == untouched.spots() and show.bowl.lean == untouched.bowl.lean
}

test "however long a runner dangles, she's put back with her spot, her home and her errand" {
  var show = in_a_panic(7, 50)
  id = show.a_runner()
  before = show.bowl.town.citizens[id]
  show.lift(id)
  show.advance(each(100, 30_000))
  show.let_go()
  after = show.bowl.town.citizens[id]
  expect (after.spot, after.home, after.plan) == (before.spot, before.home, before.plan)
  expect not after.is_held
}

test "a band that's put back marches when it would have, but setting it down starts a new wait" {
  (is_put_back, wait) = each((true, 5000), (false, 15_000))
  var show = Show(1)
  show.set_speed(bowl.slowest)
  band = first_of(:drummer)
  show.carry(band, 0.0)
  show.advance(10_000)
  show.lift(band)
  if is_put_back { show.let_go() } else { show.set_down(show.bowl.bearing_of(0)) }
  show.advance(wait - 1)
  expect show.bowl.town.middle_of_party(band) == 0
  show.advance(140)  // That's one beat.
  expect show.bowl.town.middle_of_party(band) > 0
}

test "time crawls while someone dangles" {
  var show = Show(1)
  show.lift(50)
  show.advance(1000)
  expect show.bowl.town.now == 250
}

test "time crawls just as slowly at 200 frames a second" {
  var show = Show(1)
  show.lift(50)
  for _ in 0..200 { show.advance(5) }
  expect show.bowl.town.now == 250
}

test "the bowl keeps time to a millisecond, however that's cut into frames" (frames: [u8; 20]) {
  var show = Show(1)
  (hand, pace) = each(
    (Hand.empty, 1.0),
    (Hand.pressing(Press { bearing: 0.0, is_inside: true }), 1.0),
    (Hand.holding(50), 0.25),
  )

  match hand {
    :empty => {}
    :pressing(press) => show.press(press)
    :holding(id) => show.lift(id)
  }

  var watched = 0
  for frame in frames {
    show.advance(frame)
    watched += frame
    expect (F64(show.bowl.town.now) - F64(watched) * pace).abs() < 1.0
  }
}

test "a thumb dents outward from inside and inward from outside, once however it's wiggled" {
  (is_inside, depth) = each((true, 0.07), (false, -0.07))
  var show = Show(1)
  for _ in 0..3 { show.press(Press { bearing: 0.0, is_inside }) }
  expect show.bowl.clay.panels[0].dent.is_near(depth, 0.003)
}

test "a thumb that's held still smears the clay that passes under it" {
  var show = Show(1)
  show.press(Press { bearing: 0.0, is_inside: false })
  for _ in 0..100 { show.advance(20) }
  show.let_go()
  for _ in 0..100 { show.advance(20) }

  // Two seconds bring 84 degrees of rim past the thumb, which is the last eleven panels.
  panels = show.bowl.clay.panels
  expect panels[37..].all(panel => panel.dent < -0.02)
  expect not panels[6..32].any(panel => panel.is_dented())
}

test "the editor varies his charges" {
  var show = at_front_page(1), deeds = Set<Deed>()
  for _ in 0..5 {
    if show.phase is :front_page(charge, _) { _ = deeds.add(charge.deed) }
    show.put_down_paper()
    run_to_front_page(edit show)
  }

  expect deeds.size >= 4
}

test "the cow and the strongwoman never step, and aren't blamed, wherever they're carried" {
  var show = Show(each(1..=3))
  show.set_speed(each(bowl.usual_speed, bowl.fastest))
  ballast = [first_of(:cow), first_of(:strongwoman)]
  if each(none, some(0.0), some(3.0)) is some(bearing) {
    for id in ballast { show.carry(id, bearing) }
  }

  run_to_front_page(edit show)
  for id in ballast { expect show.bowl.town.citizens[id].stepped_at == 0 }
  expect show.phase is :front_page(charge, _) and not ballast.has(charge.accused.person.id)
}

test "short of three steady turns, firing does nothing, and nothing ever fires by itself" {
  var show = at_count(:porridge_bowl, 29)
  show.lift(first_of(:mayor))
  before = show
  show.fire()
  expect show.phase == :standing and show.hand == before.hand and show.job == before.job
  show.let_go()
  keep_level(edit show, 20_000)
  expect show.job.tenths() > 50 and show.phase == :standing and show.phase.pot() is none
}

test "a bowl that flops while it's level has no count left, and can't be fired" {
  var show = at_count(:porridge_bowl, 30)
  show.bowl.clay.panels[0].sag = 0.9999
  show.bowl.clay.panels[0].strain = 2.0
  show.advance(20)
  show.fire()
  expect show.bowl.tilt_in_degrees() < 3.0 and show.job.tenths() == 0
  expect show.phase == :flopping and show.phase.pot() is none
}

test "a jug that's fired twice over, with the mayor in the hand, makes one pot and one paper" {
  var show = at_count(:jug, 34)
  show.lift(first_of(:mayor))
  before = show
  show.fire()
  expect show.hand == :empty and show.held_count() == 0 and show.spots() == before.spots()

  var phases = List<Phase>()
  while not show.is_standing() {
    if phases.last() != show.phase { phases.push(show.phase) }
    if show.phase is :front_page(charge, _) {
      expect charge.accused == before.bowl.town.last_to_step()
      expect charge.accused.record.times(charge.deed) > 0
      expect show.bowl.speed == 7 and show.bowl.turns == before.bowl.turns
      pot = show.phase.pot() else panic("it was fired")
      expect (pot.order, pot.tenths, pot.clay) == (Order.jug, 34, before.bowl.clay)
      show.put_down_paper()
      continue
    }

    show.fire()
    show.pick(:rush_job)
    show.set_speed(2)
    show.press(Press { bearing: 0.0, is_inside: true })
    show.advance(100)
  }

  expect phases
    is [:climbing_off(_), :entering_kiln(_), :front_page(_, _), :cooling(_), :climbing_on]
  expect show.job == Job(:basin) and show.phase.pot() is none and show.held_count() == 0
  expect show.bowl.town.citizens.map(citizen => citizen.person) == people
  expect not show.bowl.town.citizens.any(citizen => citizen.was_set_down)
}

test "each order leads to the next, and the fourth to the first" {
  (order, next) = each(
    (Order.porridge_bowl, Order.jug),
    (Order.jug, Order.basin),
    (Order.basin, Order.rush_job),
    (Order.rush_job, Order.porridge_bowl),
  )

  var show = at_count(order, 30)
  show.fire()
  run_to_front_page(edit show)
  run_to_next_bowl(edit show)
  expect show.job == Job(next)
}

test "what's done to a still bowl doesn't lose the turns it earned, but it can't be fired like that" {
  var show = at_count(each(Order.all), 30)
  show.set_speed(2)
  show.carry(first_of(:cow), 0.0)
  for _ in 0..2 {
    show.press(Press { bearing: show.bowl.bearing_of(90 * rim.degree), is_inside: false })
    show.let_go()
  }

  var turned = copy show
  turned.advance(1)
  expect not turned.can_fire()
  show.fire()
  expect show.is_standing() and show.phase.pot() is none and show.job.tenths() == 30

  // That's all that these two orders lack.
  show.set_speed(12)
  show.fire()
  if show.job.order is :porridge_bowl | :rush_job {
    expect show.phase.pot() is some(pot) and pot.tenths == 30 and pot.clay == show.bowl.clay
  } else {
    expect show.phase.pot() is none
  }
}
