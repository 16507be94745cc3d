import ./census { Trade, first_of, people }
import ./fixtures { at_count, run_to_front_page, town_of_one }
import ./orders
import ./show { Show }

// Only the band is left on the rim, where it takes a step every 140 ms for a minute.
fn band_practice() -> Bowl {
  var bowl = Bowl(1, speed: 3)
  for person in people {
    if person.trade.habit != :marches { bowl.town.lift(person.id) }
  }

  bowl.run(60_000)
  bowl
}

test "the story gives the accused's own figures" {
  bowl = band_practice()
  story = of(bowl, editor.accuse(bowl.town, []), :flop)
  expect story.kicker == "Bowl flops after 3.0 turns"
  expect story.headline == "Drummer marched 428 steps regardless"
  expect story.deck == "Horace Frit, habitual drummer, took the last step"
  expect story.paragraphs[0].contains("after 60 seconds, with the wheel at 3 turns")
  expect story.paragraphs[1].contains("crowd was 174 grains out of balance, and the clay 108.")
  expect story.other_charges[0] == "Climbed onto bowl"
  expect not story.other_charges.any(line => line.contains("direction") or line.contains("Marched"))
}

test "each trade makes the headline for its own errand" {
  (trade, words) = each(
    (Trade.tuba_player, "Tuba player marched 71 steps regardless"),
    (Trade.piano_mover, "Piano mover moved a piano"),
    (Trade.mayor, "Mayor made for where trouble used to be"),
    (Trade.inspector, "Inspector made for where trouble used to be"),
    (Trade.sleepwalker, "Sleepwalker took 94 steps without waking"),
    (Trade.truant, "Truant ran off after brass band"),
  )

  // They're alone on the rim for ten seconds. The band's beat is 140 ms, and the sleepwalker's 106.
  expect flop_headline(editor.accuse(town_of_one(trade, 10_000), [])) == words
}

test "all through a panic, the story names the last to step, and gives each deed its own count" {
  var bowl = Bowl(each(1..=3))
  bowl.clay.dent(0, 0.1)
  while not bowl.has_flopped() {
    bowl.run(997)
    charge = editor.accuse(bowl.town, [])
    story = of(bowl, charge, :flop)
    name = story.deck.cut(',').0
    named = bowl.town.citizens.first_where(citizen => citizen.person.name == name)
      else panic("the deck names a stranger")
    expect bowl.town.citizens.all(other => other.stepped_at <= named.stepped_at)
    expect story.caption.starts_with("{name} (circled)")

    main_charge = story.headline[named.person.trade.title.size + 1..]
    var printed = story.other_charges.map(line => line.lower_ascii())
    printed.push(main_charge)
    done = all_deeds.filter(deed => named.record.times(deed) > 0)
    expect printed.sorted() == done.map(deed => report(deed, named.record.times(deed))).sorted()
  }
}

fn denial(bowl: Bowl) -> Text { of(bowl, editor.accuse(bowl.town, []), :flop).paragraphs[2] }

test "the hand is rumored to have done only what it did" {
  var bowl = Bowl(1)
  expect denial(bowl).contains("hand that could have done more")
  bowl.clay.dent(0, 0.1)
  expect denial(bowl).contains("hand that dented the clay is")
  bowl.town.lift(first_of(:cow))
  expect denial(bowl).contains("hand that dented the clay and carried people about is")
}

test "when everyone has been lifted, nobody is charged with it, and the paper denies it" {
  var show = Show(each(5..=9))
  show.set_speed(16)
  for person in people {
    show.lift(person.id)
    show.set_down(show.bowl.bearing_of(show.bowl.town.middle_of_party(person.id)))
  }

  run_to_front_page(edit show)
  :front_page(charge, ending) = show.phase else panic("the paper is out")
  story = of(show.bowl, charge, ending)
  for line in story.other_charges + [story.headline] { expect not line.contains("by air") }
  expect story.paragraphs[2].contains("an enormous hand that carried people about")
}

expect Set.of(all_deeds.map(deed => report(deed, 3))).size == all_deeds.size

test "each deed is reported as itself" {
  (deed, words) = each(
    (Deed.went_against_wheel, "defied the wheel for 3 steps"),
    (Deed.trod_on_dent, "trod on a dent 3 times"),
    (Deed.trod_on_strain, "trod on groaning clay 3 times"),
    (Deed.arrived_too_late, "ran for high side, reached low side"),
    (Deed.stepped(:strolling), "went for a stroll"),
    (Deed.stepped(:running_for_high_side), "ran 3 steps trying to help"),
    (Deed.stepped(:hauling_piano), "moved a piano"),
    (Deed.stepped(:chasing_old_trouble), "made for where trouble used to be"),
    (Deed.stepped(:following_band), "ran off after brass band"),
    (Deed.stepped(:sleepwalking), "took 3 steps without waking"),
  )

  expect report(deed, 3) == words
}

expect report(:turned_round, 1) == "changed direction once"
expect report(:turned_round, 2) == "changed direction twice"
expect report(:went_downhill, 1) == "took 1 step downhill"

test "the paper says that a fired bowl survived despite the last to step, and gives their deeds" {
  var show = at_count(:jug, 34)
  last = show.bowl.town.last_to_step()
  show.fire()
  run_to_front_page(edit show)
  :front_page(charge, ending) = show.phase else panic("the paper is out")
  story = of(show.bowl, charge, ending)
  expect story.kicker == "Fired after 3.4 steady turns"
  expect story.deck.starts_with("{last.person.name}, ")
  main_charge = story.headline.strip_prefix("Jug survives despite {last.person.trade.title} who ")
    else panic("the headline blames a stranger")
  printed = story.other_charges.map(line => line.lower_ascii()) + [main_charge]
  done = all_deeds.filter(deed => last.record.times(deed) > 0)
  expect printed.sorted() == done.map(deed => report(deed, last.record.times(deed))).sorted()
}

test "whoever is blamed for a firing, nothing that's printed suggests a flop" {
  var show = at_count(each(orders.Order.all), 30)
  show.fire()
  pot = show.phase.pot() else panic("it was fired")
  for trade in Trade.all {
    story = of(show.bowl, editor.accuse(town_of_one(trade, 200), []), :firing(pot))
    lines =
      story.paragraphs + [story.kicker, story.headline, story.deck, story.caption, story.editorial]
    for word in ["flop", "collapse", "gave way", "fell", "unhurt", "more to help"] {
      expect not lines.any(line => line.lower_ascii().contains(word))
    }

    expect not Trade.all.any(other => story.editorial == prejudices.editorial(other))
  }
}
