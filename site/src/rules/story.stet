// The words on the front page.
import ./bowl { Bowl }
import ./deeds { Deed, all_deeds }
import ./editor { Charge }
import ./orders { Pot, in_turns }
import ./prejudices
import ./show { Ending }

pub data Story {
  kicker: Text,
  headline: Text,
  deck: Text,
  subject: Text,  // What the photograph shows.
  caption: Text,
  paragraphs: List<Text>,
  other_charges: List<Text>,
  editorial: Text,
}

// The words that depend on how the bowl ended.
data Angle {
  kicker: Text,
  headline: Text,
  subject: Text,
  quote: Text,
  opening: Text,
  idle_rumor: Text,  // What's said of a hand that has neither lifted nor dented.
  editorial: Text,
}

pub fn of(bowl: Bowl, charge: Charge, ending: Ending) -> Story {
  (name, trade) = (charge.accused.person.name, charge.accused.person.trade)
  angle = match ending {
    :flop => on_a_flop(bowl, charge)
    :firing(pot) => on_a_firing(bowl, charge, pot)
  }

  Story {
    kicker: angle.kicker,
    headline: angle.headline,
    deck: "{name}, {prejudices.epithet(trade)} {trade.title}, took the last step",
    subject: angle.subject,
    caption: "{name} (circled) told this paper: “{angle.quote}”",
    paragraphs: [angle.opening, what_science_says(bowl), what_we_deny(bowl, angle.idle_rumor)],
    other_charges: other_charges(charge),
    editorial: angle.editorial,
  }
}

fn on_a_flop(bowl: Bowl, charge: Charge) -> Angle {
  trade = charge.accused.person.trade
  Angle {
    kicker: "Bowl flops after {bowl.turns.to_fixed(1)} turns",
    headline: flop_headline(charge),
    subject: "The collapse",
    quote: prejudices.excuse(trade),
    opening: how_it_flopped(bowl),
    idle_rumor: "could have done more to help",
    editorial: prejudices.editorial(trade),
  }
}

fn on_a_firing(bowl: Bowl, charge: Charge, pot: Pot) -> Angle {
  (trade, deed) = (charge.accused.person.trade, report(charge.deed, charge.times()))
  Angle {
    kicker: "Fired after {in_turns(pot.tenths)} steady turns",
    headline: "{pot.order.title} survives despite {trade.title} who {deed}",
    subject: "The finished pot",
    quote: prejudices.boast(trade),
    opening: how_it_was_fired(bowl),
    idle_rumor: "deserves some thanks",
    editorial: prejudices.review(pot.order),
  }
}

pub fn flop_headline(charge: Charge) -> Text {
  capitalized("{charge.accused.person.trade.title} {report(charge.deed, charge.times())}")
}

fn other_charges(charge: Charge) -> List<Text> {
  record = charge.accused.record
  others = all_deeds.filter(deed => deed != charge.deed and record.times(deed) > 0)
  others.map(deed => capitalized(report(deed, record.times(deed))))
}

fn report(deed: Deed, times: Int) -> Text {
  steps = times.with_noun("step", "steps")
  match deed {
    :climbed_on => "climbed onto bowl"
    :went_downhill => "took {steps} downhill"
    :went_against_wheel => "defied the wheel for {steps}"
    :turned_round => "changed direction {how_often(times)}"
    :trod_on_dent => "trod on a dent {how_often(times)}"
    :trod_on_strain => "trod on groaning clay {how_often(times)}"
    :arrived_too_late => "ran for high side, reached low side"
    :stepped(:strolling) => "went for a stroll"
    :stepped(:running_for_high_side) => "ran {steps} trying to help"
    :stepped(:marching) => "marched {steps} regardless"
    :stepped(:hauling_piano) => "moved a piano"
    :stepped(:chasing_old_trouble) => "made for where trouble used to be"
    :stepped(:following_band) => "ran off after brass band"
    :stepped(:sleepwalking) => "took {steps} without waking"
  }
}

fn how_often(times: Int) -> Text {
  match times {
    1 => "once"
    2 => "twice"
    else => "{times.with_commas()} times"
  }
}

fn capitalized(words: Str) -> Text { "{words[..1].upper_ascii()}{words[1..]}" }

fn how_it_flopped(bowl: Bowl) -> Text {
  seconds = (bowl.town.now / 1000).with_noun("second", "seconds")
  "The bowl gave way today after {seconds}, with the wheel at {bowl.speed} turns a minute. "
    + "All {bowl.town.citizens.size} citizens are unhurt, and none has learned anything."
}

fn how_it_was_fired(bowl: Bowl) -> Text {
  "The bowl went into the kiln today after {bowl.turns.to_fixed(1)} turns in all. "
    + "All {bowl.town.citizens.size} citizens had climbed off, and each is taking the credit."
}

fn what_science_says(bowl: Bowl) -> Text {
  (crowd, clay) = (bowl.town.pull().length(), bowl.clay.pull().length())
  "A professor claims that the crowd was {crowd.to_fixed(0)} grains out of balance, and the clay "
    + "{clay.to_fixed(0)}. He is not from round here."
}

fn what_we_deny(bowl: Bowl, idle_rumor: Str) -> Text {
  has_lifted = bowl.town.citizens.any(citizen => citizen.was_lifted)
  has_dented = bowl.clay.panels.any(panel => panel.is_dented())
  rumor = match (has_lifted, has_dented) {
    (true, true) => "dented the clay and carried people about"
    (true, false) => "carried people about"
    (false, true) => "dented the clay"
    (false, false) => idle_rumor
  }

  "Talk of an enormous hand that {rumor} is in poor taste. The hand is a valued reader."
}
