// Whom the editor blames, and for what. He may be as unfair as he likes, but he can't lie.
import ./citizen { Citizen }
import ./deeds { Deed, all_deeds }
import ./town { Town }

pub type Charge { pub readonly accused: Citizen, pub readonly deed: Deed }
  // Nobody is ever charged with something that they didn't do.
  claim @accused.record.times(@deed) > 0
  // A sleepwalker can't have moved a piano, and only someone who ran can have arrived too late.
  claim if @deed is :stepped(errand) { deeds.suits(errand, @accused.person.trade) }
  claim if @deed == :arrived_too_late {
    @accused.record.times(:stepped(:running_for_high_side)) > 0
  }

pub fn Charge.times(self) -> Int { @accused.record.times(@deed) }

// He hates music, furniture and the council, in that order, and after them the indecisive.
table outrage(deed: Deed) -> Int {
  :stepped(:marching)              => 14
  :stepped(:hauling_piano)         => 13
  :stepped(:chasing_old_trouble)   => 12
  :stepped(:sleepwalking)          => 11
  :stepped(:following_band)        => 10
  :trod_on_dent                    => 9
  :arrived_too_late                => 8
  :turned_round                    => 7
  :went_downhill                   => 6
  :stepped(:strolling)             => 5
  :trod_on_strain                  => 4
  :stepped(:running_for_high_side) => 3
  :went_against_wheel              => 2
  :climbed_on                      => 0
}

// Charges whoever stepped last with the most scandalous thing on their record. A deed in
// `old_news` has been on a recent front page, so it's used only if there's nothing fresher.
pub fn accuse(town: Town, old_news: [Deed]) -> Charge {
  claim town.citizens.has(result.accused)
  claim every other in town.citizens { other.stepped_at <= result.accused.stepped_at }

  accused = town.last_to_step()
  var worst = Deed.climbed_on
  for deed in all_deeds {
    is_worse = news_value(deed, old_news) > news_value(worst, old_news)
    if is_worse and accused.record.times(deed) > 0 { worst = deed }
  }

  Charge { accused, deed: worst }
}

fn news_value(deed: Deed, old_news: [Deed]) -> Int {
  if old_news.has(deed) { min(1, outrage(deed)) } else { outrage(deed) }
}
