// What the customers want, and how long the bowl has been giving it to them. Nothing here can
// change a bowl.
import json { Json }
import ./bowl { Bowl }
import ./clay { Clay }
import ./town { Tick }

pub table Order | title: Str       | least_speed: Int | also_needs: Str {
  porridge_bowl | "Porridge bowl"  | 7                | ""
  jug           | "Jug"            | 7                | ", and a spout pushed out by 15%"
  basin         | "Bishop's basin" | 7                | ", and nobody ever set down"
  rush_job      | "Rush job"       | 12               | ""
}

pub Order is Json

pub fn Order.needs(self) -> Text { "the wheel at {@least_speed} or faster{@also_needs}" }

pub fn Order.next(self) -> Order { Order.all[(Int(self) + 1) % Order.all.size] }

// In degrees. A steady bowl leans by less.
pub const lean_limit = 3.0

pub type Hitch = someone_set_down | too_slow | no_spout | leaning

// What would keep a turn of this bowl from counting. The one that can't be mended comes first.
pub fn Order.hitch(self, bowl: Bowl) -> Hitch? {
  claim (result is none) == is_steady(self, bowl)

  if self == :basin and bowl.town.citizens.any(citizen => citizen.was_set_down) {
    return :someone_set_down
  }

  if bowl.speed < @least_speed { return :too_slow }
  if self == :jug and not bowl.clay.has_spout() { return :no_spout }
  if bowl.tilt_in_degrees() < lean_limit { none } else { :leaning }
}

// It's for claims, and has its own figures so as not to share a mistake with the table.
pub spec fn is_steady(order: Order, bowl: Bowl) -> Bool {
  bowl.tilt_in_degrees() < 3.0 and match order {
    :porridge_bowl => bowl.speed >= 7
    :jug => bowl.speed >= 7 and any panel in bowl.clay.panels { panel.dent >= 0.15 }
    :basin => bowl.speed >= 7 and every citizen in bowl.town.citizens { not citizen.was_set_down }
    :rush_job => bowl.speed >= 12
  }
}

// Turning is measured in milliseconds times turns a minute, so that it adds up exactly.
const one_turn = 60_000
const tenths_to_fire = 30

// The order in hand, and two measures of steady turning in a row.
//
// Each order has a *streak*, which goes by the bowl alone, whichever order is in hand. The *count*
// is what the page shows. Turning does the same to both, and they differ only in that a pick can
// cut the count, and never touches a streak. The streaks are kept to say how far it's cut.
pub type Job {
  pub readonly order: Order,
  pub readonly turning: Int = 0,  // The count.
  streaks: [Int; 4] = [0; 4],
  // The bowl's time, if picking this order lowered the count that's shown.
  lowered_at: Int? = none,
}
  // The count never has more turning in it than the bowl has really done for the order in hand.
  claim 0 <= @turning <= @streak(@order)
  claim every order: Order { @streak(order) >= 0 }

pub fn Job.new(order: Order) -> Job { Job { order } }

pub fn Job.streak(self, order: Order) -> Int { @streaks[Int(order)] }

// Only the turning that met the new order too is kept, or a pot could show turns it never earned.
pub fn Job.switch_to(edit self, order: Order, bowl: Bowl) {
  shown = @tenths()
  @turning = if order.hitch(bowl) is none { min(@turning, @streak(order)) } else { 0 }
  @order = order
  @lowered_at = if @tenths() < shown { bowl.town.now } else { none }
}

// Whether the wheel has turned for less than three seconds since a pick lowered the count.
pub fn Job.was_just_lowered(self, bowl: Bowl) -> Bool {
  @lowered_at is some(time) and bowl.town.now - time < 3000
}

// The count of steady turns, in tenths, rounded down.
pub fn Job.tenths(self) -> Int { @turning / (one_turn / 10) }

// The turns aren't enough, since the bowl may have been spoiled while it stood still.
pub fn Job.is_filled_by(self, bowl: Bowl) -> Bool {
  @tenths() >= tenths_to_fire and @order.hitch(bowl) is none
}

pub fn in_turns(tenths: Int) -> Text { "{tenths / 10}.{tenths % 10}" }

// For each order, whether a bowl is steady at one moment.
pub type Steadiness { by_order: [Bool; 4] }

pub fn Steadiness.new(bowl: Bowl) -> Steadiness {
  var by_order = [false; 4]
  for order in Order.all { by_order[Int(order)] = order.hitch(bowl) is none }
  Steadiness { by_order }
}

// Counts a tick that the bowl has just turned through, if it was steady at both ends of it.
pub fn Job.count_tick(edit self, start: Steadiness, bowl: Bowl, tick: Tick) {
  turned = bowl.speed * tick
  for order in Order.all {
    has_counted = start.by_order[Int(order)] and order.hitch(bowl) is none
    @streaks[Int(order)] = if has_counted { @streaks[Int(order)] + turned } else { 0 }
    if order == @order {
      @turning = if has_counted { @turning + turned } else { 0 }
    }
  }
}

// What comes out of the kiln. It's the clay and nothing else, and only this file can make one.
pub type Pot { pub readonly order: Order, pub readonly tenths: Int, pub readonly clay: Clay }
  claim @tenths >= tenths_to_fire

pub Pot is Json

pub fn Job.pot_from(self, bowl: Bowl) -> Pot? {
  if @is_filled_by(bowl) { Pot { order: @order, tenths: @tenths(), clay: bowl.clay } } else { none }
}
