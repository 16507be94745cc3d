// One bowl after another, and what the visitor's hand may do to them.
import ./bowl { Bowl, Speed }
import ./census { Id, are_one_party, people }
import ./citizen { is_undisturbed }
import ./deeds { Deed }
import ./editor { Charge }
import ./handling
import ./orders { Job, Order, Pot, Steadiness, is_steady }
import ./town
import ./turning { bowl_after, is_cleared, tally_after, tally_of }

pub type Ending = flop | firing(Pot)

// A bowl is `standing` while it's in play, even if the page is paused. A flop goes from `flopping`
// to `rising`, and a firing from `climbing_off` to `climbing_on`. Each has its front page on the
// way.
pub type Phase =
  | standing
  | front_page(Charge, Ending)
  | flopping
  | landing
  | climbing_out
  | rising
  | climbing_off(Pot)
  | entering_kiln(Pot)
  | cooling(Pot)
  | climbing_on

// A thumb stays at its bearing while the clay goes by. It pushes outward from inside the bowl.
pub data Press { bearing: F64, is_inside: Bool }

pub type Hand = empty | holding(Id) | pressing(Press)

// Time passes this many times slower while someone dangles, so that there's time to aim.
const slow_motion = 4

const first_dent = 0.07
const dent_per_second = 0.12

// The editor won't repeat a charge from this many editions, if he can help it.
const memory = 4

// Its claims are grouped under the rules of README.md that they serve.
pub type Show {
  pub readonly bowl: Bowl,
  pub readonly job: Job,
  pub readonly phase: Phase = :standing,
  pub readonly hand: Hand = :empty,
  pub readonly elapsed: Int = 0,  // The milliseconds since this phase began.
  seed: Int,
  old_news: List<Deed> = [],
}
  // RULE: The paper blames whoever took the last step.
  // The front page blames the last to step on this very bowl, whatever the visitor does meanwhile.
  claim if @phase is :front_page(charge, _) {
    @bowl.town.citizens.has(charge.accused)
      and every other in @bowl.town.citizens { other.stepped_at <= charge.accused.stepped_at }
  }
  // The paper comes out only for a bowl that has flopped or been fired, and shows it as it was
  // then.
  claim if @phase is :flopping | :front_page(_, :flop) { @bowl.has_flopped() }
  claim every pub method {
    if old @phase is :flopping | :climbing_off(_) | :entering_kiln(_) | :front_page(_, _) {
      identical(@bowl, old @bowl)
    }
  }
  // Nothing that the visitor does counts as a step, or goes on a record.
  claim every pub method except [advance] {
    every id, citizen in @bowl.town.citizens {
      before = (old @bowl).town.citizens[id]
      citizen.stepped_at == before.stepped_at and identical(citizen.record, before.record)
    }
  }

  // RULE: A pot reaches the shelf only if its bowl met the order for the turns shown.
  // The rest is on `advance` and `fire`.

  // The pot has this bowl's order, count and shape.
  claim if @phase.pot() is some(pot) {
    pot.order == @job.order
      and pot.tenths == @job.turning / 6000
      and identical(pot.clay, @bowl.clay)
  }
  // Nothing fires by itself.
  claim every pub method except [fire] { @phase.pot() is none or (old @phase).pot() is not none }
  // The hand and the speed affect the count and the streaks only through the turning that follows.
  claim every pub method except [advance, pick] { @job == old @job }
  // A flop clears them, and none of either is carried to the next bowl.
  claim @phase is :standing or @phase.pot() is not none or is_cleared(@job)
  // A leaning bowl has no count, so it's only ever an order's needs that stop a pick or a firing.
  claim @job.turning == 0 or @bowl.tilt_in_degrees() < 3.0

  // RULE: Lifting someone and putting them straight back changes nothing about where anyone goes.
  // The rest is on `advance`.

  // On a standing bowl, those in the air are exactly the party in the hand. So nobody is left
  // hanging, or lifted when they're already up.
  claim @phase is :standing or @hand is :empty
  claim if @phase is :rising | :climbing_on | :standing or @phase.pot() is not none {
    every citizen in @bowl.town.citizens {
      citizen.is_held == (@hand is :holding(id) and are_one_party(people[id], citizen.person))
    }
  }
  // Setting down is the visitor's only way to move someone, or to change where they're going.
  claim every pub method except [advance, set_down] {
    every id, citizen in @bowl.town.citizens {
      is_undisturbed((old @bowl).town.citizens[id], citizen)
    }
  }

  // RULE: Lifts and settings down are remembered until the next bowl.
  // The rest is on `lift` and `set_down`.

  // Only time brings the next bowl.
  claim every pub method except [advance] { not is_next_bowl(old @phase, @phase) }
  // However a lift ends, the paper still has it to deny, and none is ever made up.
  claim every pub method except [lift] {
    is_next_bowl(old @phase, @phase) or handling.has_same_lifts((old @bowl).town, @bowl.town)
  }
  // Putting back isn't setting down.
  claim every pub method except [set_down] {
    is_next_bowl(old @phase, @phase)
      or handling.has_same_settings_down((old @bowl).town, @bowl.town)
  }

pub fn Show.new(seed: Int, order: Order = :porridge_bowl) -> Show {
  claim is_cleared(result.job)

  Show { bowl: Bowl(seed), job: Job(order), seed }
}

// The milliseconds that a phase lasts, if it's one that ends by the clock.
table length_of(phase: Phase) -> Int? {
  :flopping         => 900
  :landing          => 800
  :climbing_out     => 3000
  :rising           => 1300
  :climbing_off(_)  => 3000
  :entering_kiln(_) => 3000
  :cooling(_)       => 700
  :climbing_on      => 3000
  else              => none
}

// How much of a timed phase has gone, from 0 to 1.
pub fn Show.progress(self) -> F64 {
  length = length_of(@phase) else return 0.0
  F64(@elapsed) / F64(length)
}

pub fn Show.is_standing(self) -> Bool { @phase is :standing }

pub fn Show.advance(edit self, duration: Int) {
  // However long someone dangles, they can still be put back as they were.
  claim @phase is :rising | :climbing_on or every id, citizen in @bowl.town.citizens {
    if citizen.is_held { is_undisturbed((old @bowl).town.citizens[id], citizen) }
  }

  // Orders never touch the clay, the wobble or the crowd.
  spec start = after_thumb(old @bowl, old @hand, duration)
  spec time = bowl_time(old @hand, old @elapsed, duration)
  claim if old @phase is :standing { identical(@bowl, bowl_after(start, time)) }

  // The count and the streaks go by that bowl.
  claim if old @phase is :standing and @phase is :standing {
    tally_of(@job) == tally_after(start, old @job, time)
  }

  // Once the bowl has stopped, time can only clear the count and the streaks.
  claim old @phase is :standing or @job == old @job or is_cleared(@job)

  // The order changes only for the bowl after a firing.
  claim if old @phase is :cooling(_) and @phase is :climbing_on {
    @job.order == (old @job).order.next()
  } else {
    @job.order == (old @job).order
  }

  @elapsed += duration
  if @is_standing() {
    @spin(duration)
  } else if length_of(@phase) is some(length) and @elapsed >= length {
    @move_on()
  }
}

fn Show.spin(edit self, duration: Int) {
  require @is_standing()
  claim @phase == (if @bowl.has_flopped() { :flopping } else { :standing })

  if @hand is :pressing(press) {
    dent(edit @bowl, press, dent_per_second * F64(duration) / 1000.0)
  }

  // This goes by the running total, since rounding each frame would favor some frame rates.
  slowed = @elapsed / slow_motion - (@elapsed - duration) / slow_motion
  turn(edit @bowl, edit @job, if @hand is :holding(_) { slowed } else { duration })
  if @bowl.has_flopped() { @move_on() }
}

// The count is kept tick by tick, so that no lurch can hide inside a long frame.
fn turn(edit bowl: Bowl, edit job: Job, duration: Int) {
  // These carry the claims of Show and `advance` through the loop, and add no rule.
  claim identical(bowl, bowl_after(old bowl, duration))
  claim tally_of(job) == tally_after(old bowl, old job, duration)
  claim job.order == old job.order
  claim handling.is_untouched((old bowl).town, bowl.town)
  claim if old job.turning == 0 or (old bowl).tilt_in_degrees() < 3.0 {
    job.turning == 0 or bowl.tilt_in_degrees() < 3.0
  }

  var left = duration
  while left > 0 and not bowl.has_flopped() {
    invariant identical(bowl_after(bowl, left), bowl_after(old bowl, duration))
    invariant tally_after(bowl, job, left) == tally_after(old bowl, old job, duration)

    (tick, start) = (min(left, town.longest_tick), Steadiness(bowl))
    bowl.run(tick)
    job.count_tick(start, bowl, tick)
    left -= tick
  }
}

fn Show.move_on(edit self) {
  proved require not @is_standing() or @bowl.has_flopped()

  @elapsed = 0
  @hand = :empty
  match @phase {
    :standing => {
      @phase = :flopping
      @job = Job(@job.order)
    }
    :flopping => @go_to_press(:flop)
    :front_page(_, :flop) => @phase = :landing
    :landing => @phase = :climbing_out
    :climbing_out => @throw_next_bowl(@job.order, :rising)
    :climbing_off(pot) => @phase = :entering_kiln(pot)
    :entering_kiln(pot) => @go_to_press(:firing(pot))
    :front_page(_, :firing(pot)) => @phase = :cooling(pot)
    :cooling(pot) => @throw_next_bowl(pot.order.next(), :climbing_on)
    :rising | :climbing_on => @phase = :standing
  }
}

fn Show.go_to_press(edit self, take ending: Ending) {
  proved require match ending {
    :flop => @phase is :flopping
    :firing(pot) => @phase is :entering_kiln(fired) and identical(fired, pot)
  }

  charge = editor.accuse(@bowl.town, @old_news)
  @old_news.insert(0, charge.deed)
  @old_news.truncate(memory)
  @phase = :front_page(charge, ending)
}

fn Show.throw_next_bowl(edit self, order: Order, entrance: Phase) {
  require @phase is :climbing_out | :cooling(_), entrance is :rising | :climbing_on

  // Everyone climbs out unhurt: the same people, on their own feet, with their names cleared.
  claim every id, citizen in @bowl.town.citizens {
    citizen.person == (old @bowl).town.citizens[id].person
      and not citizen.is_held
      and not citizen.was_lifted
      and not citizen.was_set_down
      and every deed: Deed { deed == :climbed_on or citizen.record.times(deed) == 0 }
  }

  // It's a fresh bowl from a seed that this show hasn't used, on a wheel that keeps its speed.
  claim @seed > old @seed and identical(@bowl, Bowl(@seed, speed: (old @bowl).speed))

  claim @job.turning == 0

  @job = Job(order)
  @phase = entrance
  @seed += 1
  @bowl = Bowl(@seed, speed: @bowl.speed)
}

pub fn Show.can_fire(self) -> Bool {
  // The page offers to fire just the bowls that `fire` would.
  claim result
    == (@phase is :standing and @job.turning >= 3 * 60_000 and is_steady(@job.order, @bowl))

  @is_standing() and @job.is_filled_by(@bowl)
}

pub fn Show.fire(edit self) {
  // A standing bowl fires just when its count is three or more, and it still meets its order.
  // Otherwise nothing changes.
  claim if old @phase is :standing
      and old @job.turning >= 3 * 60_000
      and is_steady(@job.order, old @bowl) {
    @phase is :climbing_off(_) and identical(@bowl.clay, (old @bowl).clay)
  } else {
    identical(self, old self)
  }

  if not @is_standing() { return }
  pot = @job.pot_from(@bowl) else return
  @let_go()
  @phase = :climbing_off(pot)
  @elapsed = 0
}

pub fn Show.put_down_paper(edit self) {
  if @phase is :front_page(_, _) { @move_on() }
}

pub fn Show.pick(edit self, order: Order) {
  // Picking never touches the clay, the wobble, the crowd or a streak, and never raises the count.
  claim identical(self, Show { ..old self, job: @job })
  claim tally_of(@job).streaks == tally_of(old @job).streaks
  claim @job.turning <= old @job.turning

  // A bowl that meets a different order keeps as much of its count as was turned for that one too.
  claim if @is_standing() and order != old @job.order {
    kept = min(old @job.turning, (old @job).streak(order))
    @job.order == order and @job.turning == (if is_steady(order, @bowl) { kept } else { 0 })
  } else {
    @job == old @job
  }

  if @is_standing() and order != @job.order { @job.switch_to(order, @bowl) }
}

pub fn Show.set_speed(edit self, speed: Speed) {
  // The paper reports the speed that the bowl fell at, or was fired at.
  if @phase is :flopping | :climbing_off(_) | :entering_kiln(_) | :front_page(_, _) { return }
  @bowl.speed = speed
}

pub fn Show.lift(edit self, id: Id) {
  // The party goes into the hand and is remembered as lifted, and nobody else is.
  claim if @is_standing() { @hand == :holding(id) }
  claim every other, citizen in @bowl.town.citizens {
    before = (old @bowl).town.citizens[other]
    is_lifted = @is_standing() and are_one_party(people[id], citizen.person)
    citizen.was_lifted == (before.was_lifted or is_lifted)
  }

  if not @is_standing() { return }
  @let_go()
  @bowl.town.lift(id)
  @hand = :holding(id)
}

// Sets whoever is held on the piece of rim that's passing this bearing.
pub fn Show.set_down(edit self, bearing: F64) {
  claim if old @hand is :holding(id) {
    @hand is :empty and @bowl.town.middle_of_party(id) == (old @bowl).spot_at(bearing)
  }

  // That's remembered, and so is every earlier setting down.
  claim if old @hand is :holding(id) { @bowl.town.citizens[id].was_set_down }
  claim every id, citizen in @bowl.town.citizens {
    citizen.was_set_down or not (old @bowl).town.citizens[id].was_set_down
  }

  if not @is_standing() { return }
  :holding(id) = @hand else return
  @bowl.town.set_down(id, @bowl.spot_at(bearing))
  @hand = :empty
}

// Puts a thumb to the clay, or moves the one that's there.
pub fn Show.press(edit self, press: Press) {
  if not @is_standing() or @hand is :holding(_) { return }
  if @hand is :empty { dent(edit @bowl, press, first_dent) }
  @hand = :pressing(press)
}

// Takes the thumb away, or puts whoever is held back where they were.
pub fn Show.let_go(edit self) {
  claim @hand is :empty

  if @hand is :holding(id) { @bowl.town.put_back(id) }
  @hand = :empty
}

fn dent(edit bowl: Bowl, press: Press, depth: F64) {
  bowl.clay.dent(bowl.spot_at(press.bearing), if press.is_inside { depth } else { -depth })
}

// The rest of this file is only for claims and tests, and stays apart from the code that it judges.

// What this bowl became, if it has been fired.
pub fn Phase.pot(self) -> Pot? {
  match self {
    :climbing_off(pot) | :entering_kiln(pot) | :front_page(_, :firing(pot)) | :cooling(pot) => pot
    else => none
  }
}

spec fn is_next_bowl(before: Phase, after: Phase) -> Bool {
  before is :climbing_out | :cooling(_) and after is :rising | :climbing_on
}

spec fn bowl_time(hand: Hand, elapsed: Int, duration: Int) -> Int {
  if hand is not :holding(_) { return duration }
  (elapsed + duration) / slow_motion - elapsed / slow_motion
}

fn after_thumb(take bowl: Bowl, hand: Hand, duration: Int) -> Bowl {
  if hand is :pressing(press) {
    dent(edit bowl, press, dent_per_second * F64(duration) / 1000.0)
  }

  bowl
}
