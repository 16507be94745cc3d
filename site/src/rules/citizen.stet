// One citizen's feet and record. Only this file can move a citizen or add to a record, and it
// always does the two together. Times are milliseconds since the bowl was thrown.
import ./census { Person }
import ./deeds { Deed, Errand, Record, Step, suits }
import ./ground { Ground }
import ./rim { Spot, degree }

pub type Stride = Int where 1 <= it <= 10 * degree

// Where a citizen means to go, and when they'll next look up to see whether that's still wise.
pub data Plan { errand: Errand, goal: Spot, stride: Stride, review_at: Int }

pub type Citizen {
  pub readonly person: Person,
  pub readonly spot: Spot,
  pub readonly home: Spot,
  pub readonly last_stride: Int = 0,
  pub readonly stepped_at: Int = 0,
  pub readonly is_held: Bool = false,
  pub readonly was_lifted: Bool = false,    // At any time on this bowl.
  pub readonly was_set_down: Bool = false,  // Likewise. Being put back doesn't count.
  pub readonly record: Record,
  pub readonly plan: Plan,
}
  // So the editor always has something true to print.
  claim @record.times(:climbed_on) == 1
  // Nobody is on another trade's errand, or on record as having been.
  claim suits(@plan.errand, @person.trade)
  claim every errand: Errand {
    suits(errand, @person.trade) or @record.times(:stepped(errand)) == 0
  }
  // Nobody arrives too late without having run.
  claim @record.times(:arrived_too_late) <= @record.times(:stepped(:running_for_high_side))
  // A record holds only what its owner did on their own feet.
  claim every method except [step] { identical(@record, old @record) }

// Someone who has been set down stays put for this long, whatever the bowl does.
pub const daze = 15_000

fn stand_at(spot: Spot, until: Int) -> Plan {
  Plan { errand: :strolling, goal: spot, stride: 1, review_at: until }
}

// Whether they've yet to make a plan since climbing on or being set down.
pub fn Citizen.is_where_put(self) -> Bool { @plan == stand_at(@spot, @plan.review_at) }

// Whether someone is where they were, and has the same home, errand and time to wait.
pub spec fn is_undisturbed(before: Citizen, after: Citizen) -> Bool {
  after.spot == before.spot
    and after.home == before.home
    and after.plan == before.plan
    and after.last_stride == before.last_stride
}

// Everyone's first step, at time 0, is the one up onto the rim.
pub fn Citizen.climb_on(person: Person, spot: Spot) -> Citizen {
  claim result.person == person and result.spot == spot and not result.is_held
  claim result.stepped_at == 0 and not result.was_lifted and not result.was_set_down
  claim every deed: Deed {
    result.record.times(deed) == (if deed == :climbed_on { 1 } else { 0 })
  }

  var record = Record()
  record.note(:climbed_on)
  Citizen { person, spot, home: spot, record, plan: stand_at(spot, 0) }
}

pub fn Citizen.adopt(edit self, plan: Plan) {
  proved require suits(plan.errand, @person.trade)

  @plan = plan
}

// Takes one step toward the plan's goal, unless the citizen is there already or is in the air.
pub fn Citizen.step(edit self, now: Int, ground: Ground) {
  claim (@spot != old @spot) == (not @is_held and old @spot != @plan.goal)
  claim if @spot != old @spot { @stepped_at == now } else { identical(self, old self) }
  claim @person == old @person and @is_held == old @is_held
  claim every deed: Deed {
    taken = (old self).step_to(@spot)
    was_done = @spot != old @spot and taken.amounts_to(deed, ground)
    @record.times(deed) == old @record.times(deed) + (if was_done { 1 } else { 0 })
  }

  // Nobody is put down as being on an errand for a step that led away from it.
  claim if @spot != old @spot {
    rim.distance(@spot, @plan.goal) < rim.distance(old @spot, @plan.goal)
  }

  // The next step's "changed direction" is judged against the way that this one really went.
  claim if @spot != old @spot { @last_stride == rim.way(old @spot, @spot) }

  if @is_held or @spot == @plan.goal { return }
  stride = rim.way(@spot, @plan.goal).clamp(-@plan.stride, @plan.stride)
  step = @step_to(rim.wrap(@spot + stride))
  @record.note_step(step, ground)
  @spot = step.to
  @last_stride = stride
  @stepped_at = now
}

fn Citizen.step_to(self, to: Spot) -> Step {
  Step { from: @spot, to, goal: @plan.goal, errand: @plan.errand, stride_before: @last_stride }
}

pub fn Citizen.lift(edit self) {
  claim identical(self, Citizen { ..old self, is_held: true, was_lifted: true })

  @is_held = true
  @was_lifted = true
}

pub fn Citizen.put_back(edit self) {
  claim identical(self, Citizen { ..old self, is_held: false })

  @is_held = false
}

// Being carried isn't a step, so it can't make anyone the last to have moved.
pub fn Citizen.set_down(edit self, spot: Spot, now: Int) {
  claim not @is_held and @was_set_down and @spot == spot and @person == old @person
  claim @stepped_at == old @stepped_at and identical(@record, old @record)
  claim @plan == stand_at(spot, @plan.review_at) and @plan.review_at == now + daze

  @is_held = false
  @was_set_down = true
  @spot = spot
  @home = spot
  @plan = stand_at(spot, now + daze)
}
