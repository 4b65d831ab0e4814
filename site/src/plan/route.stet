// One sweeper's route for a day, and the rules that every route keeps. The page can show or print
// only a Route, and only this file can make one, so the planner that proposes the steps needn't be
// trusted.
import ../town/signs { Day }
import ../town/sweeper { Load, Settings, Sweeper, seconds_for }
import ../town/town { Curb, Lane, Town, Turn }

// One pass along one block. The brushes are up unless there's a `swept` curb. A step that
// `leaves_yard` begins with an empty hopper and a full tank, and `load` is as of the step's end.
pub data Step { lane: Lane, swept: Curb?, leaves_yard: Bool, start: Int, end: Int, load: Load }

pub type Route {
  pub readonly town: Town,
  pub readonly sweeper: Sweeper,
  pub readonly day: Day,
  pub readonly steps: List<Step>,
}
  claim @steps.is_empty() or @sweeper.days.has(@day)
  claim every step in @steps { is_within_hours(@town, @day, step) }
  claim every step in @steps { goes_with_traffic(@town, step) }
  claim every step in @steps { avoids_road_works(@town, step) }
  claim every step in @steps { is_within_shift_and_speed(@town, @sweeper.settings, step) }
  claim every i in 0..@steps.size { is_entered_legally(@town, @sweeper.settings, @steps, i) }
  claim every i in 0..@steps.size { is_within_capacity(@town, @sweeper.settings, @steps, i) }
  claim if @steps.last() is some(last) { @town.line_of(last.lane).to == @town.yard }

// The rules below read the town's own fields, and not the helpers that the planner uses, so that
// one slip can't change both.

spec fn posted_sign(town: Town, curb: Curb) -> signs.Sign? {
  block = try town.blocks.get(curb.block)
  match curb.side {
    :left => block.left_sign
    :right => block.right_sign
  }
}

pub spec fn is_posted(town: Town, curb: Curb, day: Day) -> Bool {
  posted_sign(town, curb) is some(sign) and sign.days.has(day)
}

spec fn is_within_hours(town: Town, day: Day, step: Step) -> Bool {
  curb = step.swept else return true
  sign = posted_sign(town, curb) else return false
  sign.days.has(day) and sign.hours.from * 60 <= step.start and step.end <= sign.hours.until * 60
}

// Sweeping the far curb of a two-way block would be driving against traffic too.
spec fn goes_with_traffic(town: Town, step: Step) -> Bool {
  block = town.blocks.get(step.lane.block) else return false
  if step.swept is some(curb) and curb.block != step.lane.block { return false }
  match block.traffic {
    :forward_only => step.lane.is_forward
    :backward_only => not step.lane.is_forward
    :two_way => step.swept?.side != if step.lane.is_forward { :left } else { :right }
  }
}

spec fn avoids_road_works(town: Town, step: Step) -> Bool {
  town.blocks.get(step.lane.block) is some(block) and not block.is_closed
}

// The step is within the shift, and is no faster than the sweeper can go.
spec fn is_within_shift_and_speed(town: Town, settings: Settings, step: Step) -> Bool {
  block = town.blocks.get(step.lane.block) else return false
  shift = settings.shift
  mph = if step.swept is none { settings.driving_mph } else { settings.sweeping_mph }
  shift.from * 60 <= step.start <= step.end <= shift.until * 60
    and block.line.feet() * 3600 <= (step.end - step.start) * mph * 5280
}

// A step begins where and after the last one ended, by a legal turn or by a stop in the yard.
spec fn is_entered_legally(town: Town, settings: Settings, steps: [Step], i: Int) -> Bool {
  require 0 <= i < steps.size

  step = steps[i]
  corner = town.line_of(step.lane).from
  if i == 0 { return step.leaves_yard and corner == town.yard }

  last = steps[i - 1]
  if town.line_of(last.lane).to != corner { return false }
  if step.leaves_yard {
    return corner == town.yard and step.start >= last.end + settings.yard_minutes * 60
  }

  is_u_turn = step.lane.block == last.lane.block and step.lane.is_forward != last.lane.is_forward
  is_dead_end = every id, block in town.blocks {
    id == last.lane.block
      or block.is_closed
      or (block.line.from != corner and block.line.to != corner)
  }

  step.start >= last.end
    and not town.forbidden_turns.has(Turn { from: last.lane, into: step.lane })
    and (not is_u_turn or is_dead_end or settings.can_u_turn)
}

// The load counts all that was swept since the yard, and the hopper and the tank are enough for it.
spec fn is_within_capacity(town: Town, settings: Settings, steps: [Step], i: Int) -> Bool {
  require 0 <= i < steps.size

  step = steps[i]
  block = town.blocks.get(step.lane.block) else return false
  before = if i == 0 or step.leaves_yard { Load {} } else { steps[i - 1].load }
  feet = if step.swept is none { 0 } else { block.line.feet() }
  step.load.water == before.water + feet
    and step.load.debris == before.debris + (if block.is_leafy { 3 * feet } else { feet })
    and step.load.water <= settings.water_miles.units * 528
    and step.load.debris <= settings.hopper_miles.units * 528
}

spec fn keep_the_rules(town: Town, sweeper: Sweeper, day: Day, steps: [Step]) -> Bool {
  settings = sweeper.settings
  each_is_legal = every step in steps {
    is_within_hours(town, day, step)
      and goes_with_traffic(town, step)
      and avoids_road_works(town, step)
      and is_within_shift_and_speed(town, settings, step)
  }

  each_is_legal
    and (steps.is_empty() or sweeper.days.has(day))
    and (every i in 0..steps.size {
      is_entered_legally(town, settings, steps, i) and is_within_capacity(town, settings, steps, i)
    })
    and (steps.is_empty() or town.line_of(steps[steps.size - 1].lane).to == town.yard)
}

// Returns none if the steps break a rule.
pub fn Route.new(
  take town: Town,
  take sweeper: Sweeper,
  day: Day,
  take steps: List<Step>,
) -> Route? {
  claim if result is some(route) {
    identical(route.town, town)
      and route.sweeper == sweeper
      and route.day == day
      and route.steps == steps
  }

  // Steps that keep the rules are never refused.
  claim if keep_the_rules(town, sweeper, day, steps) { result is not none }

  settings = sweeper.settings
  if not steps.is_empty() and not sweeper.works_on(day) { return none }
  if not steps.all(step => is_legal(town, settings, day, step)) { return none }
  for i in 0..steps.size {
    if not follows_on(town, settings, steps, i) or not has_true_load(town, settings, steps, i) {
      return none
    }
  }

  if steps.last() is some(last) and town.line_of(last.lane).to != town.yard { return none }

  Route { town, sweeper, day, steps }
}

fn is_legal(town: Town, settings: Settings, day: Day, step: Step) -> Bool {
  claim result
    == (is_within_hours(town, day, step)
      and goes_with_traffic(town, step)
      and avoids_road_works(town, step)
      and is_within_shift_and_speed(town, settings, step))

  if not town.is_passable(step.lane) { return false }
  if step.swept is some(curb) {
    hours = town.hours_at(curb, day) else return false
    if not is_during(step, hours) or town.lane_beside(curb) != step.lane { return false }
  }

  mph = if step.swept is none { settings.driving_mph } else { settings.sweeping_mph }
  is_during(step, settings.shift)
    and step.end - step.start >= seconds_for(town.block(step.lane.block).line.feet(), mph)
}

fn is_during(step: Step, hours: signs.Hours) -> Bool {
  hours.first_second() <= step.start <= step.end <= hours.last_second()
}

fn follows_on(town: Town, settings: Settings, steps: [Step], i: Size) -> Bool {
  require i < steps.size
  claim result == is_entered_legally(town, settings, steps, i)

  step = steps[i]
  if step.leaves_yard and town.line_of(step.lane).from != town.yard { return false }
  if i == 0 { return step.leaves_yard }

  last = steps[i - 1]
  if step.leaves_yard {
    town.line_of(last.lane).to == town.yard and step.start - last.end >= settings.yard_minutes * 60
  } else {
    town.is_allowed(Turn { from: last.lane, into: step.lane }, settings.can_u_turn)
      and step.start >= last.end
  }
}

fn has_true_load(town: Town, settings: Settings, steps: [Step], i: Size) -> Bool {
  require i < steps.size
  claim result == is_within_capacity(town, settings, steps, i)

  step = steps[i]
  block = town.blocks.get(step.lane.block) else return false
  before = if i == 0 or step.leaves_yard { Load {} } else { steps[i - 1].load }
  after = if step.swept is none { before } else { before.plus(block.load()) }
  step.load == after and after.fits(settings.capacity())
}

pub fn Route.swept(self) -> List<Curb> { @steps.filter_map(step => step.swept) }

pub fn Route.goes_out(self) -> Bool { not @steps.is_empty() }

pub fn Route.feet_of(self, step: Step) -> Int { @town.block(step.lane.block).line.feet() }

pub fn Route.sweeping_feet(self) -> Int {
  @steps.sum(step => if step.swept is none { 0 } else { @feet_of(step) })
}

pub fn Route.brushes_up_feet(self) -> Int {
  @steps.sum(step => if step.swept is none { @feet_of(step) } else { 0 })
}

// The trips back to the yard during the day, which doesn't count the one that ends it.
pub fn Route.yard_trips(self) -> Int { max(@steps.count(step => step.leaves_yard) - 1, 0) }
