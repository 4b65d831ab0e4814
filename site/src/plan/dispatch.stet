// A day's routes, one for each sweeper, and the rule that they keep between them.
import ../town/pins { Pin }
import ../town/signs { Day }
import ../town/town { Curb, Town }
import ./problem { yard_stop_cost }
import ./rank { Rank }
import ./route { Route, Step, is_posted }

// A sweeper that's off, or stays in the yard, has a route with no steps.
pub type Dispatch {
  pub readonly town: Town,
  pub readonly day: Day,
  pub readonly routes: List<Route>,
  pub readonly missed: List<Curb>,
}
  claim are_for_the_fleet(@town, @day, @routes)

  // A curb that's posted for this day is swept once or missed once, and no other curb is either.
  claim every curb: Curb {
    times = steps_in(@routes).count(step => step.swept == curb) + @missed.count(it => it == curb)
    times == if is_posted(@town, curb, @day) { 1 } else { 0 }
  }

// Each route was checked against this very town and day, and its own sweeper.
pub spec fn are_for_the_fleet(town: Town, day: Day, routes: [Route]) -> Bool {
  routes.size == town.sweepers.size and every i, route in routes {
    identical(route.town, town) and route.day == day and route.sweeper == town.sweepers[i]
  }
}

pub spec fn steps_in(routes: [Route]) -> [Step] { routes.flat_map(route => route.steps) }

spec fn has_no_repeats(steps: [Step]) -> Bool {
  every later in 0..steps.size {
    every earlier in 0..later {
      steps[later].swept is none or steps[earlier].swept != steps[later].swept
    }
  }
}

// Returns none if a curb is swept twice.
pub fn Dispatch.new(take town: Town, day: Day, take routes: List<Route>) -> Dispatch? {
  proved require are_for_the_fleet(town, day, routes)
  claim if result is some(made) {
    identical(made.town, town) and made.day == day and identical(made.routes, routes)
  }

  claim if has_no_repeats(steps_in(routes)) { result is not none }

  swept = try swept_once(routes.flat_map(route => route.steps))
  missed = town.curbs_due(day).filter(curb => not swept.has(curb))
  Dispatch { town, day, routes, missed }
}

// The curbs that the steps sweep, or none if they sweep one twice.
fn swept_once(steps: [Step]) -> Set<Curb>? {
  claim if has_no_repeats(steps) { result is not none }
  claim if result is some(curbs) {
    every curb: Curb {
      steps.count(step => step.swept == curb) == if curbs.has(curb) { 1 } else { 0 }
    }
  }

  var swept = Set<Curb>()
  for step in steps {
    curb = step.swept else continue
    if swept.has(curb) { return none }
    swept.add(curb)
  }

  swept
}

pub fn Dispatch.swept(self) -> List<Curb> { @routes.flat_map(route => route.swept()) }
pub fn Dispatch.sent_out(self) -> Int { @routes.count(route => route.goes_out()) }
pub fn Dispatch.has_curbs_due(self) -> Bool { @sent_out() > 0 or not @missed.is_empty() }
pub fn Dispatch.sweeping_feet(self) -> Int { @routes.sum(route => route.sweeping_feet()) }
pub fn Dispatch.brushes_up_feet(self) -> Int { @routes.sum(route => route.brushes_up_feet()) }
pub fn Dispatch.yard_trips(self) -> Int { @routes.sum(route => route.yard_trips()) }

pub fn Dispatch.keeps(self, pin: Pin) -> Bool {
  @routes.any(route => pin.is_kept_by(route.sweeper.id, route.swept()))
}

pub fn Dispatch.broken_pins(self) -> Int { @town.pins_on(@day).count(pin => not @keeps(pin)) }

pub fn Dispatch.rank(self) -> Rank {
  Rank {
    broken_pins: @broken_pins(),
    missed: @missed.size,
    sent_out: @sent_out(),
    driving: @brushes_up_feet() + @yard_trips() * yard_stop_cost,
  }
}
