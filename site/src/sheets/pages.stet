// What goes into a printout.
import ../plan/route { Route }
import ../plan/week { DayPlan }
import ../town/sweeper { SweeperId }

// `routes` says which of the day's routes get a sheet.
pub data Pages { routes: List<Size>, misses: MissesGo }

// Misses belong to the day, so they share a sheet only with a town's one sweeper.
pub type MissesGo = nowhere | with_the_route | by_themselves

// One sweeper's printout has its own sheet, and the misses if it works that day.
pub fn pages_for(plan: DayPlan, only: SweeperId?) -> Pages {
  spec routes = plan.dispatch.routes
  claim every at, route in routes {
    result.routes.count(it => it == at) == if is_wanted(route, only) { 1 } else { 0 }
  }

  // The whole fleet's printout has the misses just once, even if nobody goes out.
  claim if result.misses == :with_the_route { result.routes.size == 1 }
  claim if only is none { (result.misses == :nowhere) == plan.misses.is_empty() }

  var sheets = List<Size>(), has_misses = only is none
  for at, route in plan.dispatch.routes {
    invariant every sheet in sheets { sheet < at }
    invariant every i, done in routes[..at] {
      sheets.count(it => it == i) == if is_wanted(done, only) { 1 } else { 0 }
    }

    if only is not none and only != route.sweeper.id { continue }
    if route.goes_out() { sheets.push(at) }
    if route.sweeper.works_on(route.day) { has_misses = true }
  }

  misses: MissesGo = if plan.misses.is_empty() or not has_misses {
    :nowhere
  } else if plan.dispatch.routes.size == 1 and sheets.size == 1 {
    :with_the_route
  } else {
    :by_themselves
  }

  Pages { routes: sheets, misses }
}

spec fn is_wanted(route: Route, only: SweeperId?) -> Bool {
  not route.steps.is_empty() and (only is none or only == route.sweeper.id)
}
