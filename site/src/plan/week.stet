// Plans every day of the week.
import ./lineup { alone }
import ../town/signs { Day }
import ../town/town { Town }
import ./directions { Instruction, directions_for }
import ./missed { Miss, misses_of }
import ./network { Network }
import ./problem { Problem, Stop }
import ./project { Project }
import ./room { has_no_idle_trips, has_room, is_full, topped_up, without_idle_trips }
import ./route { Route }
import ./schedule { schedule }
import ./search { improve, mend }

// How long the search goes on, in rounds for each job.
const usual_effort = 20

pub data DayPlan { route: Route, misses: List<Miss>, directions: List<Instruction> }

// `project` has the orders that these routes follow.
pub type Week { pub readonly project: Project, pub readonly days: List<DayPlan> }
  // Every day has its route, and each was checked against this very town.
  claim @days.size == 7
  claim every i, plan in @days {
    Int(plan.route.day) == i and identical(plan.route.town, @project.town)
  }
  claim every plan in @days { plan.misses.map(miss => miss.curb) == plan.route.missed }
  claim every plan in @days { plan.directions == directions_for(plan.route) }
  claim every plan in @days { is_saved_in(@project, plan.route) }
  claim every plan in @days {
    every curb in plan.route.missed {
      not @project.order_on(plan.route.day).lineup.of(1).has(:curb(curb))
    }
  }

// The project has a settled order for the route's day, which gives just this route and has no room
// for a curb that it misses.
pub spec fn is_saved_in(project: Project, route: Route) -> Bool {
  order = project.orders.get(route.day) else return false
  not order.is_stale
    and not has_room(
      project.town,
      project.town.sweepers[0],
      Network(project.town, project.town.sweepers[0].settings),
      route.day,
      order.lineup.of(1),
    )
    and schedule(
      project.town,
      project.town.sweepers[0],
      Network(project.town, project.town.sweepers[0].settings),
      route.day,
      order.lineup.of(1),
    ) is some(saved)
    and identical(saved, route)
}

pub fn Week.on(self, day: Day) -> read DayPlan { @days[Int(day)] }

// A day is searched again only if its order is stale, breaks a rule or has room for a missed curb.
pub fn plan_week(project: Project, effort: Int = usual_effort) -> Week {
  claim identical(result.project.town, project.town)

  // A route that was saved is the one that's shown.
  claim every route: Route {
    if is_saved_in(project, route) { identical(result.on(route.day).route, route) }
  }

  // However its order was saved, no day misses a curb that its route has room for.
  claim every day: Day {
    stops = without_idle_trips(result.project.order_on(day).lineup.of(1))
    is_full(
      project.town,
      project.town.sweepers[0],
      Network(project.town, project.town.sweepers[0].settings),
      day,
      stops,
    )
  }

  town = project.town
  network = Network(town, town.sweepers[0].settings)
  var planned = Project { town }, days = List<DayPlan>()
  for day in Day.all {
    stops = stops_for(project, network, day, effort)
    route = schedule(town, town.sweepers[0], network, day, stops)
      else panic("the search proposed an illegal route")
    days.push(DayPlan {
      misses: misses_of(route, network),
      directions: directions_for(route),
      route,
    })

    planned.settle(day, alone(stops))
  }

  Week { project: planned, days }
}

fn stops_for(project: Project, network: Network, day: Day, effort: Int) -> List<Stop> {
  spec saved = project.order_on(day)
  claim not has_room(project.town, project.town.sweepers[0], network, day, result)
  claim is_full(project.town, project.town.sweepers[0], network, day, without_idle_trips(result))
  claim saved.is_stale
    or schedule(project.town, project.town.sweepers[0], network, day, saved.lineup.of(1)) is none
    or has_room(project.town, project.town.sweepers[0], network, day, saved.lineup.of(1))
    or result == saved.lineup.of(1)

  order = project.order_on(day)

  // A file that's old or was edited by hand can have an order that isn't stale and still won't do.
  if not order.is_stale
      and schedule(project.town, project.town.sweepers[0], network, day, order.lineup.of(1))
        is not none
      and not has_room(project.town, project.town.sweepers[0], network, day, order.lineup.of(1)) {
    return order.lineup.of(1)
  }

  // The search starts from the old order, which therefore stays unless a better one turns up.
  search_day(project.town, network, day, order.lineup.of(1), effort)
}

// A pin that can't be kept is set aside, so that its curbs are still swept if they can be.
pub fn search_day(
  town: Town,
  network: Network,
  day: Day,
  earlier: [Stop],
  effort: Int,
  seed: Int = 1,
) -> List<Stop> {
  claim is_full(town, town.sweepers[0], network, day, result) and has_no_idle_trips(result)
  claim not has_room(town, town.sweepers[0], network, day, result)

  var pins = town.pins_on(day), stops: List<Stop> = earlier
  loop {
    problem = Problem(town, town.sweepers[0], network, day, pins, stops)
    tour = improve(problem, mend(problem, stops), seed, rounds_per_job: effort)
    left_out = tour.left_out(problem).map(job => problem.jobs[job].curbs)
    stops = problem.stops_of(tour.pieces)
    broken = pins.find_where(pin => left_out.has(pin.curbs))
      else return topped_up(town, town.sweepers[0], network, day, stops)
    _ = pins.remove(broken)
  }
}
