// A second, longer look for a better route round a day's pins.
import ./lineup { alone }
import ../town/signs { Day }
import ./network { Network }
import ./problem { Stop, yard_stop_cost }
import ./project { Project }
import ./room { is_full }
import ./route { Route }
import ./schedule { schedule }
import ./week { Week, is_saved_in, plan_week, search_day }

const effort = 60

pub data Redone { project: Project, route: Route }

// Returns none unless it finds a route that's better than the week's own.
pub fn redo_day(planned: Week, day: Day, seed: Int) -> Redone? {
  claim if result is some(redone) { badness(redone.route) < badness(planned.on(day).route) }

  // The project has that route for the day, and is otherwise the week's own.
  claim if result is some(redone) {
    redone.route.day == day
      and is_saved_in(redone.project, redone.route)
      and identical(redone.project.town, planned.project.town)
      and every other: Day {
        other == day or redone.project.orders.get(other) == planned.project.orders.get(other)
      }
  }

  claim if result?.project is some(saved) {
    is_full(
      saved.town,
      saved.town.sweepers[0],
      Network(saved.town, saved.town.sweepers[0].settings),
      day,
      saved.order_on(day).lineup.of(1),
    )
  }

  town = planned.project.town
  network = Network(town, town.sweepers[0].settings)
  starts: List<List<Stop>> = [planned.project.order_on(day).lineup.of(1), []]
  found = starts.filter_map(earlier => {
    stops = search_day(town, network, day, earlier, effort, seed: seed)
    var changed = copy planned.project
    changed.settle(day, alone(stops))
    some(Redone {
      project: changed,
      route: try schedule(town, town.sweepers[0], network, day, stops),
    })
  })

  best = try found.min_by(redone => badness(redone.route))
  if badness(best.route) < badness(planned.on(day).route) { best } else { none }
}

// The page saves the project and plans from it, as it does after a reload. That gives the route
// that was offered, and the same routes as before on the other days.
pub proof fn saving_gives_what_was_offered(planned: Week, day: Day, seed: Int) {
  claim if redo_day(planned, day, seed) returns some(redone)
      and plan_week(redone.project) returns shown {
    identical(shown.on(day).route, redone.route) and every other: Day {
      other == day or identical(shown.on(other).route, planned.on(other).route)
    }
  }
}

// Pins matter most, then missed curbs, and then driving.
fn badness(route: Route) -> (Int, Int, Int) {
  driving = route.brushes_up_feet() + route.yard_trips() * yard_stop_cost
  (route.broken_pins(), route.missed.size, driving)
}
