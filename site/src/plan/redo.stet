// A second, longer look for a better route round a day's pins.
import ../town/signs { Day }
import ./network { Network }
import ./problem { Stop, yard_stop_cost }
import ./project { Project }
import ./route { Route }
import ./schedule { schedule }
import ./week { Week, search_day }

const effort = 60

pub data Redone { project: Project, route: Route }

// Returns none unless it finds a route that's better than the week's own.
pub fn redo_day(planned: Week, day: Day, seed: Int) -> Redone? {
  claim if result is some(redone) { badness(redone.route) < badness(planned.on(day).route) }

  town = planned.project.town
  network = Network(town)
  starts: List<List<Stop>> = [planned.project.order_on(day).stops, []]
  found = starts.filter_map(earlier => {
    stops = search_day(town, network, day, earlier, effort, seed: seed)
    var changed = copy planned.project
    changed.settle(day, stops)
    some(Redone { project: changed, route: try schedule(town, network, day, stops) })
  })

  best = try found.min_by(redone => badness(redone.route))
  if badness(best.route) < badness(planned.on(day).route) { best } else { none }
}

// Pins matter most, then missed curbs, and then driving.
fn badness(route: Route) -> (Int, Int, Int) {
  driving = route.brushes_up_feet() + route.yard_trips() * yard_stop_cost
  (route.broken_pins(), route.missed.size, driving)
}
