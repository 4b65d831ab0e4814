// Where the sweeper is at a given time.
import ../plan/route { Route }
import ../town/geometry { Point }
import ../town/sweeper { Load }

pub data Progress { at: Point, degrees: F64, is_sweeping: Bool, load: Load }

// Returns none before the route has begun.
pub fn progress_at(route: Route, time: Int) -> Progress? {
  index = try route.steps.find_last_where(step => step.start <= time)
  step = route.steps[index]
  (done, whole) = (min(time, step.end) - step.start, max(step.end - step.start, 1))
  (line, before) = (route.town.line_of(step.lane), load_before(route, index))
  Progress {
    at: line.point_at(F64(done) / F64(whole)),
    degrees: line.degrees(),
    is_sweeping: step.swept is not none and time < step.end,
    load: Load {
      debris: before.debris + (step.load.debris - before.debris) * done / whole,
      water: before.water + (step.load.water - before.water) * done / whole,
    },
  }
}

pub fn load_before(route: Route, index: Size) -> Load {
  if route.steps[index].leaves_yard { Load {} } else { route.steps[index - 1].load }
}
