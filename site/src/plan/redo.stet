// A second, longer look for better routes round a day's pins.
import ../town/signs { Day }
import ./crews { Trial, search_day }
import ./dispatch { Dispatch }
import ./lineup { Lineup }
import ./network { Networks }
import ./project { Project }
import ./room { is_full, is_tidy }
import ./week { Week, is_saved_in, plan_week }

const effort = 60

pub data Redone { project: Project, dispatch: Dispatch }

// Returns none unless it finds routes that are better than the week's own.
pub fn redo_day(planned: Week, day: Day, seed: Int) -> Redone? {
  claim if result is some(redone) { redone.dispatch.rank() < planned.on(day).dispatch.rank() }

  // The project has those routes for the day, and is otherwise the week's own.
  claim if result is some(redone) {
    redone.dispatch.day == day
      and is_saved_in(redone.project, redone.dispatch)
      and identical(redone.project.town, planned.project.town)
      and every other: Day {
        other == day
          or identical(redone.project.orders.get(other), planned.project.orders.get(other))
      }
  }

  claim if result?.project is some(saved) {
    lineup = saved.order_on(day).lineup
    is_full(saved.town, Networks(saved.town), day, lineup) and is_tidy(saved.town, lineup)
  }

  networks = Networks(planned.project.town)
  starts: List<Lineup> = [planned.project.order_on(day).lineup, Lineup {}]
  found = starts.filter_map(earlier => redone_from(planned.project, networks, day, earlier, seed))
  best = try found.min_by(redone => redone.dispatch.rank())
  if best.dispatch.rank() < planned.on(day).dispatch.rank() { best } else { none }
}

// The project with the day searched again, starting from the `earlier` lineup.
fn redone_from(
  project: Project,
  networks: Networks,
  day: Day,
  earlier: Lineup,
  seed: Int,
) -> Redone? {
  proved require identical(networks, Networks(project.town))
  claim if result is some(redone) {
    redone.dispatch.day == day and is_saved_in(redone.project, redone.dispatch)
  }

  claim if result?.project is some(saved) {
    identical(saved.town, project.town) and every other: Day {
      other == day or identical(saved.orders.get(other), project.orders.get(other))
    }
  }

  claim if result?.project is some(saved) {
    lineup = saved.order_on(day).lineup
    is_full(project.town, networks, day, lineup) and is_tidy(project.town, lineup)
  }

  Trial { lineup, dispatch } =
    try search_day(project.town, networks, day, earlier, effort, seed: seed)
  var changed = copy project
  changed.settle(day, lineup)
  Redone { project: changed, dispatch }
}

// The page saves the project and plans from it, as it does after a reload. That gives the routes
// that were offered, and the same routes as before on the other days.
pub proof fn saving_gives_what_was_offered(planned: Week, day: Day, seed: Int) {
  claim if redo_day(planned, day, seed) returns some(redone)
      and plan_week(redone.project) returns shown {
    identical(shown.on(day).dispatch, redone.dispatch) and every other: Day {
      other == day or identical(shown.on(other).dispatch, planned.on(other).dispatch)
    }
  }
}
