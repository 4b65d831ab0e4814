// Plans every day of the week.
import ../town/signs { Day }
import ./crews { in_list_order, search_day }
import ./directions { Instruction, directions_for }
import ./dispatch { Dispatch }
import ./lineup { Lineup }
import ./missed { Miss, misses_of }
import ./network { Networks }
import ./project { Project }
import ./room { has_room, is_full, topped_up }
import ./schedule { schedule }

// How long the search goes on, in rounds for each job.
pub const usual_effort = 20

// `directions` has a list for each of the routes.
pub data DayPlan { dispatch: Dispatch, misses: List<Miss>, directions: List<List<Instruction>> }

// `project` has the orders that these routes follow.
pub type Week { pub readonly project: Project, pub readonly days: List<DayPlan> }
  // Every day has its routes, and each was checked against this very town.
  claim @days.size == 7
  claim every i, plan in @days {
    Int(plan.dispatch.day) == i and identical(plan.dispatch.town, @project.town)
  }
  claim every plan in @days { plan.misses.map(miss => miss.curb) == plan.dispatch.missed }
  claim every plan in @days { plan.directions == plan.dispatch.routes.map(directions_for) }
  claim every plan in @days { is_saved_in(@project, plan.dispatch) }
  claim every plan in @days {
    lineup = @project.order_on(plan.dispatch.day).lineup
    every curb in plan.dispatch.missed { not lineup.has(@project.town, curb) }
  }

// The project has a settled order for the day, which gives just these routes and has no room for a
// curb that they miss.
pub spec fn is_saved_in(project: Project, dispatch: Dispatch) -> Bool {
  order = project.orders.get(dispatch.day) else return false
  not order.is_stale
    and not has_room(project.town, Networks(project.town), dispatch.day, order.lineup)
    and schedule(project.town, Networks(project.town), dispatch.day, order.lineup) is some(saved)
    and identical(saved, dispatch)
}

spec fn is_no_worse(project: Project, networks: Networks, day: Day, shown: Dispatch) -> Bool {
  saved = schedule(project.town, networks, day, project.order_on(day).lineup) else return true
  shown.rank() <= saved.rank()
}

pub fn Week.on(self, day: Day) -> read DayPlan { @days[Int(day)] }

// A day is searched again only if its order is stale, breaks a rule or has room for a missed curb.
pub fn plan_week(project: Project, effort: Int = usual_effort) -> Week {
  claim identical(result.project.town, project.town)

  // The routes that were saved are the ones that are shown.
  claim every dispatch: Dispatch {
    if is_saved_in(project, dispatch) { identical(result.on(dispatch.day).dispatch, dispatch) }
  }

  // However its order was saved, no day misses a curb that a working sweeper has room for.
  claim every day: Day {
    is_full(project.town, Networks(project.town), day, result.project.order_on(day).lineup)
  }

  // A day that's planned again ranks no worse than its saved order, if that's still legal.
  claim every day: Day {
    is_no_worse(project, Networks(project.town), day, result.on(day).dispatch)
  }

  town = project.town
  networks = Networks(town)
  var planned = Project { town }, days = List<DayPlan>()
  for at, day in Day.all {
    invariant every done: Day {
      Int(done) >= at or is_full(town, networks, done, planned.order_on(done).lineup)
    }

    invariant days.size == at
      and every i, plan in days { is_no_worse(project, networks, Day.all[i], plan.dispatch) }
    invariant every saved: Dispatch {
      Int(saved.day) >= at
        or not is_saved_in(project, saved)
        or identical(days[Int(saved.day)].dispatch, saved)
    }

    lineup = lineup_for(project, networks, day, effort)
    dispatch =
      schedule(town, networks, day, lineup) else panic("the search proposed an illegal route")
    days.push(DayPlan {
      misses: misses_of(dispatch, networks),
      directions: dispatch.routes.map(directions_for),
      dispatch,
    })

    planned.settle(day, lineup)
  }

  Week { project: planned, days }
}

fn lineup_for(project: Project, networks: Networks, day: Day, effort: Int) -> Lineup {
  spec saved = project.order_on(day)
  claim not has_room(project.town, networks, day, result)
  claim is_full(project.town, networks, day, result)
  claim saved.is_stale
    or schedule(project.town, networks, day, saved.lineup) is none
    or has_room(project.town, networks, day, saved.lineup)
    or identical(result, saved.lineup)
  claim if schedule(project.town, networks, day, saved.lineup) is some(before) {
    schedule(project.town, networks, day, result) is some(after) and after.rank() <= before.rank()
  }

  (town, order) = (project.town, project.order_on(day))
  before = schedule(town, networks, day, order.lineup) else {
    found = search_day(town, networks, day, order.lineup, effort)
    return found?.lineup else panic("the search proposed an illegal route")
  }

  // A file that's old or was edited by hand can have an order that isn't stale and still won't do.
  if not order.is_stale and not has_room(town, networks, day, order.lineup) { return order.lineup }

  if search_day(town, networks, day, order.lineup, effort) is some(found)
      and found.dispatch.rank() <= before.rank() {
    return found.lineup
  }

  // The search starts from the old order, but it also counts turns and the time of day, so it can
  // end with routes that rank a little worse.
  kept = topped_up(town, networks, day, in_list_order(town, day, order.lineup))
  if not ranks_as_well(networks, kept, before) { panic("putting curbs in made the day worse") }
  kept
}

fn ranks_as_well(networks: Networks, lineup: Lineup, other: Dispatch) -> Bool {
  schedule(other.town, networks, other.day, lineup) is some(made) and made.rank() <= other.rank()
}
