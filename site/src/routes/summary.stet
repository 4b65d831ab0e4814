// A day's figures, and the curbs that it misses.
import ../plan/dispatch { Dispatch }
import ../plan/route { Route }
import ../plan/week { DayPlan }
import ../town/geometry { miles_text }
import ../town/names { CurbNames }
import ../town/signs { clock_text }
import ./itinerary { Itinerary }

// From when the first of them leaves until the last is back.
pub fn working_hours(routes: [Route]) -> Text {
  start = routes.filter_map(route => route.steps.first()?.start).min() else return "No route"
  end = routes.filter_map(route => route.steps.last()?.end).max() else return "No route"
  "{clock_text(start)} to {clock_text(end)}"
}

pub fn status_of(route: Route) -> Text {
  if not route.sweeper.works_on(route.day) { return "Off on {route.day.title}" }
  if route.goes_out() { working_hours([route]) } else { "Stays in the yard" }
}

// The day's figures, or just the `chosen` sweeper's if it's one of several.
pub view DayFigures(dispatch: Dispatch, chosen: read Itinerary?) {
  if chosen is some(one) and one.is_one_of_several() {
    <RouteFigures route={one.route}/>
  } else {
    swept = dispatch.swept().size
    <Figures curbs="{swept} of {swept + dispatch.missed.size}" routes={dispatch.routes}/>
  }
}

// Misses belong to the day, so one sweeper of several has just a count of its curbs.
pub view RouteFigures(route: Route) {
  <Figures curbs="{route.swept().size}" routes={[route]}/>
}

view Figures(curbs: Str, routes: [Route]) {
  <dl class="figures">
    <div><dt>"Curbs"</dt><dd>{curbs}</dd></div>
    <div><dt>"Sweeping"</dt><dd>{miles_text(routes.sum(it => it.sweeping_feet()))}</dd></div>
    <div><dt>"Brushes up"</dt><dd>{miles_text(routes.sum(it => it.brushes_up_feet()))}</dd></div>
    <div><dt>"Yard trips"</dt><dd>"{routes.sum(it => it.yard_trips())}"</dd></div>
  </dl>
}

pub view MissedCurbs(plan: DayPlan) {
  if plan.misses.is_empty() { return }

  (town, day) = (plan.dispatch.town, plan.dispatch.day)
  curb_names = CurbNames(town)

  <section class="misses">
    <h3>"{plan.misses.size.with_noun("curb", "curbs")} missed"</h3>
    <ul>
      for miss in plan.misses {
        hours = town.hours_at(miss.curb, day)?.label() else ""
        name = curb_names.of(miss.curb).label()
        <li><b>"{name}. "</b>"Posted {hours}. {miss.reason.explanation(day)}"</li>
      }
    </ul>
  </section>
}
