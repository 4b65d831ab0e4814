// A day's figures, and the curbs that it misses.
import ../plan/dispatch { Dispatch }
import ../plan/route { Route }
import ../plan/week { DayPlan }
import ../town/geometry { miles_text }
import ../town/names { CurbNames }
import ../town/signs { clock_text }

pub fn working_hours(route: Route) -> Text {
  (some(first), some(last)) = (route.steps.first(), route.steps.last()) else return "No route"
  "{clock_text(first.start)} to {clock_text(last.end)}"
}

pub view Figures(dispatch: Dispatch) {
  swept = dispatch.swept().size

  <dl class="figures">
    <div><dt>"Curbs"</dt><dd>"{swept} of {swept + dispatch.missed.size}"</dd></div>
    <div><dt>"Sweeping"</dt><dd>{miles_text(dispatch.sweeping_feet())}</dd></div>
    <div><dt>"Brushes up"</dt><dd>{miles_text(dispatch.brushes_up_feet())}</dd></div>
    <div><dt>"Yard trips"</dt><dd>"{dispatch.yard_trips()}"</dd></div>
  </dl>
}

pub view MissedCurbs(plan: DayPlan) {
  if plan.misses.is_empty() { return }

  (town, day) = (plan.dispatch.town, plan.dispatch.day)
  curb_names = CurbNames(town)

  <section class="misses">
    <h3>"{plan.misses.size.with_noun("curb", "curbs")} missed"</h3>
    <ul>
      for miss in plan.misses {
        hours = town.hours_at(miss.curb, day)?.label() else ""
        name = curb_names.of(miss.curb).label()
        <li><b>"{name}. "</b>"Posted {hours}. {miss.reason.explanation(day)}"</li>
      }
    </ul>
  </section>
}
