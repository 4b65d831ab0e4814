// Keeps the week's routes up to date with the project.
import worker
import ./plan/advice { Advice, advice_for }
import ./plan/project { Project }
import ./plan/week { Week, plan_week }
import ./store
import ./town/fleet { Fleet }

// For a moment after a change, this is still the week that was planned before it.
pub var week: Week? = none

var planned_from: Project? = none

pub live is_current = store.project == @planned_from or store.project == @week?.project

var advised: (Project, List<Advice>)? = none

// This is none until it has been worked out for the project as it is now.
pub live sign_advice: List<Advice>? = if @is_current
    and @advised is some((about, found))
    and about == @week?.project {
  found
} else {
  none
}

// The orders on show aren't always saved, as after another tab's change. A day can be kept from
// getting worse only if it's planned from those.
pub fn change_fleet(sweepers: Fleet) {
  if sweepers == store.town.sweepers { return }

  var next = if @is_current and @week is some(shown) {
    copy shown.project
  } else {
    copy store.project
  }

  var changed = copy store.town
  changed.set_fleet(sweepers)
  next.set_town(changed)
  store.set_project(next)
}

task replan {
  restart on store.project

  if @is_current { return }
  wanted = store.project
  planned = (await worker.run(() => plan_week(wanted))) else plan_week(wanted)
  store.keep_orders(planned.project, wanted)
  (@week, @planned_from) = (planned, wanted)
}

task advise {
  restart on @week?.project

  planned = @week else return
  found = (await worker.run(() => advice_for(planned))) else advice_for(planned)
  @advised = (planned.project, found)
}
