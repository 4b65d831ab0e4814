// Keeps the week's routes up to date with the project.
import worker
import ./plan/project { Project }
import ./plan/week { Week, plan_week }
import ./store

// For a moment after a change, this is still the week that was planned before it.
pub var week: Week? = none

var planned_from: Project? = none

pub live is_current = store.project == @planned_from or store.project == @week?.project

task replan {
  restart on store.project

  if @is_current { return }
  wanted = store.project
  planned = (await worker.run(() => plan_week(wanted))) else plan_week(wanted)
  store.keep_orders(planned.project, wanted)
  (@week, @planned_from) = (planned, wanted)
}
