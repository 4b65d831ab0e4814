// The button that asks for a better route.
import icons { Icon }
import worker
import widgets/toasts
import ../plan/dispatch { Dispatch }
import ../plan/redo { redo_day }
import ../plan/week { Week }
import ../planning
import ../store
import ../town/geometry { distance_text }
import ../town/signs { Day }

pub view RedoButton(week: Week, day: Day) {
  <button
    disabled={
      redo_rest.running or not planning.is_current or not week.on(day).dispatch.has_curbs_due()
    }
    aria-busy={redo_rest.running}
    data-tip="Search longer for a better route that keeps the pins"
    on.click={redo_rest(week, day)}
  >
    <Icon name={icons.refresh_cw}/>"Redo the rest"
  </button>
}

action redo_rest(planned: Week, day: Day) {
  skip if running

  (before, seed) = (store.project, Random.below(1_000_000))
  found = (await worker.run(() => redo_day(planned, day, seed))) else redo_day(planned, day, seed)

  // Saving the answer now would undo whatever was changed during the search.
  if store.project != before { return }
  redone =
    found else return toasts.show("No better route turned up, so {day.title}'s stays as it is.")
  store.set_project(redone.project)
  what = if redone.project.town.sweepers.size == 1 { "route" } else { "plan" }
  toasts.show(
    "{day.title}'s new {what} {gain_text(planned.on(day).dispatch, redone.dispatch)}.",
    kind: :success,
  )
}

fn gain_text(before: Dispatch, after: Dispatch) -> Text {
  saved = before.brushes_up_feet() - after.brushes_up_feet()
  match after.rank().gain_over(before.rank()) {
    :kept_pins => "keeps more of the pins"
    :swept_curbs(count) => "sweeps {count.with_noun("more curb", "more curbs")}"
    :spared_sweepers(count) => "sends out {count.with_noun("sweeper", "sweepers")} fewer"
    :less_driving if saved > 0 => "has {distance_text(saved)} less with the brushes up"
    :less_driving => "has fewer trips to the yard"
  }
}
