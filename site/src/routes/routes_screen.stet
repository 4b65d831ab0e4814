// The screen that shows one day's route.
import widgets/tabs
import ../plan/week { Week }
import ../planning
import ../store
import ../town/signs { Day }
import ../workspace { Workspace }
import ./advice_views { AdviceList }
import ./pin_views { PickingBar, PinCount, PinList }
import ./pinning
import ./redo_button { RedoButton }
import ./route_map { RouteMap }
import ./summary { Figures, MissedCurbs, working_hours }
import ./timeline { Timeline }
import ./turn_list { TurnList }
import ./viewing { Section }

pub view RoutesScreen(week: Week) {
  live plan = week.on(viewing.day)

  <Workspace>
    view stage() {
      <DayPicker week={week}/>
      <RouteMap plan={@plan}/>
      if pinning.picked is none {
        <Timeline route={@plan.dispatch.routes[0]}/>
      } else {
        <PickingBar/>
      }
    }
    view panel() {
      <header class="panel-title">
        <hgroup>
          <h2>{viewing.day.title}</h2><p>{working_hours(@plan.dispatch.routes[0])}</p>
        </hgroup>
        <RedoButton week={week} day={viewing.day}/>
      </header>
      if @plan.dispatch.town == store.sample_project.town {
        <p class="muted">
          <small>
            "This is a sample town. Change it under Streets, or start your own with New."
          </small>
        </p>
      }
      <Figures dispatch={@plan.dispatch}/>
      <MissedCurbs plan={@plan}/>
      <Sections week={week}/>
    }
  </Workspace>
}

view Sections(week: Week) {
  live plan = week.on(viewing.day)

  <tabs.Tabs
    id="sections"
    aria-label="About the route"
    items={Section.all}
    selected={viewing.section}
    on.select={viewing.show_section(value)}
  >
    view label(section) {
      {section.label}
      if section == :pins { <PinCount dispatch={@plan.dispatch}/> }
      if section == :advice and planning.sign_advice is some(all) and not all.is_empty() {
        <span class="badge warning">"{all.size}"</span>
      }
    }
  </tabs.Tabs>
  <tabs.Panel id="sections" key={(viewing.day, viewing.section)}>
    match viewing.section {
      :directions if not @plan.dispatch.has_curbs_due() => <p class="empty">
        "No curb is posted for {viewing.day.title}. Signs are put up under Streets."
      </p>
      :directions => <TurnList route={@plan.dispatch.routes[0]} lines={@plan.directions[0]}/>
      :pins => <PinList dispatch={@plan.dispatch}/>
      :advice => <AdviceList/>
    }
  </tabs.Panel>
}

view DayPicker(week: Week) {
  <div class="picker" role="group" aria-label="Day">
    for day in Day.all {
      dispatch = week.on(day).dispatch
      swept = dispatch.swept().size
      <button
        class="plain"
        aria-label={day.title}
        aria-pressed={day == viewing.day}
        on.click={viewing.show_day(day)}
      >
        <b>{day.short}</b>
        if not dispatch.missed.is_empty() {
          <small class="danger">"{dispatch.missed.size} missed"</small>
        } else {
          <small>
            if swept == 0 { "none" } else { {swept.with_noun("curb", "curbs")} }
          </small>
        }
      </button>
    }
  </div>
}
