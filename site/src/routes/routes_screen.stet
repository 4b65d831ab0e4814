// The screen that shows one day's routes.
import widgets/tabs
import ../plan/week { DayPlan, Week }
import ../planning
import ../store
import ../town/signs { Day }
import ../workspace { Workspace }
import ./advice_views { AdviceList }
import ./fleet_views { SweeperList, SweeperPicker }
import ./pin_views { PickingBar, PinCount, PinList }
import ./pinning
import ./redo_button { RedoButton }
import ./route_map { RouteMap }
import ./summary { DayFigures, MissedCurbs, RouteFigures, status_of, working_hours }
import ./timeline { Timeline }
import ./turn_list { TurnList }
import ./viewing { Section, chosen_in }

pub view RoutesScreen(week: Week) {
  live plan = week.on(viewing.day)
  live routes = @plan.dispatch.routes
  live chosen = chosen_in(@plan.dispatch, viewing.sweeper)

  // A town's only sweeper has the whole day, so it's shown with the day's heading and figures.
  live one_of_several = if @routes.size > 1 { @chosen } else { none }

  <Workspace>
    view stage() {
      <DayPicker week={week}/>
      if @routes.size > 1 {
        <SweeperPicker dispatch={@plan.dispatch} chosen={@chosen}/>
      }
      <RouteMap plan={@plan} chosen={@chosen}/>
      if pinning.picked is not none {
        <PickingBar/>
      } else if @chosen is some(at) {
        <Timeline route={@routes[at]}/>
      }
    }
    view panel() {
      <header class="panel-title">
        <hgroup>
          if @one_of_several is some(at) {
            <h2>"{viewing.day.title} · {@routes[at].sweeper.name}"</h2>
            <p>{status_of(@routes[at])}</p>
          } else {
            <h2>{viewing.day.title}</h2>
            <p>{working_hours(@routes)}</p>
          }
        </hgroup>
        <RedoButton week={week} day={viewing.day}/>
      </header>
      if @plan.dispatch.town == store.sample_project.town {
        <p class="muted">
          <small>
            "This is a sample town. Change it under Streets, or start your own with New."
          </small>
        </p>
      }
      if @one_of_several is some(at) {
        <RouteFigures route={@routes[at]}/>
      } else {
        <DayFigures dispatch={@plan.dispatch}/>
      }
      if @chosen is none { <SweeperList dispatch={@plan.dispatch}/> }
      <MissedCurbs plan={@plan}/>
      <Sections plan={@plan} chosen={@chosen}/>
    }
  </Workspace>
}

view Sections(plan: DayPlan, chosen: Size?) {
  <tabs.Tabs
    id="sections"
    aria-label="About the route"
    items={Section.all}
    selected={viewing.section}
    on.select={viewing.show_section(value)}
  >
    view label(section) {
      {section.label}
      if section == :pins { <PinCount dispatch={plan.dispatch}/> }
      if section == :advice and planning.sign_advice is some(all) and not all.is_empty() {
        <span class="badge warning">"{all.size}"</span>
      }
    }
  </tabs.Tabs>
  <tabs.Panel id="sections" key={(viewing.day, viewing.section, chosen)}>
    match viewing.section {
      :directions if not plan.dispatch.has_curbs_due() => <p class="empty">
        "No curb is posted for {viewing.day.title}. Signs are put up under Streets."
      </p>
      :directions => if chosen is some(at) {
        <TurnList route={plan.dispatch.routes[at]} lines={plan.directions[at]}/>
      } else if plan.dispatch.sent_out() > 0 {
        <p class="muted">"Choose a sweeper to see its directions and play its route."</p>
      }
      :pins => <PinList dispatch={plan.dispatch}/>
      :advice => <AdviceList/>
    }
  </tabs.Panel>
}

view DayPicker(week: Week) {
  <div class="picker" role="group" aria-label="Day">
    for day in Day.all {
      dispatch = week.on(day).dispatch
      swept = dispatch.swept().size
      <button
        class="plain"
        aria-label={day.title}
        aria-pressed={day == viewing.day}
        on.click={viewing.show_day(day)}
      >
        <b>{day.short}</b>
        if not dispatch.missed.is_empty() {
          <small class="danger">"{dispatch.missed.size} missed"</small>
        } else {
          <small>
            if swept == 0 { "none" } else { {swept.with_noun("curb", "curbs")} }
          </small>
        }
      </button>
    }
  </div>
}
