// The screen that shows one day's routes.
import widgets/tabs
import ../plan/dispatch { Dispatch }
import ../plan/week { Week }
import ../planning
import ../store
import ../town/signs { Day }
import ../workspace { Workspace }
import ./advice_views { AdviceList }
import ./fleet_views { SweeperList, SweeperPicker }
import ./itinerary { Itinerary }
import ./pin_views { PickingBar, PinCount, PinList }
import ./pinning
import ./redo_button { RedoButton }
import ./route_map { RouteMap }
import ./summary { DayFigures, MissedCurbs, status_of, working_hours }
import ./timeline { Timeline }
import ./turn_list { TurnList }
import ./viewing { Section, chosen_in }

pub view RoutesScreen(week: Week) {
  live plan = week.on(viewing.day)
  live dispatch = @plan.dispatch
  live chosen = chosen_in(@plan, viewing.sweeper)

  <Workspace>
    view stage() {
      <DayPicker week={week}/>
      if @dispatch.routes.size > 1 {
        <SweeperPicker dispatch={@dispatch} chosen={@chosen?.place}/>
      }
      <RouteMap dispatch={@dispatch} chosen={@chosen}/>
      if pinning.picked is not none {
        <PickingBar/>
      } else if @chosen is some(one) {
        <Timeline route={one.route}/>
      }
    }
    view panel() {
      <header class="panel-title">
        <Heading dispatch={@dispatch} chosen={@chosen}/>
        <RedoButton week={week} day={viewing.day}/>
      </header>
      if @dispatch.town == store.sample_project.town {
        <p class="muted">
          <small>
            "This is a sample town. Change it under Streets, or start your own with New."
          </small>
        </p>
      }
      <DayFigures dispatch={@dispatch} chosen={@chosen}/>
      if @chosen is none { <SweeperList dispatch={@dispatch}/> }
      <MissedCurbs plan={@plan}/>
      <Sections dispatch={@dispatch} chosen={@chosen}/>
    }
  </Workspace>
}

view Heading(dispatch: Dispatch, chosen: Itinerary?) {
  <hgroup>
    if chosen is some(one) and one.is_one_of_several() {
      <h2>"{dispatch.day.title} · {one.route.sweeper.name}"</h2>
      <p>{status_of(one.route)}</p>
    } else {
      <h2>{dispatch.day.title}</h2>
      <p>{working_hours(dispatch.routes)}</p>
    }
  </hgroup>
}

view Sections(dispatch: Dispatch, chosen: Itinerary?) {
  <tabs.Tabs
    id="sections"
    aria-label="About the route"
    items={Section.all}
    selected={viewing.section}
    on.select={viewing.show_section(value)}
  >
    view label(section) {
      {section.label}
      if section == :pins { <PinCount dispatch={dispatch}/> }
      if section == :advice and planning.sign_advice is some(all) and not all.is_empty() {
        <span class="badge warning">"{all.size}"</span>
      }
    }
  </tabs.Tabs>
  <tabs.Panel id="sections" key={(viewing.day, viewing.section, chosen?.place)}>
    match viewing.section {
      :directions if not dispatch.has_curbs_due() => <p class="empty">
        "No curb is posted for {viewing.day.title}. Signs are put up under Streets."
      </p>
      :directions => if chosen is some(one) {
        <TurnList route={one.route} lines={one.lines}/>
      } else if dispatch.sent_out() > 0 {
        <p class="muted">"Choose a sweeper to see its directions and play its route."</p>
      }
      :pins => <PinList dispatch={dispatch}/>
      :advice => <AdviceList/>
    }
  </tabs.Panel>
}

view DayPicker(week: Week) {
  <div class="picker" role="group" aria-label="Day">
    for day in Day.all {
      dispatch = week.on(day).dispatch
      swept = dispatch.swept().size
      <button
        class="plain"
        aria-label={day.title}
        aria-pressed={day == viewing.day}
        on.click={viewing.show_day(day)}
      >
        <b>{day.short}</b>
        if not dispatch.missed.is_empty() {
          <small class="danger">"{dispatch.missed.size} missed"</small>
        } else {
          <small>
            if swept == 0 { "none" } else { {swept.with_noun("curb", "curbs")} }
          </small>
        }
      </button>
    }
  </div>
}
