// The turn-by-turn sheets, as they'll be printed.
import icons { Icon }
import ../map/layers { Landmarks, Roads }
import ../plan/week { DayPlan, Week }
import ../routes/route_layers {
  MissedLines, RouteKey, RouteLines, RunNumbers, frame_for, load_colors,
}
import ../routes/summary { DayFigures, MissedCurbs, working_hours }
import ../routes/turn_list { TurnText }
import ../town/signs { Day }

pub view SheetsScreen(week: Week) {
  var only: Day? = none
  live working =
    week.days.filter(plan => plan.dispatch.has_curbs_due()).map(plan => plan.dispatch.day)
  live days: List<Day> = if @only is some(day) and @working.has(day) { [day] } else { @working }

  <div class="sheets">
    if @working.is_empty() {
      <p class="empty">"There's nothing to print until some curbs have signs."</p>
    } else {
      <div class="row print-bar">
        <select aria-label="Days to print" value={edit @only}>
          <option value="">"The whole week"</option>
          for day in @working { <option value={day.name}>{day.title}</option> }
        </select>
        <button class="primary" on.click={Window.print()}>
          <Icon name={icons.printer}/>"Print {@days.size.with_noun("route", "routes")}"
        </button>
      </div>
    }
    for day in @days { <Sheet plan={week.on(day)}/> }
  </div>
}

view Sheet(plan: DayPlan) {
  route = plan.dispatch.routes[0]
  loads = route.load_numbers()

  <article class="route-sheet light">
    <header>
      <hgroup>
        <h2>"{route.day.title} sweeping route"</h2>
        <p>"{route.town.name} · {working_hours([route])}"</p>
      </hgroup>
      <span class="blank">"Driver"</span>
      <span class="blank">"Date"</span>
    </header>
    <DayFigures dispatch={plan.dispatch}/>
    <SheetMap plan={plan}/>
    <MissedCurbs plan={plan}/>
    <ol class="sheet-turns">
      for i, line in plan.directions[0] key i {
        load = (loads.get(line.first_step) else 0) % load_colors
        <li class="{line.activity.name} load-{load}">
          <div class="turn"><TurnText line={line} number={i + 1}/></div>
        </li>
      }
    </ol>
  </article>
}

view SheetMap(plan: DayPlan) {
  route = plan.dispatch.routes[0]
  frame = frame_for(route.town, [route], plan.dispatch.missed)

  <svg
    class="map"
    viewBox="{frame.left()} {frame.top()} {frame.width} {frame.height}"
    role="img"
    aria-label="Map of {route.day.title}'s route"
  >
    <Roads town={route.town}/>
    <RouteLines route={route}/>
    <MissedLines town={route.town} missed={plan.dispatch.missed}/>
    <Landmarks town={route.town}/>
    <RunNumbers route={route} lines={plan.directions[0]}/>
  </svg>
  <RouteKey route={route} missed={plan.dispatch.missed}/>
}
