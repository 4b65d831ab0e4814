// The turn-by-turn sheets, as they'll be printed.
import icons { Icon }
import ../map/frame { Frame }
import ../map/layers { ClosureOnlyKey, Landmarks, Roads }
import ../plan/week { DayPlan, Week }
import ../routes/itinerary { Itinerary, itinerary_at }
import ../routes/load_colors { LoadColors }
import ../routes/route_layers { MissedLines, RouteKey, RouteLines, RunNumbers, frame_for }
import ../routes/summary { DayFigures, MissedCurbs, working_hours }
import ../routes/turn_list { TurnText }
import ../town/signs { Day }
import ../town/sweeper { SweeperId }
import ../town/town { Curb }
import ./pages { pages_for }

pub view SheetsScreen(week: Week) {
  var only: Day? = none
  var chosen: SweeperId? = none
  live fleet = week.project.town.sweepers
  live sweeper = if @fleet.size > 1 and @fleet.any(it => it.id == @chosen) { @chosen } else { none }
  live working =
    week.days.filter(plan => plan.dispatch.has_curbs_due()).map(plan => plan.dispatch.day)
  live days: List<Day> = if @only is some(day) and @working.has(day) { [day] } else { @working }
  live printout = @days.map(day => pages_for(week.on(day), @sweeper))
  live routes = @printout.sum(pages => pages.routes.size)
  live is_blank = @routes == 0 and @printout.all(pages => pages.misses == :nowhere)

  <div class="sheets">
    if @working.is_empty() {
      <p class="empty">"There's nothing to print until some curbs have signs."</p>
    } else {
      <div class="row print-bar">
        <select aria-label="Days to print" value={edit @only}>
          <option value="">"The whole week"</option>
          for day in @working { <option value={day.name}>{day.title}</option> }
        </select>
        if @fleet.size > 1 {
          <select aria-label="Sweepers to print" value={edit @chosen}>
            <option value="">"All sweepers"</option>
            for each in @fleet { <option value="{each.id}">{each.name}</option> }
          </select>
        }
        <button class="primary end" disabled={@is_blank} on.click={Window.print()}>
          <Icon name={icons.printer}/>
          if @routes > 0 { "Print {@routes.with_noun("route", "routes")}" } else { "Print" }
        </button>
      </div>
      if @is_blank {
        <p class="empty">"That sweeper doesn't go out, so it has no sheets."</p>
      }
    }
    for i, day in @days key day {
      (plan, pages) = (week.on(day), @printout[i])
      for place in pages.routes {
        <Sheet
          plan={plan}
          itinerary={itinerary_at(plan, place)}
          has_misses={pages.misses == :with_the_route}
        />
      }
      if pages.misses == :by_themselves { <MissedSheet plan={plan}/> }
    }
  </div>
}

view Sheet(plan: DayPlan, itinerary: Itinerary, has_misses: Bool) {
  (route, lines) = (itinerary.route, itinerary.lines)
  missed: List<Curb> = if has_misses { plan.dispatch.missed } else { [] }
  colors = LoadColors(route)

  <article class="route-sheet light">
    <header>
      <hgroup>
        <h2>"{route.day.title} sweeping route"</h2>
        <p class="whose">{route.sweeper.name}</p>
        <p>"{route.town.name} · {working_hours([route])}"</p>
      </hgroup>
      <span class="blank">"Driver"</span>
      <span class="blank">"Date"</span>
    </header>
    <DayFigures dispatch={plan.dispatch} chosen={itinerary}/>
    <SheetMap
      frame={frame_for(route.town, [route], missed)}
      label="Map of {route.day.title}'s route"
    >
      <Roads town={route.town}/>
      <RouteLines route={route}/>
      <MissedLines town={route.town} missed={missed}/>
      <Landmarks town={route.town}/>
      <RunNumbers route={route} lines={lines}/>
    </SheetMap>
    <RouteKey route={route} missed={missed}/>
    if has_misses { <MissedCurbs plan={plan}/> }
    <ol class="sheet-turns">
      for i, line in lines key i {
        <li class="{line.activity.name} load-{colors.of_line(line)}">
          <div class="turn"><TurnText line={line} number={i + 1}/></div>
        </li>
      }
    </ol>
  </article>
}

view MissedSheet(plan: DayPlan) {
  (town, day, missed) = (plan.dispatch.town, plan.dispatch.day, plan.dispatch.missed)

  <article class="route-sheet light">
    <header><hgroup><h2>"{day.title}'s missed curbs"</h2><p>{town.name}</p></hgroup></header>
    <SheetMap frame={frame_for(town, [], missed)} label="Map of {day.title}'s missed curbs">
      <Roads town={town}/>
      <MissedLines town={town} missed={missed}/>
      <Landmarks town={town}/>
    </SheetMap>
    <ClosureOnlyKey town={town}/>
    <MissedCurbs plan={plan}/>
  </article>
}

view SheetMap(frame: Frame, label: Str, children: view()) {
  <svg
    class="map"
    viewBox="{frame.left()} {frame.top()} {frame.width} {frame.height}"
    role="img"
    aria-label={label}
  >
    children()
  </svg>
}
