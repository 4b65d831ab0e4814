// The map of the day's routes.
import ../map/canvas { Canvas }
import ../map/frame { Frame }
import ../map/layers { Landmarks, Marker, Roads, Stroke }
import ../map/pointing { curb_near }
import ../plan/directions { Instruction }
import ../plan/route { Route }
import ../plan/week { DayPlan }
import ./advice_views { AdvisedCurbs }
import ./pin_views { PickedCurbs, PinnedCurbs }
import ./pinning
import ./progress { progress_at }
import ./route_layers { FleetKey, MissedLines, RouteKey, RouteLines, RunNumbers, frame_for }
import ./viewing

// It has the whole fleet, unless one route is `chosen`.
pub view RouteMap(plan: DayPlan, chosen: Size?) {
  live dispatch = plan.dispatch
  live town = @dispatch.town
  live shown: List<Route> = if chosen is some(at) {
    [@dispatch.routes[at]]
  } else {
    @dispatch.routes
  }

  live shows_advice = viewing.section == :advice

  // The advice is about the whole week, so the day's routes fade behind it.
  live steps_begun: Int? = match (viewing.time, chosen) {
    (some(now), some(at)) => @dispatch.routes[at].steps.count(step => step.start <= now)
    else => if @shows_advice { 0 } else { none }
  }

  <Canvas
    key={(@dispatch.day, @shows_advice, chosen)}
    home={
      if @shows_advice {
        Frame.around(@town.corners())
      } else {
        frame_for(@town, @shown, @dispatch.missed)
      }
    }
    on.tap={pinning.toggle_curb(curb_near(@town, value) else return)}
  >
    view overlay() {
      if chosen is some(at) {
        <RouteKey route={@dispatch.routes[at]} missed={@dispatch.missed}/>
        <Caption lines={plan.directions[at]}/>
      } else {
        <FleetKey town={@town} routes={@dispatch.routes} missed={@dispatch.missed}/>
      }
    }
    <Roads town={@town}/>
    if chosen is some(at) {
      <HighlightedLine route={@dispatch.routes[at]} lines={plan.directions[at]}/>
    }
    <PinnedCurbs dispatch={@dispatch}/>
    for i, route in @shown key i {
      <g class="sweeper-{i}" class.one-color={chosen is none}>
        <RouteLines route={route} steps_begun={@steps_begun}/>
      </g>
    }
    <MissedLines town={@town} missed={@dispatch.missed}/>
    <Landmarks town={@town}/>
    if chosen is some(at) and pinning.picked is none {
      <RunNumbers
        route={@dispatch.routes[at]}
        lines={plan.directions[at]}
        steps_begun={@steps_begun}
      />
    }
    if @shows_advice { <AdvisedCurbs town={@town}/> }
    <PickedCurbs dispatch={@dispatch}/>
    if chosen is some(at) { <Truck route={@dispatch.routes[at]}/> }
  </Canvas>
}

view HighlightedLine(route: Route, lines: [Instruction]) {
  index = viewing.highlighted else return
  line = lines.get(index) else return

  for i in line.first_step..line.end_step {
    <Stroke class="glow" along={route.town.line_of(route.steps[i].lane)}/>
  }
}

view Caption(lines: [Instruction]) {
  now = viewing.time else return
  line = lines.last_where(it => it.start <= now) else return

  <p class="caption"><b>"{line.title}. "</b>{line.detail}</p>
}

view Truck(route: Route) {
  now = viewing.time else return
  truck = progress_at(route, now) else return

  <Marker class="truck" at={truck.at} degrees={truck.degrees}>
    if truck.is_sweeping {
      <circle class="brush" cx="20" cy="-52" r="24"/>
      <circle class="brush" cx="20" cy="52" r="24"/>
    }
    <rect x="-95" y="-48" width="190" height="96" rx="22"/>
    <path d="M44 -32H64Q78 0 64 32H44Z"/>
    <path d="M-66 -22H10M-66 0H10M-66 22H10"/>
  </Marker>
}
