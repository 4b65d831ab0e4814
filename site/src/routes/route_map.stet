// The map of the day's routes.
import ../map/canvas { Canvas }
import ../map/frame { Frame }
import ../map/layers { Landmarks, Marker, Roads, Stroke }
import ../map/pointing { curb_near }
import ../plan/directions { Instruction }
import ../plan/dispatch { Dispatch }
import ../plan/route { Route }
import ./advice_views { AdvisedCurbs }
import ./itinerary { Itinerary }
import ./pin_views { PickedCurbs, PinnedCurbs }
import ./pinning
import ./progress { progress_at }
import ./route_layers { FleetKey, MissedLines, RouteKey, RouteLines, RunNumbers, frame_for }
import ./viewing

live shows_advice = viewing.section == :advice

// The `steps_begun` of a route that isn't being played. The advice is about the whole week, so the
// day's routes fade behind it.
live steps_at_rest: Int? = if @shows_advice { 0 } else { none }

// It has the whole fleet, unless one route is `chosen`.
pub view RouteMap(dispatch: Dispatch, chosen: Itinerary?) {
  if chosen is some(one) {
    <SweeperMap key={one.place} dispatch={dispatch} route={one.route} lines={one.lines}/>
  } else {
    <FleetMap dispatch={dispatch}/>
  }
}

view FleetMap(dispatch: Dispatch) {
  <DayCanvas dispatch={dispatch} routes={dispatch.routes}>
    view overlay() {
      <FleetKey town={dispatch.town} routes={dispatch.routes} missed={dispatch.missed}/>
    }
    <Roads town={dispatch.town}/>
    <PinnedCurbs dispatch={dispatch}/>
    for i, route in dispatch.routes key i {
      <g class="sweeper-{i} one-color"><RouteLines route={route} steps_begun={@steps_at_rest}/></g>
    }
    <MissedLines town={dispatch.town} missed={dispatch.missed}/>
    <Landmarks town={dispatch.town}/>
    if @shows_advice { <AdvisedCurbs town={dispatch.town}/> }
    <PickedCurbs dispatch={dispatch}/>
  </DayCanvas>
}

view SweeperMap(dispatch: Dispatch, route: Route, lines: [Instruction]) {
  live steps_begun: Int? = if viewing.time is some(now) {
    route.steps.count(step => step.start <= now)
  } else {
    @steps_at_rest
  }

  <DayCanvas dispatch={dispatch} routes={[route]}>
    view overlay() {
      <RouteKey route={route} missed={dispatch.missed}/>
      <Caption lines={lines}/>
    }
    <Roads town={dispatch.town}/>
    <HighlightedLine route={route} lines={lines}/>
    <PinnedCurbs dispatch={dispatch}/>
    <RouteLines route={route} steps_begun={@steps_begun}/>
    <MissedLines town={dispatch.town} missed={dispatch.missed}/>
    <Landmarks town={dispatch.town}/>
    if pinning.picked is none {
      <RunNumbers route={route} lines={lines} steps_begun={@steps_begun}/>
    }
    if @shows_advice { <AdvisedCurbs town={dispatch.town}/> }
    <PickedCurbs dispatch={dispatch}/>
    <Truck route={route}/>
  </DayCanvas>
}

// It starts out framing these routes, or the whole town for the advice. A tap picks a curb.
view DayCanvas(dispatch: Dispatch, routes: [Route], children: view(), overlay: view()) {
  <Canvas
    key={(dispatch.day, @shows_advice)}
    home={
      if @shows_advice {
        Frame.around(dispatch.town.corners())
      } else {
        frame_for(dispatch.town, routes, dispatch.missed)
      }
    }
    overlay={overlay}
    on.tap={pinning.toggle_curb(curb_near(dispatch.town, value) else return)}
  >
    children()
  </Canvas>
}

view HighlightedLine(route: Route, lines: [Instruction]) {
  index = viewing.highlighted else return
  line = lines.get(index) else return

  for i in line.first_step..line.end_step {
    <Stroke class="glow" along={route.town.line_of(route.steps[i].lane)}/>
  }
}

view Caption(lines: [Instruction]) {
  now = viewing.time else return
  line = lines.last_where(it => it.start <= now) else return

  <p class="caption"><b>"{line.title}. "</b>{line.detail}</p>
}

view Truck(route: Route) {
  now = viewing.time else return
  truck = progress_at(route, now) else return

  <Marker class="truck" at={truck.at} degrees={truck.degrees}>
    if truck.is_sweeping {
      <circle class="brush" cx="20" cy="-52" r="24"/>
      <circle class="brush" cx="20" cy="52" r="24"/>
    }
    <rect x="-95" y="-48" width="190" height="96" rx="22"/>
    <path d="M44 -32H64Q78 0 64 32H44Z"/>
    <path d="M-66 -22H10M-66 0H10M-66 22H10"/>
  </Marker>
}
