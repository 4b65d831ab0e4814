// The map of the day's route.
import ../map/canvas { Canvas }
import ../map/frame { Frame }
import ../map/layers { Landmarks, Marker, Roads, Stroke }
import ../map/pointing { curb_near }
import ../plan/directions { Instruction }
import ../plan/route { Route }
import ../plan/week { DayPlan }
import ./advice_views { AdvisedCurbs }
import ./pin_views { PickedCurbs, PinnedCurbs }
import ./pinning
import ./progress { progress_at }
import ./route_layers { MissedLines, RouteKey, RouteLines, RunNumbers, frame_for }
import ./viewing

pub view RouteMap(plan: DayPlan) {
  live route = plan.dispatch.routes[0]
  live lines = plan.directions[0]
  live missed = plan.dispatch.missed
  live shows_advice = viewing.section == :advice

  // The advice is about the whole week, so the day's route fades behind it.
  live steps_begun: Int? = match viewing.time {
    some(now) => @route.steps.count(step => step.start <= now)
    none => if @shows_advice { 0 } else { none }
  }

  <Canvas
    key="{@route.day.name} {@shows_advice}"
    home={
      if @shows_advice {
        Frame.around(@route.town.corners())
      } else {
        frame_for(@route.town, [@route], @missed)
      }
    }
    on.tap={pinning.toggle_curb(curb_near(@route.town, value) else return)}
  >
    view overlay() {
      <RouteKey route={@route} missed={@missed}/>
      <Caption lines={@lines}/>
    }
    <Roads town={@route.town}/>
    <HighlightedLine route={@route} lines={@lines}/>
    <PinnedCurbs dispatch={plan.dispatch}/>
    <RouteLines route={@route} steps_begun={@steps_begun}/>
    <MissedLines town={@route.town} missed={@missed}/>
    <Landmarks town={@route.town}/>
    if pinning.picked is none {
      <RunNumbers route={@route} lines={@lines} steps_begun={@steps_begun}/>
    }
    if @shows_advice { <AdvisedCurbs town={@route.town}/> }
    <PickedCurbs dispatch={plan.dispatch}/>
    <Truck route={@route}/>
  </Canvas>
}

view HighlightedLine(route: Route, lines: [Instruction]) {
  index = viewing.highlighted else return
  line = lines.get(index) else return

  for i in line.first_step..line.end_step {
    <Stroke class="glow" along={route.town.line_of(route.steps[i].lane)}/>
  }
}

view Caption(lines: [Instruction]) {
  now = viewing.time else return
  line = lines.last_where(it => it.start <= now) else return

  <p class="caption"><b>"{line.title}. "</b>{line.detail}</p>
}

view Truck(route: Route) {
  now = viewing.time else return
  truck = progress_at(route, now) else return

  <Marker class="truck" at={truck.at} degrees={truck.degrees}>
    if truck.is_sweeping {
      <circle class="brush" cx="20" cy="-52" r="24"/>
      <circle class="brush" cx="20" cy="52" r="24"/>
    }
    <rect x="-95" y="-48" width="190" height="96" rx="22"/>
    <path d="M44 -32H64Q78 0 64 32H44Z"/>
    <path d="M-66 -22H10M-66 0H10M-66 22H10"/>
  </Marker>
}
