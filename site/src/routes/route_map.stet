// The map of the day's route.
import ../map/canvas { Canvas }
import ../map/frame { Frame }
import ../map/layers { Landmarks, Marker, Roads, Stroke }
import ../map/pointing { curb_near }
import ../plan/route { Route }
import ../plan/week { DayPlan }
import ./advice_views { AdvisedCurbs }
import ./pin_views { PickedCurbs, PinnedCurbs }
import ./pinning
import ./progress { progress_at }
import ./route_layers { RouteKey, RouteLines, RunNumbers, frame_for }
import ./viewing

pub view RouteMap(plan: DayPlan) {
  live route = plan.route
  live shows_advice = viewing.section == :advice

  // The advice is about the whole week, so the day's route fades behind it.
  live steps_begun: Int? = match viewing.time {
    some(now) => @route.steps.count(step => step.start <= now)
    none => if @shows_advice { 0 } else { none }
  }

  <Canvas
    key="{@route.day.name} {@shows_advice}"
    home={if @shows_advice { Frame.around(@route.town.corners()) } else { frame_for(@route) }}
    on.tap={pinning.toggle_curb(curb_near(@route.town, value) else return)}
  >
    view overlay() {
      <RouteKey route={@route}/>
      <Caption plan={plan}/>
    }
    <Roads town={@route.town}/>
    <HighlightedLine plan={plan}/>
    <PinnedCurbs route={@route}/>
    <RouteLines route={@route} steps_begun={@steps_begun}/>
    <Landmarks town={@route.town}/>
    if pinning.picked is none {
      <RunNumbers route={@route} lines={plan.directions} steps_begun={@steps_begun}/>
    }
    if @shows_advice { <AdvisedCurbs town={@route.town}/> }
    <PickedCurbs route={@route}/>
    <Truck route={@route}/>
  </Canvas>
}

view HighlightedLine(plan: DayPlan) {
  index = viewing.highlighted else return
  line = plan.directions.get(index) else return

  for i in line.first_step..line.end_step {
    <Stroke class="glow" along={plan.route.town.line_of(plan.route.steps[i].lane)}/>
  }
}

view Caption(plan: DayPlan) {
  now = viewing.time else return
  line = plan.directions.last_where(it => it.start <= now) else return

  <p class="caption"><b>"{line.title}. "</b>{line.detail}</p>
}

view Truck(route: Route) {
  now = viewing.time else return
  truck = progress_at(route, now) else return

  <Marker class="truck" at={truck.at} degrees={truck.degrees}>
    if truck.is_sweeping {
      <circle class="brush" cx="20" cy="-52" r="24"/>
      <circle class="brush" cx="20" cy="52" r="24"/>
    }
    <rect x="-95" y="-48" width="190" height="96" rx="22"/>
    <path d="M44 -32H64Q78 0 64 32H44Z"/>
    <path d="M-66 -22H10M-66 0H10M-66 22H10"/>
  </Marker>
}
