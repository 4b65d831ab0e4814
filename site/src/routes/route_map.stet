// The map of the day's route.
import ../map/canvas { Canvas }
import ../map/layers { Landmarks, Roads, Stroke }
import ../plan/week { DayPlan }
import ./route_layers { RouteKey, RouteLines, RunNumbers, frame_for }
import ./viewing

pub view RouteMap(plan: DayPlan) {
  route = plan.route

  <Canvas key={route.day} home={frame_for(route)}>
    view overlay() { <RouteKey route={route}/> }
    <Roads town={route.town}/>
    if viewing.highlighted is some(index) and plan.directions.get(index) is some(line) {
      for i in line.first_step..line.end_step {
        <Stroke class="glow" along={route.town.line_of(route.steps[i].lane)}/>
      }
    }
    <RouteLines route={route}/>
    <Landmarks town={route.town}/>
    <RunNumbers route={route} lines={plan.directions}/>
  </Canvas>
}
