// The map of the day's route.
import ../map/canvas { Canvas }
import ../map/frame { Frame }
import ../map/layers { Landmarks, Roads }
import ../plan/route { Route }
import ./route_layers { RouteKey, RouteLines }

pub view RouteMap(route: Route) {
  <Canvas home={Frame.around(route.town.corners())}>
    view overlay() { <RouteKey route={route}/> }
    <Roads town={route.town}/>
    <RouteLines route={route}/>
    <Landmarks town={route.town}/>
  </Canvas>
}
