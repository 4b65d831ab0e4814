// A route, drawn over the town.
import ../map/frame { Frame }
import ../map/layers { ClosureKey, Marker, Stroke }
import ../map/shapes
import ../plan/directions { Instruction }
import ../plan/route { Route }
import ../town/town { Curb, Town }
import ./load_colors { LoadColors, color_count }

// The part of the town that the day is about, or all of it on a day off.
pub fn frame_for(town: Town, routes: [Route], missed: [Curb]) -> Frame {
  driven = routes.flat_map(route => route.steps.map(step => step.lane.block))
  blocks = driven + missed.map(curb => curb.block)
  ends = blocks.map(id => town.block(id).line).flat_map(line => [line.from, line.to])
  Frame.around(if ends.is_empty() { town.corners() } else { ends })
}

// While a route is being played, the steps past `steps_begun` are faint.
pub view RouteLines(route: Route, steps_begun: Int? = none) {
  colors = LoadColors(route)

  for i, step in route.steps key i {
    is_ahead = i >= (steps_begun else route.steps.size)
    if step.swept is some(curb) {
      line = shapes.curb_line(route.town, curb)
      <g class="load-{colors.of_step(i)}" class.ahead={is_ahead}>
        <Stroke class="curb" along={line}/>
        <Marker at={line.point_at(0.7)} degrees={line.degrees()}>
          <path class="arrowhead" d="M-24 -31L30 0L-24 31Z"/>
        </Marker>
      </g>
    } else {
      <Stroke
        class="brushes-up"
        class.ahead={is_ahead}
        along={shapes.driving_line(route.town, step.lane)}
      />
    }
  }
}

pub view MissedLines(town: Town, missed: [Curb]) {
  for curb in missed key curb {
    <Stroke class="curb missed" along={shapes.curb_line(town, curb)}/>
  }
}

// Each run of sweeping is marked, where it starts, with its number in the directions.
pub view RunNumbers(route: Route, lines: [Instruction], steps_begun: Int? = none) {
  colors = LoadColors(route)

  for i, line in lines key i {
    if line.first_step >= (steps_begun else route.steps.size) { continue }
    curb = line.curbs.first() else continue
    at = shapes.curb_line(route.town, curb, offset: 58.0).point_at(0.14)
    <Marker class="run-number load-{colors.of_line(line)}" at={at}>
      <circle r="50"/>
      <text>"{i + 1}"</text>
    </Marker>
  }
}

pub view RouteKey(route: Route, missed: [Curb]) {
  <ul class="map-key" aria-label="Key">
    for load in 0..=min(route.yard_trips(), color_count - 1) {
      is_reused = load + color_count <= route.yard_trips()
      <li class="load-{load}">
        <i class="swatch"></i>
        if is_reused { "Loads {load + 1}, {load + 1 + color_count}…" } else { "Load {load + 1}" }
      </li>
    }
    <OtherMarks town={route.town} missed={missed}/>
  </ul>
}

pub view FleetKey(town: Town, routes: [Route], missed: [Curb]) {
  <ul class="map-key" aria-label="Key">
    for i, route in routes key i {
      if route.goes_out() {
        <li class="sweeper-{i}"><i class="swatch"></i>{route.sweeper.name}</li>
      }
    }
    <OtherMarks town={town} missed={missed}/>
  </ul>
}

view OtherMarks(town: Town, missed: [Curb]) {
  <li class="brushes-up"><i class="swatch dashed"></i>"Brushes up"</li>
  if not missed.is_empty() {
    <li class="missed"><i class="swatch dashed"></i>"Missed"</li>
  }
  <ClosureKey town={town}/>
}
