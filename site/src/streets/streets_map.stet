// The town's map, with each curb in the colors of its days.
import ../map/canvas { Canvas }
import ../map/frame { Frame }
import ../map/layers { ClosureOnlyKey, Landmarks, Marker, Roads, Stroke }
import ../map/pointing
import ../map/shapes
import ../store
import ../town/geometry { Line, Point, map_reach }
import ../town/town { Town }
import ./selecting
import ./tools

pub view StreetsMap() {
  <Canvas
    home={Frame.around(store.town.corners())}
    takes_drags={tools.drag != :nothing}
    on.press={tools.press(value)}
    on.point={tools.follow_pointer(value)}
    on.tap={tools.tap(value)}
    on.drop={tools.drop()}
    on.abandon={tools.abandon_drag()}
  >
    view overlay() { <ClosureOnlyKey town={store.town}/> }
    <Grid/>
    <Roads town={store.town}/>
    <SelectionGlow/>
    <PostedCurbs town={store.town}/>
    <Landmarks town={store.town}/>
    <DragPreview/>
    <PointerPreview/>
    if tools.anchor is some(corner) {
      <circle class="handle" cx={corner.x} cy={corner.y} r="36"/>
    }
  </Canvas>
}

view SelectionGlow() {
  for lane in selecting.lanes key lane { <Stroke class="glow" along={store.town.line_of(lane)}/> }
  if selecting.selection is :corner(corner) {
    <circle class="glow" cx={corner.x} cy={corner.y} r="40"/>
  }
}

// A curb that's swept on several days is divided among their colors.
view PostedCurbs(town: Town) {
  for curb in town.curbs() key curb {
    days = town.sign_at(curb)?.days else continue
    line = shapes.curb_line(town, curb)
    share = 1.0 / F64(days.size)
    for i, day in days key i {
      part = Line { from: line.point_at(F64(i) * share), to: line.point_at(F64(i + 1) * share) }
      <Stroke class="curb day-{day.name}" along={part}/>
    }
  }
}

view Grid() {
  <pattern id="grid" width="500" height="500" patternUnits="userSpaceOnUse">
    <rect class="grid-square" width="500" height="500"/>
  </pattern>
  <rect class="grid" x={-map_reach} y={-map_reach} width={2 * map_reach} height={2 * map_reach}/>
}

view DragPreview() {
  match tools.drag {
    :corner(from, to) => for id in store.town.blocks_at(from) {
      <Stroke class="sketch" along={Line { ..store.town.block(id).line.toward(from), to }}/>
    }
    :curbs(painted) => for curb in painted key curb {
      if store.town.blocks.has(curb.block) {
        <Stroke class="sketch" along={shapes.curb_line(store.town, curb)}/>
      }
    }
    :nothing => {}
  }
}

// Shows what a click would do.
view PointerPreview() {
  point = tools.pointer else return

  match tools.tool {
    :select => if pointing.corner_under(store.town, point) is some(corner) {
      <circle class="handle" cx={corner.x} cy={corner.y} r="36"/>
    }
    :paint => if pointing.curb_near(store.town, point) is some(curb) {
      <Stroke class="sketch" along={shapes.curb_line(store.town, curb)}/>
    }
    :draw => <NextBlock to={tools.aim(point)}/>
  }
}

view NextBlock(to: Point) {
  if tools.anchor is some(from) and from != to {
    line = Line { from, to }
    <Stroke class="sketch" along={line}/>
    <Marker at={to}><text class="length" y="-120">"{line.feet().with_commas()} ft"</text></Marker>
  }
  <circle class="handle" cx={to.x} cy={to.y} r="36"/>
}
