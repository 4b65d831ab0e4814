// The town's map, with each curb in the colors of its days.
import ../map/canvas { Canvas }
import ../map/frame { Frame }
import ../map/layers { Landmarks, Roads, Stroke }
import ../map/shapes
import ../store
import ../town/geometry { Line }
import ../town/town { Town }
import ./selecting

pub view StreetsMap() {
  <Canvas home={Frame.around(store.town.corners())} on.tap={selecting.select_at(value)}>
    <Roads town={store.town}/>
    <SelectionGlow/>
    <PostedCurbs town={store.town}/>
    <Landmarks town={store.town}/>
  </Canvas>
}

view SelectionGlow() {
  for lane in selecting.lanes key lane { <Stroke class="glow" along={store.town.line_of(lane)}/> }
  if selecting.selection is :corner(corner) { <circle class="glow" cx={corner.x} cy={corner.y} r="40"/> }
}

// A curb that's swept on several days is divided among their colors.
view PostedCurbs(town: Town) {
  for curb in town.curbs() key curb {
    days = town.sign_at(curb)?.days else continue
    line = shapes.curb_line(town, curb)
    share = 1.0 / F64(days.size)
    for i, day in days key i {
      part = Line { from: line.point_at(F64(i) * share), to: line.point_at(F64(i + 1) * share) }
      <Stroke class="curb day-{day.name}" along={part}/>
    }
  }
}
