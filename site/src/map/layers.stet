// The parts of a map that every screen draws.
import ../town/geometry { Line, Point }
import ../town/town { Lane, Town, Turn }
import ./shapes

pub view Stroke(along: Line, ...line) {
  <line x1={along.from.x} y1={along.from.y} x2={along.to.x} y2={along.to.y} .../>
}

// Draws its children about a point, turned so that their x axis has this direction.
pub view Marker(at: Point, degrees: F64 = 0.0, children: view(), ...g) {
  <g transform="translate({at.x} {at.y}) rotate({degrees})" ...>children()</g>
}

pub view Roads(town: Town) {
  <g class="verges">
    for id, block in town.blocks key id { <Stroke along={block.line}/> }
  </g>
  <g class="roads">
    for id, block in town.blocks key id { <Stroke along={block.line}/> }
  </g>
  for id, block in town.blocks key id {
    for i, tree in shapes.trees_of(block) key i {
      <circle class="tree" cx={tree.x} cy={tree.y} r="32"/>
    }
  }
}

// These go over the curbs and the route.
pub view Landmarks(town: Town) {
  for id, block in town.blocks key id {
    if not block.is_closed { continue }
    line = shapes.closure_line(block)
    <Marker class="closed" at={line.from} degrees={line.degrees()}>
      <Barricade feet={line.feet()}/>
    </Marker>
  }
  for id, block in town.blocks key id {
    if block.traffic == :two_way { continue }
    line = town.line_of(Lane { block: id, is_forward: block.traffic == :forward_only })
    <Marker class="one-way" at={line.point_at(0.5)} degrees={line.degrees()}>
      <rect x="-56" y="-23" width="112" height="46" rx="8"/>
      <path d="M-42 -6H14V-17L46 0L14 17V6H-42Z"/>
    </Marker>
  }
  for i, turn in town.forbidden_turns key i { <NoTurnSign town={town} turn={turn}/> }
  for label in shapes.street_labels(town) key label.text {
    <Marker at={label.at} degrees={label.degrees}>
      <text class="street-name">{label.text}</text>
    </Marker>
  }
  if town.yard is some(yard) {
    <Marker class="yard" at={yard}>
      <path d="M-105 80V-35L0 -100L105 -35V80Z"/>
      <text y="18">"YARD"</text>
    </Marker>
  }
}

// It runs the length of a block, so that it shows on a map that has only one end of that.
view Barricade(feet: Int) {
  <g class="barricade">
    <rect y="-25" width={feet} height="50"/>
    <line class="stripes" x1="16" x2={max(feet - 16, 16)} transform="skewX(-30)"/>
    <path d="M0 -46V46M{feet} -46V46"/>
  </g>
}

// The line of a map's key that explains the mark, if the town has a closed block.
pub view ClosureKey(town: Town) {
  if not town.has_road_works() { return }
  <li class="closed">
    <svg viewBox="-10 -50 240 100" aria-hidden="true"><Barricade feet={220}/></svg>
    "Closed for road works"
  </li>
}

// The key of a map that otherwise needs none.
pub view ClosureOnlyKey(town: Town) {
  if town.has_road_works() {
    <ul class="map-key" aria-label="Key"><ClosureKey town={town}/></ul>
  }
}

// The sign stands just before the corner, toward the side that can't be taken.
view NoTurnSign(town: Town, turn: Turn) {
  if not town.is_passable(turn.from)
      or not town.is_passable(turn.into)
      or not town.is_possible(turn) {
    return
  }

  line = town.line_of(turn.from)
  bend = town.bend_of(turn)
  share = max(1.0 - (if bend == :back { 230.0 } else { 130.0 }) / line.length(), 0.5)
  aside = if bend == :left { -60.0 } else if bend == :right { 60.0 } else { 0.0 }

  <Marker class="no-turn" at={line.point_at(share, aside: aside)} degrees={line.degrees()}>
    <circle r="46"/>
    <path class="arrow" d={arrow_for(bend)}/>
    <path d="M-32 -32L32 32"/>
  </Marker>
}

table arrow_for(bend: geometry.Bend) -> Literal {
  :straight => "M-28 0H28M14 -14L28 0L14 14"
  :left     => "M-28 12H10V-26M-4 -12L10 -26L24 -12"
  :right    => "M-28 -12H10V26M-4 12L10 26L24 12"
  :back     => "M-24 14H10A14 14 0 0 0 10 -14H-24M-12 -26L-24 -14L-12 -2"
}
