// Where things are drawn on the map. Sizes are in feet, and streets
// are drawn wider than life so that their two sides can be told apart.
import ../town/geometry { Line, Point }
import ../town/spelling { name_key }
import ../town/town { Block, BlockId, Curb, Lane, Town }

const lane_offset = 13.0
const curb_offset = 44.0
const corner_gap = 62.0
const label_offset = 132.0

// A line beside this one and to its right, which stops short of the corners.
fn beside(line: Line, offset: F64) -> Line {
  gap = min(corner_gap / line.length(), 0.3)
  Line { from: line.point_at(gap, aside: offset), to: line.point_at(1.0 - gap, aside: offset) }
}

// The line runs the way that the curb is swept.
pub fn curb_line(town: Town, curb: Curb, offset: F64 = curb_offset) -> Line {
  line = beside(town.block(curb.block).line, if curb.side == :right { offset } else { -offset })
  if town.lane_beside(curb).is_forward { line } else { line.reversed() }
}

pub fn driving_line(town: Town, lane: Lane) -> Line {
  line = town.line_of(lane)
  Line { from: line.point_at(0.0, aside: lane_offset), to: line.point_at(1.0, aside: lane_offset) }
}

// The mark on a closed block stops short of its corners, which stay open.
pub fn closure_line(block: Block) -> Line { beside(block.line, 0.0) }

pub data Label { text: Text, at: Point, degrees: F64 }

// Each street is named once, beside its middle block and the right way up.
pub fn street_labels(town: Town) -> List<Label> {
  var streets = Map<Text, List<BlockId>>()
  for id, block in town.blocks { streets.get_or_insert(name_key(block.street), []).push(id) }

  streets.map((_, all) => {
    block = town.block(all[(all.size - 1) / 2])
    (text, middle) = (block.street, block.line)
    line = if -90.0 <= middle.degrees() < 90.0 { middle } else { middle.reversed() }
    Label { text, at: line.point_at(0.5, aside: -label_offset), degrees: line.degrees() }
  })
}

// A leafy block has trees along the side that its name isn't on.
pub fn trees_of(block: Block) -> List<Point> {
  if not block.is_leafy { return [] }
  aside = if -90.0 <= block.line.degrees() < 90.0 { label_offset } else { -label_offset }
  [0.3, 0.5, 0.7].map(share => block.line.point_at(share, aside: aside))
}
