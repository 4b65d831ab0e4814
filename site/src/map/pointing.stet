// What's under the pointer, and where it snaps to. Distances are in feet.
import ../town/geometry { Line, Point }
import ../town/town { BlockId, Curb, Town }

const pointer_reach = 110.0
const corner_reach = 85.0
const snapping_reach = 70.0
const grid_step = 20.0

pub fn corner_near(town: Town, point: Point) -> Point? {
  corner = try town.corners().min_by(each => each.distance_to(point))
  if corner.distance_to(point) <= corner_reach { corner } else { none }
}

// The corner that a press takes hold of. The middle of even a short block is left to the block.
pub fn corner_under(town: Town, point: Point) -> Point? {
  corner = try corner_near(town, point)
  length = town.block(try block_near(town, point)).line.length()
  if corner.distance_to(point) <= length / 3.0 { corner } else { none }
}

pub fn block_near(town: Town, point: Point) -> BlockId? {
  id = try town.blocks.keys().min_by(each => town.block(each).line.rounded_distance_to(point))
  if town.block(id).line.rounded_distance_to(point) <= pointer_reach { id } else { none }
}

pub fn curb_near(town: Town, point: Point) -> Curb? {
  curb_facing(town, try block_near(town, point), point)
}

fn curb_facing(town: Town, block: BlockId, point: Point) -> Curb {
  Curb { block, side: if town.block(block).line.has_on_right(point) { :right } else { :left } }
}

// The curbs that a stroke runs along. A point that's near two blocks doesn't count, or the stroke
// would take every street that it crossed. Some blocks have no other points, so passing a block's
// middle counts too.
pub fn curbs_along(town: Town, stroke: Line) -> List<Curb> {
  parts = (stroke.length() / grid_step).to_int_clamped(1, 100)
  var found = Set<Curb>()
  for i in 1..=parts {
    point = stroke.point_at(F64(i) / F64(parts))
    near = town.blocks.count((_, block) => block.line.rounded_distance_to(point) <= pointer_reach)
    if near == 1 and curb_near(town, point) is some(curb) { found.add(curb) }
  }

  for id, _ in town.blocks { found.add(curb_passed(town, stroke, id) else continue) }
  found.keys()
}

// The side on which the stroke passes this block's middle, unless it's following a nearer street.
fn curb_passed(town: Town, stroke: Line, id: BlockId) -> Curb? {
  line = town.block(id).line
  across = Line {
    from: line.point_at(0.5, aside: -pointer_reach),
    to: line.point_at(0.5, aside: pointer_reach),
  }

  point = try stroke.crossing(across)
  follows_another = town.blocks.any((_, other) => {
    runs_with(other.line, stroke)
      and other.line.rounded_distance_to(point) < line.rounded_distance_to(point)
  })

  if follows_another { none } else { curb_facing(town, id, point) }
}

// Whether the lines are within about 45 degrees of each other, whichever way each points.
fn runs_with(line: Line, other: Line) -> Bool {
  line.dot(other).abs() >= 0.7 * line.length() * other.length()
}

// A nearby corner, or else a spot on a nearby block, or else one on the grid. The blocks that meet
// at `except` are passed over.
pub fn snapped(town: Town, point: Point, except: Point? = none) -> Point {
  if corner_near(town, point) is some(corner) and corner != except { return corner }

  on_grid = Point.nearest(to_grid(point.x), to_grid(point.y))
  for _, block in town.blocks {
    if block.line.from == except or block.line.to == except { continue }
    if block.line.rounded_distance_to(point) <= snapping_reach {
      return block.line.closest_to(on_grid)
    }
  }

  on_grid
}

fn to_grid(feet: Int) -> F64 { (F64(feet) / grid_step).round() * grid_step }

// Moves the end of a line that's nearly north to south, or east to west, so that it's exactly so.
pub fn squared(from: Point, to: Point) -> Point {
  (across, down) = ((to.x - from.x).abs(), (to.y - from.y).abs())
  if F64(min(across, down)) > snapping_reach { return to }
  if down < across { Point { x: to.x, y: from.y } } else { Point { x: from.x, y: to.y } }
}
