// Where a street may go as it's drawn or dragged, so that what looks joined on the map is joined.
//
// These measures serve only editing, and never judge a saved town, so they're free to change. They
// take exact distances, so that a corner 70 feet away counts and one at 71 doesn't, however the
// street slants.
import ./geometry { Line, Point }
import ./town { BlockId, Town }

// A road is this wide on the map, so a street goes through each corner that it comes this near to.
pub const road_feet = 70
const road_width = F64(road_feet)

// Where a street that's aimed at this point ends: at a corner that's near it, or else on a block
// that is. The corner `except` and its blocks are passed over.
pub fn landing(town: Town, point: Point, except: Point? = none) -> Point {
  spot = if block_within(road_width, town, point, except) is some(id) {
    town.block(id).line.closest_to(point)
  } else {
    point
  }

  near = town.corners().filter(corner => {
    corner != except and min(corner.distance_to(point), corner.distance_to(spot)) <= road_width
  })

  near.min_by(corner => corner.distance_to(point)) else spot
}

pub fn block_within(feet: F64, town: Town, point: Point, except: Point?) -> BlockId? {
  near = town.blocks.keys().filter(id => {
    line = town.block(id).line
    line.from != except and line.to != except and line.exact_distance_to(point) <= feet
  })

  near.min_by(id => town.block(id).line.exact_distance_to(point))
}

// The street's `ends` and each corner that it has to go through, in order. Bending to reach one
// corner can bring it near another.
pub fn way_along(town: Town, line: Line, ends: [Point]) -> List<Point> {
  var way = in_order(line, ends + corners_passed(town, line))
  loop {
    passed = lines_through(way).flat_map(piece => corners_passed(town, piece))
    if passed.all(corner => way.has(corner)) { return way }
    way = in_order(line, way + passed)
  }
}

// Each of the points once, in the order that the line passes them.
pub fn in_order(line: Line, points: [Point]) -> List<Point> {
  Set.of(points).keys().sorted_by(to => line.dot(Line { from: line.from, to }).to_int_clamped())
}

pub fn lines_through(points: [Point]) -> List<Line> {
  var lines = List<Line>()
  for i in 1..points.size { lines.push(Line { from: points[i - 1], to: points[i] }) }
  lines
}

// The corners within a road's width of the line. One that's beyond an end doesn't count if a block
// already joins it to that end.
fn corners_passed(town: Town, line: Line) -> List<Point> {
  town.corners().filter(corner => {
    end = if corner.distance_to(line.from) < corner.distance_to(line.to) {
      line.from
    } else {
      line.to
    }

    line.exact_distance_to(corner) <= road_width
      and (line.is_alongside(corner) or not town.links(corner, end))
  })
}

// Whether one of a street's blocks still passes a corner, as it may where the street doubles back
// or crosses another. One that's beyond its end is fine if it's on the street's `way` or blocks.
pub fn passes_a_corner(town: Town, blocks: [BlockId], way: [Point] = []) -> Bool {
  lines = blocks.map(id => town.block(id).line)
  lines.any(line => corners_passed(town, line).any(corner => {
    line.is_alongside(corner) or not (way.has(corner) or lines.any(it => it.has_end(corner)))
  }))
}

// Whether the map would show the line as part of some block's road, other than the block `except`.
// A line that goes across a road isn't hidden by it, however short it is.
pub fn is_hidden(town: Town, line: Line, except: BlockId? = none) -> Bool {
  town.blocks.any((id, block) => {
    road = block.line
    id != except
      and road.exact_distance_to(line.from) <= road_width
      and road.exact_distance_to(line.to) <= road_width
      and road.closest_to(line.from).distance_to(road.closest_to(line.to)) > line.length() / 2.0
  })
}
