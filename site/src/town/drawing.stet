// Changes to the shape of the town.
import ./geometry { Line, Point }
import ./kept { keeps_the_rest, only_moves }
import ./pins
import ./town { Block, BlockId, Lane, Town, Turn, street_key }

// A road is this wide on the map, so a street goes through each corner that it comes this near to.
pub const road_feet = 70
const road_width = F64(road_feet)

// A block this many feet from another can still lie on it, and a shorter one is as good as lost.
const slack_feet = 25
const slack = F64(slack_feet)

// Corners are rounded to a foot, so one that's this near a block may be meant to be right on it.
const rounding = 2.0

// Draws a street along the line, with a corner wherever it meets or crosses another. Returns false,
// and changes nothing, if that would leave one block on top of another or pass a corner by.
pub fn draw_street(edit town: Town, line: Line, street: Str) -> ignorable Bool {
  claim result or identical(town, old town)
  claim keeps_the_rest(old town, town)
  claim if has_no_stacked_blocks(old town) { has_no_stacked_blocks(town) }

  way = way_along(town, line, [landing(town, line.from), landing(town, line.to)])
  unpaved = lines_through(way).filter(piece => not is_paved(town, piece))
  if unpaved.any(piece => town.blocks.any((_, block) => runs_over(piece, block.line))) {
    return false
  }

  var drawn = copy town
  crossings = unpaved.flat_map(piece => crossings_on(town, piece).map(((_, point)) => point))
  corners = in_order(line, way + crossings)
  laid = lay_street(edit drawn, corners, street)
  if passes_a_corner(drawn, laid, way: way) { return false }
  if not stacked_blocks(drawn).is_empty() { return false }

  town = drawn
  true
}

// Links each corner to the next, unless a block already does. Returns the new blocks.
fn lay_street(edit town: Town, corners: [Point], street: Str) -> List<BlockId> {
  claim keeps_the_rest(old town, town)

  is_first_street = town.blocks.is_empty()
  for corner in corners {
    invariant keeps_the_rest(old town, town)

    make_corner(edit town, corner)
  }

  var laid = List<BlockId>()
  for piece in lines_through(corners) {
    invariant keeps_the_rest(old town, town)

    if are_linked(town, piece.from, piece.to) { continue }
    id = unused_id(town)
    town.blocks[id] = Block { street, line: piece }
    laid.push(id)
  }

  if is_first_street and town.yard is none { town.yard = town.corners().first() }

  // Where the street goes right through an old crossing, only one of its blocks has been split.
  join_to_others(edit town, laid)
}

// The street's `ends` and each corner that it has to go through, in order. Bending to reach one
// corner can bring it near another.
fn way_along(town: Town, line: Line, ends: [Point]) -> List<Point> {
  var way = in_order(line, ends + corners_passed(town, line))
  loop {
    passed = lines_through(way).flat_map(piece => corners_passed(town, piece))
    if passed.all(corner => way.has(corner)) { return way }
    way = in_order(line, way + passed)
  }
}

// Each of the points once, in the order that the line passes them.
fn in_order(line: Line, points: [Point]) -> List<Point> {
  Set.of(points).keys().sorted_by(to => line.dot(Line { from: line.from, to }).to_int_clamped())
}

fn lines_through(points: [Point]) -> List<Line> {
  var lines = List<Line>()
  for i in 1..points.size { lines.push(Line { from: points[i - 1], to: points[i] }) }
  lines
}

// The corners within a road's width of the line. One that's beyond an end doesn't count if a block
// already joins it to that end.
fn corners_passed(town: Town, line: Line) -> List<Point> {
  town.corners().filter(corner => {
    end = if corner.distance_to(line.from) < corner.distance_to(line.to) {
      line.from
    } else {
      line.to
    }

    line.exact_distance_to(corner) <= road_width
      and (line.is_alongside(corner) or not are_linked(town, corner, end))
  })
}

// Whether one of a street's blocks still passes a corner, as it may where the street doubles back
// or crosses another. One that's beyond its end is fine if it's on the street's `way` or blocks.
fn passes_a_corner(town: Town, street: [BlockId], way: [Point] = []) -> Bool {
  lines = street.map(id => town.block(id).line)
  lines.any(line => corners_passed(town, line).any(corner => {
    line.is_alongside(corner) or not (way.has(corner) or lines.any(it => it.has_end(corner)))
  }))
}

fn are_linked(town: Town, a: Point, b: Point) -> Bool {
  town.blocks.any(
    (_, block) => block.line == Line { from: a, to: b } or block.line == Line { from: b, to: a }
  )
}

// Whether the map would show the line as part of the other's road. One that goes across doesn't
// count, however short it is.
fn runs_over(line: Line, other: Line) -> Bool {
  other.exact_distance_to(line.from) <= road_width
    and other.exact_distance_to(line.to) <= road_width
    and other.closest_to(line.from).distance_to(other.closest_to(line.to)) > line.length() / 2.0
}

// A line that carries straight on from a street takes its name. Any other gets a number.
pub fn name_for(town: Town, line: Line) -> Text {
  for id in town.blocks_at(line.from) {
    block = town.block(id)
    if block.line.toward(line.from).bend_into(line) == :straight { return block.street }
  }

  kind = if line.heading() is :north | :south { "Avenue" } else { "Street" }
  taken = Set.of(town.blocks.map((_, block) => street_key(block.street)))
  var number = 1
  while taken.has(street_key("{kind} {number}")) { number += 1 }
  "{kind} {number}"
}

// A corner that's put on another street joins it, and its blocks join those that they come to
// cross. Returns false, and changes nothing, if a block would shrink to nothing, lie on top of
// another or pass a corner by.
pub fn move_corner(edit town: Town, corner: Point, target: Point) -> Bool {
  claim result or identical(town, old town)
  claim if has_no_stacked_blocks(old town) { has_no_stacked_blocks(town) }

  // `joined` is the town once the block that the corner lands on has been split, and `shifted` is
  // the town before the blocks that now cross have been.
  claim if result {
    any joined: Town {
      keeps_the_rest(old town, joined) and any shifted: Town {
        keeps_the_rest(shifted, town)
          and any end: Point { only_moves(joined, shifted, corner, end) }
      }
    }
  }

  var moved = copy town
  to = landing(town, target, except: corner)
  make_corner(edit moved, to, except: corner)
  dragged = moved.blocks_at(corner)
  far_ends = dragged.map(id => moved.block(id).line.toward(corner).from)
  if far_ends.any(end => end.distance_to(to) <= slack) { return false }

  shift_corner(edit moved, corner, to)
  if not rejoin(edit moved, dragged) or not stacked_blocks(moved).is_empty() { return false }

  town = moved
  true
}

// Bends each dragged block through the corners that it passes, and then joins it to the blocks that
// it crosses. Returns false if that can't be done.
fn rejoin(edit town: Town, dragged: [BlockId]) -> Bool {
  claim keeps_the_rest(old town, town)

  var streets = List<List<BlockId>>()
  for id in dragged {
    line = copy town.block(id).line
    way = way_along(town, line, [line.from, line.to])
    if way.first() != line.from or way.last() != line.to { return false }

    var pieces: List<BlockId> = [id]
    for corner in way[1..way.size - 1] {
      invariant keeps_the_rest(old town, town)

      pieces.push(split(edit town, pieces[pieces.size - 1], corner))
    }

    streets.push(pieces)
  }

  if streets.any(pieces => pieces.any(id => runs_over_another(town, id))) { return false }
  for edit pieces in streets {
    invariant keeps_the_rest(old town, town)

    pieces = join_to_others(edit town, pieces)
  }

  not streets.any(pieces => passes_a_corner(town, pieces))
}

fn runs_over_another(town: Town, id: BlockId) -> Bool {
  line = town.block(id).line
  town.blocks.any((other_id, other) => other_id != id and runs_over(line, other.line))
}

fn shift_corner(edit town: Town, corner: Point, to: Point) {
  claim only_moves(old town, town, corner, to)

  for _, edit block in town.blocks {
    if block.line.from == corner {
      block.line = Line { from: to, to: block.line.to }
    } else if block.line.to == corner {
      block.line = Line { from: block.line.from, to }
    }
  }

  if town.yard == corner { town.yard = to }
}

// Gives each of these blocks a corner wherever it crosses or touches another, and returns all their
// pieces. It ends because each split leaves shorter pieces.
fn join_to_others(edit town: Town, take waiting: List<BlockId>) -> List<BlockId> {
  claim keeps_the_rest(old town, town)

  var joined = List<BlockId>()
  while waiting.pop() is some(id) {
    invariant keeps_the_rest(old town, town)

    line = copy town.block(id).line
    (other, corner) = crossings_on(town, line).first() else {
      joined.push(id)
      continue
    }

    waiting.push(id)
    if not line.has_end(corner) { waiting.push(split(edit town, id, corner)) }
    if not town.block(other).line.has_end(corner) {
      second = split(edit town, other, corner)
      if waiting.has(other) { waiting.push(second) }
    }
  }

  joined
}

// The blocks that the line crosses with no corner in common, and where.
fn crossings_on(town: Town, line: Line) -> List<(BlockId, Point)> {
  var found = List<(BlockId, Point)>()
  for id, block in town.blocks {
    if not shares_end(block.line, line) and line.crossing(block.line) is some(point) {
      found.push((id, point))
    }
  }

  found
}

fn shares_end(a: Line, b: Line) -> Bool { a.has_end(b.from) or a.has_end(b.to) }

pub fn remove_block(edit town: Town, id: BlockId) {
  claim not town.blocks.has(id)
  claim if has_no_stacked_blocks(old town) { has_no_stacked_blocks(town) }
  claim every other: BlockId {
    other == id or town.blocks.get(other) == (old town).blocks.get(other)
  }

  claim every turn: Turn {
    is_elsewhere = turn.from.block != id and turn.into.block != id
    town.forbidden_turns.has(turn) == ((old town).forbidden_turns.has(turn) and is_elsewhere)
  }

  town.blocks.retain((other, _) => other != id)
  town.forbidden_turns.retain(turn => turn.from.block != id and turn.into.block != id)
  if town.yard is some(yard) and town.blocks_at(yard).is_empty() { town.yard = none }
  pins.prune(edit town)
}

fn unused_id(town: Town) -> BlockId { (town.blocks.keys().max() else 0) + 1 }

// Lines that part by more than a foot in ten are a fork, however short they are.
fn leeway(line: Line) -> F64 { min(slack, line.length() / 10.0) }

fn lies_along(line: Line, longer: Line) -> Bool {
  could_reach(longer, line.from)
    and longer.distance_to(line.from) <= leeway(line)
    and longer.distance_to(line.to) <= leeway(line)
}

// Whether each line ends on the other, so that they share the stretch between those two ends. This
// allows for rounding and no more, since an older page's tools could leave blocks 3 feet apart.
fn overlaps(a: Line, b: Line) -> Bool { shares_from(a.from, a, b) or shares_from(a.to, a, b) }

fn shares_from(end: Point, a: Line, b: Line) -> Bool {
  could_reach(b, end) and not shares_end(a, b) and [b.from, b.to].any(other_end => {
    apart = max(b.exact_distance_to(end), a.exact_distance_to(other_end))
    apart <= min(rounding, leeway(Line { from: end, to: other_end }))
  })
}

// Each edit compares every pair of blocks, and this rules out nearly all of them without measuring.
fn could_reach(line: Line, point: Point) -> Bool {
  is_about_between(point.x, line.from.x, line.to.x)
    and is_about_between(point.y, line.from.y, line.to.y)
}

fn is_about_between(at: Int, a: Int, b: Int) -> Bool {
  min(a, b) - slack_feet <= at <= max(a, b) + slack_feet
}

// A block that lay on another would let a route past that one's one-way and forbidden turns.
pub spec fn has_no_stacked_blocks(town: Town) -> Bool {
  every id, block in town.blocks {
    every other_id, other in town.blocks {
      id == other_id or not (lies_along(block.line, other.line) or overlaps(block.line, other.line))
    }
  }
}

// The blocks that lie on another, or under one, for all or part of their length.
pub fn stacked_blocks(town: Town) -> List<BlockId> {
  claim result.is_empty() == has_no_stacked_blocks(town)

  town.blocks.keys().filter(id => {
    line = town.block(id).line
    town.blocks.any((other_id, other) => other_id != id and are_stacked(line, other.line))
  })
}

fn are_stacked(a: Line, b: Line) -> Bool { lies_along(a, b) or lies_along(b, a) or overlaps(a, b) }

fn is_paved(town: Town, line: Line) -> Bool {
  town.blocks.any((_, block) => lies_along(line, block.line))
}

// Where a street that's aimed at this point ends: at a corner that's near it, or else on a block
// that is. The corner `except` and its blocks are passed over.
fn landing(town: Town, point: Point, except: Point? = none) -> Point {
  spot = if block_within(road_width, town, point, except) is some(id) {
    town.block(id).line.closest_to(point)
  } else {
    point
  }

  near = town.corners().filter(corner => {
    corner != except and min(corner.distance_to(point), corner.distance_to(spot)) <= road_width
  })

  near.min_by(corner => corner.distance_to(point)) else spot
}

fn block_within(feet: F64, town: Town, point: Point, except: Point?) -> BlockId? {
  near = town.blocks.keys().filter(id => {
    line = town.block(id).line
    line.from != except and line.to != except and line.exact_distance_to(point) <= feet
  })

  near.min_by(id => town.block(id).line.exact_distance_to(point))
}

// Splits the block that the point is on, unless there's a corner there other than `except`.
fn make_corner(edit town: Town, point: Point, except: Point? = none) {
  claim keeps_the_rest(old town, town)

  if point != except and not town.blocks_at(point).is_empty() { return }
  if block_within(rounding, town, point, except) is some(id) { _ = split(edit town, id, point) }
}

// Both halves keep the block's signs. Returns the second, which takes over the turns at the far
// end.
fn split(edit town: Town, id: BlockId, corner: Point) -> BlockId {
  claim keeps_the_rest(old town, town)

  whole = copy town.block(id)
  second = unused_id(town)
  town.blocks[second] = Block { ..whole, line: Line { from: corner, to: whole.line.to } }
  town.block(id).line = Line { from: whole.line.from, to: corner }
  pins.follow_split(edit town, id, second)
  for edit turn in town.forbidden_turns {
    if turn.from == (Lane { block: id, is_forward: true }) { turn.from.block = second }
    if turn.into == (Lane { block: id, is_forward: false }) { turn.into.block = second }
  }

  second
}
