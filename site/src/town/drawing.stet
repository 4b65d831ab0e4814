// Changes to the shape of the town.
import ./geometry { Line, Point }
import ./kept { keeps_the_rest, only_moves }
import ./pins
import ./town { Block, BlockId, Lane, Town, Turn, street_key }

// Things that come within this many feet of each other are joined.
const joining_feet = 25
const joining_distance = F64(joining_feet)

// Draws a straight street, with a corner wherever it meets or crosses another. Returns false, and
// changes nothing, if that would leave one block on top of another.
pub fn draw_street(edit town: Town, line: Line, street: Str) -> ignorable Bool {
  claim result or identical(town, old town)
  claim keeps_the_rest(old town, town)
  claim if has_no_stacked_blocks(old town) { has_no_stacked_blocks(town) }

  var drawn = copy town
  lay_street(edit drawn, line, street)
  if not stacked_blocks(drawn).is_empty() { return false }

  town = drawn
  true
}

fn lay_street(edit town: Town, line: Line, street: Str) {
  claim keeps_the_rest(old town, town)

  is_first_street = town.blocks.is_empty()
  var points: List<Point> = [line.from, line.to]
  for _, block in town.blocks {
    touching =
      [block.line.from, block.line.to].filter(end => line.distance_to(end) <= joining_distance)
    points.extend(touching)
    if touching.is_empty() and line.crossing(block.line) is some(crossing) { points.push(crossing) }
  }

  points.sort_by(point => Line { from: line.from, to: point }.feet())
  var corners = List<Point>()
  for point in points {
    invariant keeps_the_rest(old town, town)

    corners.push(make_corner(edit town, point))
  }

  // A corner isn't always just at its point, and the street mustn't double back to it.
  corners.sort_by(corner => line.dot(Line { from: line.from, to: corner }).to_int_clamped())
  var laid = List<BlockId>()
  for i in 1..corners.size {
    invariant keeps_the_rest(old town, town)

    piece = Line { from: corners[i - 1], to: corners[i] }
    if piece.from == piece.to or is_paved(town, piece) { continue }
    id = unused_id(town)
    town.blocks[id] = Block { street, line: piece }
    laid.push(id)
  }

  // A piece that was bent to reach a corner may cross a block that the line itself didn't.
  join_to_others(edit town, laid.filter(id => crossing_on(town, town.block(id).line) is not none))
  if is_first_street and town.yard is none { town.yard = town.corners().first() }
}

// A line that carries straight on from a street takes its name. Any other gets a number.
pub fn name_for(town: Town, line: Line) -> Text {
  for id in town.blocks_at(line.from) {
    block = town.block(id)
    if block.line.toward(line.from).bend_into(line) == :straight { return block.street }
  }

  kind = if line.heading() is :north | :south { "Avenue" } else { "Street" }
  taken = Set.of(town.blocks.map((_, block) => street_key(block.street)))
  var number = 1
  while taken.has(street_key("{kind} {number}")) { number += 1 }
  "{kind} {number}"
}

// A corner that's put on another street joins it, and its blocks join those that they come to
// cross. Returns false, and changes nothing, if a block would shrink to nothing or lie on top of
// another.
pub fn move_corner(edit town: Town, corner: Point, target: Point) -> Bool {
  claim result or identical(town, old town)
  claim if has_no_stacked_blocks(old town) { has_no_stacked_blocks(town) }

  // `joined` is the town once the block that the corner lands on has been split, and `shifted` is
  // the town before the blocks that now cross have been.
  claim if result {
    any joined: Town {
      keeps_the_rest(old town, joined) and any shifted: Town {
        keeps_the_rest(shifted, town)
          and any end: Point { only_moves(joined, shifted, corner, end) }
      }
    }
  }

  var moved = copy town
  to = make_corner(edit moved, target, except: corner)
  dragged = moved.blocks_at(corner)
  far_ends = dragged.map(id => moved.block(id).line.toward(corner).from)
  if far_ends.any(end => end.distance_to(to) <= joining_distance) { return false }

  shift_corner(edit moved, corner, to)
  if not stacked_blocks(moved).is_empty() { return false }

  // The pieces of a narrow fork can lie on each other, though its whole blocks don't.
  join_to_others(edit moved, dragged)
  if not stacked_blocks(moved).is_empty() { return false }

  town = moved
  true
}

fn shift_corner(edit town: Town, corner: Point, to: Point) {
  claim only_moves(old town, town, corner, to)

  for _, edit block in town.blocks {
    if block.line.from == corner {
      block.line = Line { from: to, to: block.line.to }
    } else if block.line.to == corner {
      block.line = Line { from: block.line.from, to }
    }
  }

  if town.yard == corner { town.yard = to }
}

// Gives each of these blocks a corner wherever it crosses or touches another. Only they are bent to
// reach one, so the others' old crossings stay. It ends because each split leaves shorter pieces.
fn join_to_others(edit town: Town, take waiting: List<BlockId>) {
  claim keeps_the_rest(old town, town)

  while waiting.pop() is some(id) {
    invariant keeps_the_rest(old town, town)

    line = copy town.block(id).line
    if corner_passed_by(town, line) is some(corner) {
      waiting.extend([id, split(edit town, id, corner)])
    } else if crossing_on(town, line) is some((other, corner)) {
      waiting.push(id)
      if not line.has_end(corner) { waiting.push(split(edit town, id, corner)) }
      if not town.block(other).line.has_end(corner) {
        second = split(edit town, other, corner)
        if waiting.has(other) { waiting.push(second) }
      }
    }
  }
}

// The nearest corner that's beside the line, unless a block already links it to one of its ends.
fn corner_passed_by(town: Town, line: Line) -> Point? {
  passed = town.corners().filter(corner => {
    line.distance_to(corner) <= joining_distance
      and max(corner.distance_to(line.from), corner.distance_to(line.to)) < line.length()
      and not town.blocks_at(corner).any(id => shares_end(town.block(id).line, line))
  })

  passed.min_by(corner => line.distance_to(corner))
}

// A block that the line crosses with no corner in common, and where.
fn crossing_on(town: Town, line: Line) -> (BlockId, Point)? {
  for id, block in town.blocks {
    if not shares_end(block.line, line) and line.crossing(block.line) is some(point) {
      return (id, point)
    }
  }

  none
}

fn shares_end(a: Line, b: Line) -> Bool { a.has_end(b.from) or a.has_end(b.to) }

pub fn remove_block(edit town: Town, id: BlockId) {
  claim not town.blocks.has(id)
  claim if has_no_stacked_blocks(old town) { has_no_stacked_blocks(town) }
  claim every other: BlockId {
    other == id or town.blocks.get(other) == (old town).blocks.get(other)
  }

  claim every turn: Turn {
    is_elsewhere = turn.from.block != id and turn.into.block != id
    town.forbidden_turns.has(turn) == ((old town).forbidden_turns.has(turn) and is_elsewhere)
  }

  town.blocks.retain((other, _) => other != id)
  town.forbidden_turns.retain(turn => turn.from.block != id and turn.into.block != id)
  if town.yard is some(yard) and town.blocks_at(yard).is_empty() { town.yard = none }
  pins.prune(edit town)
}

fn unused_id(town: Town) -> BlockId { (town.blocks.keys().max() else 0) + 1 }

// Lines that part by more than a foot in ten are a fork, however short they are.
fn leeway(line: Line) -> F64 { min(joining_distance, line.length() / 10.0) }

fn lies_along(line: Line, longer: Line) -> Bool {
  could_reach(longer, line.from)
    and longer.distance_to(line.from) <= leeway(line)
    and longer.distance_to(line.to) <= leeway(line)
}

// Each edit compares every pair of blocks, and this rules out nearly all of them without measuring.
fn could_reach(line: Line, point: Point) -> Bool {
  is_about_between(point.x, line.from.x, line.to.x)
    and is_about_between(point.y, line.from.y, line.to.y)
}

fn is_about_between(at: Int, a: Int, b: Int) -> Bool {
  min(a, b) - joining_feet <= at <= max(a, b) + joining_feet
}

// A block that lay on another would let a route past that one's one-way and forbidden turns.
pub spec fn has_no_stacked_blocks(town: Town) -> Bool {
  every id, block in town.blocks {
    every other_id, other in town.blocks {
      id == other_id or not lies_along(block.line, other.line)
    }
  }
}

// The blocks that lie on another, or under one.
pub fn stacked_blocks(town: Town) -> List<BlockId> {
  claim result.is_empty() == has_no_stacked_blocks(town)

  town.blocks.keys().filter(id => {
    line = town.block(id).line
    town.blocks.any((other_id, other) => other_id != id and are_stacked(line, other.line))
  })
}

fn are_stacked(a: Line, b: Line) -> Bool { lies_along(a, b) or lies_along(b, a) }

fn is_paved(town: Town, line: Line) -> Bool {
  under = town.blocks.values().filter(block => are_stacked(line, block.line))
  paved = under.sum(block => block.line.length())
  paved >= line.length() - 2.0 * leeway(line)
}

// Returns the corner to use for this point, and splits a block to make one if the point is on it.
// The blocks that meet at `except` are passed over.
fn make_corner(edit town: Town, point: Point, except: Point? = none) -> Point {
  claim keeps_the_rest(old town, town)

  near = town.blocks.keys().filter(id => {
    line = town.block(id).line
    line.from != except and line.to != except and line.distance_to(point) <= joining_distance
  })

  id = near.first() else return point
  corner = town.block(id).line.closest_to(point)
  ends = near
    .flat_map(other => [town.block(other).line.from, town.block(other).line.to])
    .filter(end => min(end.distance_to(point), end.distance_to(corner)) <= joining_distance)
  if ends.min_by(end => Line { from: point, to: end }.feet()) is some(end) { return end }

  _ = split(edit town, id, corner)
  corner
}

// Both halves keep the block's signs. Returns the second, which takes over the turns at the far
// end.
fn split(edit town: Town, id: BlockId, corner: Point) -> BlockId {
  claim keeps_the_rest(old town, town)

  whole = copy town.block(id)
  second = unused_id(town)
  town.blocks[second] = Block { ..whole, line: Line { from: corner, to: whole.line.to } }
  town.block(id).line = Line { from: whole.line.from, to: corner }
  pins.follow_split(edit town, id, second)
  for edit turn in town.forbidden_turns {
    if turn.from == (Lane { block: id, is_forward: true }) { turn.from.block = second }
    if turn.into == (Lane { block: id, is_forward: false }) { turn.into.block = second }
  }

  second
}
