// Changes to the shape of the town: drawing a street, dragging a corner and deleting a block. An
// edit goes where ./clearance lets it, and never leaves blocks that ./stacking would refuse to
// open.
import ./clearance {
  block_within, in_order, is_hidden, landing, lines_through, passes_a_corner, way_along,
}
import ./geometry { Line, Point }
import ./kept { keeps_the_rest, only_moves }
import ./pins
import ./stacking { has_no_stacked_blocks, lies_along, stacked_blocks }
import ./town { Block, BlockId, Lane, Town, Turn }

// A drag has to leave each block longer than this many feet, or the block is as good as lost.
const shortest_block = 25.0

// Corners are rounded to a foot, so one that's this near a block may be meant to be right on it.
const rounding = 2.0

// Draws a street along the line, with a corner wherever it meets or crosses another. Returns false,
// and changes nothing, if that would leave one block on top of another or pass a corner by.
pub fn draw_street(edit town: Town, line: Line, street: Str) -> ignorable Bool {
  claim result or identical(town, old town)
  claim keeps_the_rest(old town, town)
  claim if has_no_stacked_blocks(old town) { has_no_stacked_blocks(town) }

  way = way_along(town, line, [landing(town, line.from), landing(town, line.to)])

  // A piece that lies along a block is being drawn over, and adds nothing.
  added = lines_through(way)
    .filter(piece => not town.blocks.any((_, block) => lies_along(piece, block.line)))
  if added.any(piece => is_hidden(town, piece)) { return false }

  var drawn = copy town
  crossings = added.flat_map(piece => crossings_on(town, piece).map(((_, point)) => point))
  corners = in_order(line, way + crossings)
  laid = lay_street(edit drawn, corners, street)
  if passes_a_corner(drawn, laid, way: way) { return false }
  if not stacked_blocks(drawn).is_empty() { return false }

  town = drawn
  true
}

// Links each corner to the next, unless a block already does. Returns the new blocks.
fn lay_street(edit town: Town, corners: [Point], street: Str) -> List<BlockId> {
  claim keeps_the_rest(old town, town)

  is_first_street = town.blocks.is_empty()
  for corner in corners {
    invariant keeps_the_rest(old town, town)

    make_corner(edit town, corner)
  }

  var laid = List<BlockId>()
  for piece in lines_through(corners) {
    invariant keeps_the_rest(old town, town)

    if town.links(piece.from, piece.to) { continue }
    id = unused_id(town)
    town.blocks[id] = Block { street, line: piece }
    laid.push(id)
  }

  if is_first_street and town.yard is none { town.yard = town.corners().first() }

  // Where the street goes right through an old crossing, only one of its blocks has been split.
  join_to_others(edit town, laid)
}

// A corner that's put on another street joins it, and its blocks join those that they come to
// cross. Returns false, and changes nothing, if a block would shrink to nothing, lie on top of
// another or pass a corner by.
pub fn move_corner(edit town: Town, corner: Point, target: Point) -> Bool {
  claim result or identical(town, old town)
  claim if has_no_stacked_blocks(old town) { has_no_stacked_blocks(town) }

  // `joined` is the town once the block that the corner lands on has been split, and `shifted` is
  // the town before the blocks that now cross have been.
  claim if result {
    any joined: Town {
      keeps_the_rest(old town, joined) and any shifted: Town {
        keeps_the_rest(shifted, town)
          and any end: Point { only_moves(joined, shifted, corner, end) }
      }
    }
  }

  var moved = copy town
  to = landing(town, target, except: corner)
  make_corner(edit moved, to, except: corner)
  dragged = moved.blocks_at(corner)
  far_ends = dragged.map(id => moved.block(id).line.toward(corner).from)
  if far_ends.any(end => end.distance_to(to) <= shortest_block) { return false }

  shift_corner(edit moved, corner, to)
  if not rejoin(edit moved, dragged) or not stacked_blocks(moved).is_empty() { return false }

  town = moved
  true
}

// Bends each dragged block through the corners that it passes, and then joins it to the blocks that
// it crosses. Returns false if that can't be done.
fn rejoin(edit town: Town, dragged: [BlockId]) -> Bool {
  claim keeps_the_rest(old town, town)

  var bent = List<List<BlockId>>()
  for id in dragged {
    line = copy town.block(id).line
    way = way_along(town, line, [line.from, line.to])
    if way.first() != line.from or way.last() != line.to { return false }

    var pieces: List<BlockId> = [id]
    for corner in way[1..way.size - 1] {
      invariant keeps_the_rest(old town, town)

      pieces.push(split(edit town, pieces[pieces.size - 1], corner))
    }

    bent.push(pieces)
  }

  if bent.any(pieces => pieces.any(id => is_hidden(town, town.block(id).line, except: id))) {
    return false
  }

  for edit pieces in bent {
    invariant keeps_the_rest(old town, town)

    pieces = join_to_others(edit town, pieces)
  }

  not bent.any(pieces => passes_a_corner(town, pieces))
}

fn shift_corner(edit town: Town, corner: Point, to: Point) {
  claim only_moves(old town, town, corner, to)

  for _, edit block in town.blocks {
    if block.line.from == corner {
      block.line = Line { from: to, to: block.line.to }
    } else if block.line.to == corner {
      block.line = Line { from: block.line.from, to }
    }
  }

  if town.yard == corner { town.yard = to }
}

// Gives each of these blocks a corner wherever it crosses or touches another, and returns all their
// pieces. It ends because each split leaves shorter pieces.
fn join_to_others(edit town: Town, take waiting: List<BlockId>) -> List<BlockId> {
  claim keeps_the_rest(old town, town)

  var joined = List<BlockId>()
  while waiting.pop() is some(id) {
    invariant keeps_the_rest(old town, town)

    line = copy town.block(id).line
    (other, corner) = crossings_on(town, line).first() else {
      joined.push(id)
      continue
    }

    waiting.push(id)
    if not line.has_end(corner) { waiting.push(split(edit town, id, corner)) }
    if not town.block(other).line.has_end(corner) {
      second = split(edit town, other, corner)
      if waiting.has(other) { waiting.push(second) }
    }
  }

  joined
}

// The blocks that the line crosses with no corner in common, and where.
fn crossings_on(town: Town, line: Line) -> List<(BlockId, Point)> {
  var found = List<(BlockId, Point)>()
  for id, block in town.blocks {
    if not block.line.shares_end(line) and line.crossing(block.line) is some(point) {
      found.push((id, point))
    }
  }

  found
}

pub fn remove_block(edit town: Town, id: BlockId) {
  claim not town.blocks.has(id)
  claim if has_no_stacked_blocks(old town) { has_no_stacked_blocks(town) }
  claim every other: BlockId {
    other == id or town.blocks.get(other) == (old town).blocks.get(other)
  }

  claim every turn: Turn {
    is_elsewhere = turn.from.block != id and turn.into.block != id
    town.forbidden_turns.has(turn) == ((old town).forbidden_turns.has(turn) and is_elsewhere)
  }

  town.blocks.retain((other, _) => other != id)
  town.forbidden_turns.retain(turn => turn.from.block != id and turn.into.block != id)
  if town.yard is some(yard) and town.blocks_at(yard).is_empty() { town.yard = none }
  pins.prune(edit town)
}

fn unused_id(town: Town) -> BlockId { (town.blocks.keys().max() else 0) + 1 }

// Splits the block that the point is on, unless there's a corner there other than `except`.
fn make_corner(edit town: Town, point: Point, except: Point? = none) {
  claim keeps_the_rest(old town, town)

  if point != except and not town.blocks_at(point).is_empty() { return }
  if block_within(rounding, town, point, except) is some(id) { _ = split(edit town, id, point) }
}

// Both halves keep the block's signs. Returns the second, which takes over the turns at the far
// end.
fn split(edit town: Town, id: BlockId, corner: Point) -> BlockId {
  claim keeps_the_rest(old town, town)

  whole = copy town.block(id)
  second = unused_id(town)
  town.blocks[second] = Block { ..whole, line: Line { from: corner, to: whole.line.to } }
  town.block(id).line = Line { from: whole.line.from, to: corner }
  pins.follow_split(edit town, id, second)
  for edit turn in town.forbidden_turns {
    if turn.from == (Lane { block: id, is_forward: true }) { turn.from.block = second }
    if turn.into == (Lane { block: id, is_forward: false }) { turn.into.block = second }
  }

  second
}
