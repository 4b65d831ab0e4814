import random
import ./fixtures {
  at, backward, bypass_town, draw_through, elm_short_of_main, forward, narrow_fork, right, sign,
  square_town, with_closed,
}
import ./names
import ./pins { Pin }
import ./sample { sample_town }
import ./scribbles { Stroke, add_bridge, any_stroke, close_some, furnish, one_of, winding_town }
import ./streets { set_closed }
import ./town { Curb, Turn }

test "a street drawn across the town makes a corner at each crossing" {
  var town = square_town()
  town.block(1).right_sign = sign(8, 10)
  draw_street(edit town, Line { from: at(1000, -500), to: at(1000, 2650) }, "Mid Ave")

  expect town.blocks.size == 9
  expect town.blocks_at(at(1000, 0)).size == 4 and town.blocks_at(at(1000, 2640)).size == 3
  expect town.curbs_due(:monday) == [right(1), right(6)]
}

test "forbidden turns stay at their corners when a block is split" {
  var town = square_town()
  town.forbidden_turns = [
    Turn { from: forward(1), into: forward(2) },
    Turn { from: backward(5), into: backward(1) },
    Turn { from: forward(4), into: forward(1) },
  ]
  draw_street(edit town, Line { from: at(1000, -500), to: at(1000, 0) }, "Mid Ave")
  expect town.forbidden_turns.map(turn => (turn.from.block, turn.into.block))
    == [(6, 2), (5, 6), (4, 1)]
}

test "drawing over a street adds only the part that's new" {
  var town = square_town()
  draw_street(edit town, Line { from: at(0, 0), to: at(6000, 0) }, "Again")
  expect town.blocks.size == 6 and town.block(6).line == Line { from: at(5280, 0), to: at(6000, 0) }
}

fn closed_lines(town: Town) -> List<Line> {
  town.blocks.values().filter(block => block.is_closed).map(block => block.line)
}

test "a closed block stays closed when it's crossed, drawn over or dragged, and new ones are open" {
  var town = with_closed(bypass_town(), [2])
  draw_through(edit town, "Oak St", [at(1980, 1320), at(1980, -660)])
  expect closed_lines(town)
    == [Line { from: at(1320, 0), to: at(1980, 0) }, Line { from: at(1980, 0), to: at(2640, 0) }]

  crossed = copy town
  draw_through(edit town, "Main St", [at(0, 0), at(3960, 0)])
  expect town == crossed

  expect move_corner(edit town, at(1980, 0), at(1980, 200))
  expect closed_lines(town).map(line => line.has_end(at(1980, 200))) == [true, true]
}

test "drawing over the sample's River Rd, where it's closed and curves, adds nothing" {
  var town = sample_town()
  closed = with_closed(town, town.blocks_at(at(1980, 3480))
    .filter(id => { town.block(id).is_on("River Rd") }))

  town = copy closed
  expect draw_street(edit town, Line { from: at(1320, 3460), to: at(2640, 3420) }, "River Rd")
  expect town.blocks.count((_, block) => block.is_on("River Rd")) == 7
  expect town == closed and closed_lines(town).size == 2
}

test "the first street gets the yard, which goes when its last block does" {
  var town = Town {}
  draw_street(edit town, Line { from: at(0, 0), to: at(500, 0) }, "First St")
  expect town.yard == at(0, 0)
  remove_block(edit town, 1)
  expect town == Town {}
}

test "a town that has lost its yard doesn't get another from the next street that's drawn" {
  var town = Town { ..square_town(), yard: at(5280, 0) }
  remove_block(edit town, 5)
  draw_street(edit town, Line { from: at(2640, 0), to: at(5280, 0) }, "Spur Ct")
  expect town.yard is none
}

test "a moved corner takes the yard along, joins what it lands on, and can't fold a block away" {
  var town = square_town()
  expect not move_corner(edit town, at(5280, 0), at(2640, 10))
  expect not move_corner(edit town, at(5280, 0), at(2640, 2640))
  expect town == square_town()

  expect move_corner(edit town, at(0, 0), at(-100, -100)) and town.yard == at(-100, -100)
  expect move_corner(edit town, at(5280, 0), at(1000, 2630))
  expect town.blocks_at(at(1000, 2640)).size == 3
}

test "a dragged block joins a corner that it passes through or near, and makes no other there" {
  var town = elm_short_of_main()
  draw_through(edit town, "Ash Ct", [at(each(1000, 1015), 0), at(1500, -500)])
  corner = town.block(4).line.from
  expect move_corner(edit town, at(1000, 500), at(1000, -200))
  expect town.blocks_at(corner).size == 5 and town.blocks.size == 5
}

test "a crossing that was saved stays until one of its own blocks is dragged" {
  var town = elm_short_of_main()
  town.block(2).line = Line { from: at(1000, 1000), to: at(1000, -200) }
  draw_through(edit town, "Ash Ct", [at(400, 1000), at(400, 500)])
  expect move_corner(edit town, at(400, 500), at(400, -200))
  expect town.blocks_at(at(400, 0)).size == 4 and town.blocks_at(at(1000, 0)).is_empty()

  expect move_corner(edit town, at(1000, -200), at(1000, -300))
  expect town.blocks_at(at(1000, 0)).size == 4
}

test "a street that's drawn across two others, just by their corner, is joined to both" {
  var town = Town {}
  draw_through(edit town, "Oak St", [at(1582, 22), at(501, 1272)])
  draw_through(edit town, "Elm St", [at(0, 1600), at(940, 894)])
  draw_through(edit town, "Ash Ct", [at(838, 1618), at(0, 400)])
  meeting = town.corners().map(corner => names.street_names(town, town.blocks_at(corner)).sorted())
  expect meeting.has(["Ash Ct", "Oak St"]) and meeting.has(["Ash Ct", "Elm St"])
}

test "any scribble leaves every forbidden turn at a corner" (strokes: List<(u8, u8, u8, u8)>) {
  var town = Town {
    ..square_town(),
    forbidden_turns: [Turn { from: forward(4), into: forward(1) }],
  }

  for (x1, y1, x2, y2) in strokes[..min(strokes.size, 8)] {
    (from, to) = (at(Int(x1) * 9, Int(y1) * 9), at(Int(x2) * 9, Int(y2) * 9))
    draw_street(edit town, Line { from, to }, "Scribble")
    _ = move_corner(edit town, to, at(Int(y1) * 9, Int(x2) * 9))
  }

  expect town.forbidden_turns.all(turn => town.is_possible(turn))
}

// What has become of a lane, in the order that it's driven. Each block has to have its own name.
fn pieces_of(lane: Lane, before: Town, after: Town) -> List<Lane> {
  ids = after.blocks.keys().filter(id => after.block(id).street == before.block(lane.block).street)
  var rest = ids.map(block => Lane { ..lane, block }), pieces = List<Lane>()
  while not rest.is_empty() {
    first = rest.find_where(piece => {
      not rest.any(other => after.line_of(other).to == after.line_of(piece).from)
    })

    pieces.push(rest.remove(first else panic("the pieces go round in a circle")))
  }

  pieces
}

// Each block is still one unbroken run with its own signs and traffic. Returns where each corner is
// now, which has to be the same for all the blocks that met there.
fn expect_blocks_kept(before: Town, after: Town, stroke: Stroke) -> Map<Point, Point> {
  var corners = Map<Point, Point>()
  for id, block in before.blocks {
    pieces = pieces_of(forward(id), before, after).map(lane => after.block(lane.block))
    expect pieces.is_empty() == (stroke == :delete(id))
    first = pieces.first() else continue

    var reached = copy corners.get_or_insert(block.line.from, first.line.from)
    for piece in pieces {
      expect piece == Block { ..block, line: Line { from: reached, to: piece.line.to } }
      reached = piece.line.to
    }

    end = corners.get_or_insert(block.line.to, reached)
    expect reached == end
  }

  corners
}

fn expect_rest_kept(before: Town, after: Town, stroke: Stroke) {
  for was, now in expect_blocks_kept(before, after, stroke) {
    if stroke is :drag(from, to) and from == was {
      // It may join a street that's 70 feet away, or a corner that's 70 feet from that spot, which
      // is rounded to a foot.
      expect now.distance_to(to) <= if before.corners().has(now) { 141.0 } else { 71.0 }
    } else {
      expect now == was
    }

    if before.yard == was { expect after.yard == now }
  }

  expect after.forbidden_turns == before.forbidden_turns.filter_map(turn => {
    from = try pieces_of(turn.from, before, after).last()
    some(Turn { from, into: try pieces_of(turn.into, before, after).first() })
  })

  followed = before.pins.map(pin => {
    curbs = pin.curbs.flat_map(curb => {
      pieces_of(before.lane_beside(curb), before, after).map(it => Curb { ..curb, block: it.block })
    })

    Pin { ..pin, curbs }
  })

  expect after.pins == followed.filter(pin => pin.curbs.size >= 2)
  expect (after.name, after.sweepers) == (before.name, before.sweepers)
}

test "each stroke keeps the other blocks, and their signs, one-ways, closures, turns and pins" (
  seed: u32,
) {
  var rng = random.new(seed), town = square_town()
  for _ in 0..14 {
    if rng.below(4) == 0 { add_bridge(edit town, edit rng) }
    furnish(edit town, edit rng)
    close_some(edit town, edit rng)
    for id, edit block in town.blocks { block.street = "Block {id}" }

    before = copy town
    stroke = any_stroke(town, edit rng)
    if stroke.apply(edit town) {
      expect_rest_kept(before, town, stroke)
    } else {
      expect town == before
    }

    for _, block in town.blocks {
      if block.street.starts_with("Block") { continue }
      expect stroke is :draw(_, street) and block == Block { street, line: block.line }
    }
  }
}

// Whether the other line's ends are on the two sides of this one, or just one of them is on it.
fn straddles(line: Line, other: Line) -> Bool {
  (east, south) = (line.to.x - line.from.x, line.to.y - line.from.y)
  sides = [other.from, other.to].map(end => {
    (east * (end.y - line.from.y) - south * (end.x - line.from.x)).clamp(-1, 1)
  })

  sides[0] != sides[1]
}

// Each place where two blocks cross or touch, and yet have no corner in common.
data Bridge { over: Text, under: Text, at: Point }

// A split rounds its corner to a foot, which can decide whether a block that ends on another just
// crosses it or just stops short. With `or_nearly`, both count.
fn bridges_in(town: Town, or_nearly: Bool = false) -> List<Bridge> {
  var found = List<Bridge>()
  for _, a in town.blocks {
    for _, b in town.blocks {
      if a.line.has_end(b.line.from) or a.line.has_end(b.line.to) { continue }
      point = if straddles(a.line, b.line) and straddles(b.line, a.line) {
        a.line.crossing(b.line) else panic("these lines cross")
      } else {
        [a.line.from, a.line.to, b.line.from, b.line.to].first_where(end => {
          or_nearly and max(a.line.rounded_distance_to(end), b.line.rounded_distance_to(end)) < 2.0
        }) else continue
      }

      found.push(Bridge { over: a.street, under: b.street, at: point })
    }
  }

  found
}

fn Bridge.is_among(self, others: [Bridge]) -> Bool {
  others.any(other => other.over == @over and other.under == @under)
}

test "no stroke makes a bridge, and an old one stays until one of its blocks is dragged" (
  seed: u32,
) {
  var rng = random.new(seed), town = square_town()
  for _ in 0..14 {
    if rng.below(4) == 0 { add_bridge(edit town, edit rng) }
    for id, edit block in town.blocks { block.street = "Block {id}" }

    before = copy town
    stroke = any_stroke(town, edit rng)
    if not stroke.apply(edit town) { continue }
    changed: List<Text> = match stroke {
      :draw(_, street) => [street]
      :drag(from, _) => names.street_names(before, before.blocks_at(from))
      :delete(id) => [before.block(id).street]
    }

    (were_there, are_there) =
      (bridges_in(before, or_nearly: true), bridges_in(town, or_nearly: true))
    for bridge in bridges_in(town) {
      expect bridge.is_among(were_there) and not changed.has(bridge.over)
    }

    // A street that's put right through a bridge is joined to both of its blocks.
    for bridge in bridges_in(before) {
      if changed.has(bridge.over) or changed.has(bridge.under) { continue }
      expect bridge.is_among(are_there) or town.blocks.any((_, block) => {
        changed.has(block.street) and block.line.rounded_distance_to(bridge.at) <= 25.0
      })
    }
  }
}

// A route could take the upper one of two such blocks, and so go the wrong way along the lower.
fn has_blocks_on_top_of_each_other(town: Town) -> Bool {
  town.corners().any(corner => {
    ends = town.blocks_at(corner).map(id => town.block(id).line.toward(corner).from)
    rays = ends.map(end => (end.x - corner.x, end.y - corner.y))
    rays.any(a => rays.count(b => a.0 * b.1 == a.1 * b.0 and a.0 * b.0 + a.1 * b.1 > 0) > 1)
  })
}

test "a block can't be dragged out along a one-way" {
  var town = square_town()
  town.block(5).traffic = :forward_only
  expect not move_corner(edit town, at(0, 0), at(6000, 0))
  expect not move_corner(edit town, at(0, 0), at(6000, 20))
  expect move_corner(edit town, at(0, 0), at(6000, -200))
}

test "drawing over a one-way that has a bridge doesn't lay a two-way street on it" {
  var town = square_town()
  town.block(5).traffic = :forward_only
  town.block(5).line = Line { from: at(2640, 0), to: at(0, 5280) }
  draw_street(edit town, Line { from: at(2640, 0), to: at(0, 5280) }, "Again")
  expect town.blocks.all((_, block) => block.street != "Again")
}

test "a street that starts just short of another's end carries on from that end" {
  var town = square_town()
  draw_street(edit town, Line { from: at(5265, 22), to: at(6000, 0) }, "Again")
  expect town.block(6).line == Line { from: at(5280, 0), to: at(6000, 0) }
}

test "a street goes through a corner that's 70 feet from it, but not one that's any farther" {
  var town = square_town()
  (aside, from) = each((30, 5280), (70, 5280), (71, 2000))
  town.blocks.retain((id, _) => id != 2)
  town.blocks[5].line = Line { from: at(5280, -900), to: at(5280, 1000 - aside) }
  draw_street(edit town, Line { from: at(2000, 1000), to: at(7920, 1000) }, "Again")
  expect town.blocks_at(at(7920, 1000)).map(id => town.block(id).line.from.x) == [from]
}

test "a street that shares only part of its way with another is still drawn" {
  var town = square_town()
  draw_street(edit town, Line { from: at(2640, 0), to: at(7920, 60) }, "Again")
  expect town.blocks.size == 6
  expect town.block(6).line == Line { from: at(5280, 0), to: at(7920, 60) }
}

test "a street goes through a corner that it comes near only by bending to reach another" {
  var town = Town {}
  draw_through(edit town, "Elm St", [at(1000, 900), at(1000, 60)])
  draw_through(edit town, "Oak St", [at(1400, 900), at(1400, 100)])
  draw_through(edit town, "Main St", [at(0, 0), at(3000, 0)])
  expect town.blocks.values()[2..].map(block => block.line.to)
    == [at(1000, 60), at(1400, 100), at(3000, 0)]
}

test "a drag is refused if a block would pass a corner that it can't go through" {
  var town = square_town()
  expect not move_corner(edit town, at(0, 0), at(7920, -120))
  expect town == square_town()
}

test "a drag is refused if two blocks would cross a street within 70 feet of each other" {
  var town = Town {}
  draw_through(edit town, "Main St", [at(0, 0), at(2000, 0)])
  draw_through(edit town, "Loop Rd", [at(700, 1000), at(1000, 400), at(1300, 1000)])
  expect not move_corner(edit town, at(1000, 400), at(1000, -100))
  expect move_corner(edit town, at(1000, 400), at(1000, -200))
}

test "a street can't double back past a corner to run along the edge of a road" {
  var town = Town {}
  draw_through(edit town, "Main St", [at(0, 0), at(886, 0), at(1042, 0)])
  for i, end in [at(882, 70), at(889, -70), at(781, -51)] {
    town.blocks[i + 3] = Block {
      street: "Side St",
      line: Line { from: at(end.x, end.y * 20), to: end },
    }
  }

  expect not draw_street(edit town, Line { from: at(781, -51), to: at(882, 70) }, "Again")
}

test "an older town's short block doesn't stop the next one from being dragged or drawn over" {
  var town = square_town()
  town.blocks[6] = Block { street: "Spur Ct", line: Line { from: at(5280, 0), to: at(5320, 0) } }
  before = copy town
  expect draw_street(edit town, town.block(5).line, "Again") and town == before
  expect move_corner(edit town, at(2640, 0), at(2640, -300)) and town.blocks.size == 6
}

test "a street can't cut a narrow fork so that a piece of one side lies on the other" {
  var town = narrow_fork()
  expect not draw_street(edit town, Line { from: at(3500, -500), to: at(3500, 500) }, "Cross St")
  expect town == narrow_fork()
}

test "a corner can't be dropped on a narrow fork so that a piece of one side lies on the other" {
  var town = narrow_fork()
  draw_street(edit town, Line { from: at(3500, -900), to: at(3500, -500) }, "Cross St")
  expect not move_corner(edit town, at(3500, -500), at(3500, 0))
}

test "a short stroke near a block's end doesn't lay another on it" {
  var town = Town {}
  draw_street(edit town, Line { from: at(1613, 825), to: at(0, 800) }, "First St")
  draw_street(edit town, Line { from: at(1585, 844), to: at(1600, 800) }, "Again")
  expect not has_blocks_on_top_of_each_other(town)
}

test "a street doesn't double back to a corner that's just behind its start" {
  var town = square_town()
  town.block(5).line = Line { from: at(0, 0), to: at(0, -21) }
  town.blocks.retain((id, _) => id != 4)
  draw_street(edit town, Line { from: at(0, 0), to: at(0, 400) }, "Again")
  expect town.block(6).line == Line { from: at(0, 0), to: at(0, 400) }
}

test "a drawn line is paved all the way, and no block is left on top of another" (seed: u32) {
  var rng = random.new(seed), town = Town {}
  for _ in 0..14 {
    (stroke, old_corners) = (any_stroke(town, edit rng), town.corners())
    is_made = stroke.apply(edit town)
    expect not has_blocks_on_top_of_each_other(town)

    :draw(line, _) = stroke else continue
    if not is_made or line.length() <= 50.0 { continue }

    // An end may move 70 feet to a block, and 70 more to a corner.
    near =
      [line.from, line.to].map(end => town.corners().filter(it => it.distance_to(end) <= 141.0))
    expect near[0].any(from => near[1].any(to => leads_through(town, line, [from], [], [to])))

    // Only a corner pulls the rest of it away.
    if old_corners.any(corner => line.rounded_distance_to(corner) <= 141.0) { continue }
    for point in [0.0, 0.3, 0.5, 0.9, 1.0].map(share => line.point_at(share)) {
      expect town.blocks.any((_, block) => block.line.rounded_distance_to(point) <= 72.0)
    }
  }
}

test "under one street in a hundred is refused, however wildly they're drawn" {
  var drawn = List<Bool>()
  for seed in 0..300 {
    var rng = random.new(seed), town = Town {}
    for _ in 0..14 {
      stroke = any_stroke(town, edit rng)
      is_made = stroke.apply(edit town)
      if stroke is :draw(_, _) { drawn.push(is_made) }
    }
  }

  expect drawn.count(is_made => not is_made) * 100 < drawn.size
}

// How far the point is from the line, and whether it's alongside it or beyond an end. This is
// worked out apart from the code's own measures.
fn beside(line: Line, point: Point) -> (F64, Bool) {
  (east, south) = (line.to.x - line.from.x, line.to.y - line.from.y)
  (x, y) = (point.x - line.from.x, point.y - line.from.y)
  if 0 < x * east + y * south < east * east + south * south {
    (F64((y * east - x * south).abs()) / line.length(), true)
  } else {
    (min(point.distance_to(line.from), point.distance_to(line.to)), false)
  }
}

fn neighbors_of(town: Town, corner: Point) -> List<Point> {
  town.blocks_at(corner).map(id => town.block(id).line.toward(corner).from)
}

// Whether a walk that begins like this one can take all the lines and visit all the corners, with
// no corner twice and none that's far from `near`.
fn leads_through(town: Town, near: Line, walk: [Point], lines: [Line], corners: [Point]) -> Bool {
  here = walk[walk.size - 1]
  if lines.is_empty() and corners.all(corner => walk.has(corner)) { return true }

  neighbors_of(town, here).any(next => {
    rest = lines.filter(line => not (line.has_end(here) and line.has_end(next)))
    not walk.has(next)
      and beside(near, next).0 <= 400.0
      and not rest.any(line => line.has_end(here))
      and leads_through(town, near, walk + [next], rest, corners)
  })
}

// One street, made of its own blocks and any that were drawn over, goes through each corner that's
// within 70 feet of those blocks or of `aim`. One that's beyond an end may be joined to that end.
fn expect_joined(town: Town, street: Str, aim: Line) {
  lines = town.blocks.values().filter(block => block.street == street).map(block => block.line)
  passed = town.corners().filter(corner => (lines + [aim]).any(line => {
    (feet, is_alongside) = beside(line, corner)
    feet <= 70.0 and (is_alongside or not neighbors_of(town, corner).any(it => line.has_end(it)))
  }))

  if lines.is_empty() and passed.is_empty() { return }
  expect town.corners().any(start => leads_through(town, aim, [start], lines, passed))
}

// Most of these strokes are aimed just past a corner, as a slip of the hand would be.
fn near_miss(town: Town, edit rng: random.Rng) -> Stroke {
  stroke = any_stroke(town, edit rng)
  corner = rng.choice(town.corners()) else return stroke
  mark = at(corner.x + rng.below(201) - 100, corner.y + rng.below(201) - 100)
  beyond = one_of([1.0, 1.5, 2.0], edit rng)
  match stroke {
    :draw(line, street) => {
      from = one_of([line.from, one_of(town.corners(), edit rng)], edit rng)
      :draw(Line { from, to: Line { from, to: mark }.point_at(beyond) }, street)
    }
    :drag(from, _) =>
      :drag(from, Line { from: neighbors_of(town, from)[0], to: mark }.point_at(beyond))
    :delete(_) => stroke
  }
}

test "a street that's drawn or dragged goes through each corner within 70 feet of it" (seed: u32) {
  var rng = random.new(seed), town = square_town()
  for _ in 0..14 {
    if rng.below(4) == 0 { add_bridge(edit town, edit rng) }
    for id, edit block in town.blocks { block.street = "Block {id}" }

    before = copy town
    stroke = near_miss(town, edit rng)
    if not stroke.apply(edit town) { continue }
    match stroke {
      :draw(line, street) => expect_joined(town, street, line)
      :drag(from, _) => for id in before.blocks_at(from) {
        pieces = pieces_of(forward(id), before, town).map(lane => town.line_of(lane))
        aim = Line { from: pieces[0].from, to: pieces[pieces.size - 1].to }
        expect_joined(town, before.block(id).street, aim)
      }
      :delete(_) => {}
    }
  }
}

test "drawing over a winding street adds nothing, if it stays within 70 feet" (seed: u32) {
  var rng = random.new(seed)
  before = winding_town(edit rng)
  corners = [before.block(1).line.from] + List.filled_by(8, i => before.block(i + 1).line.to)
  for first in 0..corners.size {
    for last in first + 1..corners.size {
      line = Line { from: corners[first], to: corners[last] }
      if corners[first..last].any(corner => beside(line, corner).0 > 70.0) { continue }

      var town = copy before
      expect draw_street(edit town, one_of([line, line.reversed()], edit rng), "Again")
      expect town == before
    }
  }
}

// An older town can have streets that stop just short of another, as these do of the closed one.
test "no street that's drawn or dragged along a closed block leads past its barricade" (seed: u32) {
  var rng = random.new(seed), town = Town {}
  length = 200 + rng.below(2000)
  draw_through(edit town, "Main St", [at(0, 0), at(length, 0)])
  for id in 2..=2 + rng.below(3) {
    end = at(rng.below(length), one_of([1, -1], edit rng) * (26 + rng.below(45)))
    town.blocks[id] = Block {
      street: "Side St",
      line: Line { from: at(end.x, end.y * 20), to: end },
    }
  }

  set_closed(edit town, 1, true)
  on_the_road = town.corners().filter(corner => corner.y.abs() <= 70)
  for _ in 0..8 {
    (from, to) = (one_of(on_the_road, edit rng), one_of(on_the_road, edit rng))
    if rng.below(2) == 0 {
      draw_street(edit town, Line { from, to }, "Again")
    } else {
      var spur = copy town
      end = at(from.x - 300, -3000)
      spur.blocks[town.blocks.size + 1] = Block { street: "Spur", line: Line { from, to: end } }
      if move_corner(edit spur, end, to) { town = spur }
    }
  }

  // A short link across the road is no way along it.
  for _, block in town.blocks {
    (from, to) = (block.line.from, block.line.to)
    expect block.is_closed or max(from.y.abs(), to.y.abs()) > 70 or (from.x - to.x).abs() < 100
  }
}
