// Small towns whose answers can be worked out by hand.
import ./drawing { draw_street }
import ./geometry { Coordinate, Line, Point }
import ./pins { Pin }
import ./signs { Day, Hours, Sign }
import ./streets { set_closed }
import ./sweeper { Settings, Sweeper }
import ./town { Block, BlockId, Curb, Lane, Town, Traffic, Turn, curbs_of }

pub fn at(x: Coordinate, y: Coordinate) -> Point { Point { x, y } }
pub fn forward(block: BlockId) -> Lane { Lane { block, is_forward: true } }
pub fn backward(block: BlockId) -> Lane { Lane { block, is_forward: false } }
pub fn left(block: BlockId) -> Curb { Curb { block, side: :left } }
pub fn right(block: BlockId) -> Curb { Curb { block, side: :right } }

pub fn sign(from_hour: Int, until_hour: Int, day: Day = :monday) -> Sign {
  Sign { days: [day], hours: Hours { from: from_hour * 60, until: until_hour * 60 } }
}

// Every block is half a mile long, so it takes 6 minutes to sweep and 2 to drive. Blocks 1 to 4 run
// clockwise from the yard, and 5 is a dead end. Nothing is posted.
//
//     yard ──1 North St──▶ · ──5 Spur Ct──▶ ·
//       ▲                  │
//   4 West Ave         2 East Ave
//       │                  ▼
//       · ◀──3 South St─── ·
pub fn square_town() -> Town {
  blocks = [
    (1, "North St", at(0, 0), at(2640, 0)),
    (2, "East Ave", at(2640, 0), at(2640, 2640)),
    (3, "South St", at(2640, 2640), at(0, 2640)),
    (4, "West Ave", at(0, 2640), at(0, 0)),
    (5, "Spur Ct", at(2640, 0), at(5280, 0)),
  ]

  Town {
    name: "Squareton",
    blocks: Map.of(
      blocks,
      ((id, street, from, to)) => (id, Block { street, line: Line { from, to } }),
    ),
    yard: at(0, 0),
    sweepers: [Sweeper { settings: Settings { sweeping_mph: 5, driving_mph: 15 } }],
  }
}

// The square with its four inside curbs posted for Monday from 8 to 10.
pub fn inside_posted() -> Town {
  var town = square_town()
  for id in 1..=4 { town.block(id).right_sign = sign(8, 10) }
  town
}

// The square, with a block 6 that an older page drew. It and Spur Ct part by just enough to be a
// fork, though a piece of either wouldn't.
pub fn narrow_fork() -> Town {
  var town = square_town()
  town.blocks[6] = Block { street: "Narrow Ln", line: Line { from: at(2640, 0), to: at(7920, 60) } }
  town
}

// Draws a street through the points, in order.
pub fn draw_through(edit town: Town, street: Str, points: [Point]) {
  for i in 1..points.size {
    draw_street(edit town, Line { from: points[i - 1], to: points[i] }, street)
  }
}

// Main St runs 2,000 feet east from the yard to a dead end. Nothing is posted.
pub fn main_st_town() -> Town {
  var town = Town {}
  draw_through(edit town, "Main St", [at(0, 0), at(2000, 0)])
  town
}

// Block 1 leads from the yard to a narrow loop, whose sides are posted for Monday from 8 to 10.
// Blocks 2 to 4 go round it by the right fork, and all four have the same name.
pub fn oak_loop() -> Town {
  var town = Town {}
  draw_through(edit town, "Oak Loop", [
    at(0, 0), at(1000, 0), at(1600, 250), at(1600, -250), at(1000, 0),
  ])
  for curb in town.curbs()[2..] { town.post(curb, sign(8, 10)) }
  town
}

// The same loop, at the end of Depot Rd. Only block 2's right side is posted, and block 4 is
// spelled another way.
pub fn respelled_loop() -> Town {
  var town = Town {}
  draw_through(edit town, "Depot Rd", [at(0, 0), at(1000, 0)])
  draw_through(edit town, "Oak Loop", [at(1000, 0), at(1600, 250), at(1600, -250)])
  draw_through(edit town, "oak loop", [at(1600, -250), at(1000, 0)])
  town.post(right(2), sign(8, 10))
  town
}

// Four blocks curve east from the yard. Their south side is posted before the shift.
pub fn hill_rd() -> Town {
  var town = Town {}
  draw_through(edit town, "Hill Rd", [
    at(0, 0), at(500, 0), at(1000, -100), at(1500, -100), at(2000, 0),
  ])
  for id in 1..=4 { town.post(right(id), sign(4, 5)) }
  town
}

// Main St runs east from the yard, and Elm St stops 500 feet south of its middle. Each has its
// right side posted for Monday from 8 to 10.
pub fn elm_short_of_main() -> Town {
  var town = main_st_town()
  draw_through(edit town, "Elm St", [at(1000, 1000), at(1000, 500)])
  for id in 1..=2 { town.post(right(id), sign(8, 10)) }
  town
}

// Main St runs east from the yard to a dead end. Every block is a quarter of a mile long, and both
// sides of block 3 are posted for Monday from 8 to 10.
//
//     yard ──1──▶ · ──2 Main St──▶ · ──3──▶ ·
//                 │                │
//             4 1st Ave        5 2nd Ave
//                 ▼                ▼
//                 · ──6 Mill St──▶ ·
//
// With a `bend`, block 2 ends at a corner in Main St's middle that's this many feet south of the
// rest, and each later block's number is one higher.
pub fn bypass_town(bend: Coordinate? = none) -> Town {
  var town = Town {}, main_st: List<Point> = [0, 1320, 2640, 3960].map(x => at(x, 0))
  if bend is some(south) { main_st.insert(2, at(1980, south)) }
  draw_through(edit town, "Main St", main_st)
  draw_through(edit town, "1st Ave", [at(1320, 0), at(1320, 1320)])
  draw_through(edit town, "2nd Ave", [at(2640, 0), at(2640, 1320)])
  draw_through(edit town, "Mill St", [at(1320, 1320), at(2640, 1320)])
  for curb in curbs_of(main_st.size - 1) { town.post(curb, sign(8, 10)) }
  town
}

// Main St runs half a mile east from the yard, with both sides posted for Monday from 8 to 10.
// Bridge Rd, which is block 2, carries on for a quarter of a mile to a dead end.
pub fn bridge_town() -> Town {
  var town = Town {}
  draw_through(edit town, "Main St", [at(0, 0), at(2640, 0)])
  draw_through(edit town, "Bridge Rd", [at(2640, 0), at(3960, 0)])
  for curb in [left(1), right(1)] { town.post(curb, sign(8, 10)) }
  town
}

// Main St runs half a mile east from the yard, and 2nd Ave crosses its middle. Going east, the left
// turn there is forbidden. Nothing is posted.
pub fn crossroads_town() -> Town {
  var town = Town {}
  draw_through(edit town, "Main St", [at(0, 0), at(2640, 0)])
  draw_through(edit town, "2nd Ave", [at(1320, 660), at(1320, -1320)])
  town.forbidden_turns = [Turn { from: forward(1), into: forward(4) }]
  town
}

// Main St has seven blocks, and goes both ways round a green. Mill St leads from the yard to its
// far side. The only way to Elm St is along Main St, and its west side is posted for Monday.
pub fn green_town() -> Town {
  var town = Town {}
  draw_through(edit town, "Main St", [at(0, 0), at(600, 0), at(1200, -200), at(1800, 0)])
  draw_through(edit town, "Main St", [
    at(600, 0), at(1200, 200), at(1800, 0), at(2400, 0), at(3000, 0),
  ])
  draw_through(edit town, "Mill St", [
    at(0, 0), at(0, 800), at(2400, 800), at(2400, 0), at(2400, -600),
  ])
  draw_through(edit town, "Elm St", [at(3000, 0), at(3000, 600)])
  town.post(right(12), sign(8, 10))
  town
}

// Six dead ends leave the yard, and are posted in pairs. A tank lasts for three of them, but
// there's no time to refill within a pair. The pin goes out and back along each.
pub fn star_town() -> Town {
  var town = Town {}, curbs = List<Curb>()
  streets = [
    ("North St", at(0, -4400), 480), ("South St", at(0, 4400), 480),
    ("East St", at(4400, 0), 570), ("West St", at(-4400, 0), 570),
    ("Oak St", at(3100, 3100), 660), ("Elm St", at(-3100, -3100), 660),
  ]

  for i, (street, end, from) in streets {
    draw_through(edit town, street, [at(0, 0), end])
    for curb in [right(i + 1), left(i + 1)] {
      town.post(curb, Sign { days: [:monday], hours: Hours { from, until: from + 60 } })
      curbs.push(curb)
    }
  }

  town.pins = [Pin { day: :monday, curbs }]
  town
}

pub fn with_closed(take town: Town, blocks: [BlockId]) -> Town {
  for id in blocks { set_closed(edit town, id, true) }
  town
}

pub type Small = Int where 0 <= it <= 11

// A change to the square town, for generated tests. Hours are in quarters, so they often clash.
pub type Quirk =
  | post(curb: Small, start: Small, length: Small)
  | post_on_tuesday(curb: Small)
  | restrict(block: Small, traffic: Traffic)
  | forbid(corner: Small, turn: Small)
  | plant_trees(block: Small)
  | close(block: Small)
  | shrink_tank
  | allow_u_turns

pub fn town_with(quirks: [Quirk]) -> Town {
  var town = square_town()
  curbs = town.curbs()
  for quirk in quirks {
    match quirk {
      :post(curb, start, length) => {
        from = 345 + start * 15
        hours = Hours { from, until: from + 8 + length * 15 }
        town.post(curbs[curb % 10], Sign { days: [:monday], hours })
      }
      :post_on_tuesday(curb) => town.post(curbs[curb % 10], sign(8, 10, day: :tuesday))
      :restrict(block, traffic) => town.block(block % 5 + 1).traffic = traffic
      :forbid(corner, turn) => {
        turns = town.turns_at(town.corners()[corner % 5])
        town.forbidden_turns.push(turns.get(turn % 6) else continue)
      }
      :plant_trees(block) => town.block(block % 5 + 1).is_leafy = true
      :close(block) => town.block(block % 5 + 1).is_closed = true
      :shrink_tank => town.sweepers[0].settings.water_miles = 1.0
      :allow_u_turns => town.sweepers[0].settings.can_u_turn = true
    }
  }

  town
}

// A grid of 400-foot blocks, `size` each way, in five bands for Monday to Friday.
pub fn grid_town(size: Int) -> Town {
  var town = Town {}
  for i in 0..=size {
    draw_street(edit town, Line { from: at(0, i * 400), to: at(size * 400, i * 400) }, "Street {i}")
    draw_street(edit town, Line { from: at(i * 400, 0), to: at(i * 400, size * 400) }, "Avenue {i}")
  }

  for curb in town.curbs() {
    middle = town.block(curb.block).line.point_at(0.5)
    from_hour = if middle.y < size * 200 { 7 } else { 10 }
    town.post(curb, sign(from_hour, from_hour + 4, day: Day.all[middle.x * 5 / (size * 400 + 1)]))
  }

  town
}

// Main St runs a mile east from the yard and Elm St a mile west, each to a dead end. All four curbs
// are posted for Monday from 8:00, and each takes 15 minutes. Those on the right lead outward.
pub fn long_town(minutes: Int = 120, sweepers: Int = 1) -> Town {
  var town = Town {}
  draw_through(edit town, "Main St", [at(0, 0), at(5280, 0)])
  draw_through(edit town, "Elm St", [at(0, 0), at(-5280, 0)])
  hours = Hours { from: 480, until: 480 + minutes }
  for curb in town.curbs() { town.post(curb, Sign { days: [:monday], hours }) }
  with_sweepers(town, sweepers)
}

// The town with this many copies of its first sweeper, whose ids count from 1.
pub fn with_sweepers(take town: Town, count: Int) -> Town {
  first = copy town.sweepers[0]
  town.sweepers =
    List.filled_by(count, i => Sweeper { ..first, id: i + 1, name: "Sweeper {i + 1}" })
  town
}

// Avenues that are 600 feet apart cross 12 streets that are 450 feet apart. Each block's north or
// east side has whatever sign it's given.
pub fn avenue_grid(avenues: Int, sign_for: fn(Line) -> Sign?) -> Town {
  var town = Town {}
  for i in 0..avenues {
    draw_through(edit town, "Avenue {i}", [at(i * 600, 0), at(i * 600, 4950)])
  }

  for i in 0..12 {
    draw_through(edit town, "Street {i}", [at(0, i * 450), at((avenues - 1) * 600, i * 450)])
  }

  for curb in town.curbs() {
    block = town.block(curb.block)
    if block.compass_side(curb.side) is :north | :east { town.post(curb, sign_for(block.line)) }
  }

  town
}
