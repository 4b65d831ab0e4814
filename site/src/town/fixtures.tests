// Small towns whose answers can be worked out by hand.
import ./geometry { Coordinate, Line, Point }
import ./signs { Day, Hours, Sign }
import ./sweeper { Sweeper }
import ./town { Block, BlockId, Curb, Lane, Town }

pub fn at(x: Coordinate, y: Coordinate) -> Point { Point { x, y } }
pub fn forward(block: BlockId) -> Lane { Lane { block, is_forward: true } }
pub fn backward(block: BlockId) -> Lane { Lane { block, is_forward: false } }
pub fn left(block: BlockId) -> Curb { Curb { block, side: :left } }
pub fn right(block: BlockId) -> Curb { Curb { block, side: :right } }

pub fn sign(from_hour: Int, until_hour: Int, day: Day = :monday) -> Sign {
  Sign { days: [day], hours: Hours { from: from_hour * 60, until: until_hour * 60 } }
}

// Every block is half a mile long, so it takes 6 minutes to sweep and 2 to drive. Blocks 1 to 4 run
// clockwise from the yard, and 5 is a dead end. Nothing is posted.
//
//     yard ──1 North St──▶ · ──5 Spur Ct──▶ ·
//       ▲                  │
//   4 West Ave         2 East Ave
//       │                  ▼
//       · ◀──3 South St─── ·
pub fn square_town() -> Town {
  blocks = [
    (1, "North St", at(0, 0), at(2640, 0)),
    (2, "East Ave", at(2640, 0), at(2640, 2640)),
    (3, "South St", at(2640, 2640), at(0, 2640)),
    (4, "West Ave", at(0, 2640), at(0, 0)),
    (5, "Spur Ct", at(2640, 0), at(5280, 0)),
  ]

  Town {
    name: "Squareton",
    blocks: Map.of(
      blocks,
      ((id, street, from, to)) => (id, Block { street, line: Line { from, to } }),
    ),
    yard: at(0, 0),
    sweeper: Sweeper { sweeping_mph: 5, driving_mph: 15 },
  }
}
