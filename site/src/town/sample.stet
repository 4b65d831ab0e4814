// The town that a first visit opens with. A few of its signs are out of step with their neighbors,
// as real ones often are, so that there's something to point out.
import ./drawing { draw_street }
import ./geometry { Coordinate, Line, Point }
import ./signs { Day, Hours, Sign }
import ./town { Block, Town }

const streets: List<(Text, List<(Coordinate, Coordinate)>)> = [
  ("Depot Rd", [(-600, 2240), (0, 2240)]),
  ("Orchard St", [(660, 0), (2640, 0)]),
  ("Hillcrest Rd", [(2640, 0), (3300, -160), (3960, -160), (4620, 0)]),
  ("Maple St", [(0, 560), (4620, 560)]),
  ("Church St", [(0, 1120), (5280, 1120)]),
  ("Main St", [(0, 1680), (5280, 1680)]),
  ("Market St", [(0, 2240), (4620, 2240)]),
  ("Mill St", [(0, 2800), (3960, 2800)]),
  (
    "River Rd",
    [
      (660, 3360), (1320, 3460), (1980, 3480), (2640, 3420), (3300, 3240), (3960, 2800),
      (5280, 1680),
    ],
  ),
  ("1st Ave", [(0, 560), (0, 2800)]),
  ("2nd Ave", [(660, 0), (660, 3360)]),
  ("3rd Ave", [(1320, 0), (1320, 560)]),
  ("3rd Ave", [(1320, 1120), (1320, 3460)]),
  ("4th Ave", [(1980, 0), (1980, 3480)]),
  ("5th Ave", [(2640, 0), (2640, 3420)]),
  ("6th Ave", [(3300, -160), (3300, 3240)]),
  ("7th Ave", [(3960, -160), (3960, 2800)]),
  ("8th Ave", [(4620, 0), (4620, 2240)]),
  ("9th Ave", [(5280, 1120), (5280, 1680)]),
  ("Quarry Ln", [(4620, 560), (5400, 300)]),
  ("Heron Ct", [(3960, 2800), (4480, 3320)]),
]

pub fn sample_town() -> Town {
  var town = Town { name: "Millbrook" }
  for (street, bends) in streets {
    points = bends.map(((x, y)) => Point { x, y })
    for i in 1..points.size {
      draw_street(edit town, Line { from: points[i - 1], to: points[i] }, street)
    }
  }

  for id in town.blocks.keys() { furnish(edit town.block(id)) }
  forbid_left_turns(edit town, Point { x: 1320, y: 1680 })
  forbid_left_turns(edit town, Point { x: 3960, y: 1680 })
  town
}

fn furnish(edit block: Block) {
  middle = block.line.point_at(0.5)
  block.left_sign = sign_for(block.street, middle)
  block.right_sign = block.left_sign
  block.is_leafy = block.street is "Maple St" | "Hillcrest Rd"
  if 1980 < middle.x < 3300 and block.street == "Main St" { block.traffic = :forward_only }
  if 1980 < middle.x < 3300 and block.street == "Market St" { block.traffic = :backward_only }
}

fn sign_for(street: Str, middle: Point) -> Sign? {
  match (street, middle.x, middle.y) {
    ("Depot Rd", _, _) => none
    ("Quarry Ln", _, _) => posted([:friday], 10, 12)
    ("Heron Ct", _, _) => posted([:thursday], 4, 6)
    ("9th Ave", _, _) => posted([:wednesday], 12, 13)
    (_, 1980..=3300, 1680..=2240) => posted([:monday, :thursday], 7, 8)
    (_, 0..=1980, 0..=1000) => posted([:monday], 9, 11)
    (_, 0..=1980, 0..=1680) => posted([:monday], 8, 10)
    (_, 0..=1900, _) => posted([:friday], 8, 11)
    (_, _, -200..=1000) => posted([:tuesday], 8, 11)
    (_, 0..=3300, 0..=1680) => posted([:tuesday], 7, 9)
    (_, _, 0..=2240) => posted([:wednesday], 9, 12)
    else => posted([:thursday], 8, 10)
  }
}

fn posted(take days: List<Day>, from_hour: Int, until_hour: Int) -> Sign {
  Sign { days, hours: Hours { from: from_hour * 60, until: until_hour * 60 } }
}

fn forbid_left_turns(edit town: Town, corner: Point) {
  for turn in town.turns_at(corner) {
    is_off_main = town.block(turn.from.block).street == "Main St"
    if is_off_main and town.bend_of(turn) == :left { town.forbidden_turns.push(turn) }
  }
}
