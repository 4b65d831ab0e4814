import random
import ../town/fixtures { at, draw_through, right }
import ../town/scribbles { one_of, winding_town }
import ../town/town { Side }

fn painted_through(town: Town, points: [Point]) -> List<Curb> {
  strokes = List.filled_by(points.size - 1, i => Line { from: points[i], to: points[i + 1] })
  Set.of(strokes.flat_map(stroke => curbs_along(town, stroke))).keys().sorted_by(curb => curb.block)
}

test "a stroke beside a street takes that side of each block, and no other curb" (seed: u32) {
  var rng = random.new(seed)
  town = winding_town(edit rng)
  (side, moves) = (one_of(Side.all, edit rng), one_of([2, 5, 30], edit rng))
  aside = F64(20 + rng.below(50)) * if side == :right { 1.0 } else { -1.0 }

  var points = List<Point>()
  for id in 1..=8 {
    for move in 0..moves {
      points.push(town.block(id).line.point_at((F64(move) + 0.5) / F64(moves), aside: aside))
    }
  }

  expect painted_through(town, points) == List.filled_by(8, i => Curb { block: i + 1, side })
}

test "a stroke between two streets that are close together takes only the nearer" {
  var town = Town {}
  draw_through(edit town, "Elm St", [at(0, 0), at(600, 0)])
  draw_through(edit town, "Oak St", [at(0, 140), at(600, 140)])
  expect painted_through(town, [at(0, 44), at(600, 44)]) == [right(1)]
}
