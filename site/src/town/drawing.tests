import ./fixtures { at, backward, forward, right, sign, square_town }
import ./town { Turn }

test "a street drawn across the town makes a corner at each crossing" {
  var town = square_town()
  town.block(1).right_sign = sign(8, 10)
  draw_street(edit town, Line { from: at(1000, -500), to: at(1000, 2650) }, "Mid Ave")

  expect town.blocks.size == 9
  expect town.blocks_at(at(1000, 0)).size == 4 and town.blocks_at(at(1000, 2640)).size == 3
  expect town.curbs_due(:monday) == [right(1), right(6)]
}

test "forbidden turns stay at their corners when a block is split" {
  var town = square_town()
  town.forbidden_turns = [
    Turn { from: forward(1), into: forward(2) },
    Turn { from: backward(5), into: backward(1) },
    Turn { from: forward(4), into: forward(1) },
  ]
  draw_street(edit town, Line { from: at(1000, -500), to: at(1000, 0) }, "Mid Ave")
  expect town.forbidden_turns.map(turn => (turn.from.block, turn.into.block))
    == [(6, 2), (5, 6), (4, 1)]
}

test "drawing over a street adds only the part that's new" {
  var town = square_town()
  draw_street(edit town, Line { from: at(0, 0), to: at(6000, 0) }, "Again")
  expect town.blocks.size == 6 and town.block(6).line == Line { from: at(5280, 0), to: at(6000, 0) }
}

test "the first street gets the yard, which goes when its last block does" {
  var town = Town {}
  draw_street(edit town, Line { from: at(0, 0), to: at(500, 0) }, "First St")
  expect town.yard == at(0, 0)
  remove_block(edit town, 1)
  expect town == Town {}
}

test "a line that carries straight on takes the street's name" {
  expect name_for(square_town(), Line { from: at(5280, 0), to: at(6000, 50) }) == "Spur Ct"
  expect name_for(square_town(), Line { from: at(5280, 0), to: at(5280, 900) }) == "Avenue 1"
}

test "a moved corner takes the yard along, joins what it lands on, and can't fold a block away" {
  var town = square_town()
  expect not move_corner(edit town, at(5280, 0), at(2640, 10))
  expect not move_corner(edit town, at(5280, 0), at(2640, 2640))
  expect town == square_town()

  expect move_corner(edit town, at(0, 0), at(-100, -100)) and town.yard == at(-100, -100)
  expect move_corner(edit town, at(5280, 0), at(1000, 2630))
  expect town.blocks_at(at(1000, 2640)).size == 3
}

test "any scribble leaves every forbidden turn at a corner" (strokes: List<(u8, u8, u8, u8)>) {
  var town = Town {
    ..square_town(),
    forbidden_turns: [Turn { from: forward(4), into: forward(1) }],
  }

  for (x1, y1, x2, y2) in strokes[..min(strokes.size, 8)] {
    (from, to) = (at(Int(x1) * 9, Int(y1) * 9), at(Int(x2) * 9, Int(y2) * 9))
    draw_street(edit town, Line { from, to }, "Scribble")
    _ = move_corner(edit town, to, at(Int(y1) * 9, Int(x2) * 9))
  }

  expect town.forbidden_turns.all(turn => town.is_possible(turn))
}
