import ./drawing { draw_street, remove_block }
import ./fixtures { at, inside_posted, left, right, sign }
import ./geometry { Line }

fn pinned(take curbs: List<Curb>) -> Town {
  var town = inside_posted()
  town.post(left(1), sign(8, 10))
  Town { ..town, pins: [Pin { day: :monday, curbs }] }
}

test "a pin takes both halves of a split block, in driving order" {
  var town = pinned([right(1), left(1)])
  draw_street(edit town, Line { from: at(1000, -500), to: at(1000, 0) }, "Mid Ave")
  expect town.pins[0].curbs == [right(1), right(6), left(6), left(1)]
}

test "a pin loses a curb that moves to another day, and goes when only one is left" {
  var town = pinned([right(1), right(2), right(3)])
  town.post(right(2), sign(8, 10, day: :friday))
  expect town.pins[0].curbs == [right(1), right(3)]
  remove_block(edit town, 3)
  expect town.pins.is_empty()
}

test "a pin isn't kept if its curbs are apart or out of order" {
  pin = Pin { day: :monday, curbs: [right(2), right(3)] }
  expect pin.is_kept_by(1, [1, 2, 3].map(right))
  expect not pin.is_kept_by(1, [2, 1, 3].map(right)) and not pin.is_kept_by(1, [3, 2].map(right))
}

test "a pin for one sweeper isn't kept by another" {
  pin = Pin { day: :monday, curbs: [right(2), right(3)], sweeper: 2 }
  expect pin.is_kept_by(2, pin.curbs) and not pin.is_kept_by(1, pin.curbs)
}
