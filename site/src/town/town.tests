import ./fixtures { backward, forward, left, right, sign, square_town }
import ./sweeper { Settings }

test "the sides of a two-way block are swept in opposite directions, and of a one-way in the same" {
  var town = square_town()
  expect town.lane_beside(right(1)) == forward(1) and town.lane_beside(left(1)) == backward(1)

  town.block(1).traffic = :backward_only
  expect town.lane_beside(right(1)) == backward(1) and town.lane_beside(left(1)) == backward(1)
  expect not town.is_passable(forward(1)) and town.passable_lanes().size == 9
}

test "a U-turn needs a dead end, or a sweeper that can make one" {
  var town = square_town()
  at_corner = Turn { from: backward(5), into: forward(5) }
  expect town.is_allowed(Turn { from: forward(5), into: backward(5) }, can_u_turn: false)
  expect not town.is_allowed(at_corner, can_u_turn: false) and not town.is_possible(at_corner)
  expect town.is_allowed(at_corner, can_u_turn: true)

  // It can be forbidden at a corner as soon as one sweeper could make it.
  town.sweepers.push(Sweeper { id: 2, name: "Nimble", settings: Settings { can_u_turn: true } })
  expect town.is_possible(at_corner)
}

test "forbidding a turn leaves the opposite one alone" {
  turn = Turn { from: forward(1), into: forward(2) }
  town = Town { ..square_town(), forbidden_turns: [turn] }
  expect town.is_possible(turn) and not town.is_allowed(turn, can_u_turn: true)
  expect town.is_allowed(Turn { from: backward(2), into: backward(1) }, can_u_turn: false)
}

test "each side is due on its own days" {
  var town = square_town()
  town.block(1).left_sign = sign(8, 10)
  town.block(1).right_sign = sign(8, 10, day: :tuesday)
  expect town.curbs_due(:monday) == [left(1)] and town.curbs_due(:tuesday) == [right(1)]
  expect town.curbs_due(:friday).is_empty()
  expect town.block(1).compass_side(:left) == :north
}
