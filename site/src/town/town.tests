import ./fixtures { backward, forward, left, right, sign, square_town }

test "the sides of a two-way block are swept in opposite directions, and of a one-way in the same" {
  var town = square_town()
  expect town.lane_beside(right(1)) == forward(1) and town.lane_beside(left(1)) == backward(1)

  town.block(1).traffic = :backward_only
  expect town.lane_beside(right(1)) == backward(1) and town.lane_beside(left(1)) == backward(1)
  expect not town.is_open(forward(1)) and town.open_lanes().size == 9
}

test "a U-turn needs a dead end, or a sweeper that can make one" {
  var town = square_town()
  expect town.is_allowed(Turn { from: forward(5), into: backward(5) })
  expect not town.is_allowed(Turn { from: backward(5), into: forward(5) })

  town.sweeper.can_u_turn = true
  expect town.is_allowed(Turn { from: backward(5), into: forward(5) })
}

test "forbidding a turn leaves the opposite one alone" {
  turn = Turn { from: forward(1), into: forward(2) }
  town = Town { ..square_town(), forbidden_turns: [turn] }
  expect town.is_possible(turn) and not town.is_allowed(turn)
  expect town.is_allowed(Turn { from: backward(2), into: backward(1) })
}

test "each side is due on its own days" {
  var town = square_town()
  town.block(1).left_sign = sign(8, 10)
  town.block(1).right_sign = sign(8, 10, day: :tuesday)
  expect town.curbs_due(:monday) == [left(1)] and town.curbs_due(:tuesday) == [right(1)]
  expect town.curbs_due(:friday).is_empty()
  expect town.block(1).compass_side(:left) == :north
}
