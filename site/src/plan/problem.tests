import ../town/fixtures { right, sign, square_town }

const turn = 30

fn posted_town() -> Town {
  var town = square_town()
  town.block(1).right_sign = sign(8, 9)
  town.block(3).right_sign = sign(10, 11)
  town
}

fn cost_of(town: Town, stops: [Stop]) -> Int? {
  network = Network(town, town.sweepers[0].settings)
  Problem(town, town.sweepers[0], network, :monday).stretch_of(stops)?.cost
}

test "curbs can be joined only in the order of their hours" {
  expect cost_of(posted_town(), [:curb(right(1)), :curb(right(3))]) == 2640 + 2 * turn
  expect cost_of(posted_town(), [:curb(right(3)), :curb(right(1))]) is none
}

test "leaves fill the hopper sooner, and a stop in the yard empties it" {
  var town = posted_town()
  town.sweepers[0].settings.hopper_miles = 1.5
  expect cost_of(town, [:curb(right(1)), :curb(right(3))]) == 2640 + 2 * turn

  town.block(3).is_leafy = true
  expect cost_of(town, [:curb(right(1)), :curb(right(3))]) is none

  // It's three blocks and one turn to the yard, by the dead end, and two of each back out.
  expect cost_of(town, [:curb(right(1)), :yard, :curb(right(3))])
    == 5 * 2640 + 3 * turn + yard_stop_cost
}
