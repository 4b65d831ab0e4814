import ../town/fixtures { backward, forward, left, right, sign, square_town }

test "the sweeper leaves just in time, waits for later hours, and takes its time in the yard" {
  var town = square_town()
  town.block(2).right_sign = sign(8, 9)
  town.block(4).right_sign = sign(9, 10)
  town.block(1).left_sign = sign(9, 10)
  stops: List<Stop> = [:curb(right(2)), :curb(right(4)), :yard, :curb(left(1))]
  route = schedule(town, town.sweepers[0], Network(town, town.sweepers[0].settings), :monday, stops)
    else panic("these stops can be made")

  // Each step is given by its lane, and the minutes after 8:00 when it starts.
  expect route.steps.map(step => (step.lane, step.start / 60 - 480)) == [
    (forward(1), -2), (forward(2), 0), (forward(3), 6), (forward(4), 60),
    (forward(1), 81), (forward(5), 83), (backward(5), 85), (backward(1), 87),
  ]
  expect route.yard_trips() == 1 and route.missed.is_empty()
  expect schedule(
    town,
    town.sweepers[0],
    Network(town, town.sweepers[0].settings),
    :monday,
    stops.reversed(),
  ) is none
}
