import ../town/fixtures { backward, forward, left, long_town, right, sign, square_town }
import ./helpers { out_and_back }
import ./lineup { alone }
import ./rank { Rank }

test "the sweeper leaves just in time, waits for later hours, and takes its time in the yard" {
  var town = square_town()
  town.block(2).right_sign = sign(8, 9)
  town.block(4).right_sign = sign(9, 10)
  town.block(1).left_sign = sign(9, 10)
  stops: List<Stop> = [:curb(right(2)), :curb(right(4)), :yard, :curb(left(1))]
  dispatch =
    schedule(town, Networks(town), :monday, alone(stops)) else panic("these stops can be made")
  route = dispatch.routes[0]

  // Each step is given by its lane, and the minutes after 8:00 when it starts.
  expect route.steps.map(step => (step.lane, step.start / 60 - 480)) == [
    (forward(1), -2), (forward(2), 0), (forward(3), 6), (forward(4), 60),
    (forward(1), 81), (forward(5), 83), (backward(5), 85), (backward(1), 87),
  ]
  expect route.yard_trips() == 1 and dispatch.missed.is_empty()
  expect schedule(town, Networks(town), :monday, alone(stops.reversed())) is none
}

test "each sweeper goes at its own speed, and the day's misses are what none of them sweeps" {
  var town = long_town(sweepers: 3), lineup = alone(out_and_back([1]))
  town.sweepers[2].settings.sweeping_mph = 6
  lineup.set(3, [:curb(right(2))])
  dispatch = schedule(town, Networks(town), :monday, lineup) else panic("these stops can be made")
  expect dispatch.routes.map(route => route.steps.map(step => step.end / 60 - 480))
    == [[15, 30], [], [10, 14]]
  expect dispatch.missed == [left(2)]
    and dispatch.rank() == Rank { missed: 1, sent_out: 2, driving: 5280 }
}

test "two sweepers can't both sweep a curb, and one that's off can't sweep any" {
  var town = long_town(sweepers: 2), lineup = alone(out_and_back([1]))
  lineup.set(2, [:curb(left(1))])
  expect schedule(town, Networks(town), :monday, lineup) is none

  lineup.set(2, out_and_back([2]))
  expect schedule(town, Networks(town), :monday, lineup) is not none
  town.sweepers[1].days = [:tuesday]
  expect schedule(town, Networks(town), :monday, lineup) is none
}
