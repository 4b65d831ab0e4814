import ../town/fixtures { backward, forward, left, right, sign, square_town, with_closed }
import ./dispatch { Dispatch }

const eight_am = 8 * 3600

fn posted_town() -> Town {
  var town = square_town()
  town.block(1).right_sign = sign(8, 10)
  town.block(1).left_sign = sign(8, 10)
  town
}

// Sweeps the south side of North St, and drives on round the square to the yard.
fn lap(start: Int) -> List<Step> {
  load = Load { debris: 2640, water: 2640 }
  var steps: List<Step> = [
    Step { lane: forward(1), swept: right(1), leaves_yard: true, start, end: start + 360, load },
  ]
  for block in 2..=4 {
    time = start + 120 + block * 120
    steps.push(Step {
      lane: forward(block),
      swept: none,
      leaves_yard: false,
      start: time,
      end: time + 120,
      load,
    })
  }

  steps
}

fn dispatch_of(town: Town, steps: List<Step>) -> Dispatch? {
  route = try Route(town, town.sweepers[0], :monday, steps)
  if town.sweepers.size == 1 { Dispatch(town, :monday, [route]) } else { none }
}

fn is_accepted(town: Town, steps: List<Step>) -> Bool { dispatch_of(town, steps) is not none }

test "the side that a route doesn't sweep is listed as missed" {
  dispatch = dispatch_of(posted_town(), lap(eight_am)) else panic("the lap is legal")
  route = dispatch.routes[0]
  expect route.swept() == [right(1)] and dispatch.missed == [left(1)]
  expect (route.sweeping_feet(), route.brushes_up_feet(), route.yard_trips()) == (2640, 7920, 0)
}

test "sweeping has to start and end within the posted hours, on the posted day" {
  expect not is_accepted(posted_town(), lap(eight_am - 1))
  expect is_accepted(posted_town(), lap(10 * 3600 - 360))
  expect not is_accepted(posted_town(), lap(10 * 3600 - 359))
  expect Route(posted_town(), posted_town().sweepers[0], :tuesday, lap(eight_am)) is none
}

test "a curb can't be swept twice" {
  expect not is_accepted(posted_town(), lap(eight_am) + lap(eight_am + 3600))
}

test "a wrong way or a forbidden turn is refused, even with the brushes up" {
  var town = posted_town()
  town.block(3).traffic = :backward_only
  expect not is_accepted(town, lap(eight_am))

  turn = Turn { from: forward(2), into: forward(3) }
  expect not is_accepted(Town { ..posted_town(), forbidden_turns: [turn] }, lap(eight_am))
}

test "a closed block is refused, whether it's swept or only driven along" {
  expect not is_accepted(with_closed(posted_town(), [each(1..=4)]), lap(eight_am))
  expect is_accepted(with_closed(posted_town(), [5]), lap(eight_am))
}

test "a route can't skip a block, turn round mid-street or end away from the yard" {
  steps = lap(eight_am)
  expect not is_accepted(posted_town(), [steps[0], steps[2], steps[3]])
  expect not is_accepted(posted_town(), [steps[0], Step { ..steps[1], lane: backward(1) }])
  expect not is_accepted(posted_town(), steps[..3])
}

test "a route can't use more water than the tank holds" {
  var town = posted_town()
  town.sweepers[0].settings.water_miles = 0.5
  expect is_accepted(town, lap(eight_am))
  town.sweepers[0].settings.water_miles = 0.4
  expect not is_accepted(town, lap(eight_am))
}
