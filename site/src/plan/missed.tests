import ../town/fixtures { sign, square_town }
import ../town/signs { Hours, Sign }
import ../town/town { Town }

// The reason that's given for the dead end's curb, after a change to the town.
fn reason_after(change: fn(edit Town)) -> Reason {
  var town = square_town()
  town.block(5).right_sign = sign(8, 10)
  change(edit town)
  route =
    Route(town, town.sweepers[0], :monday, []) else panic("staying in the yard is always legal")
  misses_of(route, Network(town, town.sweepers[0].settings))[0].reason
}

test "each kind of trouble gets its own reason" {
  five_minutes = Sign { days: [:monday], hours: Hours { from: 480, until: 485 } }
  expect reason_after(town => town.yard = none) == :no_yard
  expect reason_after(town => town.block(5).traffic = :backward_only) == :no_way_there
  expect reason_after(town => town.block(5).traffic = :forward_only) == :no_way_back
  expect reason_after(town => town.sweepers[0].settings.water_miles = 0.4) == :too_long
  expect reason_after(town => town.block(5).right_sign = five_minutes) == :too_brief
  expect reason_after(town => town.sweepers[0].settings.shift = sign(10, 15).hours)
    == :outside_shift
  expect reason_after(town => town.sweepers[0].settings.shift = Hours { from: 0, until: 489 })
    == :outside_shift
  expect reason_after(town => town.sweepers[0].settings.shift = Hours { from: 0, until: 490 })
    == :no_time
}
