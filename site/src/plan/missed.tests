import ../town/fixtures { long_town, sign, square_town }
import ../town/signs { Hours, Sign }
import ./lineup { Lineup }
import ./schedule { schedule }

// The reasons for a day on which nothing is swept.
fn reasons_in(town: Town) -> List<Reason> {
  dispatch = schedule(town, Networks(town), :monday, Lineup {})
    else panic("staying in the yard is always legal")
  misses_of(dispatch, Networks(town)).map(miss => miss.reason)
}

// The reason that's given for the dead end's curb, after a change to the town.
fn reason_after(change: fn(edit Town)) -> Reason {
  var town = square_town()
  town.block(5).right_sign = sign(8, 10)
  change(edit town)
  reasons_in(town)[0]
}

test "each kind of trouble gets its own reason" {
  five_minutes = Sign { days: [:monday], hours: Hours { from: 480, until: 485 } }
  expect reason_after(town => town.yard = none) == :no_yard
  expect reason_after(town => town.block(5).traffic = :backward_only) == :no_way_there
  expect reason_after(town => town.block(5).traffic = :forward_only) == :no_way_back
  expect reason_after(town => town.sweepers[0].settings.water_miles = 0.4) == :too_long
  expect reason_after(town => town.block(5).right_sign = five_minutes) == :too_brief
  expect reason_after(town => town.sweepers[0].settings.shift = sign(10, 15).hours)
    == :outside_shift
  expect reason_after(town => town.sweepers[0].settings.shift = Hours { from: 0, until: 489 })
    == :outside_shift
  expect reason_after(town => town.sweepers[0].settings.shift = Hours { from: 0, until: 490 })
    == :no_time
}

test "on a day when nobody works, that's the reason, unless there's no yard" {
  expect reason_after(town => town.sweepers[0].days = [:tuesday]) == :nobody_works
  expect Reason.nobody_works.explanation(:friday) == "No sweeper works on Friday."
  expect reason_after(town => {
    town.sweepers[0].days = []
    town.yard = none
  }) == :no_yard
}

test "a closed block is the reason for its own curbs, whatever else is wrong" {
  expect reason_after(town => town.block(5).is_closed = true) == :closed
  expect reason_after(town => {
    town.block(5).is_closed = true
    town.sweepers[0].days = []
    town.yard = none
  }) == :closed

  expect reason_after(town => for id in 1..=2 { town.block(id).is_closed = true }) == :no_way_there
}

test "the reason is that of the working sweeper that comes nearest, wherever it's listed" {
  (small, late) = each((0, 1), (1, 0))
  var town = long_town(sweepers: 3)
  town.sweepers[small].settings.water_miles = 0.5
  town.sweepers[late].settings.shift = sign(11, 15).hours
  town.sweepers[2].days = [:tuesday]
  expect reasons_in(town) == List.filled(4, Reason.outside_shift)

  town.sweepers[late].days = []
  expect reasons_in(town) == List.filled(4, Reason.too_long)
}
