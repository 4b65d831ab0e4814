import ../town/fixtures { Quirk, at, inside_posted, left, right, sign, square_town, town_with }
import ../town/geometry { Line }
import ../town/town { Town }
import ./network { Network }
import ./problem { Stop }
import ./project { Project }
import ./schedule { schedule }
import ./week { plan_week }

fn sheet_for(town: Town, stops: [Stop]) -> List<Text> {
  route = schedule(town, Network(town), :monday, stops) else panic("these stops can be made")
  directions_for(route).map(line => "{clock_text(line.start)} {line.title}: {line.detail}")
}

test "a day with a wait, a refill and a dead end" {
  var town = inside_posted()
  town.block(5).street = "North St"
  town.block(4).is_leafy = true
  town.post(right(4), sign(9, 10))
  town.post(left(1), sign(9, 11))
  expect sheet_for(town, [:curb(right(2)), :curb(right(4)), :yard, :curb(left(1))]) == [
    "7:58 AM Leave the yard east on North St: Brushes up 0.5 mi to East Ave",
    "8:00 AM Right onto East Ave: Sweep right curb 0.5 mi to South St (8–10 AM)",
    "8:06 AM Right onto South St: Brushes up 0.5 mi to West Ave",
    "8:08 AM Wait until 9:00 AM: No parking begins then on West Ave",
    "9:00 AM Right onto West Ave: Sweep right curb 0.5 mi to the yard (9–10 AM)",
    "9:06 AM Dump and refill at the yard: Hopper 33% full, 80% of the water left",
    "9:21 AM Leave the yard east on North St: Brushes up 1.0 mi to the dead end",
    "9:25 AM Turn around on North St: Brushes up 0.5 mi to East Ave",
    "9:27 AM Continue on North St: Sweep right curb 0.5 mi to the yard (9–11 AM)",
    "9:33 AM Finish at the yard: Hopper 8% full, 90% of the water left",
  ]
}

test "on a one-way block, the side is given from the driver's seat" {
  var town = square_town()
  town.block(4).traffic = :backward_only
  town.post(right(4), sign(8, 10))
  expect sheet_for(town, [:curb(right(4))])[0]
    == "8:00 AM Leave the yard south on West Ave: Sweep left curb 0.5 mi to South St (8–10 AM)"
}

test "the directions cover every step once, in order" (quirks: List<Quirk>) {
  route = plan_week(Project { town: town_with(quirks) }, effort: 1).on(:monday).route
  var covered = 0
  for line in directions_for(route) {
    expect line.first_step == covered
    covered = line.end_step
  }

  expect covered == route.steps.size
  expect directions_for(route).flat_map(line => line.curbs) == route.swept()
}

test "at a corner of several streets, a run ends at the one that's taken next" {
  var town = inside_posted()
  town.block(5).line = Line { from: at(2640, 0), to: at(2640, -2640) }
  town.post(right(5), sign(8, 10))
  expect sheet_for(town, [:curb(right(5))])[0].ends_with("to Spur Ct")
  expect sheet_for(town, [:curb(right(2))])[0].ends_with("to East Ave")
}
