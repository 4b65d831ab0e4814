import random
import ../town/fixtures {
  Quirk, at, draw_through, inside_posted, left, oak_loop, right, sign, square_town, town_with,
}
import ../town/geometry { Line }
import ../town/sample { sample_town }
import ../town/scribbles { add_sweepers, close_some, scribbled_town }
import ../town/town { Town }
import ./driver { drive, passes_of }
import ./network { Network }
import ./problem { Stop }
import ./project { Project }
import ./schedule { route_for }
import ./week { plan_week }

fn expect_followed(route: Route, lines: [Instruction]) {
  expect drive(route.town, lines.map(line => (line.title, line.detail))) == passes_of(route)
}

fn sheet_for(town: Town, stops: [Stop]) -> List<Text> {
  route = route_for(
    town,
    town.sweepers[0],
    Network(town, town.sweepers[0].settings),
    :monday,
    stops,
  ) else panic("these stops can be made")
  expect_followed(route, directions_for(route))
  directions_for(route).map(line => "{clock_text(line.start)} {line.title}: {line.detail}")
}

test "a sheet gives the words and times of a wait, a refill and a dead end" {
  var town = inside_posted()
  town.block(5).street = "North St"
  town.block(4).is_leafy = true
  town.post(right(4), sign(9, 10))
  town.post(left(1), sign(9, 11))
  expect sheet_for(town, [:curb(right(2)), :curb(right(4)), :yard, :curb(left(1))]) == [
    "7:58 AM Leave the yard east on North St: Brushes up 0.5 mi to East Ave",
    "8:00 AM Right onto East Ave: Sweep right curb 0.5 mi to South St (8–10 AM)",
    "8:06 AM Right onto South St: Brushes up 0.5 mi to West Ave",
    "8:08 AM Wait until 9:00 AM: No parking begins then on West Ave",
    "9:00 AM Right onto West Ave: Sweep right curb 0.5 mi to the yard (9–10 AM)",
    "9:06 AM Dump and refill at the yard: Hopper 33% full, 80% of the water left",
    "9:21 AM Leave the yard east on North St: Brushes up 1.0 mi to the dead end",
    "9:25 AM Turn around on North St: Brushes up 0.5 mi to East Ave",
    "9:27 AM Continue on North St: Sweep right curb 0.5 mi to the yard (9–11 AM)",
    "9:33 AM Finish at the yard: Hopper 8% full, 90% of the water left",
  ]
}

test "on a one-way block, the side is given from the driver's seat" {
  var town = square_town()
  town.block(4).traffic = :backward_only
  town.post(right(4), sign(8, 10))
  expect sheet_for(town, [:curb(right(4))])[0]
    == "8:00 AM Leave the yard south on West Ave: Sweep left curb 0.5 mi to South St (8–10 AM)"
}

test "the directions cover every step once, in order" (quirks: List<Quirk>) {
  route = plan_week(Project { town: town_with(quirks) }, effort: 1).on(:monday).dispatch.routes[0]
  var covered = 0
  for line in directions_for(route) {
    expect line.first_step == covered
    covered = line.end_step
  }

  expect covered == route.steps.size
  expect directions_for(route).flat_map(line => line.curbs) == route.swept()
}

test "at a corner of several streets, a run ends at the one that's taken next" {
  var town = inside_posted()
  town.block(5).line = Line { from: at(2640, 0), to: at(2640, -2640) }
  town.post(right(5), sign(8, 10))
  expect sheet_for(town, [:curb(right(5))])[0].ends_with("to Spur Ct")
  expect sheet_for(town, [:curb(right(2))])[0].ends_with("to East Ave")
}

fn words_for(town: Town, curbs: [Curb]) -> List<Text> {
  sheet_for(town, curbs.map(curb => Stop.curb(curb))).map(line => "{line["8:00 AM ".size..]}")
}

test "the two ways round a loop get different words" {
  expect words_for(oak_loop(), [right(2), right(3), right(4), left(4), left(3), left(2)]) == [
    "Leave the yard east on Oak Loop: Brushes up 1,000 ft to the fork",
    "Continue on Oak Loop, right fork: Sweep right curb 0.3 mi to the fork (8–10 AM)",
    "Continue on Oak Loop: Brushes up 1,000 ft to the yard",
    "Turn around on Oak Loop: Brushes up 1,000 ft to the fork",
    "Continue on Oak Loop, left fork: Sweep right curb 0.3 mi to the fork (8–10 AM)",
    "Continue on Oak Loop: Brushes up 1,000 ft to the yard",
    "Finish at the yard: Hopper 11% full, 87% of the water left",
  ]
}

test "a fork gets a line of its own, even if the sweeping carries on" {
  var town = oak_loop()
  town.post(right(1), sign(8, 10))
  expect words_for(town, [right(1), right(2), right(3)])[..2] == [
    "Leave the yard east on Oak Loop: Sweep right curb 1,000 ft to the fork (8–10 AM)",
    "Continue on Oak Loop, right fork: Sweep right curb 1,150 ft to the bend (8–10 AM)",
  ]
}

test "forks at the yard's gate are counted from the left, including a one-way that leads in" {
  var town = Town { ..oak_loop(), yard: at(1000, 0) }
  town.block(4).traffic = :forward_only
  draw_through(edit town, "Oak Loop", [at(1000, 0), at(1400, 0)])
  town.post(right(5), sign(8, 10))
  expect words_for(town, [right(5)])[0]
    .starts_with("Leave the yard east on Oak Loop, 2nd fork from the left: ")
}

test "a run that passes its goal before it ends says so" {
  var town = Town {}
  draw_through(edit town, "Main St", [0, 2000, 2100, 2200, 2300, 3000].map(x => at(x, 0)))
  draw_through(edit town, "Elm St", [at(2000, 0), at(2050, 900), at(2100, 0)])
  for curb in [left(7), right(5)] { town.post(curb, sign(8, 10)) }

  // All four of these corners are 0.4 mi from the yard.
  expect words_for(town, [left(7)])[0].ends_with("0.4 mi to Elm St, the 2nd time you reach it")
  expect words_for(town, [right(5)])[0].ends_with("2,300 ft to the bend")
}

test "a driver who follows the sample's sheets drives its routes" {
  for plan in plan_week(Project { town: sample_town() }, effort: 1).days {
    expect_followed(plan.dispatch.routes[0], plan.directions[0])
  }
}

test "in any town, the words of a sheet lead along its route and no other" (seed: u32) {
  var rng = random.new(seed)
  town = scribbled_town(edit rng, 3 + Int(seed % 10))
  for plan in plan_week(Project { town }, effort: 0).days {
    expect_followed(plan.dispatch.routes[0], plan.directions[0])
  }
}

test "the words of each sheet of a fleet lead along its route and no other" (seed: u32) {
  var rng = random.new(seed)
  var town = scribbled_town(edit rng, 3 + Int(seed % 6))
  add_sweepers(edit town, edit rng)
  for plan in plan_week(Project { town }, effort: 0).days {
    for i, route in plan.dispatch.routes { expect_followed(route, plan.directions[i]) }
  }
}

test "a sheet's words lead along its route and no other when some blocks are closed" (seed: u32) {
  var rng = random.new(seed)
  var town = scribbled_town(edit rng, 3 + Int(seed % 10))
  close_some(edit town, edit rng)
  for plan in plan_week(Project { town }, effort: 0).days {
    expect_followed(plan.dispatch.routes[0], plan.directions[0])
  }
}
