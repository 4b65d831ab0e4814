import ../town/fixtures {
  Quirk, Small, at, backward, draw_through, grid_town, inside_posted, left, right, sign, town_with,
}
import ../town/pins { Pin }
import ../town/sample { sample_town }
import ../town/signs { Hours, Sign }
import ../town/sweeper { Settings }
import ../town/town { Curb, Town, Turn }
import ./helpers { monday_in }
import ./lineup { alone }
import ./problem { Stop }

test "the sample town is swept but for Heron Ct, which is posted before the shift" {
  week = plan_week(Project { town: sample_town() })
  misses = week.days.flat_map(plan => plan.misses)
  expect misses.map(miss => week.project.town.block(miss.curb.block).street)
    == ["Heron Ct", "Heron Ct"]
  expect misses.all(miss => miss.reason == :outside_shift)

  // Putting each curb in where it's cheapest, with no search, drives over 30 miles.
  expect week.days.sum(plan => plan.dispatch.brushes_up_feet()) < 17 * 5280

  // Thursday's refill fits in its wait for the 8:00 signs. Anywhere else, the day runs past 9:00.
  expect week.on(:thursday).dispatch.routes[0].steps.all(step => step.end < 9 * 3600)
}

expect plan_week(Project { town: Town {} }).days
  .all(plan => plan.dispatch.routes[0].steps.is_empty())

test "an order stands until a change bears on its day" {
  var project = Project { town: inside_posted() }, town = inside_posted()
  project.settle(:monday, alone([4, 3, 2, 1].map(id => Stop.curb(right(id)))))
  town.block(1).street = "Renamed St"
  town.post(left(5), sign(8, 10, day: :friday))
  project.set_town(town)
  expect plan_week(project).on(:monday).dispatch.swept() == [4, 3, 2, 1].map(right)

  town.post(right(1), sign(8, 11))
  project.set_town(town)
  expect plan_week(project).on(:monday).dispatch.swept() == [1, 2, 3, 4].map(right)
}

test "pinning on Friday, or naming a pin, leaves Monday's route as it was printed" {
  var town = inside_posted()
  for curb in [right(5), left(5)] { town.post(curb, sign(8, 10, day: :friday)) }
  town.pins = [Pin { day: :monday, curbs: [right(3), right(2)] }]
  var project = Project { town: copy town }
  project.settle(:monday, alone([4, 3, 2, 1].map(id => Stop.curb(right(id)))))

  town.pins.push(Pin { day: :friday, curbs: [right(5), left(5)] })
  project.set_town(town)
  expect plan_week(project).on(:monday).dispatch.swept() == [4, 3, 2, 1].map(right)

  town.pins[0].note = "Joe's"
  project.set_town(town)
  expect plan_week(project).on(:monday).dispatch.swept() == [4, 3, 2, 1].map(right)
}

test "a saved order that breaks the rules is replaced" (quirks: List<Quirk>, stops: List<Stop>) {
  var project = Project { town: town_with(quirks) }
  project.settle(:monday, alone(stops))
  planned = plan_week(project, effort: 2).on(:monday).dispatch
  expect planned.swept().size + planned.missed.size == project.town.curbs_due(:monday).size
}

// Fewer misses come first, and then less driving. A trip to the yard counts as half a mile.
fn score(planned: Dispatch) -> (Int, Int) {
  (planned.missed.size, planned.brushes_up_feet() + planned.yard_trips() * 2640)
}

// Tries every order that begins with `stops`, with and without a yard stop before each curb.
fn best_score(town: Town, networks: Networks, stops: List<Stop>) -> (Int, Int)? {
  planned = try schedule(town, networks, :monday, alone(stops))
  var best = score(planned)
  for curb in planned.missed {
    best = min(best, best_score(town, networks, stops + [:curb(curb)]) else best)
    if stops.is_empty() { continue }
    best = min(best, best_score(town, networks, stops + [:yard, :curb(curb)]) else best)
  }

  best
}

test "in a small town, the search does as well as trying every order" (quirks: List<Quirk>) {
  var town = town_with(quirks)
  for i, curb in town.curbs_due(:monday) {
    if i >= 4 { town.post(curb, none) }
  }

  planned = monday_in(town)
  expect score(planned) == best_score(town, Networks(town), [])
}

test "a long way round is found when it's the only one that misses nothing" {
  town = town_with([
    :post(3, 2, 2), :post(7, 1, 2), :post(5, 3, 0), :forbid(5, 11),
    :restrict(8, :forward_only), :shrink_tank, :allow_u_turns,
  ])
  expect score(monday_in(town)) == (0, 26_400)
}

// Without the stop in the yard, it's home in time only because it sweeps Elm St on the way.
test "a sweeper that sweeps faster than it drives still gets a route" {
  var town = Town {}
  draw_through(edit town, "Oak St", [at(0, 0), at(0, 2640)])
  draw_through(edit town, "Elm St", [at(2640, 0), at(0, 0), at(-1200, 0)])
  town.forbidden_turns = [Turn { from: backward(1), into: backward(2) }]
  town.post(left(1), Sign { days: [:monday], hours: Hours { from: 360, until: 390 } })
  for curb in [left(2), right(2)] {
    town.post(curb, Sign { days: [:monday], hours: Hours { from: 375, until: 420 } })
  }

  shift = Hours { from: 360, until: 405 }
  town.sweepers[0].settings = Settings { sweeping_mph: 15, driving_mph: 2, yard_minutes: 1, shift }
  expect monday_in(town).swept() == [left(1), left(2), right(2)]
}

fn route_with_pin(take town: Town, take curbs: List<Curb>) -> Dispatch {
  town.pins.push(Pin { day: :monday, curbs })
  monday_in(town)
}

test "a pin is kept even though it's the long way, and the rest is planned round it" {
  planned = route_with_pin(inside_posted(), [right(3), right(2)])
  expect planned.keeps(planned.town.pins[0]) and planned.missed.is_empty()
  expect planned.brushes_up_feet() == 4 * 2640
}

test "a pin that's longer than a tank breaks off to refill" {
  var town = inside_posted()
  town.sweepers[0].settings.water_miles = 0.5
  planned = route_with_pin(town, [4, 3, 2, 1].map(right))
  expect planned.swept() == [4, 3, 2, 1].map(right) and planned.yard_trips() == 3
}

test "a pin that goes against the posted hours is set aside, and its curbs are still swept" {
  var town = inside_posted()
  town.post(right(1), sign(11, 12))
  expect route_with_pin(town, [right(1), right(2)]).swept() == [2, 3, 4, 1].map(right)
}

test "whatever part of a route is pinned can be kept" (quirks: List<Quirk>, skipped: Small) {
  before = plan_week(Project { town: town_with(quirks) }, effort: 1)
  swept = before.on(:monday).dispatch.swept()
  pin = Pin { day: :monday, curbs: swept[min(skipped % 3, swept.size)..] }
  var project = copy before.project
  project.set_town(Town { ..project.town, pins: [pin] })

  after = plan_week(project, effort: 1).on(:monday).dispatch
  expect after.keeps(pin) and score(after) <= score(before.on(:monday).dispatch)
}

test "pins that overlap or repeat still give a route" (
  quirks: List<Quirk>,
  picks: List<List<Small>>,
) {
  var town = town_with(quirks)
  curbs = town.curbs()
  town.pins = picks.map(pick => Pin { day: :monday, curbs: pick.map(i => curbs[i % 10]) })
  planned = plan_week(Project { town }, effort: 1).on(:monday).dispatch
  expect planned.swept().size + planned.missed.size == town.curbs_due(:monday).size
}

test "a town of 480 blocks is swept in full, with under half as much driving as sweeping" {
  set_time_limit(2m)
  days = plan_week(Project { town: grid_town(15) }).days
  expect days.sum(plan => plan.dispatch.swept().size) == 960
  expect days.sum(plan => plan.dispatch.brushes_up_feet()) < 960 * 400 / 2
}
