import ../town/fixtures { Quirk, inside_posted, left, right, sign, town_with }
import ../town/sample { sample_town }
import ../town/town { Curb, Town }

test "the sample town is swept but for Heron Ct, which is posted before the shift" {
  week = plan_week(Project { town: sample_town() })
  misses = week.days.flat_map(plan => plan.misses)
  expect misses.map(miss => week.project.town.block(miss.curb.block).street)
    == ["Heron Ct", "Heron Ct"]
  expect misses.all(miss => miss.reason == :outside_shift)

  // Putting each curb in where it's cheapest, with no search, drives over 30 miles.
  expect week.days.sum(plan => plan.route.brushes_up_feet()) < 17 * 5280
}

expect plan_week(Project { town: Town {} }).days.all(plan => plan.route.steps.is_empty())

test "an order stands until a change bears on its day" {
  var project = Project { town: inside_posted() }, town = inside_posted()
  project.settle(:monday, [4, 3, 2, 1].map(id => Stop.curb(right(id))))
  town.block(1).street = "Renamed St"
  town.post(left(5), sign(8, 10, day: :friday))
  project.set_town(town)
  expect plan_week(project).on(:monday).route.swept() == [4, 3, 2, 1].map(right)

  town.post(right(1), sign(8, 11))
  project.set_town(town)
  expect plan_week(project).on(:monday).route.swept() == [1, 2, 3, 4].map(right)
}

test "a saved order that breaks the rules is replaced" (quirks: List<Quirk>, stops: List<Stop>) {
  var project = Project { town: town_with(quirks) }
  project.settle(:monday, stops)
  route = plan_week(project, effort: 2).on(:monday).route
  expect route.swept().size + route.missed.size == project.town.curbs_due(:monday).size
}

// Fewer misses come first, and then less driving. A trip to the yard counts as half a mile.
fn score(route: Route) -> (Int, Int) {
  (route.missed.size, route.brushes_up_feet() + route.yard_trips() * 2640)
}

// Tries every order that begins with `stops`, with and without a yard stop before each curb.
fn best_score(town: Town, network: Network, stops: List<Stop>) -> (Int, Int)? {
  route = try schedule(town, network, :monday, stops)
  var best = score(route)
  for curb in route.missed {
    best = min(best, best_score(town, network, stops + [:curb(curb)]) else best)
    if stops.is_empty() { continue }
    best = min(best, best_score(town, network, stops + [:yard, :curb(curb)]) else best)
  }

  best
}

test "in a small town, the search does as well as trying every order" (quirks: List<Quirk>) {
  var town = town_with(quirks)
  for i, curb in town.curbs_due(:monday) {
    if i >= 4 { town.post(curb, none) }
  }

  route = plan_week(Project { town }).on(:monday).route
  expect score(route) == best_score(town, Network(town), [])
}

test "a long way round is found when it's the only one that misses nothing" {
  town = town_with([
    :post(3, 2, 2), :post(7, 1, 2), :post(5, 3, 0), :forbid(5, 11),
    :restrict(8, :forward_only), :shrink_tank, :allow_u_turns,
  ])
  expect score(plan_week(Project { town }).on(:monday).route) == (0, 26_400)
}
