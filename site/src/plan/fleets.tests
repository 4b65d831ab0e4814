// Days that are planned for several sweepers.
import ../town/fixtures {
  at, draw_through, left, long_town, owners_grid, right, sign, with_sweepers,
}
import ../town/pins { Pin }
import ../town/town { Town }
import ./dispatch { Dispatch }
import ./project { Project }
import ./week { Week, plan_week }

fn monday_in(town: Town) -> Dispatch { plan_week(Project { town }).on(:monday).dispatch }

// Plans again after a change, as the page does.
fn after(planned: Week, change: fn(edit Town), effort: Int = 20) -> Week {
  var project = copy planned.project, town = copy planned.project.town
  change(edit town)
  project.set_town(town)
  plan_week(project, effort: effort)
}

fn counts(dispatch: Dispatch) -> List<Int> { dispatch.routes.map(route => route.swept().size) }

test "when the hours are too short for one sweeper, two take a street each" {
  expect counts(monday_in(long_town(minutes: 40))) == [2]

  monday = monday_in(long_town(minutes: 40, sweepers: 2))
  expect monday.routes.map(route => route.swept()).sorted_by(curbs => curbs[0].block)
    == [[right(1), left(1)], [right(2), left(2)]]
  expect monday.rank() == (0, 0, 2, 0)
}

test "a sweeper whose tank is too small stays in the yard" {
  (small, other) = each((0, 1), (1, 0))
  var town = long_town(sweepers: 2)
  town.sweepers[small].settings.water_miles = 0.5
  expect counts(monday_in(town))[other] == 4 and monday_in(town).sent_out() == 1
}

test "only a sweeper that can make a U-turn goes where there's no other way back" {
  var town = Town {}
  draw_through(edit town, "Main St", [at(0, 0), at(5280, 0)])
  draw_through(edit town, "Exit Rd", [at(5280, 0), at(6280, 0)])
  town.block(2).traffic = :forward_only
  town.post(right(1), sign(8, 10))
  before = plan_week(Project { town })
  expect before.on(:monday).misses.map(miss => miss.reason) == [:no_way_back]

  monday = after(before, it => {
    it = with_sweepers(it, 2)
    it.sweepers[1].settings.can_u_turn = true
  }).on(:monday).dispatch

  expect counts(monday) == [0, 1] and monday.brushes_up_feet() == 5280
}

test "one sweeper does all of a pin, even if that makes both drive further" {
  var town = long_town(minutes: 40, sweepers: 2)
  town.pins = [Pin { day: :monday, curbs: [right(1), right(2)] }]
  monday = monday_in(town)
  expect monday.routes.any(route => route.swept() == [right(1), right(2)])
  expect monday.rank() == (0, 0, 2, 4 * 5280)
}

test "a pin that takes two sweepers isn't kept, and its curbs are still swept" {
  var town = long_town(minutes: 40, sweepers: 2)
  town.pins = [Pin { day: :monday, curbs: [right(1), left(1), right(2)] }]
  expect monday_in(town).rank() == (1, 0, 2, 0)
}

test "two sweepers miss none of the owner's grid, and a third stays in the yard" {
  set_time_limit(3m)

  // The owner saw 70 missed. That varies by a curb or two with the order that streets are drawn in,
  // and for this order the page missed 72 before there were fleets.
  one = plan_week(Project { town: owners_grid() })
  expect counts(one.on(:monday).dispatch) == [161 - 72]

  two = after(one, town => town = with_sweepers(town, 2))
  expect two.on(:monday).dispatch.swept().size == 161
  expect two.on(:monday).dispatch.brushes_up_feet() * 10 <= 186 * 5280

  three = after(two, town => town = with_sweepers(town, 3)).on(:monday).dispatch
  expect three.missed.is_empty() and counts(three)[2] == 0
}

test "a pin for one sweeper is kept only by that one, until it's removed" {
  var town = long_town(sweepers: 2)
  town.pins = [Pin { day: :monday, curbs: [right(2), left(2)], sweeper: 2 }]
  pinned = after(plan_week(Project { town: long_town(sweepers: 2) }), it => it = copy town)
  expect counts(pinned.on(:monday).dispatch) == [0, 4]
  expect pinned.on(:monday).dispatch.rank() == (0, 0, 1, 0)

  off = after(pinned, it => it.sweepers[1].days = [:tuesday])
  expect counts(off.on(:monday).dispatch) == [4, 0]
  expect off.on(:monday).dispatch.rank() == (1, 0, 1, 0)

  removed = after(off, it => it.set_fleet([it.sweepers[0]]))
  expect removed.project.town.pins.map(pin => pin.sweeper) == [none]
  expect removed.on(:monday).dispatch.rank() == (0, 0, 1, 0)
}

test "a pin that its sweeper can't do goes to another, and isn't kept" {
  var town = long_town(sweepers: 2)
  town.sweepers[1].settings.water_miles = 0.5
  town.pins = [Pin { day: :monday, curbs: [right(2), left(2)], sweeper: 2 }]
  expect counts(monday_in(town)) == [4, 0] and monday_in(town).broken_pins() == 1
}

test "a pin for any sweeper makes way for one that has to have that sweeper" {
  var town = long_town(minutes: 40, sweepers: 2)
  town.pins = [
    Pin { day: :monday, curbs: [right(1), left(1)] },
    Pin { day: :monday, curbs: [right(2), left(2)], sweeper: 1 },
  ]
  monday = plan_week(Project { town }, effort: 0).on(:monday).dispatch
  expect monday.rank() == (0, 0, 2, 0) and monday.routes[0].swept() == [right(2), left(2)]
}
