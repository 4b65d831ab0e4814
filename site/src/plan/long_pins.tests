// Pins that can be kept only by going to the yard at just the right times.
import random
import ../town/fixtures {
  at, avenue_grid, draw_through, left, right, sign, star_town, with_sweepers,
}
import ../town/pins { Pin }
import ../town/scribbles { add_sweepers, close_some, one_of, scribbled_town }
import ../town/signs { Hours, Sign }
import ../town/town { Town }
import ./helpers { after, out_and_back }
import ./lineup { alone }
import ./network { Network }
import ./problem { Stop }
import ./project { Project }
import ./redo { redo_day }
import ./schedule { route_for }
import ./week { plan_week }

test "a pin that needs two early refills is kept, and is again once its block reopens" {
  week = plan_week(Project { town: star_town() })
  expect week.project.order_on(:monday).lineup.of(1)
    == out_and_back([1, 2]) + [:yard] + out_and_back([3, 4]) + [:yard] + out_and_back([5, 6])
  expect week.on(:monday).dispatch.brushes_up_feet() == 0

  closed = after(week, town => town.block(3).is_closed = true)
  expect closed.on(:monday).dispatch.broken_pins() == 1
  reopened = after(closed, town => town.block(3).is_closed = false)
  expect reopened.on(:monday).dispatch == week.on(:monday).dispatch
}

test "a saved day that breaks a long pin opens as it was, and keeps the pin when it's redone" {
  var project = Project { town: star_town() }
  stops = out_and_back([2, 1]) + [:yard] + out_and_back([4, 3]) + [:yard] + out_and_back([6, 5])
  project.settle(:monday, alone(stops))
  week = plan_week(project)
  expect week.project.order_on(:monday).lineup.of(1) == stops
  expect redo_day(week, :monday, 1)?.dispatch.broken_pins() == 0
}

// The star has a seventh street, with two pins that have to be done during its long one.
fn with_short_pins(take town: Town) -> Town {
  draw_through(edit town, "Ash Ct", [at(0, 0), at(1000, -1000), at(2000, -2000)])
  for id in [7, 8] {
    for curb in [right(id), left(id)] { town.post(curb, sign(9, 10)) }
    town.pins.push(Pin { day: :monday, curbs: [right(id), left(id)] })
  }

  town
}

test "a long pin is kept beside others if there's room, and doesn't break two to be kept" {
  (sweepers, kept) = each((2, [true, true, true]), (1, [false, true, true]))
  town = with_sweepers(with_short_pins(star_town()), sweepers)
  monday = plan_week(Project { town: copy town }, effort: each(0, 20)).on(:monday).dispatch
  expect town.pins.map(pin => monday.keeps(pin)) == kept
}

// It's posted in three bands from north to south.
fn banded_grid() -> Town {
  avenue_grid(8, line => {
    from_hour = 8 + line.from.y / 1800 * 2
    sign(from_hour, from_hour + 2)
  })
}

test "a whole route that's pinned is kept again, whichever block was closed and reopened" {
  set_time_limit(3m)
  planned = plan_week(Project { town: banded_grid() })
  route = planned.on(:monday).dispatch.swept()
  pinned = after(planned, town => town.pins = [Pin { day: :monday, curbs: copy route }], effort: 1)
  expect route.size == 161 and pinned.on(:monday).dispatch.broken_pins() == 0

  east_of_yard = planned.project.town.blocks_at(at(0, 0))[1]
  for id in [east_of_yard, route[0].block, route[80].block, route[160].block] {
    closed = after(pinned, town => town.block(id).is_closed = true, effort: 1)
    reopened = after(closed, town => town.block(id).is_closed = false, effort: 1)
    expect reopened.on(:monday).dispatch.broken_pins() == 0
  }
}

// Sends one of the sweepers round some curbs, and to the yard at random. Then it pins them, and
// posts each for just the minutes in which it was swept, so few other trips to the yard would do.
fn pin_a_tight_route(edit town: Town, edit rng: random.Rng) {
  sweeper = rng.choice(town.working_on(:monday)) else return
  network = Network(town, sweeper.settings)
  var curbs = town.curbs(), stops = List<Stop>()
  rng.shuffle(edit curbs)
  for curb in curbs[..min(30, curbs.size)] {
    town.post(curb, sign(0, 24))
    more: List<Stop> = one_of([[:curb(curb)], [:curb(curb)], [:yard, :curb(curb)]], edit rng)
    if route_for(town, sweeper, network, :monday, stops + more) is not none { stops += more }
  }

  route = route_for(town, sweeper, network, :monday, stops) else panic("each stop was tried")
  for step in route.steps {
    hours = Hours { from: step.start / 60, until: step.end / 60 + 1 }
    town.post(step.swept else continue, Sign { days: [:monday], hours })
  }

  chosen = one_of([none, some(sweeper.id)], edit rng)
  town.pins = [Pin { day: :monday, curbs: route.swept(), sweeper: chosen }]
  pins.prune(edit town)
}

test "a day's only pin is kept if some trips to the yard would let a sweeper keep it" (seed: u32) {
  var rng = random.new(seed)
  var town = scribbled_town(edit rng, 5 + Int(seed % 5))
  town.pins = []
  town.sweepers[0].settings.water_miles = one_of([0.4, 0.6, 1.0], edit rng)
  if rng.below(4) == 0 { close_some(edit town, edit rng) }
  if rng.below(2) == 0 { add_sweepers(edit town, edit rng) }
  pin_a_tight_route(edit town, edit rng)
  expect plan_week(Project { town }, effort: rng.below(2)).on(:monday).dispatch.broken_pins() == 0
}
