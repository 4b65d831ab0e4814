import random
import ./helpers { after }
import ./lineup { alone }
import ../town/fixtures { inside_posted, long_town, right, sign }
import ../town/scribbles { add_sweepers, any_sign, any_stroke, close_some, scribbled_town }
import ../town/signs { Hours }
import ../town/town { Lane }
import ./atlas { Atlas, atlas_of, seconds_at }
import ./dispatch { Dispatch }
import ./project { Project }
import ./schedule { schedule }
import ./week { Week, plan_week }

// Drives the stops one by one, by the model's own roads.
fn can_drive(town: Town, sweeper: Sweeper, roads: Atlas, day: Day, stops: [Stop]) -> Bool {
  settings = sweeper.settings
  if not sweeper.days.has(day) { return false }

  var place: Lane? = none, time = settings.shift.from * 60, debris = 0, water = 0
  for stop in stops {
    next = if stop is :curb(curb) { some(town.lane_beside(curb)) } else { none }
    time += roads.drives.get((place, next))?.seconds else return false
    place = next
    if stop is :curb(curb) {
      (block, some(hours)) = (town.block(curb.block), town.hours_at(curb, day)) else return false
      feet = block.line.feet()
      time = max(time, hours.from * 60) + seconds_at(settings.sweeping_mph, feet)
      debris += if block.is_leafy { 3 * feet } else { feet }
      water += feet
      if time > hours.until * 60 { return false }
      if debris > settings.hopper_miles.units * 528 { return false }
      if water > settings.water_miles.units * 528 { return false }
    } else {
      (time, debris, water) = (time + settings.yard_minutes * 60, 0, 0)
    }
  }

  roads.drives.get((place, none)) is some(home) and time + home.seconds <= settings.shift.until * 60
}

fn pins_kept(town: Town, sweeper: Sweeper, day: Day, stops: [Stop]) -> Int {
  town.pins_on(day).count(pin => pin.is_kept_by(sweeper.id, curbs_in(stops)))
}

fn could_be_put_in(
  town: Town,
  sweeper: Sweeper,
  roads: Atlas,
  day: Day,
  stops: [Stop],
  curb: Curb,
) -> Bool {
  stop = Stop.curb(curb)
  ways: List<List<Stop>> = [[stop], [:yard, stop], [stop, :yard], [:yard, stop, :yard]]
  for at in 0..=stops.size {
    for longer in ways.map(way => stops[..at] + way + stops[at..]) {
      if can_drive(town, sweeper, roads, day, longer)
          and pins_kept(town, sweeper, day, longer) >= pins_kept(town, sweeper, day, stops) {
        return true
      }
    }
  }

  false
}

fn expect_no_needless_misses(planned: Week) {
  town = planned.project.town
  atlases = town.sweepers.map(sweeper => atlas_of(town, sweeper.settings))
  for day in [Day.monday, :tuesday] {
    plan = planned.on(day)
    var possible = Set<Curb>()
    for i, sweeper in town.sweepers {
      (roads, stops) = (atlases[i], planned.project.order_on(day).lineup.of(sweeper.id))
      expect curbs_in(stops) == plan.dispatch.routes[i].swept()
      expect stops.is_empty() or can_drive(town, sweeper, roads, day, stops)
      for miss in plan.misses {
        expect not could_be_put_in(town, sweeper, roads, day, stops, miss.curb)
        if can_drive(town, sweeper, roads, day, [:curb(miss.curb)]) { possible.add(miss.curb) }
      }
    }

    // Every other reason says that the curb couldn't be swept even on a day of its own.
    for miss in plan.misses {
      expect (miss.reason == :no_time) == possible.has(miss.curb)
      expect (miss.reason == :closed) == town.block(miss.curb.block).is_closed
    }
  }
}

// The sweeper is slow, so that a day has dozens of curbs and time for only some of them.
fn crowded_town(edit rng: random.Rng) -> Town {
  strokes = 14 + rng.below(10)
  var town = scribbled_town(edit rng, strokes)
  town.sweepers[0].settings.sweeping_mph = 1
  town.sweepers[0].settings.shift = Hours {
    from: 6 * 60 + rng.below(20),
    until: 8 * 60 + rng.below(60),
  }

  town
}

test "on a crowded day no missed curb could be put in, even after a change" (seed: u32) {
  var rng = random.new(seed)
  var town = crowded_town(edit rng)
  planned = plan_week(Project { town }, effort: 1)
  expect_no_needless_misses(planned)

  if rng.below(2) == 0 { _ = any_stroke(town, edit rng).apply(edit town) }
  if rng.choice(town.curbs()) is some(curb) { town.post(curb, any_sign(edit rng)) }
  expect_no_needless_misses(after(planned, it => it = copy town, effort: 1))
}

test "no missed curb could be put into the route of any sweeper of a fleet" (seed: u32) {
  set_time_limit(3m)
  var rng = random.new(seed)
  var town = scribbled_town(edit rng, 4 + Int(seed % 10))
  town.sweepers[0].settings.sweeping_mph = 1
  add_sweepers(edit town, edit rng)
  expect_no_needless_misses(plan_week(Project { town }, effort: 1))
}

test "as blocks close and reopen, no missed curb fits and no route uses a closed one" (seed: u32) {
  set_time_limit(3m)
  var rng = random.new(seed)
  var town = scribbled_town(edit rng, 4 + Int(seed % 6))
  if rng.below(2) == 0 { add_sweepers(edit town, edit rng) }
  var planned = plan_week(Project { town }, effort: 1)
  for _ in 0..2 {
    close_some(edit town, edit rng)
    planned = after(planned, it => it = copy town, effort: 1)
    expect_no_needless_misses(planned)

    steps = planned.days.flat_map(plan => plan.dispatch.routes.flat_map(route => route.steps))
    expect steps.all(step => not town.block(step.lane.block).is_closed)
  }
}

// This goes by the stops that the route's sheet would show.
fn has_needless_miss(dispatch: Dispatch, roads: Atlas) -> Bool {
  route = dispatch.routes[0]
  var stops = List<Stop>()
  for i, step in route.steps {
    if i > 0 and step.leaves_yard { stops.push(:yard) }
    if step.swept is some(curb) { stops.push(:curb(curb)) }
  }

  dispatch.missed.any(
    curb => could_be_put_in(route.town, route.sweeper, roads, route.day, stops, curb)
  )
}

fn edit_by_hand(edit stops: List<Stop>, edit rng: random.Rng) {
  at = rng.below(stops.size + 1)
  match rng.below(5) {
    0 => stops.truncate(at)
    1 if at < stops.size => _ = stops.remove(at)
    2 if at + 1 < stops.size => stops.swap(at, at + 1)
    3 => stops.extend(List.filled(rng.below(600), Stop.yard))
    else => stops.insert(at, :yard)
  }
}

test "a saved route stays just as it was, unless it misses a curb that could be put in" (
  seed: u32,
) {
  var rng = random.new(seed)
  var town = scribbled_town(edit rng, 3 + Int(seed % 6))
  town.sweepers[0].settings.sweeping_mph = 1 + rng.below(4)
  var project = plan_week(Project { town }, effort: 0).project
  var stops = project.order_on(:monday).lineup.of(1)
  for _ in 0..rng.below(3) { edit_by_hand(edit stops, edit rng) }
  project.settle(:monday, alone(stops))

  roads = atlas_of(town, town.sweepers[0].settings)
  shown = plan_week(project, effort: 1).on(:monday).dispatch
  expect not has_needless_miss(shown, roads)
  if schedule(town, Networks(town), :monday, alone(stops)) is some(saved) {
    expect has_needless_miss(saved, roads) or shown == saved
  }
}

test "a curb that even the full search leaves out is put in" {
  var rng = random.new(1951)
  expect_no_needless_misses(plan_week(Project { town: crowded_town(edit rng) }))
}

fn topped_up_in(town: Town, blocks: [Int]) -> List<Stop> {
  topped_up(town, Networks(town), :monday, alone(blocks.map(inside))).of(1)
}

fn inside(block: Int) -> Stop { :curb(right(block)) }

test "a curb goes in where it costs least, but not in the middle of a pin" {
  expect topped_up_in(inside_posted(), [1, 3]) == [1, 2, 3, 4].map(inside)

  pinned = Town { ..inside_posted(), pins: [Pin { day: :monday, curbs: [right(1), right(3)] }] }
  expect topped_up_in(pinned, [1, 3]) == [2, 4, 1, 3].map(inside)
}

test "a curb that needs a refill goes in with one" {
  var town = inside_posted()
  town.sweepers[0].settings.water_miles = 1.5
  town.post(right(4), sign(11, 12))
  expect topped_up_in(town, [1, 2, 3]) == [inside(1), inside(2), inside(3), :yard, inside(4)]
}

test "a curb goes to a sweeper that's already out, or else to one that's in the yard" {
  started = alone([inside(1)], sweeper: 2)
  sizes = [120, 40].map(minutes => {
    town = long_town(minutes: minutes, sweepers: 2)
    lineup = topped_up(town, Networks(town), :monday, started)
    (lineup.of(1).size, lineup.of(2).size)
  })

  expect sizes == [(0, 4), (2, 2)]
}

test "a saved day is searched again if a sweeper that stays in the yard could do a missed curb" {
  var project = Project { town: long_town(minutes: 20, sweepers: 2) }
  project.settle(:monday, alone([inside(1)]))
  expect plan_week(project).on(:monday).dispatch.swept().size == 2
}
