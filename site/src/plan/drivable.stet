// What it means to say that an order of stops can be driven, one stop at a time, and the proof that
// the search's summaries never rule out an order that can.
import ../town/signs { Day }
import ../town/sweeper { Settings }
import ../town/town { Lane, Town }
import ./network { Network, yard }
import ./problem { Problem, Stop }
import ./stretch { Stretch }

spec data Truck { place: Int, time: Int, debris: Int, water: Int }

spec fn at_start_of_shift(settings: Settings) -> Truck {
  Truck { place: yard, time: settings.shift.from * 60, debris: 0, water: 0 }
}

// Returns none if there's no way to the stop, or not enough time, room in the hopper or water.
spec fn after_stop(
  town: Town,
  settings: Settings,
  roads: Network,
  day: Day,
  truck: Truck,
  stop: Stop,
) -> Truck? {
  :curb(curb) = stop else {
    arrival = truck.time + try roads.seconds_between(truck.place, yard)
    if arrival > settings.shift.until * 60 { return none }
    return Truck { place: yard, time: arrival + settings.yard_minutes * 60, debris: 0, water: 0 }
  }

  block = try town.blocks.get(curb.block)
  if block.is_closed { return none }

  hours = try town.hours_at(curb, day)
  is_forward = block.traffic == :forward_only or (block.traffic == :two_way and curb.side == :right)
  place = try roads.place_if_passable(Lane { block: curb.block, is_forward })
  feet = block.line.feet()
  start = max(truck.time + try roads.seconds_between(truck.place, place), hours.from * 60)
  time = start + (feet * 3600).ceil_div(settings.sweeping_mph * 5280)
  debris = truck.debris + if block.is_leafy { 3 * feet } else { feet }
  water = truck.water + feet
  if time > hours.until * 60 or not can_hold(settings, debris, water) { return none }
  Truck { place, time, debris, water }
}

spec fn can_hold(settings: Settings, debris: Int, water: Int) -> Bool {
  debris <= settings.hopper_miles.units * 528 and water <= settings.water_miles.units * 528
}

spec fn after_stops(
  town: Town,
  settings: Settings,
  roads: Network,
  day: Day,
  truck: Truck,
  stops: [Stop],
) -> Truck? {
  first = stops.first() else return truck
  after_stops(
    town,
    settings,
    roads,
    day,
    try after_stop(town, settings, roads, day, truck, first),
    stops[1..],
  )
}

// The truck can make every stop, and be back at the yard by the end of the shift.
pub spec fn can_be_driven(
  town: Town,
  settings: Settings,
  roads: Network,
  day: Day,
  stops: [Stop],
) -> Bool {
  last =
    after_stops(town, settings, roads, day, at_start_of_shift(settings), stops) else return false
  after_stop(town, settings, roads, day, last, :yard) is not none
}

// Where a summary says that the truck ends up.
spec fn after_stretch(problem: Problem, truck: Truck, summary: Stretch?) -> Truck? {
  stretch = try summary
  if stretch.first_load.debris < 0 or stretch.first_load.water < 0 { return none }
  if not stretch.has_yard_stop and stretch.first_load != stretch.last_load { return none }

  arrival = truck.time + try problem.network.seconds_between(truck.place, stretch.first)
  (debris, water) =
    (truck.debris + stretch.first_load.debris, truck.water + stretch.first_load.water)
  if arrival > stretch.timing.latest_start
      or not can_hold(problem.sweeper.settings, debris, water) {
    return none
  }

  Truck {
    place: stretch.last,
    time: max(arrival + stretch.timing.duration, stretch.timing.earliest_end),
    debris: if stretch.has_yard_stop { stretch.last_load.debris } else { debris },
    water: if stretch.has_yard_stop { stretch.last_load.water } else { water },
  }
}

// This holds of the truck all day.
spec fn is_at_work(settings: Settings, truck: Truck) -> Bool {
  truck.time >= settings.shift.from * 60
    and truck.debris >= 0
    and truck.water >= 0
    and can_hold(settings, truck.debris, truck.water)
}

// Whenever a truck can make these stops, the summary says so, and says just where it ends up.
pub spec fn sums_up(problem: Problem, summary: Stretch?, stops: [Stop]) -> Bool {
  every truck: Truck {
    if is_at_work(problem.sweeper.settings, truck)
        and after_stops(
          problem.town, problem.sweeper.settings, problem.network, problem.day, truck, stops,
        ) is some(end) {
      after_stretch(problem, truck, summary) == end and is_at_work(problem.sweeper.settings, end)
    }
  }
}

// The summary has the day from its start to the end of these stops.
pub spec fn begins_day(problem: Problem, summary: Stretch?, stops: [Stop]) -> Bool {
  truck = at_start_of_shift(problem.sweeper.settings)
  end = after_stops(
    problem.town, problem.sweeper.settings, problem.network, problem.day, truck, stops,
  ) else return true
  after_stretch(problem, truck, summary) == end and is_at_work(problem.sweeper.settings, end)
}

// The summary has these stops and the drive home.
pub spec fn ends_day(problem: Problem, summary: Stretch?, stops: [Stop]) -> Bool {
  every truck: Truck {
    if is_at_work(problem.sweeper.settings, truck)
        and after_stops(
          problem.town, problem.sweeper.settings, problem.network, problem.day, truck, stops,
        ) is some(end)
        and after_stop(
          problem.town, problem.sweeper.settings, problem.network, problem.day, end, :yard,
        ) is not none {
      after_stretch(problem, truck, summary) is not none
    }
  }
}

// `both` takes a truck wherever the other two would in turn.
pub spec fn is_join(problem: Problem, both: Stretch?, first: Stretch?, second: Stretch?) -> Bool {
  every truck: Truck {
    if is_at_work(problem.sweeper.settings, truck)
        and after_stretch(problem, truck, first) is some(middle)
        and after_stretch(problem, middle, second) is some(end) {
      after_stretch(problem, truck, both) == end
    }
  }
}

// Making two lists of stops is making one and then the other.
spec fn is_in_turn(problem: Problem, truck: Truck, first: [Stop], second: [Stop]) -> Bool {
  (town, settings, roads, day) =
    (problem.town, problem.sweeper.settings, problem.network, problem.day)
  after_stops(town, settings, roads, day, truck, first + second)
    == if after_stops(town, settings, roads, day, truck, first) is some(middle) {
      after_stops(town, settings, roads, day, middle, second)
    } else {
      none
    }
}

proof fn stops_in_turn(problem: Problem, truck: Truck, first: [Stop], second: [Stop]) {
  claim is_in_turn(problem, truck, first, second)

  (town, settings, roads, day) =
    (problem.town, problem.sweeper.settings, problem.network, problem.day)
  if first.first() is some(stop)
      and after_stop(town, settings, roads, day, truck, stop) is some(next) {
    stops_in_turn(problem, next, first[1..], second)
  }
}

pub proof fn sums_up_both(
  problem: Problem,
  both: Stretch?,
  first: Stretch?,
  earlier: [Stop],
  second: Stretch?,
  later: [Stop],
) {
  require is_join(problem, both, first, second)
  claim if sums_up(problem, first, earlier) and sums_up(problem, second, later) {
    sums_up(problem, both, earlier + later)
  }

  prove every truck: Truck { is_in_turn(problem, truck, earlier, later) } by {
    stops_in_turn(problem, truck, earlier, later)
  }
}

pub proof fn begins_with_both(
  problem: Problem,
  both: Stretch?,
  first: Stretch?,
  earlier: [Stop],
  second: Stretch?,
  later: [Stop],
) {
  require is_join(problem, both, first, second)
  require begins_day(problem, first, earlier) and sums_up(problem, second, later)
  claim begins_day(problem, both, earlier + later)

  stops_in_turn(problem, at_start_of_shift(problem.sweeper.settings), earlier, later)
}

pub proof fn ends_with_both(
  problem: Problem,
  both: Stretch?,
  first: Stretch?,
  earlier: [Stop],
  second: Stretch?,
  later: [Stop],
) {
  require is_join(problem, both, first, second)
  require sums_up(problem, first, earlier) and ends_day(problem, second, later)
  claim ends_day(problem, both, earlier + later)

  prove every truck: Truck { is_in_turn(problem, truck, earlier, later) } by {
    stops_in_turn(problem, truck, earlier, later)
  }
}

// A truck that starts with the shift gets through the three in turn.
pub spec fn make_a_day(
  problem: Problem,
  first: Stretch?,
  second: Stretch?,
  third: Stretch?,
) -> Bool {
  start = at_start_of_shift(problem.sweeper.settings)
  after_stretch(problem, start, first) is some(early)
    and after_stretch(problem, early, second) is some(late)
    and after_stretch(problem, late, third) is not none
}

pub proof fn day_in_three_parts(
  problem: Problem,
  first: Stretch?,
  earlier: [Stop],
  second: Stretch?,
  middle: [Stop],
  third: Stretch?,
  later: [Stop],
) {
  require begins_day(problem, first, earlier) and ends_day(problem, third, later)
  claim if sums_up(problem, second, middle)
      and can_be_driven(
        problem.town,
        problem.sweeper.settings,
        problem.network,
        problem.day,
        earlier + middle + later,
      ) {
    make_a_day(problem, first, second, third)
  }

  start = at_start_of_shift(problem.sweeper.settings)
  stops_in_turn(problem, start, earlier + middle, later)
  stops_in_turn(problem, start, earlier, middle)
}
