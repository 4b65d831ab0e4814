// A route in words, for the driver. Each line has to leave just one way to go and place to stop.
import ../town/geometry { Bend, distance_text }
import ../town/names { Landmark, fork_name, fork_of, landmark_at, ordinal_text, with_fork }
import ../town/signs { Hours, clock_text }
import ../town/town { Curb, Side, Turn }
import ./route { Route, Step }

pub type Activity = sweeping | driving | waiting | in_yard

// An instruction covers the route's steps in `first_step..end_step`, of which a stop has none.
pub data Instruction {
  activity: Activity,
  start: Int,
  title: Text,
  detail: Text,
  bend: Bend = :straight,
  first_step: Size,
  end_step: Size,
  curbs: List<Curb> = [],
}

pub fn directions_for(route: Route) -> List<Instruction> {
  var all = List<Instruction>(), first = 0
  for end in 1..=route.steps.size {
    if end < route.steps.size and carries_on(route, route.steps[end - 1], route.steps[end]) {
      continue
    }

    if wait_before(route, first) is some(wait) { all.push(wait) }
    all.push(run(route, first, end))
    if end == route.steps.size or route.steps[end].leaves_yard { all.push(yard_stop(route, end)) }
    first = end
  }

  all
}

// The side of the truck that sweeps, the posted hours, and which of the town's pins it's in.
data Work { hand: Side, hours: Hours, pin: Size? }

fn work_in(route: Route, step: Step) -> Work? {
  curb = try step.swept
  Work {
    hand: if (curb.side == :right) == step.lane.is_forward { :right } else { :left },
    hours: try route.town.hours_at(curb, route.day),
    pin: route.town.pins.find_where(pin => pin.day == route.day and pin.curbs.has(curb)),
  }
}

// Whether the driver can go from one step to the next without being told anything.
fn carries_on(route: Route, last: Step, next: Step) -> Bool {
  town = route.town
  turn = Turn { from: last.lane, into: next.lane }
  bend = town.bend_of(turn)
  is_curve = bend != :back and town.blocks_at(town.line_of(last.lane).to).size == 2
  (bend == :straight or is_curve)
    and next.start == last.end
    and town.block(last.lane.block).is_on(town.block(next.lane.block).street)
    and work_in(route, last) == work_in(route, next)
    and fork_of(town, turn) is none
}

fn run(route: Route, first: Size, end: Size) -> Instruction {
  steps = route.steps[first..end]
  step = route.steps[first]
  reach = reach_text(route, steps, goal_of(route, end))
  Instruction {
    activity: if step.swept is none { :driving } else { :sweeping },
    start: step.start,
    title: title_for(route, first),
    detail: match work_in(route, step) {
      some(work) => "Sweep {work.hand.name} curb {reach} ({work.hours.label()})"
      none => "Brushes up {reach}"
    },
    bend: if step.leaves_yard { :straight } else { route.town.bend_of(turn_into(route, first)) },
    first_step: first,
    end_step: end,
    curbs: steps.filter_map(each => each.swept),
  }
}

fn turn_into(route: Route, at: Size) -> Turn {
  Turn { from: route.steps[at - 1].lane, into: route.steps[at].lane }
}

fn reach_text(route: Route, steps: [Step], goal: Landmark) -> Text {
  feet = steps.sum(step => route.feet_of(step))

  // A bend can be too slight to count, so it's found by its exact distance.
  if goal == :bend { return "{feet.with_commas()} ft to {goal.label()}" }

  reach = "{distance_text(feet)} to {goal.label()}"
  times = steps.count(step => goal.is_at(route.town, route.town.line_of(step.lane).to))
  if times > 1 { "{reach}, the {ordinal_text(times)} time you reach it" } else { reach }
}

// Where several streets meet, the one to look out for is the one that's taken next.
fn goal_of(route: Route, end: Size) -> Landmark {
  (town, from) = (route.town, route.steps[end - 1].lane)
  if end == route.steps.size or route.steps[end].leaves_yard { return :yard }

  into = route.steps[end].lane
  street = town.block(into.block).street
  is_turning_off =
    not town.block(from.block).is_on(street) and town.bend_of(Turn { from, into }) != :straight
  if is_turning_off {
    :street(street)
  } else {
    landmark_at(town, from.block, town.line_of(from).to)
  }
}

fn title_for(route: Route, at: Size) -> Text {
  town = route.town
  lane = route.steps[at].lane
  street = town.block(lane.block).street
  if route.steps[at].leaves_yard {
    heading = town.line_of(lane).heading()
    fork = fork_name(town, lane, way => way.bears(heading))
    return with_fork("Leave the yard {heading.name} on {street}", fork)
  }

  turn = turn_into(route, at)
  bend = town.bend_of(turn)
  title = match bend {
    :straight => "Continue on {street}"
    :left | :right => "{bend.label} onto {street}"
    :back => "Turn around on {street}"
  }

  with_fork(title, fork_of(town, turn))
}

fn wait_before(route: Route, at: Size) -> Instruction? {
  step = route.steps[at]
  if step.leaves_yard or route.steps[at - 1].end == step.start { return none }

  Instruction {
    activity: :waiting,
    start: route.steps[at - 1].end,
    title: "Wait until {clock_text(step.start)}",
    detail: "No parking begins then on {route.town.block(step.lane.block).street}",
    first_step: at,
    end_step: at,
  }
}

fn yard_stop(route: Route, at: Size) -> Instruction {
  (last, settings) = (route.steps[at - 1], route.sweeper.settings)
  Instruction {
    activity: :in_yard,
    start: last.end,
    title: if at == route.steps.size {
      "Finish at the yard"
    } else {
      "Dump and refill at the yard"
    },
    detail: "Hopper {settings.hopper_percent(last.load)}% full, {settings.water_percent(last.load)}% of the water left",
    first_step: at,
    end_step: at,
  }
}
