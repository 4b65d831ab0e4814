// A route in words, for the driver.
import ../town/geometry { Bend, distance_text }
import ../town/names { end_name }
import ../town/signs { Hours, clock_text }
import ../town/town { Curb, Side, Turn }
import ./route { Route, Step }

pub type Activity = sweeping | driving | waiting | in_yard

// An instruction covers the route's steps in `first_step..end_step`, of which a stop has none.
pub data Instruction {
  activity: Activity,
  start: Int,
  title: Text,
  detail: Text,
  bend: Bend = :straight,
  first_step: Size,
  end_step: Size,
  curbs: List<Curb> = [],
}

pub fn directions_for(route: Route) -> List<Instruction> {
  var all = List<Instruction>(), first = 0
  for end in 1..=route.steps.size {
    if end < route.steps.size and carries_on(route, route.steps[end - 1], route.steps[end]) {
      continue
    }

    if wait_before(route, first) is some(wait) { all.push(wait) }
    all.push(run(route, first, end))
    if end == route.steps.size or route.steps[end].leaves_yard { all.push(yard_stop(route, end)) }
    first = end
  }

  all
}

// The side of the truck that sweeps, the posted hours, and which of the town's pins it's in.
data Work { hand: Side, hours: Hours, pin: Size? }

fn work_in(route: Route, step: Step) -> Work? {
  curb = try step.swept
  Work {
    hand: if (curb.side == :right) == step.lane.is_forward { :right } else { :left },
    hours: try route.town.hours_at(curb, route.day),
    pin: route.town.pins.find_where(pin => pin.day == route.day and pin.curbs.has(curb)),
  }
}

// Whether the driver can go from one step to the next without being told anything.
fn carries_on(route: Route, last: Step, next: Step) -> Bool {
  town = route.town
  bend = town.bend_of(Turn { from: last.lane, into: next.lane })
  is_curve = bend != :back and town.blocks_at(town.line_of(last.lane).to).size == 2
  (bend == :straight or is_curve)
    and next.start == last.end
    and town.block(last.lane.block).street == town.block(next.lane.block).street
    and work_in(route, last) == work_in(route, next)
}

fn run(route: Route, first: Size, end: Size) -> Instruction {
  (town, steps) = (route.town, route.steps[first..end])
  step = route.steps[first]
  bend = if step.leaves_yard {
    Bend.straight
  } else {
    town.bend_of(Turn { from: route.steps[first - 1].lane, into: step.lane })
  }

  reach = "{distance_text(steps.sum(each => route.feet_of(each)))} to {goal_of(route, end)}"
  Instruction {
    activity: if step.swept is none { :driving } else { :sweeping },
    start: step.start,
    title: title_for(route, first, bend),
    detail: match work_in(route, step) {
      some(work) => "Sweep {work.hand.name} curb {reach} ({work.hours.label()})"
      none => "Brushes up {reach}"
    },
    bend,
    first_step: first,
    end_step: end,
    curbs: steps.filter_map(each => each.swept),
  }
}

// Where several streets meet, the one to look out for is the one that's taken next.
fn goal_of(route: Route, end: Size) -> Text {
  (town, from) = (route.town, route.steps[end - 1].lane)
  if end == route.steps.size or route.steps[end].leaves_yard { return "the yard" }

  into = route.steps[end].lane
  street = town.block(into.block).street
  is_turning_off =
    street != town.block(from.block).street and town.bend_of(Turn { from, into }) != :straight
  if is_turning_off { street } else { end_name(town, from.block, town.line_of(from).to) }
}

fn title_for(route: Route, at: Size, bend: Bend) -> Text {
  lane = route.steps[at].lane
  street = route.town.block(lane.block).street
  heading = route.town.line_of(lane).heading().name
  if route.steps[at].leaves_yard { return "Leave the yard {heading} on {street}" }

  match bend {
    :straight => "Continue on {street}"
    :left | :right => "{bend.label} onto {street}"
    :back => "Turn around on {street}"
  }
}

fn wait_before(route: Route, at: Size) -> Instruction? {
  step = route.steps[at]
  if step.leaves_yard or route.steps[at - 1].end == step.start { return none }

  Instruction {
    activity: :waiting,
    start: route.steps[at - 1].end,
    title: "Wait until {clock_text(step.start)}",
    detail: "No parking begins then on {route.town.block(step.lane.block).street}",
    first_step: at,
    end_step: at,
  }
}

fn yard_stop(route: Route, at: Size) -> Instruction {
  (last, sweeper) = (route.steps[at - 1], route.town.sweeper)
  Instruction {
    activity: :in_yard,
    start: last.end,
    title: if at == route.steps.size {
      "Finish at the yard"
    } else {
      "Dump and refill at the yard"
    },
    detail: "Hopper {sweeper.hopper_percent(last.load)}% full, {sweeper.water_percent(last.load)}% of the water left",
    first_step: at,
    end_step: at,
  }
}
