// Where a pin breaks off for a trip to the yard. The search moves a pin as a whole, so this is
// worked out beforehand. Each choice is the pin's curbs in order, with some trips between them.
import ../town/pins { Pin }
import ./problem { Problem, Stop, yard_piece }
import ./stretch { Stretch }

// Which choices a search is offered. The usual ones go by a rule of thumb, and may all be too slow.
// The quickest gets the pin done if any trips would.
pub type Trips = usual | usual_and_quickest

// `earlier` is the sweeper's last order. It has no choices for another sweeper's pin.
pub fn choices_for(problem: Problem, pin: Pin, trips: Trips, earlier: [Stop]) -> List<List<Stop>> {
  if not pin.is_open_to(problem.sweeper.id) { return [] }

  var choices = usual_choices(problem, stops_of(pin))
  if earlier_choice(stops_of(pin), earlier) is some(stops) { choices.push(stops) }
  if trips == :usual_and_quickest and quickest_choice(problem, stops_of(pin)) is some(stops) {
    choices.push(stops)
  }

  choices
}

// Whether the sweeper could do the pin with trips that aren't among the usual choices.
pub fn has_unusual_choice(problem: Problem, pin: Pin) -> Bool {
  pin.is_open_to(problem.sweeper.id)
    and quickest_choice(problem, stops_of(pin)) is some(stops)
    and not usual_choices(problem, stops_of(pin)).has(stops)
}

fn stops_of(pin: Pin) -> List<Stop> { pin.curbs.map(curb => Stop.curb(curb)) }

// The pin first breaks off before any one curb, or not until it must.
fn usual_choices(problem: Problem, stops: [Stop]) -> List<List<Stop>> {
  var choices = List<List<Stop>>()
  for at in 1..=stops.size {
    choices.push(with_trips(problem, stops, first_before: at) else continue)
  }

  choices
}

// Adds a trip at `first_before`, and wherever else the sweeper couldn't go on.
fn with_trips(problem: Problem, stops: [Stop], first_before: Size) -> List<Stop>? {
  var so_far = problem.home, all = List<Stop>()
  for at, stop in stops {
    next = try problem.stretch_at(stop)
    if at == first_before or problem.join(so_far, next) is none {
      so_far = try problem.join(so_far, problem.pieces[yard_piece].stretch)
      all.push(:yard)
    }

    so_far = try problem.join(so_far, next)
    all.push(stop)
  }

  all
}

// The pin with the trips that it had in the earlier order, if that kept it.
fn earlier_choice(stops: [Stop], earlier: [Stop]) -> List<Stop>? {
  from = try earlier.find(try stops.first())
  to = from + try earlier[from..].find(stops[stops.size - 1])
  if earlier[from..=to].filter(stop => stop != :yard) == stops { earlier[from..=to] } else { none }
}

// The first of a pin's curbs, swept from the start of the shift and ending in the yard.
data Beginning { stops: List<Stop>, stretch: Stretch }

// The trips that get the pin done soonest, or none if no trips would get it done. The yard empties
// the hopper and fills the tank, so of the ways to be there after the same curb, only the soonest
// is worth going on from.
fn quickest_choice(problem: Problem, stops: [Stop]) -> List<Stop>? {
  stretches = stops.map(stop => problem.stretch_at(stop))
  var soonest = List<Beginning?>.filled(stops.size + 1, none)
  soonest[0] = Beginning { stops: [], stretch: problem.home }
  for from in 0..stops.size {
    start = soonest[from].take() else continue
    var so_far = start.stretch
    for to in from + 1..=stops.size {
      so_far = problem.join_if_any(so_far, stretches[to - 1]) else break
      is_last = to == stops.size
      in_yard = if is_last { problem.home } else { problem.pieces[yard_piece].stretch }
      stretch = problem.join(so_far, in_yard) else continue
      if soonest[to] is some(best) and not ends_sooner(stretch, best.stretch) { continue }

      trip: List<Stop> = if is_last { [] } else { [:yard] }
      soonest[to] = Beginning { stops: start.stops + stops[from..to] + trip, stretch }
    }
  }

  soonest[stops.size]?.stops
}

fn ends_sooner(a: Stretch, b: Stretch) -> Bool {
  (a.timing.earliest_end, a.cost) < (b.timing.earliest_end, b.cost)
}
