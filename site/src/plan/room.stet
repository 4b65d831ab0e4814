// Makes sure that no curb is missed which could simply be put into the route as it stands. The
// search alone doesn't, since it tries only a few of the missed curbs in each round.
import ../town/signs { Day }
import ../town/town { Curb, Town }
import ./problem { Problem, Stop }
import ./stretch { Stretch }

pub fn topped_up(problem: Problem, take stops: List<Stop>) -> List<Stop> {
  loop { stops = with_more(problem, stops) else return stops }
}

// Tries each missed curb once, and returns none if there was room for none of them.
fn with_more(problem: Problem, stops: [Stop]) -> List<Stop>? {
  made = Set.of(stops)
  missed = problem.town.curbs_due(problem.day).filter(curb => not made.has(:curb(curb)))
  if missed.is_empty() { return none }

  var longer: List<Stop> = stops, gaps = gaps_in(problem, stops), has_grown = false
  for curb in missed {
    longer = with_curb(problem, longer, gaps, curb) else continue
    gaps = gaps_in(problem, longer)
    has_grown = true
  }

  if has_grown { longer } else { none }
}

// The day up to a point between two stops, and the day from there on.
data Gap { before: Stretch?, after: Stretch? }

fn Gap.filled(self, problem: Problem, middle: Stretch) -> Stretch? {
  before = try @before
  after = try @after

  // On a crowded day, most gaps are too brief even without the driving.
  end = max(before.timing.earliest_end + middle.timing.duration, middle.timing.earliest_end)
  if end > after.timing.latest_start { return none }
  problem.join(try problem.join(before, middle), after)
}

fn gaps_in(problem: Problem, stops: [Stop]) -> List<Gap> {
  var gaps = List.filled(stops.size + 1, Gap { before: problem.home, after: problem.home })
  for at in 0..stops.size {
    gaps[at + 1].before = joined(problem, gaps[at].before, problem.stretch_at(stops[at]))
  }

  for at in reverse 0..stops.size {
    gaps[at].after = joined(problem, problem.stretch_at(stops[at]), gaps[at + 1].after)
  }

  gaps
}

fn joined(problem: Problem, first: Stretch?, second: Stretch?) -> Stretch? {
  problem.join(try first, try second)
}

// Puts the curb in where it costs least.
fn with_curb(problem: Problem, stops: [Stop], gaps: [Gap], curb: Curb) -> List<Stop>? {
  stop = Stop.curb(curb)
  ways: List<List<Stop>> = [[stop], [:yard, stop], [stop, :yard], [:yard, stop, :yard]]
  var best: List<Stop>? = none, least = 0
  for way in ways {
    stretch = problem.stretch_of(way) else continue
    for at, gap in gaps {
      whole = gap.filled(problem, stretch) else continue
      if best is not none and whole.cost >= least { continue }
      if is_inside_pin(problem.town, problem.day, stops, at) { continue }
      (best, least) = (stops[..at] + way + stops[at..], whole.cost)
    }
  }

  best
}

// Whether a curb that was put in here would break a pin that's now kept.
fn is_inside_pin(town: Town, day: Day, stops: [Stop], at: Size) -> Bool {
  last = curbs_in(stops[..at]).last() else return false
  next = curbs_in(stops[at..]).first() else return false
  town.pins.any(pin => {
    pin.day == day
      and pin.curbs.has(last)
      and pin.curbs.has(next)
      and pin.is_kept_by(curbs_in(stops))
  })
}

fn curbs_in(stops: [Stop]) -> List<Curb> {
  stops.filter_map(stop => if stop is :curb(curb) { some(curb) } else { none })
}
