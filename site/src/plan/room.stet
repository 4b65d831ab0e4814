// Makes sure that no curb is missed which could simply be put into a route as it stands. The
// search alone doesn't, since it tries only a few of the missed curbs in each round.
import ../town/pins { Pin }
import ../town/signs { Day }
import ../town/sweeper { Sweeper }
import ../town/town { Curb, Town }
import ./drivable { begins_day, can_be_driven, ends_day }
import ./lineup { Lineup }
import ./network { Network, Networks }
import ./problem { Problem, Stop, curbs_in }
import ./stretch { Stretch }

// Each curb that's due is either among the stops, or can't be put into any working sweeper's route.
pub spec fn is_full(town: Town, roads: Networks, day: Day, lineup: Lineup) -> Bool {
  every curb: Curb {
    town.hours_at(curb, day) is none or lineup.has(town, curb) or every sweeper in town.sweepers {
      not sweeper.days.has(day) or cannot_take(town, roads, day, lineup, sweeper, curb)
    }
  }
}

spec fn cannot_take(
  town: Town,
  roads: Networks,
  day: Day,
  lineup: Lineup,
  sweeper: Sweeper,
  curb: Curb,
) -> Bool {
  has_no_room(
    town,
    sweeper,
    roads.of(sweeper),
    day,
    without_idle_trips(lineup.of(sweeper.id)),
    curb,
  )
}

// A trip to the yard may be added before the curb, after it, or both.
spec fn has_no_room(
  town: Town,
  sweeper: Sweeper,
  roads: Network,
  day: Day,
  stops: [Stop],
  curb: Curb,
) -> Bool {
  stop = Stop.curb(curb)
  fits_nowhere(town, sweeper, roads, day, stops, [stop])
    and fits_nowhere(town, sweeper, roads, day, stops, [:yard, stop])
    and fits_nowhere(town, sweeper, roads, day, stops, [stop, :yard])
    and fits_nowhere(town, sweeper, roads, day, stops, [:yard, stop, :yard])
}

spec fn fits_nowhere(
  town: Town,
  sweeper: Sweeper,
  roads: Network,
  day: Day,
  stops: [Stop],
  more: [Stop],
) -> Bool {
  every at in 0..=stops.size {
    not can_be_driven(town, sweeper.settings, roads, day, stops[..at] + more + stops[at..])
      or any pin in town.pins { pin.day == day and is_split_at(pin, sweeper, stops, at) }
  }
}

spec fn is_split_at(pin: Pin, sweeper: Sweeper, stops: [Stop], at: Int) -> Bool {
  require 0 <= at <= stops.size

  curbs_in(stops[..at]).any(curb => pin.curbs.has(curb))
    and curbs_in(stops[at..]).any(curb => pin.curbs.has(curb))
    and pin.is_kept_by(sweeper.id, curbs_in(stops))
}

// A trip to the yard is idle unless it's the only one between two curbs. No sheet shows such a
// trip, so it's no reason to miss a curb.
pub fn without_idle_trips(stops: [Stop]) -> List<Stop> {
  claim has_no_idle_trips(result)
  claim if has_no_idle_trips(stops) { result == stops }
  claim curbs_in(result) == curbs_in(stops)

  var kept = List<Stop>()
  for stop in stops {
    if stop != :yard or kept.last() is some(:curb(_)) { kept.push(stop) }
  }

  if kept.last() is some(:yard) { _ = kept.pop() }
  kept
}

pub spec fn has_no_idle_trips(stops: [Stop]) -> Bool {
  every at, stop in stops {
    stop != :yard or (0 < at < stops.size - 1 and stops[at - 1] != :yard)
  }
}

pub spec fn is_tidy(town: Town, lineup: Lineup) -> Bool {
  every sweeper in town.sweepers { has_no_idle_trips(lineup.of(sweeper.id)) }
}

fn tidied(town: Town, lineup: Lineup) -> Lineup {
  claim is_tidy(town, result)

  var tidy = Lineup {}
  for sweeper in town.sweepers {
    tidy.set(sweeper.id, without_idle_trips(lineup.of(sweeper.id)))
  }

  tidy
}

// Whether the lineup misses a curb that could simply be put in.
pub fn has_room(town: Town, networks: Networks, day: Day, lineup: Lineup) -> Bool {
  claim result or is_full(town, networks, day, lineup)

  with_a_longer_route(town, networks, day, lineup) is not none
}

pub fn topped_up(town: Town, networks: Networks, day: Day, take lineup: Lineup) -> Lineup {
  claim is_full(town, networks, day, result) and is_tidy(town, result)
  claim not has_room(town, networks, day, result)

  loop {
    lineup = tidied(town, lineup)
    lineup = with_a_longer_route(town, networks, day, lineup) else return lineup
  }
}

// Gives missed curbs to the first sweeper that has room for any, and returns none if none has.
fn with_a_longer_route(town: Town, networks: Networks, day: Day, lineup: Lineup) -> Lineup? {
  claim if result is none { is_full(town, networks, day, lineup) }

  made = Set.of(town.sweepers.flat_map(sweeper => lineup.of(sweeper.id)))
  missed = town.curbs_due(day).filter(curb => not made.has(:curb(curb)))
  prove every curb: Curb {
    town.hours_at(curb, day) is none or lineup.has(town, curb) or missed.has(curb)
  }

  if missed.is_empty() { return none }

  // Those that already go out are asked first.
  asked = town.working_on(day).sorted_by(sweeper => lineup.of(sweeper.id).is_empty())
  prove every sweeper in town.sweepers { not sweeper.days.has(day) or asked.has(sweeper) }

  for at, sweeper in asked {
    invariant every tried in asked[..at] {
      every curb in missed { cannot_take(town, networks, day, lineup, tried, curb) }
    }

    stops = without_idle_trips(lineup.of(sweeper.id))
    more = with_more(town, sweeper, networks.of(sweeper), day, stops, missed) else continue
    var longer = copy lineup
    longer.set(sweeper.id, more)
    return longer
  }

  none
}

// Tries each missed curb once, and returns none if there was room for none of them.
fn with_more(
  town: Town,
  sweeper: Sweeper,
  network: Network,
  day: Day,
  stops: [Stop],
  missed: [Curb],
) -> List<Stop>? {
  claim if result is none {
    every curb in missed { has_no_room(town, sweeper, network, day, stops, curb) }
  }

  problem = Problem(town, sweeper, network, day)
  var longer: List<Stop> = stops, gaps = gaps_in(problem, stops), has_grown = false
  for at, curb in missed {
    invariant are_gaps_in(problem, longer, gaps) and (has_grown or longer == stops)

    // Until a curb goes in, each one that's tried has been tried against these very stops.
    invariant has_grown or every tried in missed[..at] {
      has_no_room(problem.town, problem.sweeper, problem.network, problem.day, stops, tried)
    }

    longer = with_curb(problem, longer, gaps, curb) else continue
    gaps = gaps_in(problem, longer)
    has_grown = true
  }

  if has_grown { longer } else { none }
}

// The day up to a point between two stops, and the day from there on.
data Gap { before: Stretch?, after: Stretch? }

spec fn are_gaps_in(problem: Problem, stops: [Stop], gaps: [Gap]) -> Bool {
  gaps.size == stops.size + 1 and every at, gap in gaps {
    begins_day(problem, gap.before, stops[..at]) and ends_day(problem, gap.after, stops[at..])
  }
}

fn gaps_in(problem: Problem, stops: [Stop]) -> List<Gap> {
  claim are_gaps_in(problem, stops, result)

  var before: List<Stretch?> = [problem.home]
  for at, stop in stops {
    invariant before.size == at + 1
    invariant every i, summary in before { begins_day(problem, summary, stops[..i]) }

    next = problem.stretch_at(stop)
    both = problem.join_if_any(before[at], next)
    proof drivable.begins_with_both(problem, both, before[at], stops[..at], next, [stop])
    before.push(both)
  }

  var after = List<Stretch?>.filled(stops.size + 1, problem.home)
  for at, stop in reverse stops {
    invariant every i in at..after.size { ends_day(problem, after[i], stops[i..]) }

    next = problem.stretch_at(stop)
    both = problem.join_if_any(next, after[at + 1])

    // A stop that's joined to the end of a day makes a longer end.
    proof drivable.ends_with_both(problem, both, next, [stop], after[at + 1], stops[at + 1..])
    after[at] = both
  }

  List.filled_by(before.size, at => Gap { before: before[at], after: after[at] })
}

fn Gap.filled(self, problem: Problem, summary: Stretch?) -> Stretch? {
  claim if drivable.make_a_day(problem, @before, summary, @after) { result is not none }

  (some(before), some(middle), some(after)) = (@before, summary, @after) else return none

  // On a crowded day, most gaps are too brief even without the driving.
  end = max(before.timing.earliest_end + middle.timing.duration, middle.timing.earliest_end)
  if end > after.timing.latest_start { return none }
  problem.join(try problem.join(before, middle), after)
}

// Puts the curb in where it costs least.
fn with_curb(problem: Problem, stops: [Stop], gaps: [Gap], curb: Curb) -> List<Stop>? {
  proved require are_gaps_in(problem, stops, gaps)
  claim if result is none {
    has_no_room(problem.town, problem.sweeper, problem.network, problem.day, stops, curb)
  }

  stop = Stop.curb(curb)
  ways: List<List<Stop>> = [[stop], [:yard, stop], [stop, :yard], [:yard, stop, :yard]]
  ways.filter_map(way => best_fit(problem, stops, gaps, way)).min_by(fit => fit.cost)?.stops
}

data Fit { stops: List<Stop>, cost: Int }

fn best_fit(problem: Problem, stops: [Stop], gaps: [Gap], more: [Stop]) -> Fit? {
  proved require are_gaps_in(problem, stops, gaps)
  claim if result is none and not more.is_empty() {
    fits_nowhere(problem.town, problem.sweeper, problem.network, problem.day, stops, more)
  }

  stretch = problem.stretch_of(more)
  var best: Fit? = none
  for at, gap in gaps {
    proof drivable.day_in_three_parts(
      problem,
      gap.before,
      stops[..at],
      stretch,
      more,
      gap.after,
      stops[at..],
    )
    cost = gap.filled(problem, stretch)?.cost else continue
    if best is some(fit) and fit.cost <= cost { continue }
    if is_inside_pin(problem.town, problem.sweeper, problem.day, stops, at) { continue }
    best = Fit { stops: stops[..at] + more + stops[at..], cost }
  }

  best
}

// Whether a curb that was put in here would break a pin that's now kept.
fn is_inside_pin(town: Town, sweeper: Sweeper, day: Day, stops: [Stop], at: Size) -> Bool {
  last = curbs_in(stops[..at]).last() else return false
  next = curbs_in(stops[at..]).first() else return false
  town.pins.any(pin => {
    pin.day == day
      and pin.curbs.has(last)
      and pin.curbs.has(next)
      and pin.is_kept_by(sweeper.id, curbs_in(stops))
  })
}
