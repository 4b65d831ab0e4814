// Searches one day, and decides which of its sweepers go out. A crew is some of those that work.
import ../town/pins { Pin }
import ../town/signs { Day }
import ../town/sweeper { Sweeper }
import ../town/town { Town }
import ./dispatch { Dispatch }
import ./lineup { Lineup }
import ./network { Networks }
import ./pin_trips { Trips, choices_for, has_unusual_choice }
import ./problem { Problem, Stop, curbs_in }
import ./room { has_room, is_full, is_tidy, topped_up }
import ./schedule { schedule }
import ./search { improve, mend }

// A crew first gets a quick try, with one part in this many of the effort.
const quick_try = 10

// A full search may fit in this many more curbs than a quick try did, and one in eight besides.
const within_reach = 2

// A lineup, and the routes that it gives.
pub data Trial { lineup: Lineup, dispatch: Dispatch }

spec fn is_finished(town: Town, networks: Networks, day: Day, trial: Trial) -> Bool {
  is_full(town, networks, day, trial.lineup)
    and is_tidy(town, trial.lineup)
    and not has_room(town, networks, day, trial.lineup)
    and schedule(town, networks, day, trial.lineup) is some(made)
    and identical(made, trial.dispatch)
}

// Returns none only if the routes that it ends with break a rule.
pub fn search_day(
  town: Town,
  networks: Networks,
  day: Day,
  earlier: Lineup,
  effort: Int,
  seed: Int = 1,
) -> Trial? {
  claim if result is some(found) { is_finished(town, networks, day, found) }

  search = Search { town, networks, day, seed, trips: :usual }
  first = try search.starting_from(earlier, effort)
  if not search.has_untried_trips(first.dispatch) { return first }

  // A pin that has a new choice can crowd out others, so this search doesn't replace the first.
  second = try Search { ..search, trips: :usual_and_quickest }.starting_from(first.lineup, effort)
  if second.dispatch.rank() < first.dispatch.rank() { second } else { first }
}

data Search { town: read Town, networks: read Networks, day: Day, seed: Int, trips: Trips }

fn Search.starting_from(self, earlier: Lineup, effort: Int) -> Trial? {
  claim if result is some(found) { is_finished(@town, @networks, @day, found) }

  working = @town.working_on(@day)
  var lineup = @with_crew(working, earlier, effort)
  if effort > 0 { lineup = @with_best_pins(lineup, effort) }
  if working.size > 1 and effort > 0 { lineup = @with_best_crew(lineup, effort) }
  lineup = topped_up(@town, @networks, @day, lineup)
  Trial { dispatch: try schedule(@town, @networks, @day, lineup), lineup }
}

// Whether a pin that these routes break could be done with trips to the yard that aren't the usual.
fn Search.has_untried_trips(self, dispatch: Dispatch) -> Bool {
  broken = @town.pins_on(@day).filter(pin => not dispatch.keeps(pin))
  not broken.is_empty() and @town.working_on(@day).any(sweeper => {
    problem = Problem(@town, sweeper, @networks.of(sweeper), @day)
    broken.any(pin => has_unusual_choice(problem, pin))
  })
}

fn Search.problem_for(
  self,
  sweeper: Sweeper,
  pins: List<Pin>,
  earlier: List<Stop> = [],
) -> Problem {
  var problem = Problem(@town, sweeper, @networks.of(sweeper), @day)
  problem.add_jobs(pins, (it, pin) => choices_for(it, pin, @trips, earlier))
  problem
}

// A pin that can't be kept is set aside, so that its curbs are still swept if they can be.
fn Search.with_crew(
  self,
  crew: [Sweeper],
  earlier: Lineup,
  effort: Int,
  aside: Pin? = none,
) -> Lineup {
  if crew.is_empty() { return Lineup {} }

  var pins = @town.pins_on(@day).filter(pin => pin != aside), lineup = handed_over(earlier, crew)
  loop {
    problems = crew.map(it => @problem_for(it, pins, lineup.of(it.id)))
    draft = improve(problems, mend(problems, lineup), @seed, rounds_per_job: effort)
    left_out = draft.left_out(problems).map(job => problems[0].jobs[job].curbs)
    lineup = draft.lineup(problems)
    broken =
      pins.find_where(pin => left_out.has(pin.curbs)) else return in_list_order(@town, @day, lineup)
    _ = pins.remove(broken)
  }
}

// The crew keep their own stops. Any who have none start from the longest routes that others left.
fn handed_over(earlier: Lineup, crew: [Sweeper]) -> Lineup {
  var left = earlier.stops.keys()
    .filter(id => not crew.any(sweeper => sweeper.id == id))
    .map(id => earlier.of(id))
    .sorted_by(stops => stops.size)

  var lineup = Lineup {}
  for sweeper in crew {
    own = earlier.of(sweeper.id)
    lineup.set(sweeper.id, if own.is_empty() { left.pop() else [] } else { own })
  }

  lineup
}

fn Search.trial_of(self, take lineup: Lineup) -> Trial {
  dispatch =
    schedule(@town, @networks, @day, lineup) else panic("the search proposed an illegal route")
  Trial { lineup, dispatch }
}

// When pins clash, the search can't tell which is best to break, since it places a pin's curbs only
// once that pin has been set aside. So each of the others gets a turn.
fn Search.with_best_pins(self, take found: Lineup, effort: Int) -> Lineup {
  (working, pins) = (@town.working_on(@day), @town.pins_on(@day))
  if pins.size < 2 { return found }

  var best = @trial_of(found)
  if pins.all(pin => best.dispatch.keeps(pin) or not @fits_an_empty_day(pin)) { return best.lineup }

  for pin in pins {
    if not best.dispatch.keeps(pin) { continue }
    other = @trial_of(@with_crew(working, best.lineup, effort / quick_try, aside: copy pin))
    if other.dispatch.rank() < best.dispatch.rank() { best = other }
  }

  best.lineup
}

// Whether some sweeper could keep the pin if it had nothing else to do.
fn Search.fits_an_empty_day(self, pin: Pin) -> Bool {
  @town.working_on(@day).any(sweeper => {
    problem = @problem_for(sweeper, [copy pin])
    problem.jobs.any(job => job.curbs == pin.curbs and not job.ways.is_empty())
  })
}

// The search moves a few curbs at a time, so it seldom empties a long route or gives one to a
// better truck. So each crew that's no larger than the one that goes out is tried by itself, and
// the most promising of each size is searched in full.
fn Search.with_best_crew(self, take found: Lineup, effort: Int) -> Lineup {
  working = @town.working_on(@day)
  var best = @trial_of(found)
  reach = within_reach + @town.curbs_due(@day).size / 8
  for size in 1..working.size {
    out = working.filter(sweeper => not best.lineup.of(sweeper.id).is_empty())
    if size > out.size { break }

    crews = crews_of(working, size).filter(crew => crew != out and @is_worth_trying(crew))
    (crew, quick) = crews
        .map(it => (it, @trial_of(@with_crew(it, best.lineup, effort / quick_try))))
        .min_by(((_, trial)) => trial.dispatch.rank())
      else continue
    if quick.dispatch.rank().at_best(more_curbs: reach) > best.dispatch.rank() { continue }

    full = @trial_of(@with_crew(crew, quick.lineup, effort))
    best = [best, quick, full].min_by(trial => trial.dispatch.rank()) else panic("there are three")
  }

  best.lineup
}

// Each way to choose this many of the sweepers.
fn crews_of(sweepers: [Sweeper], size: Int) -> List<List<Sweeper>> {
  var crews: List<List<Sweeper>> = [[]]
  for sweeper in sweepers { crews += crews.map(crew => crew + [sweeper]) }
  crews.filter(crew => crew.size == size)
}

// A sweeper that has no pins can do nothing that an earlier one with its settings can't.
fn Search.is_worth_trying(self, crew: [Sweeper]) -> Bool {
  working = @town.working_on(@day)
  for at, late in working {
    if not crew.has(late) or @town.pins_on(@day).any(pin => pin.sweeper == late.id) { continue }
    if working[..at].any(early => early.settings == late.settings and not crew.has(early)) {
      return false
    }
  }

  true
}

// A sweeper that's in the yard takes the route of a later one with the same settings, unless that
// route keeps a pin that's for the later one.
pub fn in_list_order(town: Town, day: Day, take lineup: Lineup) -> Lineup {
  working = town.working_on(day)
  for at, early in working {
    if not curbs_in(lineup.of(early.id)).is_empty() { continue }
    late = working[at + 1..].first_where(other => {
      curbs = curbs_in(lineup.of(other.id))
      other.settings == early.settings
        and not curbs.is_empty()
        and not town.pins_on(day)
          .any(pin => pin.sweeper == other.id and pin.is_kept_by(other.id, curbs))
    }) else continue

    lineup.set(early.id, lineup.of(late.id))
    lineup.set(late.id, [])
  }

  lineup
}
