// One day's work for one sweeper, in the form that the search needs.
import ../town/pins { Pin }
import ../town/signs { Day }
import ../town/sweeper { Load, Settings, Sweeper, seconds_for }
import ../town/town { Curb, Town }
import ./drivable { is_join, sums_up, sums_up_both }
import ./network { Network, yard }
import ./stretch { Stretch, Timing }

// A stop in the yard costs as much as this many feet, so it isn't made just to turn round.
pub const yard_stop_cost = 2640

// Sending out a sweeper costs more than all the driving that fits in a fleet's day. Missing a curb
// costs more than the whole fleet, and breaking a pin more again.
pub const sweeper_cost = 50_000_000
const missed_curb_cost = 5 * sweeper_cost
const broken_pin_cost = 10_000 * missed_curb_cost

// A route is settled by the order of its stops.
pub type Stop = curb(Curb) | yard

pub fn curbs_in(stops: [Stop]) -> List<Curb> {
  stops.filter_map(stop => if stop is :curb(curb) { some(curb) } else { none })
}

pub type PieceId = Int
pub type JobId = Int

// Stops that the search never separates. The first piece is a stop in the yard, and has no job.
pub data Piece { job: JobId?, stops: List<Stop>, stretch: Stretch }
pub const yard_piece: PieceId = 0

// A job is swept in one of its ways, or else left out at the price of its `penalty`.
pub data Job { curbs: List<Curb>, ways: List<Way>, penalty: Int }
pub data Way { pieces: List<PieceId>, stretch: Stretch }

// Every tour begins and ends with `home`, which holds it to the shift.
pub type Problem {
  pub readonly town: read Town,
  pub readonly sweeper: read Sweeper,
  pub readonly network: read Network,
  pub readonly day: Day,
  capacity: Load,
  pub readonly home: Stretch,
  pub readonly pieces: List<Piece>,
  pub readonly jobs: List<Job> = [],
}
  claim @capacity == @sweeper.settings.capacity()
  claim is_stay_in_yard(@sweeper.settings, @home, 0)
  claim @pieces.size > 0
    and is_stay_in_yard(@sweeper.settings, @pieces[0].stretch, @sweeper.settings.yard_minutes)

spec fn is_stay_in_yard(settings: Settings, stretch: Stretch, minutes: Int) -> Bool {
  (stretch.first, stretch.last, stretch.has_yard_stop) == (yard, yard, true)
    and (stretch.first_load, stretch.last_load) == (Load {}, Load {})
    and stretch.timing.duration == minutes * 60
    and stretch.timing.earliest_end == settings.shift.from * 60
    and stretch.timing.latest_start == settings.shift.until * 60
}

// It has no jobs yet, but can already say whether some stops could be made.
pub fn Problem.new(town: Town, sweeper: Sweeper, network: Network, day: Day) -> Problem {
  claim identical(result.town, town) and identical(result.network, network) and result.day == day
  claim identical(result.sweeper, sweeper)

  (settings, shift) = (sweeper.settings, sweeper.settings.shift)
  timing = Timing {
    duration: 0,
    latest_start: shift.last_second(),
    earliest_end: shift.first_second(),
  }

  home = Stretch { first: yard, last: yard, timing, has_yard_stop: true }
  dumping = Timing { ..timing, duration: settings.yard_minutes * 60 }
  stretch = Stretch { ..home, timing: dumping, cost: yard_stop_cost }
  pieces: List<Piece> = [Piece { job: none, stops: [:yard], stretch }]

  Problem { town, sweeper, network, day, capacity: settings.capacity(), home, pieces }
}

// A pin is one job, to be done by any of the lists of stops that `choices_for` gives. So is each
// other curb that's due, unless it's closed. Sweepers that are given the same pins number their
// jobs alike.
pub fn Problem.add_jobs(edit self, pins: [Pin], choices_for: fn(Problem, Pin) -> List<List<Stop>>) {
  var loose = @town.curbs_due(@day).filter(curb => not @town.block(curb.block).is_closed)
  for pin in pins {
    // A pin that has a closed curb can't be kept. A file that was edited by hand could also pin a
    // curb twice, or one that isn't due.
    rest = loose.filter(curb => not pin.curbs.has(curb))
    if rest.size + pin.curbs.size != loose.size { continue }
    @add_job(pin.curbs, choices_for(self, pin), broken_pin_cost)
    loose = rest
  }

  for curb in loose { @add_job([curb], [[:curb(curb)]], missed_curb_cost) }
}

// Each of the `choices` is one list of stops that would get the job done.
fn Problem.add_job(edit self, curbs: [Curb], choices: [List<Stop>], penalty: Int) {
  var ways = List<Way>()
  for stops in choices {
    stretch = @stretch_of(stops) else continue
    @pieces.push(Piece { job: @jobs.size, stops, stretch })
    ways.extend(@ways_to_do(@pieces.size - 1))
  }

  @jobs.push(Job { curbs, ways, penalty })
}

// A piece may fit only with a stop in the yard before it, after it, or both.
fn Problem.ways_to_do(self, id: PieceId) -> List<Way> {
  choices: List<List<PieceId>> = [
    [id],
    [yard_piece, id],
    [id, yard_piece],
    [yard_piece, id, yard_piece],
  ]
  choices.filter_map(pieces => some(Way { pieces, stretch: try @joined(pieces) }))
}

fn Problem.joined(self, pieces: [PieceId]) -> Stretch? {
  var whole = @pieces[pieces[0]].stretch
  for id in pieces[1..] { whole = try @join(whole, @pieces[id].stretch) }
  whole
}

pub fn Problem.stops_of(self, pieces: [PieceId]) -> List<Stop> {
  pieces.flat_map(id => @pieces[id].stops)
}

// Returns none if the stops can't be made in this order.
pub fn Problem.stretch_of(self, stops: [Stop]) -> Stretch? {
  claim stops.is_empty() or sums_up(self, result, stops)

  var whole = @stretch_at(try stops.first())
  for at in 1..stops.size {
    next = @stretch_at(stops[at])
    both = @join_if_any(whole, next)
    proof sums_up_both(self, both, whole, stops[..at], next, [stops[at]])
    whole = both
  }

  whole
}

pub fn Problem.stretch_at(self, stop: Stop) -> Stretch? {
  claim sums_up(self, result, [stop])

  :curb(curb) = stop else return @pieces[yard_piece].stretch
  hours = try @town.hours_at(curb, @day)
  block = @town.block(curb.block)
  if block.is_closed { return none }

  timing = try Timing.within(hours, seconds_for(block.line.feet(), @sweeper.settings.sweeping_mph))
  place = @network.place_of(@town.lane_beside(curb))
  Stretch { first: place, last: place, timing, first_load: block.load(), last_load: block.load() }
}

pub fn Problem.join_if_any(self, before: Stretch?, after: Stretch?) -> Stretch? {
  claim is_join(self, result, before, after)

  @join(try before, try after)
}

pub fn Problem.join(self, before: Stretch, after: Stretch) -> Stretch? {
  claim is_join(self, result, before, after)

  before.then(try @network.leg(before.last, after.first), after, @capacity)
}
