// One day's work, in the form that the search needs.
import ../town/signs { Day }
import ../town/sweeper { Load, seconds_for }
import ../town/town { Curb, Town }
import ./network { Network, yard }
import ./stretch { Stretch, Timing }

// A stop in the yard costs as much as this many feet, so it isn't made just to turn round.
const yard_stop_cost = 2640

// Missing a curb costs more than any driving that fits in a day.
const missed_curb_cost = 10_000_000

// A route is settled by the order of its stops.
pub type Stop = curb(Curb) | yard

pub type PieceId = Int
pub type JobId = Int

// Stops that the search never separates. The first piece is a stop in the yard, and has no job.
pub data Piece { job: JobId?, stops: List<Stop>, stretch: Stretch }
pub const yard_piece: PieceId = 0

// A job is swept in one of its ways, or else left out at the price of its `penalty`.
pub data Job { ways: List<Way>, penalty: Int }
pub data Way { pieces: List<PieceId>, stretch: Stretch }

// Every tour begins and ends with `home`, which holds it to the shift.
pub data Problem {
  town: read Town,
  network: read Network,
  day: Day,
  capacity: Load,
  home: Stretch,
  pieces: List<Piece>,
  jobs: List<Job> = [],
}

pub fn Problem.new(town: Town, network: Network, day: Day) -> Problem {
  shift = town.sweeper.shift
  timing = Timing {
    duration: 0,
    latest_start: shift.last_second(),
    earliest_end: shift.first_second(),
  }

  home = Stretch { first: yard, last: yard, timing, has_yard_stop: true }
  dumping = Timing { ..timing, duration: town.sweeper.yard_minutes * 60 }
  stretch = Stretch { ..home, timing: dumping, cost: yard_stop_cost }
  pieces: List<Piece> = [Piece { job: none, stops: [:yard], stretch }]

  var problem = Problem { town, network, day, capacity: town.sweeper.capacity(), home, pieces }
  for curb in town.curbs_due(day) { problem.add_job([[:curb(curb)]], missed_curb_cost) }
  problem
}

// Each of the `choices` is one list of stops that would get the job done.
fn Problem.add_job(edit self, choices: [List<Stop>], penalty: Int) {
  var ways = List<Way>()
  for stops in choices {
    stretch = @stretch_of(stops) else continue
    @pieces.push(Piece { job: @jobs.size, stops, stretch })
    ways.extend(@ways_to_do(@pieces.size - 1))
  }

  @jobs.push(Job { ways, penalty })
}

// A piece may fit only with a stop in the yard before it, after it, or both.
fn Problem.ways_to_do(self, id: PieceId) -> List<Way> {
  choices: List<List<PieceId>> = [
    [id],
    [yard_piece, id],
    [id, yard_piece],
    [yard_piece, id, yard_piece],
  ]
  choices.filter_map(pieces => some(Way { pieces, stretch: try @stretch_of(@stops_of(pieces)) }))
}

pub fn Problem.stops_of(self, pieces: [PieceId]) -> List<Stop> {
  pieces.flat_map(id => @pieces[id].stops)
}

// Returns none if the stops can't be made in this order.
pub fn Problem.stretch_of(self, stops: [Stop]) -> Stretch? {
  var whole = try @stretch_at(try stops.first())
  for stop in stops[1..] { whole = try @join(whole, try @stretch_at(stop)) }
  whole
}

fn Problem.stretch_at(self, stop: Stop) -> Stretch? {
  :curb(curb) = stop else return @pieces[yard_piece].stretch
  hours = try @town.hours_at(curb, @day)
  block = @town.block(curb.block)
  timing = try Timing.within(hours, seconds_for(block.line.feet(), @town.sweeper.sweeping_mph))
  place = @network.place_of(@town.lane_beside(curb))
  Stretch { first: place, last: place, timing, first_load: block.load(), last_load: block.load() }
}

pub fn Problem.join(self, before: Stretch, after: Stretch) -> Stretch? {
  before.then(try @network.leg(before.last, after.first), after, @capacity)
}
