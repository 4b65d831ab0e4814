// An order for one sweeper's jobs, with the two things that the search does to one: taking pieces
// out, and putting jobs in where they cost least.
import ./problem { JobId, PieceId, Problem, Stop, Way, sweeper_cost, yard_piece }
import ./stretch { Stretch }

// Finishing this much later costs as much as a foot of driving. That's little more than a tiebreak,
// which moves a trip to the yard into a wait.
const seconds_per_foot = 10

// A tour can always be driven. `before[i]` sums up the day as far as piece i, and `after[i]` the
// day from piece i on.
pub type Tour { pub readonly pieces: List<PieceId>, before: List<Stretch>, after: List<Stretch> }

// Keeps as many of the pieces as it can, in order, and goes by the yard wherever it has to.
pub fn Tour.new(problem: Problem, wanted: [PieceId]) -> Tour {
  var tour = Tour { pieces: [], before: [problem.home], after: [] }
  for id in wanted {
    if not tour.append(problem, [id]) { _ = tour.append(problem, [yard_piece, id]) }
  }

  tour.after = List.filled(tour.pieces.size + 1, problem.home)
  tour.sum_backward(problem, tour.pieces.size)
  tour
}

// Follows an earlier order of stops as closely as the problem now allows, without the jobs that
// are already `done`.
pub fn Tour.following(problem: Problem, stops: [Stop], edit done: Set<JobId>) -> Tour {
  var wanted = List<PieceId>(), matched_to = 0
  for at in 0..stops.size {
    if at < matched_to { continue }
    id = problem.pieces.find_where(piece => stops[at..].starts_with(piece.stops)) else continue
    matched_to = at + problem.pieces[id].stops.size
    if problem.pieces[id].job is some(job) and not done.add(job) { continue }
    wanted.push(id)
  }

  Tour(problem, wanted)
}

// Adds the pieces only if the sweeper could still get home afterward.
fn Tour.append(edit self, problem: Problem, ids: [PieceId]) -> Bool {
  for id in ids {
    @before.push(problem.join(@before[@before.size - 1], problem.pieces[id].stretch) else break)
  }

  size = @pieces.size + ids.size
  fits = @before.get(size) is some(so_far) and problem.join(so_far, problem.home) is not none
  if fits { @pieces.extend(ids) } else { @before.truncate(@pieces.size + 1) }
  fits
}

fn Tour.goes_out(self) -> Bool { @pieces.any(id => id != yard_piece) }

pub fn Tour.cost(self, problem: Problem) -> Int {
  if not @goes_out() { return 0 }

  finish = @before[@pieces.size].timing.earliest_end
  sweeper_cost + @driving_cost(problem) + finish / seconds_per_foot
}

fn Tour.driving_cost(self, problem: Problem) -> Int {
  @cost_without(problem, 0, 0) else panic("a tour can always be driven")
}

// What the driving would cost without the pieces in `from..to`.
fn Tour.cost_without(self, problem: Problem, from: Size, to: Size) -> Int? {
  problem.join(@before[from], @after[to])?.cost
}

// What the driving would cost with this way put in at `at`, if that's less than `limit`.
fn Tour.cost_with(self, problem: Problem, way: Way, at: Size, limit: Int) -> Int? {
  there = try problem.network.leg(@before[at].last, way.stretch.first)
  onward = try problem.network.leg(way.stretch.last, @after[at].first)
  cost = @before[at].cost + there.cost() + way.stretch.cost + onward.cost() + @after[at].cost
  if cost >= limit { return none }

  problem.join(try problem.join(@before[at], way.stretch), @after[at])?.cost
}

// A way to do a job, where it would go, and what it would add to the cost.
pub data Spot { way: Size, at: Size, extra: Int }

// Returns none unless the job fits somewhere for less than `limit`.
pub fn Tour.best_spot(self, problem: Problem, job: JobId, limit: Int) -> Spot? {
  driving = @driving_cost(problem)
  paid = if @goes_out() { driving } else { driving - sweeper_cost }
  var least = paid + limit, best: Spot? = none
  for choice, way in problem.jobs[job].ways {
    // A way that goes by the yard isn't worth trying once a cheap place has been found.
    if driving + way.stretch.cost >= least { continue }
    for at in 0..=@pieces.size {
      least = @cost_with(problem, way, at, least) else continue
      best = Spot { way: choice, at, extra: least - paid }
    }
  }

  best
}

pub fn Tour.insert(edit self, problem: Problem, job: JobId, spot: Spot) {
  @splice(problem, problem.jobs[job].ways[spot.way].pieces, spot.at)
}

// Puts in pieces that are known to fit, and works out again only the summaries that include them.
fn Tour.splice(edit self, problem: Problem, ids: [PieceId], at: Size) {
  for id in reverse ids {
    @pieces.insert(at, id)
    @after.insert(at, problem.home)
  }

  @sum_forward(problem, at)
  @sum_backward(problem, at + ids.size)
}

// Takes out a piece that the tour is known not to need.
fn Tour.remove(edit self, problem: Problem, at: Size) {
  _ = @pieces.remove(at)
  _ = @after.remove(at)
  @sum_forward(problem, at)
  @sum_backward(problem, at)
}

fn Tour.sum_forward(edit self, problem: Problem, from: Size) {
  @before.truncate(from + 1)
  for i in from..@pieces.size {
    @before.push(
      problem.join(@before[i], problem.pieces[@pieces[i]].stretch)
        else panic("the pieces were found to fit")
    )
  }
}

fn Tour.sum_backward(edit self, problem: Problem, from: Size) {
  for i in reverse 0..from {
    @after[i] = problem.join(problem.pieces[@pieces[i]].stretch, @after[i + 1])
      else panic("a tour that can be driven has an end that can be")
  }
}

pub fn Tour.drop_needless_yard_stops(edit self, problem: Problem) {
  while @needless_yard_stop(problem) is some(at) {
    decreases @pieces.size

    @remove(problem, at)
  }
}

fn Tour.needless_yard_stop(self, problem: Problem) -> Size? {
  cost = @driving_cost(problem)
  for at, id in @pieces {
    if id == yard_piece and @cost_without(problem, at, at + 1) is some(less) and less < cost {
      return at
    }
  }

  none
}
