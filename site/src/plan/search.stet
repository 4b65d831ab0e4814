// Improves a tour by ruin and repair: cut a few strings of curbs out of one neighborhood, put them
// back where they cost least, and go on from there if that isn't much worse.
import random
import ./problem { PieceId, Problem, Stop, yard_piece }
import ./tour { Tour }

const longest_cut = 10
const most_cuts = 3
const most_retries = 4

// A day gets more rounds for more jobs, but only between these numbers, so that a big town is
// quick.
const fewest_jobs = 25
const most_jobs = 70

// How many feet worse a tour may be and still be built on. This falls to zero by the last round.
const first_tolerance = 1500

// The old order with whatever it lacks put in. If it has no room for a pin, this tries starting
// from nothing, where the pins are placed first.
pub fn mend(problem: Problem, earlier: [Stop]) -> Tour {
  claim terminates

  var kept = Tour.following(problem, earlier)
  kept.fill(problem, kept.left_out(problem))
  if kept.left_out(problem).all(job => problem.jobs[job].curbs.size == 1) { return kept }

  var fresh = Tour(problem, [])
  fresh.fill(problem, fresh.left_out(problem))
  if fresh.cost(problem) < kept.cost(problem) { fresh } else { kept }
}

// The result never costs more than `start`, and is the same for the same seed.
pub fn improve(problem: Problem, take start: Tour, seed: Int, rounds_per_job: Int) -> Tour {
  claim terminates

  var rng = random.new(seed), current = start
  var best = current, best_cost = current.cost(problem), current_cost = best_cost
  rounds = rounds_per_job * problem.jobs.size.clamp(fewest_jobs, most_jobs)
  for round in 0..rounds {
    if current.pieces.is_empty() { break }
    tour = rebuilt(problem, current, edit rng)
    cost = tour.cost(problem)
    if cost < best_cost { (best, best_cost) = (tour, cost) }
    if cost <= current_cost + rng.below(first_tolerance * (rounds - round) / rounds + 1) {
      (current, current_cost) = (tour, cost)
    }
  }

  best
}

fn rebuilt(problem: Problem, tour: Tour, edit rng: random.Rng) -> Tour {
  var pieces = copy tour.pieces
  center = pieces[rng.below(pieces.size)]
  for _ in 0..=rng.below(most_cuts) { cut_near(problem, edit pieces, center, edit rng) }
  if rng.below(5) == 0 { move_yard_stop(edit pieces, edit rng) }
  if rng.below(8) == 0 { displace(edit pieces, center, edit rng) }

  // On a day with far too much to do, trying every missed curb in every round would take minutes.
  var missed = tour.left_out(problem)
  rng.shuffle(edit missed)
  resting = Set.of(missed[min(most_retries, missed.size)..])

  var repaired = Tour(problem, pieces)
  var jobs = repaired.left_out(problem).filter(job => not resting.has(job))
  rng.shuffle(edit jobs)
  repaired.fill(problem, jobs)
  repaired
}

// Cuts out a string of pieces from wherever the tour now passes closest to `center`.
fn cut_near(problem: Problem, edit pieces: List<PieceId>, center: PieceId, edit rng: random.Rng) {
  nearest = pieces.min_by(id => distance(problem, center, id)) else return
  at = pieces.find(nearest) else return
  length = 1 + rng.below(min(longest_cut, pieces.size))
  from = max(at - rng.below(length), 0)
  pieces.remove_range(from, min(from + length, pieces.size))
}

fn distance(problem: Problem, from: PieceId, to: PieceId) -> Int {
  if from == to { return -1 }
  leg = problem.network.leg(problem.pieces[from].stretch.last, problem.pieces[to].stretch.first)
  leg?.feet else Int.max_value()
}

// Dumping early, when the route happens to pass the yard, can save a long trip later.
fn move_yard_stop(edit pieces: List<PieceId>, edit rng: random.Rng) {
  at = rng.below(pieces.size + 1)
  if pieces[at..].find(yard_piece) is some(later) { _ = pieces.remove(at + later) }
  pieces.insert(at, yard_piece)
}

// When hours are tight, the only order that misses nothing may put a piece where it isn't cheapest.
fn displace(edit pieces: List<PieceId>, id: PieceId, edit rng: random.Rng) {
  if not pieces.has(id) { pieces.insert(rng.below(pieces.size + 1), id) }
}
