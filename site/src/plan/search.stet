// Improves a draft by ruin and repair: cut a few strings of curbs out of one neighborhood, put them
// back where they cost least, with any sweeper, and go on from there if that isn't much worse.
import random
import ./draft { Draft }
import ./lineup { Lineup }
import ./problem { JobId, PieceId, Problem, yard_piece }

const longest_cut = 10
const most_cuts = 3
const most_retries = 4

// A day gets more rounds for more jobs, but only between these numbers, so that a big town is
// quick.
const fewest_jobs = 25
const most_jobs = 70

// How many feet worse a draft may be and still be built on. This falls to zero by the last round.
const first_tolerance = 1500

// The old order with whatever it lacks put in. If it has no room for a pin, this tries starting
// from nothing, where the pins are placed first, beginning with those that the fewest can do.
pub fn mend(crew: [Problem], earlier: Lineup) -> Draft {
  claim terminates

  var kept = Draft.following(crew, earlier)
  kept.fill(crew, kept.left_out(crew))
  if kept.left_out(crew).all(job => not is_pin(crew, job)) { return kept }

  var fresh = Draft.following(crew, Lineup {})
  jobs = fresh.left_out(crew)
  pins = jobs
    .filter(job => is_pin(crew, job))
    .sorted_by(job => crew.count(problem => not problem.jobs[job].ways.is_empty()))
  fresh.fill(crew, pins + jobs.filter(job => not is_pin(crew, job)))
  if fresh.cost(crew) < kept.cost(crew) { fresh } else { kept }
}

fn is_pin(crew: [Problem], job: JobId) -> Bool { crew[0].jobs[job].curbs.size != 1 }

// The result never costs more than `start`, and is the same for the same seed.
pub fn improve(crew: [Problem], take start: Draft, seed: Int, rounds_per_job: Int) -> Draft {
  claim terminates

  var rng = random.new(seed), current = start
  var best = current, best_cost = current.cost(crew), current_cost = best_cost
  rounds = rounds_per_job * crew[0].jobs.size.clamp(fewest_jobs, most_jobs)
  for round in 0..rounds {
    if current.tours.all(tour => tour.pieces.is_empty()) { break }
    draft = rebuilt(crew, current, edit rng)
    cost = draft.cost(crew)
    if cost < best_cost { (best, best_cost) = (draft, cost) }
    if cost <= current_cost + rng.below(first_tolerance * (rounds - round) / rounds + 1) {
      (current, current_cost) = (draft, cost)
    }
  }

  best
}

// A piece in one sweeper's tour.
data Held { who: Size, id: PieceId }

fn held_in(pieces: [List<PieceId>]) -> List<Held> {
  var all = List<Held>()
  for who, ids in pieces {
    for id in ids { all.push(Held { who, id }) }
  }

  all
}

fn rebuilt(crew: [Problem], draft: Draft, edit rng: random.Rng) -> Draft {
  var pieces = draft.tours.map(tour => copy tour.pieces)
  held = held_in(pieces)
  center = held[rng.below(held.size)]
  for _ in 0..=rng.below(most_cuts) { cut_near(crew, edit pieces, center, edit rng) }
  if rng.below(5) == 0 { move_yard_stop(edit pieces[center.who], edit rng) }
  if rng.below(8) == 0 { displace(crew, edit pieces, center, edit rng) }

  // On a day with far too much to do, trying every missed curb in every round would take minutes.
  var missed = draft.left_out(crew)
  rng.shuffle(edit missed)
  resting = Set.of(missed[min(most_retries, missed.size)..])

  var repaired = Draft(crew, pieces)
  var jobs = repaired.left_out(crew).filter(job => not resting.has(job))
  rng.shuffle(edit jobs)
  repaired.fill(crew, jobs)
  repaired
}

// Cuts out a string of pieces from wherever a tour now passes closest to `center`.
fn cut_near(crew: [Problem], edit pieces: List<List<PieceId>>, center: Held, edit rng: random.Rng) {
  nearest = held_in(pieces).min_by(other => distance(crew, center, other)) else return
  edit ids = pieces[nearest.who]
  at = ids.find(nearest.id) else return
  length = 1 + rng.below(min(longest_cut, ids.size))
  from = max(at - rng.below(length), 0)
  ids.remove_range(from, min(from + length, ids.size))
}

// Every sweeper's network numbers its places alike.
fn distance(crew: [Problem], from: Held, to: Held) -> Int {
  if from == to { return -1 }
  (end, start) =
    (crew[from.who].pieces[from.id].stretch.last, crew[to.who].pieces[to.id].stretch.first)
  crew[from.who].network.leg(end, start)?.feet else Int.max_value()
}

// Dumping early, when the route happens to pass the yard, can save a long trip later.
fn move_yard_stop(edit pieces: List<PieceId>, edit rng: random.Rng) {
  at = rng.below(pieces.size + 1)
  if pieces[at..].find(yard_piece) is some(later) { _ = pieces.remove(at + later) }
  pieces.insert(at, yard_piece)
}

// When hours are tight, the best order may put a job where it isn't cheapest, or with another
// sweeper, or have a pin break off for the yard before it must.
fn displace(crew: [Problem], edit pieces: List<List<PieceId>>, cut: Held, edit rng: random.Rng) {
  job = crew[cut.who].pieces[cut.id].job
  who = any_below(crew.size, edit rng)
  choices =
    List.filled_by(crew[who].pieces.size, id => id).filter(id => crew[who].pieces[id].job == job)
  if choices.is_empty() { return }

  id = choices[any_below(choices.size, edit rng)]
  edit ids = pieces[who]
  if not ids.has(id) { ids.insert(rng.below(ids.size + 1), id) }
}

// Drawing a number shifts every later one, and so changes the routes that are found. So none is
// drawn where there's nothing to choose between.
fn any_below(count: Size, edit rng: random.Rng) -> Int {
  if count == 1 { 0 } else { rng.below(count) }
}
