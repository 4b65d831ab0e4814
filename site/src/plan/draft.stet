// A day's jobs, shared out among a crew of sweepers. The crew is given as each sweeper's problem.
import ./lineup { Lineup }
import ./problem { JobId, PieceId, Problem }
import ./tour { Spot, Tour }

// There's a tour for each of the crew, and no job is in two.
pub type Draft { pub readonly tours: List<Tour> }

pub fn Draft.new(crew: [Problem], wanted: [List<PieceId>]) -> Draft {
  Draft { tours: List.filled_by(crew.size, who => Tour(crew[who], wanted[who])) }
}

pub fn Draft.following(crew: [Problem], earlier: Lineup) -> Draft {
  var tours = List<Tour>(), done = Set<JobId>()
  for problem in crew {
    tours.push(Tour.following(problem, earlier.of(problem.sweeper.id), edit done))
  }

  Draft { tours }
}

pub fn Draft.lineup(self, crew: [Problem]) -> Lineup {
  var lineup = Lineup {}
  for who, problem in crew {
    lineup.set(problem.sweeper.id, problem.stops_of(@tours[who].pieces))
  }

  lineup
}

pub fn Draft.left_out(self, crew: [Problem]) -> List<JobId> {
  var is_done = List.filled(crew[0].jobs.size, false)
  for who, tour in @tours {
    for id in tour.pieces {
      if crew[who].pieces[id].job is some(job) { is_done[job] = true }
    }
  }

  List.filled_by(is_done.size, job => job).filter(job => not is_done[job])
}

pub fn Draft.cost(self, crew: [Problem]) -> Int {
  var cost = @left_out(crew).sum(job => crew[0].jobs[job].penalty)
  for who, tour in @tours { cost += tour.cost(crew[who]) }
  cost
}

// Puts each of the jobs, which have been left out, where it costs least, if it fits anywhere.
pub fn Draft.fill(edit self, crew: [Problem], jobs: [JobId]) {
  for job in jobs {
    var best: (Size, Spot)? = none, limit = crew[0].jobs[job].penalty
    for who, tour in @tours {
      spot = tour.best_spot(crew[who], job, limit) else continue
      (best, limit) = ((who, spot), spot.extra)
    }

    if best is some((who, spot)) { @tours[who].insert(crew[who], job, spot) }
  }

  for who, edit tour in @tours { tour.drop_needless_yard_stops(crew[who]) }
}
