import ../town/fixtures { inside_posted, left, right, sign }
import ../town/town { Town }
import ./network { Network }
import ./problem { JobId, Stop }
import ./tour { Tour }

fn monday_problem(town: Town, network: Network) -> Problem {
  var problem = Problem(town, town.sweepers[0], network, :monday)
  problem.add_jobs([], (_, _) => [])
  problem
}

fn best_stops(town: Town) -> List<Stop> {
  network = Network(town, town.sweepers[0].settings)
  crew = [monday_problem(town, network)]
  improve(crew, mend(crew, Lineup {}), seed: 1, rounds_per_job: 20).lineup(crew).of(1)
}

test "the inside of the square is swept in one lap" {
  expect best_stops(inside_posted()) == [1, 2, 3, 4].map(id => Stop.curb(right(id)))
}

test "a tank that lasts half a lap is refilled once" {
  var town = inside_posted()
  town.sweepers[0].settings.water_miles = 1.0
  expect best_stops(town).size == 5 and best_stops(town)[2] == :yard
}

test "earlier hours come first, however far away" {
  var town = inside_posted()
  town.block(5).left_sign = sign(7, 8)
  expect best_stops(town).first() == Stop.curb(left(5))
}

test "an earlier order is followed, without its repeats or the curbs that are no longer due" {
  town = inside_posted()
  network = Network(town, town.sweepers[0].settings)
  problem = monday_problem(town, network)
  var done = Set<JobId>()
  tour = Tour.following(problem, [3, 9, 1, 3].map(id => Stop.curb(right(id))), edit done)
  expect problem.stops_of(tour.pieces) == [:curb(right(3)), :curb(right(1))]
}
