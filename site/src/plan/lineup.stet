// Who does what on one day.
import ../town/sweeper { SweeperId }
import ../town/town { Curb, Town }
import ./problem { Stop }

// Each sweeper's stops, in order. One that isn't listed stays in the yard.
pub data Lineup { stops: Map<SweeperId, List<Stop>> = Map() }

pub fn Lineup.of(self, sweeper: SweeperId) -> List<Stop> { @stops.get(sweeper) else [] }

// Whether one of the town's sweepers has the curb among its stops.
pub spec fn Lineup.has(self, town: Town, curb: Curb) -> Bool {
  any sweeper in town.sweepers { @of(sweeper.id).has(:curb(curb)) }
}

pub fn Lineup.set(edit self, sweeper: SweeperId, take stops: List<Stop>) {
  if stops.is_empty() { _ = @stops.swap_remove(sweeper) } else { @stops[sweeper] = stops }
}

pub fn Lineup.without(self, curbs: [Curb]) -> Lineup {
  var rest = Lineup {}
  for sweeper, stops in @stops {
    rest.set(sweeper, stops.filter(stop => not (stop is :curb(curb) and curbs.has(curb))))
  }

  rest
}

pub fn alone(take stops: List<Stop>, sweeper: SweeperId = 1) -> Lineup {
  var lineup = Lineup {}
  lineup.set(sweeper, stops)
  lineup
}
