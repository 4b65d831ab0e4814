// Who does what on one day.
import ../town/sweeper { SweeperId }
import ./problem { Stop }

// Each sweeper's stops, in order. One that isn't listed stays in the yard.
pub data Lineup { stops: Map<SweeperId, List<Stop>> = Map() }

pub fn Lineup.of(self, sweeper: SweeperId) -> List<Stop> { @stops.get(sweeper) else [] }

pub fn Lineup.set(edit self, sweeper: SweeperId, take stops: List<Stop>) {
  if stops.is_empty() { _ = @stops.swap_remove(sweeper) } else { @stops[sweeper] = stops }
}

pub fn alone(take stops: List<Stop>, sweeper: SweeperId = 1) -> Lineup {
  var lineup = Lineup {}
  lineup.set(sweeper, stops)
  lineup
}
