// Why a curb couldn't be swept.
import ../town/sweeper { seconds_for }
import ../town/town { Curb }
import ./network { Network, yard }
import ./route { Route }

pub table Reason | explanation: Str {
  no_yard        | "The town has no yard to start from."
  no_way_there   | "There's no legal way to get there from the yard."
  no_way_back    | "There's no legal way back to the yard from there."
  too_long       | "It takes more than one hopper or one tank."
  too_brief      | "Its hours are shorter than it takes to sweep."
  outside_shift  | "Its hours don't fit in the shift."
  no_time        | "No time was found for it among the other curbs."
}

pub data Miss { key curb: Curb, reason: Reason }

pub fn misses_of(route: Route, network: Network) -> List<Miss> {
  claim result.map(miss => miss.curb) == route.missed

  route.missed.map(curb => Miss { curb, reason: reason_for(route, network, curb) })
}

fn reason_for(route: Route, network: Network, curb: Curb) -> Reason {
  (town, settings) = (route.town, route.sweeper.settings)
  if town.yard is none { return :no_yard }

  place = network.place_of(town.lane_beside(curb))
  there = network.leg(yard, place) else return :no_way_there
  back = network.leg(place, yard) else return :no_way_back
  block = town.block(curb.block)
  if not block.load().fits(settings.capacity()) { return :too_long }

  hours = town.hours_at(curb, route.day) else panic("only a curb that's due can be missed")
  work = seconds_for(block.line.feet(), settings.sweeping_mph)
  if hours.first_second() + work > hours.last_second() { return :too_brief }

  shift = settings.shift
  end = max(shift.first_second() + there.seconds, hours.first_second()) + work
  if end > min(hours.last_second(), shift.last_second() - back.seconds) {
    :outside_shift
  } else {
    :no_time
  }
}
