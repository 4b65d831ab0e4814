// Turns orders of stops into routes, with every block driven and the time of each.
import ../town/signs { Day }
import ../town/sweeper { Load, Settings, Sweeper, seconds_for }
import ../town/town { Curb, Lane, Town }
import ./dispatch { Dispatch, steps_in }
import ./lineup { Lineup }
import ./network { Network, Networks, Place, yard }
import ./problem { Stop }
import ./route { Route, Step }

type Truck {
  settings: Settings,
  place: Place = yard,
  time: Int,
  load: Load = Load {},
  steps: List<Step> = [],
}

spec fn Truck.has_swept(self, curb: Curb) -> Bool { @steps.count(step => step.swept == curb) > 0 }

// Returns none if a sweeper can't make its stops, or a curb would be swept twice.
pub fn schedule(town: Town, networks: Networks, day: Day, lineup: Lineup) -> Dispatch? {
  claim if result is some(made) {
    identical(made.town, town)
      and made.day == day
      and every curb in made.missed { not lineup.has(town, curb) }
  }

  var routes = List<Route>()
  for at, sweeper in town.sweepers {
    invariant every curb: Curb {
      is_stop = any done in town.sweepers[..at] { lineup.of(done.id).has(:curb(curb)) }
      not is_stop or steps_in(routes).count(step => step.swept == curb) > 0
    }

    routes.push(try route_for(town, sweeper, networks.of(sweeper), day, lineup.of(sweeper.id)))
  }

  Dispatch(town, day, routes)
}

// Returns none if the stops can't be made in this order.
pub fn route_for(
  town: Town,
  sweeper: Sweeper,
  network: Network,
  day: Day,
  stops: [Stop],
) -> Route? {
  claim if result is some(route) {
    identical(route.town, town)
      and route.sweeper == sweeper
      and route.day == day
      and every curb: Curb {
        not stops.has(:curb(curb)) or route.steps.count(step => step.swept == curb) > 0
      }
  }

  var truck = Truck { settings: sweeper.settings, time: sweeper.settings.shift.first_second() }
  for at, stop in stops {
    invariant every curb: Curb { not stops[..at].has(:curb(curb)) or truck.has_swept(curb) }

    match stop {
      :curb(curb) => {
        hours = try town.hours_at(curb, day)

        // The order may have been saved before the block was closed.
        if town.block(curb.block).is_closed { return none }
        truck.sweep(town, network, curb, hours.first_second())
      }
      :yard => truck.dump_and_refill(town, network)
    }
  }

  truck.drive_to(town, network, yard)
  Route(town, sweeper, day, truck.steps)
}

fn Truck.sweep(edit self, town: Town, network: Network, curb: Curb, opens: Int) {
  lane = town.lane_beside(curb)
  place = network.place_of(lane)

  // It's better to wait in the yard than at the curb.
  if @place == yard and network.leg(yard, place) is some(leg) {
    @time = max(@time, opens - leg.seconds)
  }

  @drive_to(town, network, place)
  @time = max(@time, opens)
  @load = @load.plus(town.block(curb.block).load())
  @pass(town, network, lane, curb)
}

fn Truck.dump_and_refill(edit self, town: Town, network: Network) {
  @drive_to(town, network, yard)
  @place = yard
  @time += @settings.yard_minutes * 60
  @load = Load {}
}

fn Truck.drive_to(edit self, town: Town, network: Network, place: Place) {
  for lane in network.path(@place, place) { @pass(town, network, lane, none) }
}

fn Truck.pass(edit self, town: Town, network: Network, lane: Lane, swept: Curb?) {
  mph = if swept is none { @settings.driving_mph } else { @settings.sweeping_mph }
  end = @time + seconds_for(town.block(lane.block).line.feet(), mph)
  @steps.push(Step { lane, swept, leaves_yard: @place == yard, start: @time, end, load: @load })
  @place = network.place_of(lane)
  @time = end
}
