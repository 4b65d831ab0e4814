// The shortest legal way from any lane to any other. The search runs over lanes and not corners,
// since where the sweeper may go next depends on where it came from.
import ../town/geometry { Point }
import ../town/sweeper { Settings, Sweeper, seconds_for }
import ../town/town { Lane, Town, Turn }

// A turn counts as this much extra driving, so that long straight runs win a tie.
const feet_per_turn = 30

// A place is the yard, which is 0, or one of the passable lanes, which are numbered from 1.
pub type Place = Int
pub const yard: Place = 0

// A drive from the end of one place to the start of another. `via` is the last lane on the way.
pub data Leg { feet: Int = 0, seconds: Int = 0, turns: Int = 0, via: Place? = none }
  where seconds >= 0

pub fn Leg.cost(self) -> Int { @feet + @turns * feet_per_turn }

pub type Network { lanes: List<Lane>, places: Map<Lane, Place>, legs: List<List<Leg?>> }
  claim @seconds_between(yard, yard) == 0

// A place, with what it takes to drive its length and where the sweeper may go from there.
data Link { feet: Int, seconds: Int, exits: List<Exit> }
data Exit { into: Place, turns: Int = 0 }

pub fn Network.new(town: Town, settings: Settings) -> Network {
  lanes = town.passable_lanes()
  var places = Map<Lane, Place>(), leaving = Map<Point, List<Place>>()
  for i, lane in lanes {
    places[lane] = i + 1
    leaving.get_or_insert(town.line_of(lane).from, []).push(i + 1)
  }

  gates = if town.yard is some(corner) { leaving.get(corner) else [] } else { [] }
  var links: List<Link> = [Link { feet: 0, seconds: 0, exits: gates.map(into => Exit { into }) }]
  for lane in lanes {
    onward = leaving.get(town.line_of(lane).to) else []
    links.push(link_of(town, settings, lane, onward.map(place => (place, lanes[place - 1]))))
  }

  Network { lanes, places, legs: List.filled_by(links.size, from => legs_from(links, from)) }
}

fn link_of(town: Town, settings: Settings, lane: Lane, onward: [(Place, Lane)]) -> Link {
  line = town.line_of(lane)
  var exits = List<Exit>()
  if line.to == town.yard { exits.push(Exit { into: yard }) }
  for (place, next) in onward {
    if not town.is_allowed(Turn { from: lane, into: next }, settings.can_u_turn) { continue }
    is_straight = line.bend_into(town.line_of(next)) == :straight
    exits.push(Exit { into: place, turns: if is_straight { 0 } else { 1 } })
  }

  Link { feet: line.feet(), seconds: seconds_for(line.feet(), settings.driving_mph), exits }
}

// Of two legs that cost the same, the quicker may be just what lets a curb fit.
fn is_shorter(a: (Place, Leg), b: (Place, Leg)) -> Bool {
  if a.1.cost() == b.1.cost() { a.1.seconds < b.1.seconds } else { a.1.cost() < b.1.cost() }
}

// This is Dijkstra's algorithm. No leg cuts through the yard, since going in means stopping there.
fn legs_from(links: [Link], from: Place) -> List<Leg?> {
  claim if from == yard { result.size > 0 and result[yard] == Leg {} }

  var legs = List<Leg?>.filled(links.size, none), frontier = Heap<(Place, Leg)>()
  if from == yard { legs[yard] = Leg {} }
  for exit in links[from].exits {
    frontier.push((exit.into, Leg { turns: exit.turns }), is_shorter)
  }

  while frontier.pop(is_shorter) is some((place, leg)) {
    if legs[place] is not none { continue }
    legs[place] = leg
    if place == yard { continue }

    link = links[place]
    (feet, seconds) = (leg.feet + link.feet, leg.seconds + link.seconds)
    for exit in link.exits {
      if legs[exit.into] is not none { continue }
      longer = Leg { feet, seconds, turns: leg.turns + exit.turns, via: place }
      frontier.push((exit.into, longer), is_shorter)
    }
  }

  legs
}

pub spec fn Network.place_if_passable(self, lane: Lane) -> Place? { @places.get(lane) }

pub spec fn Network.seconds_between(self, from: Int, to: Int) -> Int? {
  (try (try @legs.get(from)).get(to))?.seconds
}

pub fn Network.place_of(self, lane: Lane) -> Place {
  @places.get(lane) else panic("the lane isn't passable")
}

// Returns none if there's no legal way.
pub fn Network.leg(self, from: Place, to: Place) -> read Leg? { @legs[from][to] }

// The lanes that a leg drives along, in order.
pub fn Network.path(self, from: Place, to: Place) -> List<Lane> {
  var path = List<Lane>(), place = to
  while @leg(from, place)?.via is some(via) {
    path.push(@lanes[via - 1])
    place = via
  }

  path.reversed()
}

// The network of each of a town's sweepers. They're large, so sweepers that drive alike share one.
pub type Networks { built: Map<(Int, Bool), Network> }

fn way_of_driving(settings: Settings) -> (Int, Bool) { (settings.driving_mph, settings.can_u_turn) }

pub fn Networks.new(town: Town) -> Networks {
  var built = Map<(Int, Bool), Network>()
  for sweeper in town.sweepers {
    way = way_of_driving(sweeper.settings)
    if not built.has(way) { built[way] = Network(town, sweeper.settings) }
  }

  Networks { built }
}

pub fn Networks.of(self, sweeper: Sweeper) -> read Network {
  @built.get(way_of_driving(sweeper.settings)) else panic("the sweeper isn't one of the town's")
}
