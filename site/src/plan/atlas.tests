// A slow, plain model of where the sweeper can drive. It reads the town's own fields, and uses none
// of the planner's code.
import ../town/geometry { Line }
import ../town/sweeper { Settings }
import ../town/town { Lane, Town, Turn }

// A drive starts at the end of a lane and stops at the start of one. None stands for the yard.
pub data Atlas { drives: Map<(Lane?, Lane?), Drive> }

// `cost` is in feet, with 30 for each turn.
pub data Drive { cost: Int = 0, seconds: Int = 0 }

// It has the cheapest drive between each two places, and the quickest of those if several tie.
pub fn atlas_of(town: Town, settings: Settings) -> Atlas {
  var lanes = List<Lane>()
  for id, block in town.blocks {
    if block.is_closed { continue }
    if block.traffic != :backward_only { lanes.push(Lane { block: id, is_forward: true }) }
    if block.traffic != :forward_only { lanes.push(Lane { block: id, is_forward: false }) }
  }

  places = lanes.map(lane => some(lane)) + [none]
  exits = Map.of(places, place => (place, exits_from(town, settings, place, lanes)))
  var drives = Map<(Lane?, Lane?), Drive>()
  for start in places {
    var waiting = Deque<(Lane?, Drive)>()
    for (next, cost) in exits[start] { waiting.push_back((next, Drive { cost })) }
    while waiting.pop_front() is some((place, drive)) {
      if drives.get((start, place)) is some(known)
          and (known.cost, known.seconds) <= (drive.cost, drive.seconds) {
        continue
      }

      drives[(start, place)] = drive
      feet = line_of(town, place else continue).feet()
      seconds = drive.seconds + seconds_at(settings.driving_mph, feet)
      for (next, cost) in exits[place] {
        waiting.push_back((next, Drive { cost: drive.cost + feet + cost, seconds }))
      }
    }
  }

  Atlas { drives }
}

pub fn seconds_at(mph: Int, feet: Int) -> Int { (feet * 3600).ceil_div(mph * 5280) }

// Where the sweeper may go next, each with the cost of the turn.
fn exits_from(town: Town, settings: Settings, place: Lane?, lanes: [Lane]) -> List<(Lane?, Int)> {
  corner = if place is some(lane) { some(line_of(town, lane).to) } else { town.yard }
  var exits = List<(Lane?, Int)>()
  if corner == town.yard { exits.push((none, 0)) }

  open = town.blocks.values().filter(block => not block.is_closed)
  meeting = open.count(block => block.line.from == corner or block.line.to == corner)
  for into in lanes.filter(lane => line_of(town, lane).from == corner) {
    if place is some(from) {
      if town.forbidden_turns.has(Turn { from, into }) { continue }
      if into.block == from.block and meeting > 1 and not settings.can_u_turn { continue }

      is_straight = line_of(town, from).bend_into(line_of(town, into)) == :straight
      exits.push((into, if is_straight { 0 } else { 30 }))
    } else {
      exits.push((into, 0))
    }
  }

  exits
}

fn line_of(town: Town, lane: Lane) -> Line {
  line = town.blocks[lane.block].line
  if lane.is_forward { line } else { Line { from: line.to, to: line.from } }
}
