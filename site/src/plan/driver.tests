// A driver who has the words of a sheet, and sees the streets and their names. The driver never
// guesses or reads ahead, so a line that could mean two ways fails the test. None of this uses the
// code that writes the sheet. Capitals and spaces don't tell two streets apart.
import ../town/geometry { Point }
import ../town/scribbles { plain_spelling }
import ../town/town { Curb, Lane, Town }
import ./route { Route }

pub data Pass { lane: Lane, swept: Curb?, leaves_yard: Bool }

pub fn passes_of(route: Route) -> List<Pass> {
  route.steps.map(step => Pass {
    lane: step.lane,
    swept: step.swept,
    leaves_yard: step.leaves_yard,
  })
}

// A way out of a corner, whether or not it's legal, with how far east and south it goes.
data Road { lane: Lane, street: Text, end: Point, east: Int, south: Int }

fn roads_from(town: Town, corner: Point) -> List<Road> {
  var roads = List<Road>()
  for id, block in town.blocks {
    if block.line.from != corner and block.line.to != corner { continue }
    lane = Lane { block: id, is_forward: block.line.from == corner }
    end = if lane.is_forward { block.line.to } else { block.line.from }
    (east, south) = (end.x - corner.x, end.y - corner.y)
    roads.push(Road { lane, street: plain_spelling(block.street), end, east, south })
  }

  roads
}

// Each line of the sheet is a title and a detail.
pub fn drive(town: Town, sheet: [(Text, Text)]) -> List<Pass> {
  var passes = List<Pass>(), arrived: Road? = none
  for i, (title, detail) in sheet {
    if title.starts_with("Wait until ") { continue }
    if title.ends_with(" at the yard") {
      expect arrived?.end == town.yard
      expect title.starts_with(if i == sheet.size - 1 { "Finish" } else { "Dump and refill" })
      arrived = none
      continue
    }

    for road in roads_to_goal(town, road_named(town, arrived, title), detail) {
      swept = curb_swept(town, road.lane, detail)
      passes.push(Pass { lane: road.lane, swept, leaves_yard: arrived is none })
      arrived = road
    }
  }

  expect arrived is none
  passes
}

// "Left" could mean any road that goes at all to the left, and so on.
fn road_named(town: Town, arrived: Road?, title: Str) -> Road {
  (move, fork) = title.cut_text(", ")
  corner = arrived?.end else town.yard else panic("there's no yard to leave")
  named = roads_from(town, corner).filter(road => plain_spelling(move).ends_with(" {road.street}"))
  if move.starts_with("Turn around on ") {
    return the_only(named.filter(road => road.lane.block == arrived?.lane.block), title)
  }

  (east, south) = match (move.words().list(), arrived) {
    (["Continue", ..], some(last)) => (last.east, last.south)
    (["Left", ..], some(last)) => (last.south, -last.east)
    (["Right", ..], some(last)) => (-last.south, last.east)
    (["Leave", "the", "yard", "north", ..], none) => (0, -1)
    (["Leave", "the", "yard", "east", ..], none) => (1, 0)
    (["Leave", "the", "yard", "south", ..], none) => (0, 1)
    (["Leave", "the", "yard", "west", ..], none) => (-1, 0)
    else => panic("the driver can't read this: {title}")
  }

  var roads = named.filter(road => road.east * east + road.south * south > 0)
  which = fork else return the_only(roads, title)
  expect roads.size > 1
  roads.sort_with((a, b) => a.east * b.south > a.south * b.east)
  match which {
    "left fork" => roads[0]
    "right fork" => roads[roads.size - 1]
    else => roads[number_in(which, " fork from the left") - 1]
  }
}

// The driver keeps to the street as far as the goal. Only a bend is found by the odometer.
fn roads_to_goal(town: Town, take first: Road, detail: Str) -> List<Road> {
  (work, some(place)) = detail.cut_text(" (").0.cut_text(" to ") else panic("it has no goal")
  (goal, time) = place.cut_text(", the ")
  var road = first, roads = List<Road>(), feet = 0
  var to_go = if time is some(words) { number_in(words, " time you reach it") } else { 1 }
  while roads.size <= 4 * town.blocks.size {
    roads.push(road)
    feet += F64(road.east * road.east + road.south * road.south).sqrt().round().to_int_clamped()
    if is_at(town, road.end, goal) and (goal != "the bend" or reads(work, feet)) { to_go -= 1 }
    if to_go == 0 {
      expect reads(work, feet)
      return roads
    }

    road = road_after(town, road, detail)
  }

  panic("the driver is going round in circles: {detail}")
}

fn road_after(town: Town, last: Road, detail: Str) -> Road {
  onward = roads_from(town, last.end).filter(road => road.lane.block != last.lane.block)
  ahead = onward.filter(it => onward.size == 1 or it.east * last.east + it.south * last.south > 0)
  the_only(ahead.filter(road => road.street == last.street), detail)
}

fn is_at(town: Town, corner: Point, goal: Str) -> Bool {
  roads = roads_from(town, corner)
  is_one_street = roads.all(road => road.street == roads[0].street)
  match goal {
    "the yard" => corner == town.yard
    "the dead end" => roads.size == 1
    "the bend" => is_one_street and roads.size == 2
    "the fork" => is_one_street and roads.size > 2
    else => roads.any(road => road.street == plain_spelling(goal))
  }
}

// Whether the odometer agrees with the distance that ends these words.
fn reads(work: Str, feet: Int) -> Bool {
  [.., amount, unit] = work.words().list() else return false
  shown = amount.replace(",", "").to_float() else return false
  if unit == "ft" { shown == F64(feet) } else { (shown * 5280.0 - F64(feet)).abs() < 264.5 }
}

fn curb_swept(town: Town, lane: Lane, detail: Str) -> Curb? {
  if detail.starts_with("Brushes up ") { return none }
  curb = match (detail.cut_text(" curb ").0, lane.is_forward) {
    ("Sweep right", true) | ("Sweep left", false) => Curb { block: lane.block, side: :right }
    ("Sweep left", true) | ("Sweep right", false) => Curb { block: lane.block, side: :left }
    else => panic("the driver can't read this: {detail}")
  }

  expect town.sign_at(curb) is some(sign) and detail.ends_with(" ({sign.hours.label()})")
  curb
}

fn the_only(roads: [Road], words: Str) -> Road {
  [road] = roads else panic("the driver has {roads.size} ways to go: {words}")
  road
}

// Reads the 2 in "2nd fork from the left".
fn number_in(words: Str, ending: Str) -> Int {
  ordinal = words.strip_suffix(ending) else panic("the driver can't read this: {words}")
  ordinal[..ordinal.size - 2].to_int() else panic("the driver can't read this: {words}")
}
