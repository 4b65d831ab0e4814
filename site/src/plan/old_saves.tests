import json
import ../town/fixtures { at, bypass_town, forward, left, long_town, right, sign }
import ../town/geometry { Coordinate, Line }
import ../town/town { Block, Town, Turn }
import ./lineup { alone }
import ./project { read_project }
import ./week { plan_week }

// The page wrote this before there were fleets. It's the long town, posted from 8:00 to 8:40.
pub const old_long_town = [
  `{"town":{"name":"My town","blocks":[[1,{"street":"Main St",`,
  `"line":{"from":{"x":0,"y":0},"to":{"x":5280,"y":0}},"traffic":"two_way",`,
  `"left_sign":{"days":["monday"],"hours":{"from":480,"until":520}},`,
  `"right_sign":{"days":["monday"],"hours":{"from":480,"until":520}},"is_leafy":false}],`,
  `[2,{"street":"Elm St","line":{"from":{"x":0,"y":0},"to":{"x":-5280,"y":0}},"traffic":"two_way",`,
  `"left_sign":{"days":["monday"],"hours":{"from":480,"until":520}},`,
  `"right_sign":{"days":["monday"],"hours":{"from":480,"until":520}},"is_leafy":false}]],`,
  `"forbidden_turns":[],"yard":{"x":0,"y":0},"sweeper":{"sweeping_mph":4,"driving_mph":15,`,
  `"hopper_miles":6.0,"water_miles":5.0,"yard_minutes":15,"shift":{"from":360,"until":900},`,
  `"can_u_turn":false},"pins":[]},"orders":[["monday",{"stops":[`,
  `{"curb":{"block":1,"side":"right"}},{"curb":{"block":1,"side":"left"}}],"is_stale":false}],`,
  `["tuesday",{"stops":[],"is_stale":false}],["wednesday",{"stops":[],"is_stale":false}],`,
  `["thursday",{"stops":[],"is_stale":false}],["friday",{"stops":[],"is_stale":false}],`,
  `["saturday",{"stops":[],"is_stale":false}],["sunday",{"stops":[],"is_stale":false}]]}`,
].join("")

fn opened(text: Str) -> Project { read_project(text) else panic("it should be readable") }

test "an old save opens with Sweeper 1 working every day, and is the same once it's saved again" {
  project = opened(old_long_town)
  expect project.town == long_town(minutes: 40)
  expect project.town.sweepers.map(it => (it.name, it.days.size)) == [("Sweeper 1", 7)]
  expect opened(json.encode(project)) == project
}

test "an old save keeps its settings, its pins and its route, though a search would find another" {
  pin = `{"day":"monday","curbs":[{"block":2,"side":"right"},{"block":2,"side":"left"}]}`
  text = old_long_town
    .replace(`"water_miles":5.0`, `"water_miles":2.5`)
    .replace(`"block":1,"side":"left"`, `"block":2,"side":"right"`)
    .replace(`"pins":[]`, `"pins":[` + pin + "]")
  project = opened(text)
  expect project.town.sweepers[0].settings.water_miles == 2.5 and project.town.pins.size == 1
  expect plan_week(project).on(:monday).dispatch.swept() == [right(1), right(2)]
}

// The page wrote this before a block could be closed. It's the bypass town.
pub const old_bypass_town = [
  `{"stet_version":2,"town":{"name":"My town","blocks":[[1,{"street":"Main St",`,
  `"line":{"from":{"x":0,"y":0},"to":{"x":1320,"y":0}},"traffic":"two_way","is_leafy":false}],`,
  `[2,{"street":"Main St","line":{"from":{"x":1320,"y":0},"to":{"x":2640,"y":0}},`,
  `"traffic":"two_way","is_leafy":false}],[3,{"street":"Main St",`,
  `"line":{"from":{"x":2640,"y":0},"to":{"x":3960,"y":0}},"traffic":"two_way",`,
  `"left_sign":{"days":["monday"],"hours":{"from":480,"until":600}},`,
  `"right_sign":{"days":["monday"],"hours":{"from":480,"until":600}},"is_leafy":false}],`,
  `[4,{"street":"1st Ave","line":{"from":{"x":1320,"y":0},"to":{"x":1320,"y":1320}},`,
  `"traffic":"two_way","is_leafy":false}],[5,{"street":"2nd Ave",`,
  `"line":{"from":{"x":2640,"y":0},"to":{"x":2640,"y":1320}},"traffic":"two_way",`,
  `"is_leafy":false}],[6,{"street":"Mill St",`,
  `"line":{"from":{"x":1320,"y":1320},"to":{"x":2640,"y":1320}},"traffic":"two_way",`,
  `"is_leafy":false}]],"forbidden_turns":[],"yard":{"x":0,"y":0},"sweepers":[{"id":1,`,
  `"name":"Sweeper 1","days":["monday","tuesday","wednesday","thursday","friday","saturday",`,
  `"sunday"],"settings":{"sweeping_mph":4,"driving_mph":15,"hopper_miles":6.0,"water_miles":5.0,`,
  `"yard_minutes":15,"shift":{"from":360,"until":900},"can_u_turn":false}}],"pins":[]},`,
  `"orders":[["monday",{"lineup":{"stops":[[1,[{"curb":{"block":3,"side":"right"}},`,
  `{"curb":{"block":3,"side":"left"}}]]]},"is_stale":false}],`,
  `["tuesday",{"lineup":{"stops":[]},"is_stale":false}],`,
  `["wednesday",{"lineup":{"stops":[]},"is_stale":false}],`,
  `["thursday",{"lineup":{"stops":[]},"is_stale":false}],`,
  `["friday",{"lineup":{"stops":[]},"is_stale":false}],`,
  `["saturday",{"lineup":{"stops":[]},"is_stale":false}],`,
  `["sunday",{"lineup":{"stops":[]},"is_stale":false}]]}`,
].join("")

test "a save from before road works opens with nothing closed, and keeps its routes" {
  project = opened(old_bypass_town)
  expect project.town == bypass_town() and project.town.blocks.all((_, it) => not it.is_closed)
  expect plan_week(project).project == project
  expect plan_week(project).on(:monday).dispatch.swept() == [right(3), left(3)]
}

// A town as an older page left it. Its blocks are numbered from 1.
fn saved_as(blocks: List<(Text, Coordinate, Coordinate, Coordinate, Coordinate)>) -> Town {
  var town = Town { yard: at(0, 0) }
  for i, (street, x1, y1, x2, y2) in blocks {
    town.blocks[i + 1] = Block { street, line: Line { from: at(x1, y1), to: at(x2, y2) } }
  }

  town
}

test "a street that an older page drew just past a corner opens as it was, with its route" {
  var town = saved_as([
    ("Main St", 0, 0, 1280, 0), ("Main St", 1320, 0, 2640, 0), ("2nd Ave", 1320, 660, 1320, 0),
    ("2nd Ave", 1320, 0, 1320, -40), ("Main St", 1280, 0, 1320, 0),
    ("2nd Ave", 1320, -40, 1320, -1320), ("Broadway", 620, 660, 1280, 0),
    ("Broadway", 1280, 0, 1320, -40), ("Broadway", 1320, -40, 1940, -660),
  ])

  town.forbidden_turns = [Turn { from: forward(5), into: forward(4) }]
  town.post(right(6), sign(8, 10))
  var project = Project { town: copy town }
  project.settle(:monday, alone([:curb(right(6))]))
  week = plan_week(opened(json.encode(project)))
  expect week.project.town == town
  expect week.on(:monday).dispatch.routes[0].steps.map(step => step.lane.block)
    == [1, 8, 6, 6, 4, 5, 1]
}

// A dragged block could then pass a corner that a short block linked to its end.
test "two blocks that an older page let be dragged side by side, 4 feet apart, still open" {
  town = saved_as([
    ("Link", 0, 0, 30, 4), ("A St", 0, 0, 2000, 0), ("B St", 30, 4, 2030, 4),
    ("Link", 2000, 0, 2030, 4),
  ])

  expect opened(json.encode(Project { town })).town == town
}
