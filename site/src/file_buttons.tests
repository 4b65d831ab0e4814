import test_tabs { css, role }
import ./plan/lineup { alone }
import ./plan/problem { Stop }
import ./plan/project { read_project }
import ./town/fixtures { at, draw_through, inside_posted, main_st_town, right, sign }
import ./town/geometry { Line }
import ./town/pins { Pin }
import ./town/town { Block }
import ./visits {
  choose_file, figure, figures, open_file, open_project, open_with, saved_project, saved_town,
}

with test_tabs

test "a town that's downloaded opens again with the same routes" {
  tab = open_with(inside_posted())
  routes = tab.texts(css(".turn"))
  tab.click("Download")
  tab.click("New")
  tab.click("Blank town")
  tab.click("Replace")
  expect saved_town(tab).blocks.is_empty() and tab.is_visible("Draw a street")

  file = tab.downloads()[0]
  expect file.name == "Squareton sweeping.json"
  choose_file(tab, file.text())
  expect saved_town(tab) == inside_posted() and tab.texts(css(".turn")) == routes
}

test "a wrong file, or a change of mind, leaves the town alone" {
  tab = open_with(inside_posted())
  choose_file(tab, `{"cats": 3}`)
  expect tab.is_visible("That isn't a town from this page, so nothing has changed.")

  tab.click("New")
  tab.click("Sample town")
  tab.click("Cancel")
  expect saved_town(tab) == inside_posted()
}

// A route could sweep the one-way, and come back west on the block that's on top of it.
fn doubled_main_st() -> Town {
  var town = Town {}
  draw_through(edit town, "Main St", [at(0, 0), at(1000, 0)])
  town.blocks[2] = copy town.block(1)
  town.blocks[1] = Block { ..town.block(2), traffic: :forward_only, right_sign: sign(8, 10) }
  town
}

test "a file in which one block lies on another is refused, with the street's name" {
  tab = open_with(inside_posted())
  open_file(tab, Project { town: doubled_main_st() })
  expect tab.is_visible(
    "That town has one block on top of another on Main St, so nothing has changed."
  )
  expect saved_town(tab) == inside_posted() and tab.is_disabled("Undo")
}

test "a file in which two blocks overlap for half their length is refused" {
  var town = Town {}
  draw_through(edit town, "Main St", [at(0, 0), at(2000, 0)])
  draw_through(edit town, "A St", [at(2000, 0), at(2500, 800), at(3000, 0)])
  draw_through(edit town, "B St", [at(1000, -400), at(500, -800), at(0, 0)])
  town.block(4).line.from = at(1000, 0)
  town.blocks[6] = Block { street: "Main St", line: Line { from: at(1000, 0), to: at(3000, 0) } }
  town.post(right(1), sign(8, 10))
  if each(true, false) {
    town.block(1).traffic = :forward_only
  } else {
    town.block(1).is_closed = true
  }

  tab = open_with(inside_posted())
  open_file(tab, Project { town })
  expect tab.is_visible(
    "That town has one block on top of another on Main St, so nothing has changed."
  )
  expect saved_town(tab) == inside_posted() and tab.is_disabled("Undo")
}

test "a refused file names each street that lies on or under another, and no other" {
  var town = inside_posted()
  town.blocks[6] = Block { street: "Slip Rd", line: Line { from: at(900, 20), to: at(1500, 10) } }
  tab = open_with(inside_posted())
  open_file(tab, Project { town })
  expect tab.has_text(css("body"), "on top of another on North St, Slip Rd, so")
}

test "Open refuses a block that's just near enough to lie on another, and not one a foot farther" {
  (west, east, south) = each((1000, 3000, 2), (500, 1500, 25), (500, 600, 10))
  var town = main_st_town()
  tab = open_with(Town {})

  town.blocks[2] = Block {
    street: "Slip Rd",
    line: Line { from: at(west, south), to: at(east, south) },
  }

  open_file(tab, Project { town: copy town })
  expect tab.is_visible(
    "That town has one block on top of another on Main St, Slip Rd, so nothing has changed."
  )
  expect saved_town(tab) == Town {}

  town.block(2).line = Line { from: at(west, south + 1), to: at(east, south + 1) }
  open_file(tab, Project { town: copy town })
  expect saved_town(tab) == town
}

test "a save in which one block lies on another counts as unreadable" {
  set_time_limit(2m)
  tab = open_with(doubled_main_st())
  expect tab.has_text(role(:alert), "couldn't be read, so this is the sample")
}

// All four curbs are posted, and Monday's order is marked as up to date.
fn saved_with(stops: List<Stop>) -> Project {
  var town = Town {}
  draw_through(edit town, "Main St", [at(0, 0), at(1320, 0)])
  draw_through(edit town, "Elm St", [at(1320, 0), at(2640, 0)])
  for curb in town.curbs() { town.post(curb, sign(8, 10)) }

  var project = Project { town }
  project.settle(:monday, alone(stops))
  project
}

test "a day is searched again on opening or reloading, if its saved order misses easy curbs" {
  is_file = each(true, false)
  tab = if is_file { open_with(Town {}) } else { open_project(saved_with([])) }
  if is_file { open_file(tab, saved_with([])) }
  expect figures(tab) == ["4 of 4", "1.0 mi", "0.0 mi", "0"]
  expect saved_project(tab).order_on(:monday).lineup.of(1).size == 4
}

test "a saved day is searched again if its order fills the shift with dumps that no sheet shows" {
  tab = open_project(saved_with([:curb(right(1))] + List.filled(40, Stop.yard)))
  expect figure(tab, "Curbs") == "4 of 4"
}

test "a pin that was edited by hand is cleaned up" {
  edited = Town { ..inside_posted(), pins: [Pin { day: :monday, curbs: [1, 9, 1, 2].map(right) }] }
  opened = read_project(json.encode(Project { town: edited })) else panic("it should be readable")
  expect opened.town.pins[0].curbs == [right(1), right(2)]
}

test "a new town isn't seen through the last one's zoom" {
  tab = open_with(inside_posted())
  for button in ["Streets", "Zoom in", "New", "Blank town", "Replace"] { tab.click(button) }
  expect tab.attribute(css("#map"), "viewBox") == "-2400 -1600 4800 3200"
}
