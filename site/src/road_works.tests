// Closing and reopening blocks on the page.
import test_tabs { BrowserTab, css, role, wait }
import ./plan/old_saves { old_bypass_town }
import ./town/fixtures {
  at, backward, bridge_town, bypass_town, draw_through, forward, green_town, left, long_town, right,
  with_closed, with_sweepers,
}
import ./town/pins { Pin }
import ./town/town { BlockId, Turn }
import ./visits { choose_file, click_map, figure, open_save, open_with, saved_town }

with test_tabs

const closed_box = "Closed for road works"

fn select_at(tab: BrowserTab, x: Int, y: Int) {
  tab.click("Streets")
  click_map(tab, x, y)
}

// Closes the block that's there, or reopens it.
fn toggle_at(tab: BrowserTab, x: Int, y: Int) {
  select_at(tab, x, y)
  tab.click(closed_box)
}

// The curbs that are swept, and the driving with the brushes up.
fn monday_on(tab: BrowserTab) -> List<Text> {
  tab.click("Routes")
  wait(1s)
  [figure(tab, "Curbs"), figure(tab, "Brushes up")]
}

fn closed_in(tab: BrowserTab) -> List<BlockId> {
  town = saved_town(tab)
  town.blocks.keys().filter(id => town.block(id).is_closed)
}

test "in an older save, Monday goes round a block that's closed, until that's undone" {
  set_time_limit(2m)
  tab = open_save(old_bypass_town)
  expect monday_on(tab) == ["2 of 2", "1.0 mi"] and closed_in(tab).is_empty()

  toggle_at(tab, 1980, 0)
  expect monday_on(tab) == ["2 of 2", "2.0 mi"]
  expect tab.texts(css(".turn b")) == [
    "Leave the yard east on Main St", "Right onto 1st Ave", "Left onto Mill St",
    "Left onto 2nd Ave", "Right onto Main St", "Turn around on Main St", "Left onto 2nd Ave",
    "Right onto Mill St", "Right onto 1st Ave", "Left onto Main St", "Finish at the yard",
  ]

  tab.click("Undo")
  expect monday_on(tab) == ["2 of 2", "1.0 mi"] and closed_in(tab).is_empty()
  expect tab.is_disabled("Undo")
}

test "closing a side street changes neither the route past it nor a curb's name" {
  set_time_limit(2m)
  tab = open_with(bypass_town())
  toggle_at(tab, 1320, 660)
  expect monday_on(tab) == ["2 of 2", "1.0 mi"] and closed_in(tab) == [4]

  tab.click(role(:tab, "Curbs"))
  expect tab.texts(css("tbody tr"))
      .filter(row => row.contains("Monday"))
      .map(row => { "{row.cut_text(" 8–10 AM").0}" })
    == [
      "Monday Main St south 2nd Ave to the dead end",
      "Monday Main St north 2nd Ave to the dead end",
    ]
}

test "a closure outlasts a reload and a download, and the block reopens just as it was" {
  set_time_limit(2m)
  var town = bypass_town()
  town.block(2).is_leafy = true
  town.block(2).traffic = :forward_only
  town.forbidden_turns = [Turn { from: forward(2), into: forward(5) }]
  tab = open_with(town)
  expect monday_on(tab)[1] == "1.5 mi"

  toggle_at(tab, 1980, 0)
  expect monday_on(tab)[1] == "2.0 mi"
  tab.reload()
  expect monday_on(tab)[1] == "2.0 mi" and closed_in(tab) == [2]

  for button in ["Download", "New", "Blank town", "Replace"] { tab.click(button) }
  choose_file(tab, tab.downloads()[0].text())
  expect monday_on(tab)[1] == "2.0 mi"

  select_at(tab, 1980, 0)
  expect tab.is_checked(closed_box)
  tab.click(closed_box)
  expect monday_on(tab)[1] == "1.5 mi" and saved_town(tab) == town
}

test "a closed block that's crossed and drawn over stays closed, until its whole street reopens" {
  set_time_limit(2m)
  tab = open_with(bypass_town())
  toggle_at(tab, 1980, 0)
  tab.click("Draw streets")
  tab.type("Name of the new street", "Oak St")
  for y in [1320, -660, -660] { click_map(tab, 1980, y) }
  expect closed_in(tab).map(id => saved_town(tab).block(id).line.feet()) == [660, 660]
  expect saved_town(tab).blocks.count((_, it) => it.street == "Oak St" and not it.is_closed) == 2

  crossed = saved_town(tab)
  tab.type("Name of the new street", "Main St")
  for x in [0, 3960, 3960] { click_map(tab, x, 0) }
  tab.click("Select")
  expect saved_town(tab) == crossed and monday_on(tab)[1] == "2.0 mi"

  select_at(tab, 1650, 0)
  tab.click("Change all 4 blocks")
  tab.click(closed_box)
  expect monday_on(tab)[1] == "1.0 mi" and closed_in(tab).is_empty()
}

test "drawing straight over a closed street adds nothing, unless it bends by over 70 feet" {
  set_time_limit(3m)
  (bend, blocks, driving) = each((40, 7, "2.0 mi"), (60, 7, "2.0 mi"), (100, 8, "1.0 mi"))
  town = with_closed(bypass_town(bend: bend), [2])
  tab = open_with(town)
  expect monday_on(tab)[1] == "2.0 mi"

  tab.click("Streets")
  tab.click("Draw streets")
  tab.type("Name of the new street", "Main St")
  for x in [0, 3960, 3960] { click_map(tab, x, 0) }
  expect saved_town(tab).blocks.size == blocks and (saved_town(tab) == town) == (blocks == 7)
  expect monday_on(tab)[1] == driving
}

test "the sheet has the sweeper turn around at the barrier" {
  set_time_limit(2m)
  tab = open_with(bridge_town())
  expect monday_on(tab) == ["2 of 2", "0.5 mi"]
  toggle_at(tab, 3300, 0)
  expect monday_on(tab) == ["2 of 2", "0.0 mi"]
  tab.click("Sheets")
  expect tab.texts(css(".turn b"))
    == ["Leave the yard east on Main St", "Turn around on Main St", "Finish at the yard"]
}

test "a sweeper drives on to a dead end while two blocks are open at a barrier's corner" {
  set_time_limit(2m)
  var town = bridge_town()
  draw_through(edit town, "Ash Ct", [at(2640, 0), at(2640, 2640)])
  tab = open_with(town)
  expect monday_on(tab) == ["2 of 2", "0.5 mi"]
  toggle_at(tab, 3300, 0)
  expect monday_on(tab) == ["2 of 2", "1.0 mi"]
  toggle_at(tab, 2640, 1320)
  expect monday_on(tab) == ["2 of 2", "0.0 mi"]
}

test "a whole street is closed in one step for Undo" {
  set_time_limit(2m)
  tab = open_with(bypass_town())
  select_at(tab, 1980, 0)
  tab.click("Change all 3 blocks")
  tab.click(closed_box)
  expect closed_in(tab) == [1, 2, 3] and monday_on(tab) == ["0 of 2", "0.0 mi"]
  tab.click("Undo")
  expect saved_town(tab) == bypass_town() and tab.is_disabled("Undo")
}

test "all of a street that forks is closed in one step for Undo" {
  set_time_limit(2m)
  tab = open_with(green_town())
  select_at(tab, 300, 0)
  tab.click("Change all 7 blocks")
  tab.click(closed_box)
  expect closed_in(tab) == [1, 2, 3, 4, 5, 6, 7] and monday_on(tab)[0] == "0 of 1"
  expect tab.texts(css(".misses li")) == [
    "Elm St, west side, Main St to the dead end. Posted 8–10 AM. There's no legal way to get there from the yard.",
  ]

  tab.click("Undo")
  expect saved_town(tab) == green_town() and tab.is_disabled("Undo")
}

test "a closed block's curbs are missed and its pin is marked, until it reopens" {
  set_time_limit(2m)
  var town = long_town()
  town.pins = [Pin { day: :monday, curbs: [left(1), right(2)], note: "Joe's" }]
  tab = open_with(town)
  toggle_at(tab, 2640, 0)
  expect monday_on(tab) == ["2 of 4", "0.0 mi"]
  expect tab.texts(css(".misses li")) == ["north", "south"].map(side => {
    "Main St, {side} side, Elm St to the dead end. Posted 8–10 AM. Its block is closed for road works."
  })

  tab.click(role(:tab, "Pins 1 not kept"))
  expect tab.texts(css(".pin-card .alert"))
    == ["Some of these are closed for road works, so they're planned separately."]

  toggle_at(tab, 2640, 0)
  expect monday_on(tab) == ["4 of 4", "0.0 mi"] and saved_town(tab) == town
  expect tab.count(css(".pin-card")) == 1 and tab.count(css(".pin-card .alert")) == 0
}

test "a U-turn can be forbidden at a barrier, and a corner that's shut off has no turns" {
  set_time_limit(2m)
  tab = open_with(with_closed(bridge_town(), [2]))
  select_at(tab, 2640, 0)
  expect tab.texts(css(".approach label")) == ["No U-turn onto Main St"]
  tab.click("No U-turn onto Main St, going east on Main St")
  expect saved_town(tab).forbidden_turns == [Turn { from: forward(1), into: backward(1) }]

  click_map(tab, 3960, 0)
  expect tab.is_visible("Road works leave no turn to make here.")
}

// How many blocks are marked as closed, and how many keys explain the mark.
fn marks_on(tab: BrowserTab, screen: Str) -> (Int, Int) {
  tab.click(role(:tab, screen))
  wait(1s)
  (tab.count(css(".map .closed")), tab.texts(css(".map-key li")).count(line => line == closed_box))
}

test "each map marks a closed block, and its key explains the mark only if there is one" {
  set_time_limit(3m)
  (screen, sweepers) = (each("Streets", "Routes", "Sheets"), each(1, 2))
  town = with_sweepers(bypass_town(), sweepers)
  expect marks_on(open_with(town), screen) == (0, 0)

  tab = open_with(with_closed(town, [2]))
  expect marks_on(tab, screen) == (1, 1)
  expect tab.attribute(css(".map .closed"), "transform") == "translate(1382 0) rotate(0)"
  expect tab.attribute(css(".map .closed rect"), "width") == "1196"
}

test "the page of a day's missed curbs marks closed blocks, and explains the mark" {
  tab = open_with(with_closed(bypass_town(), [3, 4]))
  expect marks_on(tab, "Sheets") == (2, 1)
  expect tab.texts(css(".route-sheet h2")) == ["Monday's missed curbs"]
}
