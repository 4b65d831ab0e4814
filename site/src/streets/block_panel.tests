import test_tabs { css, wait }
import ../town/fixtures {
  at, backward, draw_through, forward, green_town, inside_posted, left, main_st_town, oak_loop,
  respelled_loop, right, sign, square_town,
}
import ../town/town { Turn }
import ../visits { click_map, enter, figure, figures, open_with, saved_town }

with test_tabs

test "a sign and a one-way reach the whole street, whichever way its blocks were drawn" {
  set_time_limit(2m)
  var drawn = square_town()
  drawn.blocks[5] = Block { street: "North St", line: drawn.block(5).line.reversed() }
  tab = open_with(drawn)
  tab.click("Streets")
  click_map(tab, 1320, 0)
  tab.click("Change all 2 blocks")
  tab.click("Post a sign on the north side")
  tab.click("north side on Monday")
  expect tab.is_visible("A sign needs a day. Pick the new one first.")
  tab.click("north side on Friday")
  tab.click("north side on Monday")
  tab.type("north side from", "1:00 PM")
  tab.type("Traffic", "One-way east")

  saved = saved_town(tab)
  expect saved.curbs_due(:friday) == [left(1), right(5)]
  expect saved.sign_at(right(5)) == sign(13, 15, day: :friday)
  expect (saved.block(1).traffic, saved.block(5).traffic) == (:forward_only, :backward_only)
}

test "a street that forks has its traffic and signs changed only a block at a time" {
  set_time_limit(2m)
  var town = green_town()
  town.post(right(1), sign(8, 10))
  tab = open_with(town)
  tab.click("Streets")
  click_map(tab, 300, 0)
  notice = "This street forks, so its traffic and signs have to be changed a block at a time."
  controls = [
    "Traffic", "Post a sign on the north side", "Remove the sign on the south side",
    "south side on Friday", "south side from", "south side until",
  ]

  tab.click("Change all 7 blocks")
  expect tab.is_visible(notice) and controls.all(control => tab.is_disabled(control))
  tab.click("Change this block")
  expect not tab.is_visible(notice) and not controls.any(control => tab.is_disabled(control))

  tab.click("Change all 7 blocks")
  enter(tab, "Street name", "Green St")
  tab.click("Leafy, so it fills the hopper three times as fast")
  expect saved_town(tab).blocks.count((_, it) => it.street == "Green St" and it.is_leafy) == 7
  tab.click("Delete 7 blocks")
  expect saved_town(tab).blocks.keys() == [8, 9, 10, 11, 12]
}

test "a half-typed name goes to its own block, a blank one is refused, and a block can be deleted" {
  set_time_limit(2m)
  tab = open_with(inside_posted())
  tab.click("Streets")
  click_map(tab, 1320, 0)
  tab.type("Street name", "Top St")
  click_map(tab, 1320, 2640)
  enter(tab, "Street name", " ")
  expect saved_town(tab).block(1).street == "Top St" and tab.value("Street name") == "South St"

  tab.click("Delete 1 block")
  expect tab.texts(css(".day-key b"))[0] == "3"
}

test "the route starts from where the yard is put, and goes round a forbidden turn" {
  set_time_limit(2m)
  tab = open_with(inside_posted())
  tab.click("Streets")
  click_map(tab, 0, 2640)
  tab.click("Put the yard here")
  click_map(tab, 2640, 0)
  tab.click("No right turn onto East Ave, going east on North St")
  expect tab.count(css("#map .no-turn")) == 1 and saved_town(tab).yard == at(0, 2640)

  tab.click("Routes")
  wait(1s)
  expect tab.texts(css(".turn b"))[..5] == [
    "Leave the yard north on West Ave", "Right onto North St", "Continue on Spur Ct",
    "Turn around on Spur Ct", "Left onto East Ave",
  ]
}

test "deleting the yard's last block leaves nothing swept, until that's undone" {
  set_time_limit(2m)
  var town = Town {}
  draw_through(edit town, "Depot Rd", [at(0, 0), at(1000, 0)])
  draw_through(edit town, "Main St", [at(1000, 0), at(3000, 0)])
  town.post(right(2), sign(8, 10))
  tab = open_with(town)
  tab.click("Streets")
  click_map(tab, 500, 0)
  tab.click("Delete 1 block")
  expect tab.is_visible("There's no yard, so nothing can be swept. Click a corner to put it there.")

  tab.click("Routes")
  wait(1s)
  expect tab.texts(css(".misses li")).map(it => it.ends_with("The town has no yard to start from."))
    == [true]

  tab.press("ctrl+z")
  wait(1s)
  expect figures(tab) == ["1 of 1", "0.4 mi", "0.8 mi", "0"]
  tab.press("ctrl+shift+z")
  wait(1s)
  expect figure(tab, "Curbs") == "0 of 1"
}

test "the dead end of a one-way street has no turn to forbid, and says why" {
  set_time_limit(2m)
  var town = main_st_town()
  town.block(1).traffic = :forward_only
  tab = open_with(town)
  tab.click("Streets")
  click_map(tab, 2000, 0)
  expect tab.is_visible("One-way traffic leaves no turn to make here.")
}

test "at a fork, each turn that can be forbidden has words of its own" {
  set_time_limit(2m)
  tab = open_with(oak_loop())
  tab.click("Streets")
  click_map(tab, 1000, 0)
  expect tab.texts(css(".approach legend")) == [
    "Going east on Oak Loop",
    "Going west on Oak Loop, from its south fork",
    "Going west on Oak Loop, from its north fork",
  ]

  tab.click("No driving straight onto Oak Loop, left fork, going east on Oak Loop")
  expect saved_town(tab).forbidden_turns == [Turn { from: forward(1), into: backward(4) }]
}

test "blocks that differ only in capitals are one street, and each keeps its spelling" {
  set_time_limit(2m)
  tab = open_with(respelled_loop())
  tab.click("Streets")
  expect tab.texts(css(".street-name")) == ["Depot Rd", "Oak Loop"]
  click_map(tab, 1000, 0)
  expect tab.texts(css(".panel h2")) == ["Depot Rd & Oak Loop"]

  click_map(tab, 1300, -125)
  tab.click("Change all 3 blocks")
  tab.click("Leafy, so it fills the hopper three times as fast")
  expect tab.value("Street name") == "oak loop"
  expect saved_town(tab).blocks.values().filter(it => it.is_leafy).map(it => it.street)
    == ["Oak Loop", "Oak Loop", "oak loop"]
}
