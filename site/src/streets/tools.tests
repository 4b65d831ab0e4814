import test_tabs { css, wait }
import ../town/fixtures {
  at, crossroads_town, draw_through, elm_short_of_main, inside_posted, left, main_st_town,
  narrow_fork, sign, square_town,
}
import ../town/town { Town }
import ../visits { click_map, drag_map, figure, figures, open_with, point_to, saved_town }

with test_tabs

test "a town is drawn from nothing, posted and routed" {
  set_time_limit(2m)
  tab = open_with(Town {})
  tab.click("Streets")
  tab.click("Draw streets")
  tab.type("Name of the new street", "Elm St")
  for (x, y) in [(-1000, 0), (1000, 30), (1000, 30), (0, -500), (0, 500)] { click_map(tab, x, y) }
  expect tab.texts(css(".street-name")) == ["Elm St", "Avenue 1"]
  expect saved_town(tab).blocks_at(at(0, 0)).size == 4

  // The stroke crosses the avenue, which it leaves alone.
  tab.click("Post signs")
  drag_map(tab, from: (-700, 50), to: (700, 50))
  tab.click("Routes")
  wait(1s)
  expect figures(tab) == ["2 of 2", "0.4 mi", "0.4 mi", "0"]
}

test "a click joins a corner within 85 feet, or else a block within 70" {
  set_time_limit(3m)
  (first, second, start, main_st_blocks) = each(
    (at(2080, 0), at(2200, 600), at(2000, 0), 1),
    (at(2100, 0), at(2200, 600), at(2100, 0), 1),
    (at(1000, 60), at(1000, 600), at(1000, 0), 2),
    (at(1000, 80), at(1000, 600), at(1000, 80), 1),
  )

  tab = open_with(main_st_town())
  tab.click("Streets")
  tab.click("Draw streets")
  tab.type("Name of the new street", "Oak St")
  for point in [first, second] { click_map(tab, point.x, point.y) }

  town = saved_town(tab)
  expect town.blocks.values().filter(block => block.is_on("Oak St")).map(block => block.line)
    == [Line { from: start, to: second }]
  expect town.blocks.count((_, block) => block.is_on("Main St")) == main_st_blocks
  expect (town.blocks_at(start).size > 1) == (start != first)
}

test "a corner moves when it's dropped, and not if the drag is interrupted" {
  set_time_limit(2m)
  tab = open_with(square_town())
  tab.click("Streets")
  tab.finger_down(css("#map"), 5280.0, 0.0)
  tab.finger_move(css("#map"), 4000.0, 1000.0)
  tab.cancel_touch()
  point_to(tab, 5280, 0)
  tab.pointer_down()
  point_to(tab, 4000, 1000)
  tab.press("escape")
  tab.pointer_up()
  expect tab.is_disabled("Undo")

  drag_map(tab, from: (5280, 0), to: (4000, 1000))
  expect saved_town(tab).block(5).line.to == at(4000, 1000)
}

test "a street that's dragged across another is joined to it, in one step for Undo" {
  set_time_limit(2m)
  tab = open_with(elm_short_of_main())
  tab.click("Streets")
  drag_map(tab, from: (1000, 500), to: (1000, -200))
  tab.click("Routes")
  wait(1s)
  expect figure(tab, "Curbs") == "4 of 4"
  expect saved_town(tab).blocks.values().map(block => "{block.street} {block.line.feet()}").sorted()
    == ["Elm St 1000", "Elm St 200", "Main St 1000", "Main St 1000"]

  tab.click("Undo")
  expect saved_town(tab) == elm_short_of_main() and tab.is_disabled("Undo")
}

test "a street that's drawn or dragged just past a corner joins it, so its turn stays forbidden" {
  set_time_limit(3m)
  is_dragged = each(false, true)
  tab = open_with(crossroads_town())
  tab.click("Streets")
  tab.click("Draw streets")
  tab.type("Name of the new street", "Broadway")
  click_map(tab, 620, 660)
  if is_dragged {
    click_map(tab, 1000, 280)
    tab.click("Select")
    drag_map(tab, from: (1000, 280), to: (1940, -660))
  } else {
    click_map(tab, 1940, -660)
  }

  tab.click("Post signs")
  click_map(tab, 1370, -900)
  tab.click("Routes")
  wait(1s)
  expect tab.texts(css(".turn b"))[1] == "Right onto 2nd Ave"
  expect figure(tab, "Curbs") == "1 of 1" and figure(tab, "Brushes up") == "1.0 mi"

  town = saved_town(tab)
  expect town.blocks.size == 6
  expect town.blocks_at(at(1320, 0)).map(id => town.block(id).street).sorted()
    == ["2nd Ave", "2nd Ave", "Broadway", "Broadway", "Main St", "Main St"]
}

test "a click puts up the chosen sign on one side, or takes one down" {
  set_time_limit(2m)
  tab = open_with(inside_posted())
  tab.click("Streets")
  tab.click("Post signs")
  tab.type("Sign until", "11:00 AM")
  click_map(tab, 1320, -50)
  tab.click("Take signs down")
  click_map(tab, 1320, 50)
  expect saved_town(tab).sign_at(left(1)) == sign(8, 11)
    and saved_town(tab).block(1).right_sign is none
}

// Its five blocks are 160 feet long, as those of a street that's drawn round a curve might be.
fn short_blocks() -> Town {
  var town = Town {}
  draw_through(edit town, "Elm St", List.filled_by(6, i => at(i * 160, 0)))
  town
}

test "a stroke along a street of short blocks posts every one of them" {
  set_time_limit(2m)
  tab = open_with(short_blocks())
  tab.click("Streets")
  tab.click("Post signs")
  drag_map(tab, from: (20, -44), to: (780, -44))
  expect saved_town(tab).curbs_due(:monday) == [1, 2, 3, 4, 5].map(left)
}

test "a short block can be clicked, and so can its corner" {
  set_time_limit(2m)
  tab = open_with(short_blocks())
  tab.click("Streets")
  click_map(tab, 400, 0)
  expect tab.is_visible("the bend to the bend, 160 ft")
  click_map(tab, 460, 20)
  expect tab.is_visible("Put the yard here")
}

const rule = "A street has to go through each corner within 70 ft of it."

test "a drag that would pass a corner by is refused, and nothing changes" {
  set_time_limit(2m)
  var town = square_town()
  town.block(5).line.to = at(3640, 0)
  tab = open_with(town)
  tab.click("Streets")
  drag_map(tab, from: (0, 0), to: (4640, -120))
  expect tab.is_visible(
    "The corner can't go there, since a block would be lost or pass a corner by. {rule}"
  )
  expect saved_town(tab) == town and tab.is_disabled("Undo")
}

test "a street that would leave one block on another is refused, and drawing goes on from its start" {
  set_time_limit(2m)
  tab = open_with(narrow_fork())
  tab.click("Streets")
  tab.click("Draw streets")
  for y in [-500, 500] { click_map(tab, 3500, y) }
  expect tab.is_visible(
    "The street can't go there, since one block would lie on top of another. {rule}"
  )
  expect tab.is_disabled("Undo")

  click_map(tab, 4500, -500)
  expect saved_town(tab).block(7).line == Line { from: at(3500, -500), to: at(4500, -500) }
}
