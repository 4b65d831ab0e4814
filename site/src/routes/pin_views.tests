import test_tabs { css, role, wait }
import ../town/fixtures { inside_posted, left, long_town, right, sign }
import ../visits { click_map, figure, open_with, save_form, saved_town }

with test_tabs

test "curbs picked on the map are swept in that order until they're unpinned" {
  set_time_limit(2m)
  tab = open_with(inside_posted())
  click_map(tab, 1320, 2600)
  expect tab.is_disabled("Pin and redo the rest")
  click_map(tab, 2690, 1320)
  expect tab.is_visible("That curb isn't posted for Monday.")
  click_map(tab, 2590, 1320)
  tab.click("Pin and redo the rest")
  wait(1s)
  expect tab.texts(css(".curb-name"))
    == ["South St, north side, East Ave to West Ave", "East Ave, west side, North St to South St"]
  expect figure(tab, "Brushes up") == "2.0 mi" and tab.count(css("#map .pinned")) == 2

  tab.click("Unpin 1")
  wait(1s)
  expect figure(tab, "Brushes up") == "0.0 mi"
}

test "picking two lines of the directions takes in those between them" {
  tab = open_with(inside_posted())
  tab.click("Pick step 4")
  tab.click("Pick step 2")
  tab.click("Pin and redo the rest")
  expect saved_town(tab).pins == [Pin { day: :monday, curbs: [2, 3, 4].map(right) }]
}

test "a sequence can't run through another pin, and is dropped by Escape or another day" {
  var pinned = inside_posted()
  pinned.pins = [Pin { day: :monday, curbs: [right(2), right(3)] }]
  tab = open_with(pinned)
  tab.click("Pick step 1")
  tab.click("Pick step 4")
  expect tab.is_visible("A curb can be in only one pin. Unpin it first.")
  expect tab.is_visible("1 curb picked.")
  tab.press("escape")
  expect not tab.is_visible("1 curb picked.")

  tab.click("Pick step 1")
  tab.click("Tuesday")
  expect not tab.is_visible("1 curb picked.")
}

test "a pin that goes against the hours says so, until it's put in another order" {
  set_time_limit(2m)
  var pinned = inside_posted()
  pinned.post(right(1), sign(11, 12))
  pinned.pins = [Pin { day: :monday, curbs: [right(1), right(2)] }]
  tab = open_with(pinned)
  tab.click(css("[role=tab]:has(.danger)"))
  expect tab.count(css(".pin-card .alert")) == 1 and figure(tab, "Curbs") == "4 of 4"

  tab.press_in(css(".pin-card li:first-child button"), "space")
  tab.press("down")
  tab.press("space")
  wait(1s)
  expect saved_town(tab).pins[0].curbs == [right(2), right(1)]
  expect tab.count(css(".pin-card .alert")) == 0
}

test "a pin is for the sweeper that's chosen, until that one is removed" {
  var town = long_town(sweepers: 2)
  town.pins = [Pin { day: :monday, curbs: [right(2), left(2)] }]
  tab = open_with(town)
  tab.click(role(:tab, "Pins 1"))
  tab.type("Sweeper for pin 1", "Sweeper 2")
  wait(1s)
  expect tab.texts(css(".sweeper-list small")) == ["Stays in the yard", "8:00 AM to 9:00 AM"]
  expect tab.count(css(".pin-card .alert")) == 0

  save_form(tab, ["Sweeper 2 works on Monday"])
  expect tab.texts(css(".sweeper-list small")) == ["8:00 AM to 9:00 AM", "Off on Monday"]
  expect tab.is_visible("1 not kept")
    and tab.texts(css(".pin-card .alert"))
      == ["These are for Sweeper 2, which is off on Monday, so they're planned separately."]

  save_form(tab, ["Remove Sweeper 2"])
  expect saved_town(tab).pins == town.pins and tab.count(css(".pin-card :is(.alert, select)")) == 0

  tab.click("Undo")
  wait(1s)
  expect saved_town(tab).sweepers.size == 2 and tab.value("Sweeper for pin 1") == "2"

  tab.type("Sweeper for pin 1", "Any sweeper")
  wait(1s)
  expect saved_town(tab).pins == town.pins and tab.count(css(".pin-card .alert")) == 0
}

test "a pin that its sweeper can't do names that sweeper, which then has no sheet" {
  var town = long_town(sweepers: 2)
  town.sweepers[1].settings.water_miles = 0.5
  town.pins = [Pin { day: :monday, curbs: [right(2), left(2)], sweeper: 2 }]
  tab = open_with(town)
  tab.click(role(:tab, "Pins 1 not kept"))
  expect figure(tab, "Curbs") == "4 of 4"
  expect tab.texts(css(".pin-card .alert")) == [
    "No route was found for Sweeper 2 that sweeps all of these in this order, so they're planned separately.",
  ]

  tab.click("Sheets")
  tab.type("Sweepers to print", "Sweeper 2")
  expect tab.is_visible("That sweeper doesn't go out, so it has no sheets.")
}

test "a pin for any sweeper that goes against the hours says that no route was found" {
  var town = long_town()
  for curb in [right(2), left(2)] { town.post(curb, sign(10, 12)) }
  town.pins = [Pin { day: :monday, curbs: [right(2), right(1)] }]
  tab = open_with(town)
  tab.click(role(:tab, "Pins 1 not kept"))
  expect figure(tab, "Curbs") == "4 of 4"
  expect tab.texts(css(".pin-card .alert"))
    == ["No route was found that sweeps all of these in this order, so they're planned separately."]
}

test "a sequence can be picked from two sweepers' directions, and goes to one of them" {
  tab = open_with(long_town(minutes: 40, sweepers: 2))
  for name in ["Sweeper 1", "Sweeper 2"] {
    tab.click(css(".picker button", text: name))
    tab.click("Pick step 1")
  }

  tab.click("Pin and redo the rest")
  tab.click("All sweepers")
  wait(1s)
  expect saved_town(tab).pins[0].curbs.sorted_by(curb => curb.block) == [right(1), right(2)]
  expect tab.texts(css(".panel > .figures dd")) == ["4 of 4", "4.0 mi", "4.0 mi", "0"]
  expect tab.count(css(".pin-card")) == 1 and tab.count(css(".pin-card .alert")) == 0
}
