import test_tabs { css, open_tab, role, wait }
import ../town/fixtures { at, draw_through, hill_rd, inside_posted, left, right, sign, square_town }
import ../town/pins { Pin }
import ../town/town { Town }
import ../visits { enter, figures, open_with }

with test_tabs

test "the figures and the map add up for a day with a refill" {
  var town = inside_posted()
  town.sweepers[0].settings.water_miles = 1.0
  town.post(right(4), none)
  tab = open_with(town)

  // That's two laps, with three blocks swept and five driven.
  expect figures(tab) == ["3 of 3", "1.5 mi", "2.5 mi", "1"]
  expect tab.count(css("#map .curb")) == 3 and tab.count(css("#map .brushes-up")) == 5
}

test "a missed curb is listed on its own day, with the reason" {
  var town = inside_posted()
  town.post(right(5), sign(3, 5, day: :tuesday))
  tab = open_with(town)
  expect tab.texts(css(".picker small"))[..3] == ["4 curbs", "1 missed", "none"]
  expect tab.is_visible("8:00 AM to 8:24 AM") and tab.count(css(".misses")) == 0

  tab.click("Tuesday")
  expect figures(tab) == ["0 of 1", "0.0 mi", "0.0 mi", "0"]
  expect tab.texts(css(".misses li")) == [
    "Spur Ct, south side, East Ave to the dead end. Posted 3–5 AM. Its hours don't fit in the shift.",
  ]
  expect tab.attribute(css("#map .missed"), "y1") == "44"
}

test "curbs that would share a name are numbered, alike under Routes and on the sheet" {
  tab = open_with(hill_rd())
  missed: List<Text> = [
    "Hill Rd, south side, the yard to the bend.",
    "Hill Rd, south side, the bend to the bend (1).",
    "Hill Rd, south side, the bend to the bend (2).",
    "Hill Rd, south side, the bend to the dead end.",
  ]
  expect tab.texts(css(".misses b")) == missed
  tab.click("Sheets")
  expect tab.texts(css(".misses b")) == missed
}

test "a curb has its number even in a list that lacks the other, however that's spelled" {
  var town = hill_rd()
  town.block(2).street = "hill  rd"
  town.post(right(2), sign(8, 10, day: :tuesday))
  town.pins = [Pin { day: :monday, curbs: [right(4), right(3)] }]
  tab = open_with(town)
  expect tab.texts(css(".misses b"))[1] == "Hill Rd, south side, the bend to the bend (2)."
  tab.click(css("[role=tab]:has(.danger)"))
  expect tab.texts(css(".curb-name"))[1] == "Hill Rd, south side, the bend to the bend (2)"

  tab.click(role(:tab, "Curbs"))
  expect tab.texts(css("td:nth-child(4)"))[..4] == [
    "the yard to the bend",
    "the bend to the bend (2)",
    "the bend to the dead end",
    "the bend to the bend (1)",
  ]
}

test "a second tab follows along, and only its own changes clear the first one's Undo" {
  first = open_with(inside_posted())
  second = open_tab("/")
  first.click("Streets")
  second.click("Streets")
  enter(first, "Town name", "Roundville")
  wait(1s)
  expect second.value("Town name") == "Roundville" and first.is_enabled("Undo")

  enter(second, "Town name", "Ovalton")
  wait(1s)
  expect first.value("Town name") == "Ovalton" and first.is_disabled("Undo")
}

test "the directions are numbered as on the map, and pointing at one lights up its blocks" {
  set_time_limit(2m)
  var town = inside_posted()
  town.post(right(2), none)
  tab = open_with(town)
  expect tab.texts(css(".turn b")) == [
    "Leave the yard east on North St", "Right onto East Ave", "Right onto South St",
    "Right onto West Ave", "Finish at the yard",
  ]
  expect tab.texts(css(".turn time")) == ["8:00 AM", "8:06 AM", "8:08 AM", "8:14 AM", "8:20 AM"]
  expect tab.texts(css("#map .run-number")) == ["1", "3", "4"]

  tab.hover(css(".turns .driving"))
  expect tab.attribute(css("#map .glow"), "x1") == "2640"
    and tab.attribute(css("#map .glow"), "y1") == "0"
}

test "each curb's arrow points the way that it's swept, in the color of its load" {
  var town = square_town()
  town.sweepers[0].settings.water_miles = 0.5
  town.post(right(1), sign(8, 9))
  town.post(left(1), sign(10, 11))
  tab = open_with(town)
  arrows = [0, 1].map(load => tab.attribute(css("#map .load-{load} > g"), "transform") else "")
  expect arrows == ["translate(1823 44) rotate(0)", "translate(817 -44) rotate(180)"]
}

test "a day of six loads uses two colors again, and its key says so under Routes and on the sheet" {
  var town = Town {}
  for (street, end) in [
    ("East St", at(1320, 0)), ("West St", at(-1320, 0)), ("South St", at(0, 1320)),
  ] {
    draw_through(edit town, street, [at(0, 0), end])
  }

  for curb in town.curbs() { town.post(curb, sign(8, 12)) }
  town.sweepers[0].settings.water_miles = 0.3
  tab = open_with(town)
  for screen in ["Routes", "Sheets"] {
    tab.click(screen)
    expect figures(tab) == ["6 of 6", "1.5 mi", "1.5 mi", "5"]
    expect tab.texts(css(".map-key li"))
      == ["Loads 1, 5…", "Loads 2, 6…", "Load 3", "Load 4", "Brushes up"]
    for part in [".map .load-N .curb", ".map .run-number.load-N", "li.sweeping.load-N"] {
      expect [0, 1, 2, 3].map(color => tab.count(css(part.replace("N", "{color}")))) == [2, 2, 1, 1]
    }
  }

  tab.click("Routes")
  expect [0, 1, 2, 3].map(color => tab.count(css(".band.load-{color}"))) == [4, 4, 2, 2]
}
