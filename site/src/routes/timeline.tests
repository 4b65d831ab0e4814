import test_tabs { css, wait }
import ../town/fixtures { inside_posted, right, sign, square_town }
import ../visits { open_with }

with test_tabs

test "the slider puts the truck where it would be, and reads its gauges" {
  var town = inside_posted()
  town.block(1).is_leafy = true
  tab = open_with(town)
  tab.type("Time of day", "489")

  // By 8:09 it has done North St, whose leaves count three times, and half of East Ave.
  expect tab.texts(css(".gauges > *")) == ["8:09 AM", "Hopper 29%", "Water 85%"]
  expect tab.attribute(css(".truck"), "transform") == "translate(2640 1320) rotate(90)"
  expect tab.texts(css(".caption b")) == ["Right onto East Ave."]
  expect tab.count(css("#map .ahead .curb")) == 2

  tab.click("Show the whole route")
  expect tab.count(css(".truck")) == 0 and tab.count(css("#map .ahead")) == 0
}

test "the chart has the hopper rising and the water falling" {
  var town = square_town()
  town.post(right(4), sign(8, 10))
  tab = open_with(town)
  expect tab.attribute(css("polyline.hopper"), "points")?.ends_with("28800,100 29160,92") == true
  expect tab.attribute(css("polyline.water"), "points")?.ends_with("28800,0 29160,10") == true
}

test "playing can be paused, and stops when another day is picked" {
  tab = open_with(inside_posted())
  tab.click("Play the route")
  wait(3s)
  tab.click("Pause")
  wait(3s)
  expect tab.texts(css(".gauges b")) == ["8:07 AM"]
  expect tab.texts(css(".turns [aria-current=true] b")) == ["Right onto East Ave"]

  tab.click("Play the route")
  tab.click("Tuesday")
  tab.click("Monday")
  wait(1s)
  expect tab.is_visible("Play the route") and tab.count(css(".truck")) == 0
}

test "the chart and the gauges agree during a stop in the yard" {
  var town = square_town()
  town.sweepers[0].settings.water_miles = 0.5
  town.post(right(4), sign(8, 9))
  town.post(right(1), sign(9, 10))
  tab = open_with(town)
  tab.type("Time of day", "530")
  expect tab.is_visible("Water 0%")

  // The tank is empty from 8:06 until the sweeper leaves at 9:00.
  points = tab.attribute(css("polyline.water"), "points") else ""
  expect points.contains("29160,100 32400,100 32400,0 32760,100")
}

test "clicking a direction goes to its moment" {
  tab = open_with(inside_posted())
  tab.click(css(".turns li:nth-child(3) .turn"))
  expect tab.texts(css(".gauges b")) == ["8:12 AM"]
}
