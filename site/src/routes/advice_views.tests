import test_tabs { css, wait }
import ../town/fixtures { inside_posted, left, long_town, right, sign }
import ../visits { figure, open_with, saved_town }

with test_tabs

test "a sign that causes a detour is pointed out, and one click changes it" {
  var stray = inside_posted()
  for curb in [left(5), right(5)] { stray.post(curb, sign(13, 14)) }
  tab = open_with(stray)
  tab.click(css("[role=tab]:has(.warning)"))
  expect figure(tab, "Brushes up") == "1.0 mi"
  expect tab.texts(css(".advice hgroup > *"))
    == ["Spur Ct, 2 curbs", "Saves 1.0 mi a week with the brushes up"]
  expect tab.texts(css(".advice .sign-plate b")) == ["1–2 PM", "8–10 AM"]
  expect tab.attribute(css("#map .advised .run-number"), "transform")
    == "translate(3960 0) rotate(0)"

  tab.click("Change signs 1")
  wait(1s)
  expect saved_town(tab).sign_at(left(5)) == sign(8, 10)
  expect figure(tab, "Brushes up") == "0.0 mi" and tab.count(css(".advice")) == 0
}

test "a sign that causes a miss is pointed out, with what sweeping it would add" {
  var early = inside_posted()
  early.post(right(5), sign(3, 4))
  tab = open_with(early)
  tab.click(css("[role=tab]:has(.warning)"))
  expect tab.texts(css(".advice p")) == ["Misses 1 curb fewer each week, for 0.5 mi more driving"]
}

test "a change that saves a miss by sending out another sweeper says so" {
  var town = long_town(minutes: 40, sweepers: 2)
  for curb in [left(2), right(2)] { town.post(curb, sign(3, 4)) }
  tab = open_with(town)
  tab.click(css("[role=tab]:has(.warning)"))
  expect tab.texts(css(".advice p"))
    == ["Misses 2 curbs fewer each week", "Sends out 1 more sweeper each week"]
}
