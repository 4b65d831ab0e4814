// What becomes of a name that's typed, if the map is pressed before Enter is.
import test_tabs { css }
import ./town/sample { sample_town }
import ./visits { open_with, saved_town, tap_map }

with test_tabs

test "a street's name is kept when the next block is tapped, in one step for Undo" {
  set_time_limit(2m)
  tab = open_with(sample_town())
  tab.click("Streets")
  tap_map(tab, 330, 560)
  expect tab.value("Street name") == "Maple St"
  tab.type("Street name", "Pine St")
  tap_map(tab, 330, 1120)
  expect saved_town(tab).blocks.values().filter(it => it.is_on("Pine St")).map(it => it.line.from.y)
    == [560]
  expect tab.texts(css(".panel h2")) == ["Church St"] and tab.value("Street name") == "Church St"

  tab.click("Undo")
  expect saved_town(tab) == sample_town() and tab.is_disabled("Undo")
}

test "and so is the town's" {
  set_time_limit(2m)
  tab = open_with(sample_town())
  tab.click("Streets")
  tab.type("Town name", "Lakeside")
  tap_map(tab, 330, 560)
  expect saved_town(tab).name == "Lakeside" and tab.value("Street name") == "Maple St"
}
