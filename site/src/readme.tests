// The example in README.md, click for click.
import test_tabs { css, open_tab, wait }
import ./visits { click_map, figures }

with test_tabs

test "the README's example leads from a blank town to the sheet that it shows" {
  set_time_limit(3m)
  tab = open_tab("/")
  tab.click("New")
  tab.click("Blank town")

  tab.type("Name of the new street", "Main St")
  for x in [-1000, 1000] { click_map(tab, x, 0) }
  tab.click("Finish this street")
  tab.type("Name of the new street", "Elm St")
  for y in [0, 1000] { click_map(tab, 0, y) }
  tab.click("Finish this street")

  tab.click("Post signs")
  for x in [-50, 50] { click_map(tab, x, 500) }

  tab.click("Routes")
  wait(1s)
  expect figures(tab) == ["2 of 2", "0.4 mi", "0.4 mi", "0"]

  tab.click("Sheets")
  expect tab.is_enabled("Print 1 route")
  tab.set_printing(true)
  expect tab.texts(css(".turn time")) == ["7:59 AM", "8:00 AM", "8:02 AM", "8:05 AM", "8:06 AM"]
  expect tab.texts(css(".turn :is(b, small)")).chunks(2).map(line => line.join(": ")) == [
    "Leave the yard east on Main St: Brushes up 1,000 ft to Elm St",
    "Right onto Elm St: Sweep right curb 1,000 ft to the dead end (8–10 AM)",
    "Turn around on Elm St: Sweep right curb 1,000 ft to Main St (8–10 AM)",
    "Left onto Main St: Brushes up 1,000 ft to the yard",
    "Finish at the yard: Hopper 6% full, 93% of the water left",
  ]
}
