import test_tabs { css, wait }
import ./town/fixtures { inside_posted, right }
import ./town/pins { Pin }
import ./visits { open_with, saved_town }

with test_tabs

test "a town that's downloaded opens again with the same routes" {
  tab = open_with(inside_posted())
  routes = tab.texts(css(".turn"))
  tab.click("Download")
  tab.click("New")
  tab.click("Blank town")
  tab.click("Replace")
  expect saved_town(tab).blocks.is_empty() and tab.is_visible("Draw a street")

  file = tab.downloads()[0]
  tab.add_file(file.name, "application/json", file.body)
  tab.type(css("[type=file]"), "Squareton sweeping.json")
  wait(1s)
  expect saved_town(tab) == inside_posted() and tab.texts(css(".turn")) == routes
}

test "a wrong file, or a change of mind, leaves the town alone" {
  tab = open_with(inside_posted())
  tab.add_file("other.json", "application/json", `{"cats": 3}`.bytes)
  tab.type(css("[type=file]"), "other.json")
  expect tab.is_visible("That isn't a town from this page, so nothing has changed.")

  tab.click("New")
  tab.click("Sample town")
  tab.click("Cancel")
  expect saved_town(tab) == inside_posted()
}

test "a pin that was edited by hand is cleaned up" {
  edited = Town { ..inside_posted(), pins: [Pin { day: :monday, curbs: [1, 9, 1, 2].map(right) }] }
  opened = read_project(json.encode(Project { town: edited })) else panic("it should be readable")
  expect opened.town.pins[0].curbs == [right(1), right(2)]
}

test "a new town isn't seen through the last one's zoom" {
  tab = open_with(inside_posted())
  for button in ["Streets", "Zoom in", "New", "Blank town", "Replace"] { tab.click(button) }
  expect tab.attribute(css("#map"), "viewBox") == "-2400 -1600 4800 3200"
}
