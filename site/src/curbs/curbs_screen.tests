import test_tabs { css, role, wait }
import ../town/fixtures { inside_posted, left, long_town, right, sign }
import ../town/pins { Pin }
import ../town/signs { Sign }
import ../visits { figures, open_with, save_form }

with test_tabs

test "each curb is listed once for each of its days, and leads to its block" {
  var town = inside_posted()
  town.post(right(2), Sign { ..sign(8, 10), days: [:monday, :friday] })
  town.post(left(5), sign(3, 4))
  tab = open_with(town)
  tab.click("Curbs")

  expect figures(tab) == ["5", "1", "2.5 mi", "1.5 mi"]
  expect tab.texts(css("td .badge")).join(",")
    == "Swept,Swept,Swept,Swept,Missed,Swept,No sign,No sign,No sign,No sign,No sign"
  expect tab.texts(css("tr:nth-child(2) td"))[..7]
    == ["Monday", "East Ave", "west", "North St to South St", "8–10 AM", "Swept", "8:06 AM"]

  tab.click(css("tr:has(.danger) button"))
  expect tab.value("Street name") == "Spur Ct"
}

test "a street's curbs sort together and are found together, however each is spelled" {
  var town = inside_posted()
  for (id, name) in [(1, "Oak  Loop"), (2, "Oak Ave"), (3, "oak loop")] {
    town.block(id).street = name
  }

  tab = open_with(town)
  tab.click("Curbs")
  tab.click(role(:button, "Street"))
  expect tab.texts(css("td:nth-child(2)"))[..3] == ["Oak Ave", "Oak Ave", "Oak Loop"]

  tab.type(css("[type=search]"), "Oak Loop")
  wait(1s)
  expect tab.texts(css("td:nth-child(2)")).sorted()
    == ["Oak Loop", "Oak Loop", "oak loop", "oak loop"]
}

test "with several sweepers, each curb that's swept says by which" {
  var town = long_town(minutes: 40, sweepers: 3)
  town.sweepers[0].days = []
  town.sweepers[2].name = "Old Blue"
  town.post(left(1), sign(3, 4))
  town.pins = [Pin { day: :monday, curbs: [right(2), left(2)], sweeper: 3 }]
  tab = open_with(town)
  tab.click("Curbs")

  expect figures(tab) == ["3", "1", "3.0 mi", "1.0 mi"]
  expect tab.texts(css("td:nth-child(2)")) == ["Main St", "Elm St", "Elm St", "Main St"]
  expect tab.texts(css("td:nth-child(7)")) == ["Sweeper 2", "Old Blue", "Old Blue", ""]
}

test "the table can be narrowed to one sweeper, until it's the only one" {
  set_time_limit(2m)
  tab = open_with(long_town(minutes: 40, sweepers: 2))
  for button in ["Curbs", "Filter by Sweeper", "Sweeper 2"] { tab.click(button) }
  expect tab.texts(css("td:nth-child(7)")) == ["Sweeper 2", "Sweeper 2"]
  tab.press("escape")
  save_form(tab, ["Remove Sweeper 2"])
  expect tab.count(css("tbody tr")) == 4 and not tab.is_visible("Filter by Sweeper")
}
