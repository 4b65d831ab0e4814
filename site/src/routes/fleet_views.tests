import test_tabs { BrowserTab, css, in_row, wait }
import ../plan/old_saves { old_long_town }
import ../town/fixtures { long_town, sign }
import ../visits { figure, open_save, open_with, save_form }

with test_tabs

fn totals(tab: BrowserTab) -> List<Text> { tab.texts(css(".panel > .figures dd")) }
fn statuses(tab: BrowserTab) -> List<Text> { tab.texts(css(".sweeper-list small")) }

fn directions_of(tab: BrowserTab, name: Str) -> List<Text> {
  tab.click(css(".picker button", text: name))
  tab.texts(css(".turn b"))
}

test "an old save has one sweeper, and a second takes the other street" {
  tab = open_save(old_long_town)
  main: List<Text> = [
    "Leave the yard east on Main St",
    "Turn around on Main St",
    "Finish at the yard",
  ]
  expect figure(tab, "Curbs") == "2 of 4" and tab.texts(css(".turn b")) == main
  expect tab.count(css(".sweepers, .sweeper-list")) == 0

  save_form(tab, ["Add a sweeper"])
  expect totals(tab) == ["4 of 4", "4.0 mi", "0.0 mi", "0"]
  expect statuses(tab) == ["8:00 AM to 8:30 AM", "8:00 AM to 8:30 AM"]
  expect tab.texts(css(".sweeper-list .sweeper-1 dd")) == ["2", "2.0 mi", "0.0 mi", "0"]
  expect tab.count(css(".sweepers, .sweeper-list")) == 2

  tab.click("Sweeper")
  tab.type(in_row("Sweeper 2", "Name"), "Old Blue")
  tab.click("Save")
  tab.reload()
  wait(1s)
  expect directions_of(tab, "Sweeper 1") == main
  expect directions_of(tab, "Old Blue")
    == ["Leave the yard west on Elm St", "Turn around on Elm St", "Finish at the yard"]
}

test "the map has each sweeper in its color, until one is chosen with its timeline" {
  var town = long_town(minutes: 40, sweepers: 3)
  town.sweepers[1].days = []
  tab = open_with(town)
  expect [0, 1, 2].map(i => tab.count(css("#map .one-color.sweeper-{i} .curb"))) == [2, 0, 2]
  expect tab.texts(css(".map-key li")) == ["Sweeper 1", "Sweeper 3", "Brushes up"]
  expect tab.count(css(".timeline, .turn, #map .run-number")) == 0

  tab.click("Show Sweeper 3, 8:00 AM to 8:30 AM")
  expect tab.texts(css(".panel hgroup > *")) == ["Monday · Sweeper 3", "8:00 AM to 8:30 AM"]
  expect totals(tab) == ["2", "2.0 mi", "0.0 mi", "0"]
  expect tab.count(css("#map .curb")) == 2 and tab.count(css("#map .one-color")) == 0
  tab.type("Time of day", "495")
  expect tab.texts(css(".gauges > *")) == ["8:15 AM", "Hopper 16%", "Water 80%"]

  // The other's route starts from the top, and the fleet is shown once the chosen one is gone.
  tab.click(css(".picker button", text: "Sweeper 1"))
  expect tab.texts(css(".gauges b")) == ["8:00 AM"]
  save_form(tab, ["Remove Sweeper 1"])
  expect statuses(tab) == ["Off on Monday", "8:00 AM to 8:30 AM"]
    and figure(tab, "Curbs") == "2 of 4"
}

test "the first sweeper that works goes out, and if none does, the misses say so" {
  tab = open_with(long_town(sweepers: 3))
  expect statuses(tab) == ["8:00 AM to 9:00 AM", "Stays in the yard", "Stays in the yard"]
  save_form(tab, ["Sweeper 1 works on Monday"])
  expect statuses(tab) == ["Off on Monday", "8:00 AM to 9:00 AM", "Stays in the yard"]
  expect figure(tab, "Curbs") == "4 of 4"

  save_form(tab, ["Sweeper 2 works on Monday", "Sweeper 3 works on Monday"])
  expect figure(tab, "Curbs") == "0 of 4"
  expect tab.texts(css(".misses li")).count(it => it.ends_with("No sweeper works on Monday.")) == 4
}

test "the misses go by the sweeper that comes nearest, which goes out once its shift allows" {
  (small, late) = each((0, 1), (1, 0))
  var town = long_town(sweepers: 2)
  town.sweepers[small].settings.water_miles = 0.5
  town.sweepers[late].settings.shift = sign(11, 15).hours
  tab = open_with(town)
  expect tab.texts(css(".misses li")).count(it => it.ends_with("don't fit in the shift.")) == 4

  tab.click("Sweeper")
  tab.type(in_row("Sweeper {late + 1}", "Shift from"), "6:00 AM")
  tab.click("Save")
  wait(1s)
  expect figure(tab, "Curbs") == "4 of 4" and statuses(tab)[small] == "Stays in the yard"
}
