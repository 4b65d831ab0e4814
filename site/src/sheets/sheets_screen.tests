import test_tabs { css, wait }
import ../plan/driver { drive }
import ../town/fixtures {
  inside_posted, left, long_town, oak_loop, respelled_loop, right, sign, square_town,
}
import ../town/pins { Pin }
import ../town/signs { Hours, Sign }
import ../visits { figures, open_with, save_form }

with test_tabs

test "each day that has curbs gets a sheet, with its turns and what it misses" {
  var town = inside_posted()
  town.post(left(4), sign(9, 10, day: :friday))
  town.post(right(5), sign(3, 4, day: :friday))
  tab = open_with(town)
  tab.click("Sheets")
  expect tab.texts(css(".route-sheet h2")) == ["Monday sweeping route", "Friday sweeping route"]

  tab.type("Days to print", "Friday")
  expect tab.is_visible("Print 1 route") and tab.is_visible("Squareton · 9:00 AM to 9:12 AM")
  expect figures(tab) == ["1 of 2", "0.5 mi", "1.5 mi", "0"]
  expect tab.texts(css(".misses b")) == ["Spur Ct, south side, East Ave to the dead end."]
  expect tab.texts(css(".turn b")) == [
    "Leave the yard south on West Ave", "Left onto South St", "Left onto East Ave",
    "Left onto North St", "Finish at the yard",
  ]
}

test "a driver who follows the printed sheet sweeps each side of a loop once" {
  tab = open_with(oak_loop())
  tab.click("Sheets")
  (titles, details) = (tab.texts(css(".turn b")), tab.texts(css(".turn small")))
  passes = drive(oak_loop(), List.filled_by(titles.size, i => (titles[i], details[i])))
  expect passes.filter_map(pass => pass.swept).sorted_by(curb => (curb.block, Int(curb.side)))
    == [left(2), right(2), left(3), right(3), left(4), right(4)]
}

test "a fork is named even if its two sides are spelled differently" {
  tab = open_with(respelled_loop())
  tab.click("Sheets")
  expect tab.texts(css(".turn b"))[1] == "Continue on Oak Loop, right fork"
}

test "a printout has the sheets and none of the controls" {
  set_time_limit(2m)
  tab = open_with(inside_posted())
  tab.click("Sheets")
  expect tab.is_visible("Print 1 route") and tab.is_visible("Streets")
  tab.set_printing(true)
  expect not tab.is_visible("Print 1 route") and not tab.is_visible("Streets")
  expect tab.is_visible("Finish at the yard")
}

test "a town with no signs has nothing to print" {
  tab = open_with(square_town())
  tab.click("Sheets")
  expect tab.is_visible("There's nothing to print until some curbs have signs.")
}

test "a sheet that's out of date can't be printed while the new one is planned" {
  tab = open_with(inside_posted())
  tab.click("Sheets")
  tab.click("Sweeper")
  tab.type("Sweeping speed (mph)", "6")
  tab.click("Save")
  expect tab.count(css(".route-sheet")) == 0
  wait(1s)
  expect tab.is_visible("Squareton · 8:00 AM to 8:20 AM")
}

test "each sweeper that goes out gets a sheet, with its name and only its route" {
  var town = long_town(minutes: 40, sweepers: 3)
  town.pins = [Pin { day: :monday, curbs: [right(2), left(2)], sweeper: 2 }]
  tab = open_with(town)
  tab.click("Sheets")
  expect tab.texts(css(".whose")) == ["Sweeper 1", "Sweeper 2"] and tab.is_visible("Print 2 routes")
  expect tab.texts(css(".route-sheet:first-of-type .turn b"))
    == ["Leave the yard east on Main St", "Turn around on Main St", "Finish at the yard"]
  expect tab.texts(css(".route-sheet:last-of-type .turn b"))
    == ["Leave the yard west on Elm St", "Turn around on Elm St", "Finish at the yard"]
  expect tab.count(css(".route-sheet:last-of-type .curb")) == 2
  expect tab.texts(css(".route-sheet:last-of-type dd")) == ["2", "2.0 mi", "0.0 mi", "0"]

  tab.type("Sweepers to print", "Sweeper 3")
  expect tab.count(css(".route-sheet")) == 0 and tab.is_disabled("Print")
}

test "a day's misses are printed once, and one sweeper's week has just its own days" {
  var town = long_town(sweepers: 2)
  hours = Hours { from: 480, until: 500 }
  for curb in town.curbs() {
    town.post(curb, Sign { days: [:monday, :friday, :sunday], hours })
  }

  town.sweepers[0].days = [:monday, :friday]
  town.sweepers[1].days = [:monday]
  tab = open_with(town)
  tab.click("Sheets")
  expect tab.texts(css(".route-sheet h2")) == [
    "Monday sweeping route", "Monday sweeping route", "Monday's missed curbs",
    "Friday sweeping route", "Friday's missed curbs", "Sunday's missed curbs",
  ]
  expect tab.texts(css(".misses h3")) == ["2 curbs missed", "3 curbs missed", "4 curbs missed"]
  expect tab.count(css(".map .missed")) == 9

  tab.type("Sweepers to print", "Sweeper 2")
  expect tab.texts(css(".route-sheet h2")) == ["Monday sweeping route", "Monday's missed curbs"]
  expect tab.texts(css(".whose")) == ["Sweeper 2"]
}

test "there's one sheet if one sweeper goes out, and just the misses if nobody works" {
  tab = open_with(long_town(sweepers: 3))
  tab.click("Sheets")
  expect tab.texts(css(".whose")) == ["Sweeper 1"] and tab.count(css(".route-sheet")) == 1

  save_form(tab, [
    "Sweeper 1 works on Monday",
    "Sweeper 2 works on Monday",
    "Sweeper 3 works on Monday",
  ])
  expect tab.texts(css(".route-sheet h2")) == ["Monday's missed curbs"] and tab.is_enabled("Print")
  expect tab.texts(css(".misses li")).map(it => it.ends_with("No sweeper works on Monday."))
    == List.filled(4, true)
}
