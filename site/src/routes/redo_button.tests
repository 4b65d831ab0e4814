import test_tabs { BrowserTab, css, wait }
import ../plan/helpers { out_and_back }
import ../plan/lineup { alone }
import ../plan/problem { Stop }
import ../plan/project { Project }
import ../town/fixtures { at, hill_rd, inside_posted, left, long_town, right, sign, star_town }
import ../town/pins { Pin }
import ../town/town { Town }
import ../visits { enter, figure, open_project, open_with, saved_project, saved_town }

with test_tabs

// It goes round the square once for each curb, and the pin accounts for just one extra lap.
fn wasteful_project() -> Project {
  var wasteful = Project { town: inside_posted() }
  wasteful.town.pins = [Pin { day: :monday, curbs: [right(3), right(2)] }]
  wasteful.settle(:monday, alone([4, 3, 2, 1].map(id => Stop.curb(right(id)))))
  wasteful
}

fn redo_rest_in(tab: BrowserTab) {
  tab.click("Redo the rest")
  wait(1s)
}

test "redoing the rest shortens the route round its pin, and can be undone" {
  tab = open_project(wasteful_project())
  expect figure(tab, "Brushes up") == "6.0 mi"
  redo_rest_in(tab)
  expect tab.is_visible("Monday's new route has 4.0 mi less with the brushes up.")
  expect figure(tab, "Brushes up") == "2.0 mi"

  redo_rest_in(tab)
  expect tab.is_visible("No better route turned up, so Monday's stays as it is.")
  tab.click("Undo")
  wait(1s)
  expect figure(tab, "Brushes up") == "6.0 mi"
}

test "a redone route outlasts a reload, and the town and a wasteful Friday are left alone" {
  var before = wasteful_project()
  for id in 1..=2 { before.town.post(left(id), sign(8, 10, day: :friday)) }
  before.settle(:friday, alone([:curb(left(1)), :curb(left(2))]))
  tab = open_project(before)
  redo_rest_in(tab)
  offered = tab.texts(css(".turn"))

  tab.reload()
  wait(1s)
  expect tab.texts(css(".turn")) == offered and figure(tab, "Brushes up") == "2.0 mi"
  expect saved_town(tab) == before.town
  expect saved_project(tab).order_on(:friday) == before.order_on(:friday)

  monday = saved_project(tab).order_on(:monday)
  tab.click("Friday")
  redo_rest_in(tab)
  expect saved_project(tab).order_on(:friday).lineup.of(1) == [:curb(left(2)), :curb(left(1))]
  expect saved_project(tab).order_on(:monday) == monday
}

test "a change that's made while Redo the rest searches isn't lost" {
  tab = open_project(wasteful_project())
  tab.click("Redo the rest")
  tab.click("Streets")
  enter(tab, "Town name", "Roundville")
  wait(1s)
  expect saved_town(tab).name == "Roundville"
}

test "a day that has a posted curb can be redone, even if none is swept" {
  tab = open_with(Town { ..hill_rd(), yard: each(hill_rd().yard, none) })
  redo_rest_in(tab)
  expect tab.is_visible("No better route turned up, so Monday's stays as it is.")

  tab.click("Tuesday")
  expect tab.is_disabled("Redo the rest")
}

test "redoing a fleet's day moves curbs between sweepers, and can spare one" {
  var shared = Project { town: long_town(sweepers: 2) }
  var lineup = alone(out_and_back([1]))
  lineup.set(2, out_and_back([2]))
  shared.settle(:monday, lineup)
  tab = open_project(shared)
  redo_rest_in(tab)
  expect tab.is_visible("Monday's new plan sends out 1 sweeper fewer.")
  expect [1, 2].map(id => saved_project(tab).order_on(:monday).lineup.of(id).size) == [4, 0]
}

// Monday's order is saved as up to date, so the page shows it until it's redone.
fn open_with_order(town: Town, stops: List<Stop>) -> BrowserTab {
  var project = Project { town }
  project.settle(:monday, alone(stops))
  open_project(project)
}

test "Redo the rest says when all it saves is a trip to the yard" {
  tab = open_with_order(long_town(), out_and_back([1]) + [:yard] + out_and_back([2]))
  expect figure(tab, "Yard trips") == "1"
  redo_rest_in(tab)
  expect tab.is_visible("Monday's new route has fewer trips to the yard.")
  expect figure(tab, "Yard trips") == "0"
}

test "Redo the rest says how many more curbs it sweeps" {
  var town = long_town(minutes: 30)
  town.block(1).line.to = at(10_560, 0)
  town.post(left(1), none)
  tab = open_with_order(town, [:curb(right(1))])
  expect figure(tab, "Curbs") == "1 of 3"
  redo_rest_in(tab)
  expect tab.is_visible("Monday's new route sweeps 1 more curb.")
  expect figure(tab, "Curbs") == "2 of 3" and figure(tab, "Brushes up") == "0.0 mi"
}

test "Redo the rest says when it keeps a pin that was broken" {
  stops = out_and_back([2, 1]) + [:yard] + out_and_back([4, 3]) + [:yard] + out_and_back([6, 5])
  tab = open_with_order(star_town(), stops)
  expect tab.is_visible("1 not kept")
  redo_rest_in(tab)
  expect tab.is_visible("Monday's new route keeps more of the pins.")
  expect not tab.is_visible("1 not kept")
}
