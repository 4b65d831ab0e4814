import test_tabs { css, wait }
import ../plan/lineup { alone }
import ../plan/problem { Stop }
import ../plan/project { Project }
import ../town/fixtures { hill_rd, inside_posted, left, long_town, right, sign }
import ../town/pins { Pin }
import ../town/town { Town }
import ../visits { enter, figure, open_project, open_with, saved_project, saved_town }

with test_tabs

// It goes round the square once for each curb, and the pin accounts for just one extra lap.
fn wasteful_project() -> Project {
  var wasteful = Project { town: inside_posted() }
  wasteful.town.pins = [Pin { day: :monday, curbs: [right(3), right(2)] }]
  wasteful.settle(:monday, alone([4, 3, 2, 1].map(id => Stop.curb(right(id)))))
  wasteful
}

test "redoing the rest shortens the route round its pin, and can be undone" {
  tab = open_project(wasteful_project())
  expect figure(tab, "Brushes up") == "6.0 mi"
  tab.click("Redo the rest")
  wait(1s)
  expect tab.is_visible("Monday's new route has 4.0 mi less with the brushes up.")
  expect figure(tab, "Brushes up") == "2.0 mi"

  tab.click("Redo the rest")
  wait(1s)
  expect tab.is_visible("No better route turned up, so Monday's stays as it is.")
  tab.click("Undo")
  wait(1s)
  expect figure(tab, "Brushes up") == "6.0 mi"
}

test "the new route outlasts a reload, and the town and a wasteful Friday are left alone" {
  var before = wasteful_project()
  for id in 1..=2 { before.town.post(left(id), sign(8, 10, day: :friday)) }
  before.settle(:friday, alone([:curb(left(1)), :curb(left(2))]))
  tab = open_project(before)
  tab.click("Redo the rest")
  wait(1s)
  offered = tab.texts(css(".turn"))

  tab.reload()
  wait(1s)
  expect tab.texts(css(".turn")) == offered and figure(tab, "Brushes up") == "2.0 mi"
  expect saved_town(tab) == before.town
  expect saved_project(tab).order_on(:friday) == before.order_on(:friday)

  monday = saved_project(tab).order_on(:monday)
  tab.click("Friday")
  tab.click("Redo the rest")
  wait(1s)
  expect saved_project(tab).order_on(:friday).lineup.of(1) == [:curb(left(2)), :curb(left(1))]
  expect saved_project(tab).order_on(:monday) == monday
}

test "a change that's made during the search isn't lost" {
  tab = open_project(wasteful_project())
  tab.click("Redo the rest")
  tab.click("Streets")
  enter(tab, "Town name", "Roundville")
  wait(1s)
  expect saved_town(tab).name == "Roundville"
}

test "a day that has a posted curb can be redone, even if none is swept" {
  tab = open_with(Town { ..hill_rd(), yard: each(hill_rd().yard, none) })
  tab.click("Redo the rest")
  wait(1s)
  expect tab.is_visible("No better route turned up, so Monday's stays as it is.")

  tab.click("Tuesday")
  expect tab.is_disabled("Redo the rest")
}

test "redoing a fleet's day moves curbs between sweepers, and can spare one" {
  var shared = Project { town: long_town(sweepers: 2) }
  var lineup = alone([:curb(right(1)), :curb(left(1))])
  lineup.set(2, [:curb(right(2)), :curb(left(2))])
  shared.settle(:monday, lineup)
  tab = open_project(shared)
  tab.click("Redo the rest")
  wait(1s)
  expect tab.is_visible("Monday's new plan sends out 1 sweeper fewer.")
  expect [1, 2].map(id => saved_project(tab).order_on(:monday).lineup.of(id).size) == [4, 0]
}
