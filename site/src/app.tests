import test_tabs { css, open_tab, role, wait }
import ./town/fixtures { inside_posted, long_town, with_sweepers }
import ./town/town { Town }
import ./visits { enter, figures, open_save, open_with, saved_project }

with test_tabs

test "a first visit shows the sample, with each day's figures and its five costly signs" {
  set_time_limit(3m)
  tab = open_tab("/")
  wait(1s)
  expect tab.texts(css(".figures dt")) == ["Curbs", "Sweeping", "Brushes up", "Yard trips"]
  shown = ["Monday", "Tuesday", "Wednesday", "Thursday", "Friday"].map(day => {
    tab.click(day)
    figures(tab)
  })

  expect shown == [
    ["56 of 56", "6.5 mi", "2.8 mi", "1"],
    ["40 of 40", "4.8 mi", "3.8 mi", "1"],
    ["28 of 28", "3.4 mi", "3.5 mi", "0"],
    ["42 of 44", "5.0 mi", "3.6 mi", "1"],
    ["34 of 34", "4.0 mi", "2.6 mi", "0"],
  ]

  tab.click(role(:tab, "Costly signs 5"))
  expect tab.texts(css(".advice h3")).map(title => "{title.cut(',').0}")
    == ["Heron Ct", "9th Ave", "Quarry Ln", "Mill St", "4th Ave"]
}

test "the town is drawn with its posted curbs on the inside of the square" {
  tab = open_with(inside_posted())
  tab.click("Streets")
  expect tab.texts(css(".day-key b")) == ["4", "0", "0", "0", "0", "0", "0", "6"]
  expect tab.attribute(css(".curb.day-monday[x1='62']"), "y1") == "44"
}

test "a change can be undone and redone, and outlasts a reload" {
  tab = open_with(inside_posted())
  tab.click("Streets")
  enter(tab, "Town name", "Roundville")
  tab.click("Undo")
  expect tab.value("Town name") == "Squareton" and tab.is_disabled("Undo")
  tab.click("Redo")
  tab.reload()
  tab.click("Streets")
  expect tab.value("Town name") == "Roundville"
}

test "a damaged save opens the sample, and says so" {
  tab = open_save("not a town")
  expect tab.has_text(role(:alert), "couldn't be read")
}

test "every screen fits a phone" {
  set_time_limit(2m)
  var fleet = with_sweepers(inside_posted(), 4)
  fleet.sweepers[0].name = "The-old-blue-truck-that-the-county-lent-us-in-the-spring"
  tab = open_with(each(inside_posted(), fleet))
  tab.resize(390, 800)
  for screen in Screen.all {
    tab.click(role(:tab, screen.label))
    expect not tab.overflows_horizontally(css("html"))
      and not tab.overflows_horizontally(css("main"))
  }
}

test "a town with no streets gets a sentence in place of each list" {
  tab = open_with(Town {})
  expect tab.is_visible("No curb is posted for Monday. Signs are put up under Streets.")
  expect tab.is_disabled("Redo the rest")
  tab.click(role(:tab, "Curbs"))
  expect tab.is_visible("There are no streets yet.")
}

test "clicking about at random breaks nothing" {
  set_time_limit(5m)
  open_with(each(inside_posted(), long_town(minutes: 40, sweepers: 3))).run_random_steps(80)
}

test "a one-way arrow points with the traffic" {
  var town = inside_posted()
  town.block(1).traffic = :backward_only
  expect open_with(town).attribute(css("#map .one-way"), "transform")
    == "translate(1320 0) rotate(180)"
}

test "the orders that the planner finds are saved with the town" {
  saved = saved_project(open_with(inside_posted())).order_on(:monday)
  expect saved.lineup.of(1).size == 4 and not saved.is_stale
}
