import test_tabs { css, open_tab, role }
import ./town/fixtures { inside_posted }
import ./visits { enter, open_with }

with test_tabs

test "the town is drawn with its posted curbs on the inside of the square" {
  tab = open_with(inside_posted())
  tab.click("Streets")
  expect tab.texts(css(".day-key b")) == ["4", "0", "0", "0", "0", "0", "0", "6"]
  expect tab.attribute(css(".curb.day-monday[x1='62']"), "y1") == "44"
}

test "a change can be undone and redone, and outlasts a reload" {
  tab = open_with(inside_posted())
  tab.click("Streets")
  enter(tab, "Town name", "Roundville")
  tab.click("Undo")
  expect tab.value("Town name") == "Squareton" and tab.is_disabled("Undo")
  tab.click("Redo")
  tab.reload()
  tab.click("Streets")
  expect tab.value("Town name") == "Roundville"
}

test "a damaged save opens the sample, and says so" {
  tab = open_tab("/")
  tab.store(:unsent, "project", "not a town")
  tab.reload()
  expect tab.has_text(role(:alert), "couldn't be read")
}
