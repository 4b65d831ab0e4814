// What becomes of a name that's typed, if the map is pressed before Enter is.
import test_tabs { BrowserTab, css, role }
import ./town/fixtures { bypass_town, left, right }
import ./town/pins { Pin }
import ./town/sample { sample_town }
import ./town/town { Town }
import ./visits { click_map, open_with, saved_town, tap_map }

with test_tabs

test "a street's name is kept when the next block is tapped, in one step for Undo" {
  set_time_limit(2m)
  tab = open_with(sample_town())
  tab.click("Streets")
  tap_map(tab, 330, 560)
  expect tab.value("Street name") == "Maple St"
  tab.type("Street name", "Pine St")
  tap_map(tab, 330, 1120)
  expect saved_town(tab).blocks.values().filter(it => it.is_on("Pine St")).map(it => it.line.from.y)
    == [560]
  expect tab.texts(css(".panel h2")) == ["Church St"] and tab.value("Street name") == "Church St"

  tab.click("Undo")
  expect saved_town(tab) == sample_town() and tab.is_disabled("Undo")
}

test "the town's name is kept when the map is tapped" {
  set_time_limit(2m)
  tab = open_with(sample_town())
  tab.click("Streets")
  tab.type("Town name", "Lakeside")
  tap_map(tab, 330, 560)
  expect saved_town(tab).name == "Lakeside" and tab.value("Street name") == "Maple St"
}

test "a phone's map holds still for the tap, though it's been scrolled partly out of sight" {
  set_time_limit(2m)
  tab = open_with(bypass_town())
  tab.resize(390, 500)
  tab.click("Streets")
  tab.type("Town name", "Lakeside")
  tab.scroll_by("Town name", 0.0, 200.0)
  expect tab.bounding_box(css("#map")).y < 0.0
  tap_map(tab, 1980, 1320)
  expect saved_town(tab).name == "Lakeside" and tab.texts(css(".panel h2")) == ["Mill St"]
}

// Each field that's beside a map, and saves what's typed only when it's left.
table Field    | label: Str {
  town         | "Town name"
  block        | "Street name"
  whole_street | "Street name"
  pin          | "Name of pin 1"
}

fn Field.show(self, tab: BrowserTab) {
  if self == :pin { return tab.click(role(:tab, "Pins 1")) }

  tab.click("Streets")
  tab.click("Select")
  if self != :town { click_map(tab, 660, 0) }
  if self == :whole_street { tab.click("Change all 3 blocks") }
}

fn Field.set(self, edit town: Town, text: Str) {
  match self {
    :town => town.name = text
    :block => town.block(1).street = text
    :whole_street => for id in 1..=3 { town.block(id).street = text }
    :pin => town.pins[0].note = text
  }
}

test "what's typed in any field is kept, and nothing else changes, wherever a map is pressed" {
  set_time_limit(4m)
  field = each(Field.all)
  var town = bypass_town()
  town.pins = [Pin { day: :monday, curbs: [right(3), left(3)] }]
  tab = open_with(town)

  // These are a block, a corner and open ground.
  for (x, y) in [(1320, 300), (2640, 0), (1980, 300)] {
    for how in ["Clicked", "Tapped"] {
      field.show(tab)
      tab.type(field.label, "{how} {x}")
      if how == "Tapped" { tap_map(tab, x, y) } else { click_map(tab, x, y) }
      field.set(edit town, "{how} {x}")
      expect saved_town(tab) == town
    }
  }
}
