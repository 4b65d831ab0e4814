import json
import test_tabs { BrowserTab, css, in_row, open_tab, role, wait }
import ./plan/project { Project }
import ./town/fixtures { inside_posted, long_town, sign }
import ./town/signs { Day }
import ./town/sweeper { Settings }
import ./town/town { Town }
import ./visits { open_with, saved_project, saved_town }

with test_tabs

test "every setting in the Sweeper form is saved, and the route follows" {
  tab = open_with(inside_posted())
  tab.click("Sweeper")
  tab.type("Curb miles per hopper", "9")
  tab.type("Curb miles per tank", "1.5")
  tab.type("Sweeping speed (mph)", "6")
  tab.type("Driving speed (mph)", "30")
  tab.type("Minutes to dump and refill", "20")
  tab.type("Shift from", "9:00 AM")
  tab.click(css("dialog [type=checkbox]"))
  tab.click("Save")
  wait(1s)
  expect saved_town(tab).sweepers[0].settings == Settings {
    sweeping_mph: 6,
    driving_mph: 30,
    hopper_miles: 9.0,
    water_miles: 1.5,
    yard_minutes: 20,
    shift: sign(9, 15).hours,
    can_u_turn: true,
  }

  // That's 20 minutes of sweeping, 20 in the yard, and a block there and back at a minute each.
  expect tab.is_visible("9:00 AM to 9:42 AM")
}

test "a speed of zero isn't saved, and a form that's canceled is forgotten" {
  tab = open_with(inside_posted())
  tab.click("Sweeper")
  tab.type("Driving speed (mph)", "25")
  tab.type("Sweeping speed (mph)", "0")
  tab.click("Save")
  tab.click("Cancel")
  expect tab.is_disabled("Undo")
  tab.click("Sweeper")
  expect tab.value("Driving speed (mph)") == "15"
}

fn two_open_forms(town: Town) -> (BrowserTab, BrowserTab) {
  (first, second) = (open_with(town), open_tab("/"))
  first.click("Sweeper")
  second.click("Sweeper")
  (first, second)
}

test "saving the form keeps what another tab has saved meanwhile" {
  (first, second) = two_open_forms(inside_posted())
  second.type("Curb miles per tank", "3")
  second.click("Save")
  first.type("Minutes to dump and refill", "20")
  first.click("Save")
  expect saved_town(first).sweepers[0].settings
    == Settings { ..inside_posted().sweepers[0].settings, water_miles: 3.0, yard_minutes: 20 }
}

test "a shift that would end before the other tab's start is saved as this form shows it" {
  (first, second) = two_open_forms(inside_posted())
  second.type("Shift from", "1:00 PM")
  second.click("Save")
  first.type("Shift until", "11:00 AM")
  first.click("Save")
  expect saved_town(first).sweepers[0].settings.shift == sign(6, 11).hours
}

table Setting | label: Str                   | first_value: Str | second_value: Str {
  hopper      | "Curb miles per hopper"      | "7.5"            | "8.5"
  tank        | "Curb miles per tank"        | "2.5"            | "3.5"
  sweeping    | "Sweeping speed (mph)"       | "6"              | "7"
  driving     | "Driving speed (mph)"        | "20"             | "25"
  dumping     | "Minutes to dump and refill" | "20"             | "25"
  start       | "Shift from"                 | "7:00 AM"        | "8:00 AM"
  end         | "Shift until"                | "1:00 PM"        | "2:00 PM"
  u_turns     | ""                           | ""               | ""
}

fn change(tab: BrowserTab, setting: Setting, value: Str) {
  if setting == :u_turns {
    tab.click(css("dialog [type=checkbox]"))
  } else {
    tab.type(setting.label, value)
  }
}

test "two forms that are open at once do what they would have done one after the other" {
  set_time_limit(2m)
  mine = each(Setting.all)

  // A second click on the box would take back the first.
  theirs = Setting.all.filter(setting => setting != :u_turns or mine != :u_turns)
  saved = [true, false].map(is_left_open => {
    (first, second) = (open_with(inside_posted()), open_tab("/"))
    if is_left_open { first.click("Sweeper") }
    second.click("Sweeper")
    for setting in theirs { change(second, setting, setting.second_value) }
    second.click("Save")
    second.close()
    if not is_left_open { first.click("Sweeper") }
    change(first, mine, mine.first_value)
    first.click("Save")
    sweeper = saved_town(first).sweepers[0].settings
    first.close()
    sweeper
  })

  expect saved[0] == saved[1]
}

fn names_in(tab: BrowserTab) -> List<Text> { saved_town(tab).sweepers.map(it => it.name) }

test "a new sweeper copies the last one, up to four, and one Undo takes back a save" {
  tab = open_with(long_town())
  tab.click("Sweeper")
  expect not tab.is_visible("Remove Sweeper 1")
  tab.click("Add a sweeper")
  tab.type(in_row("Sweeper 2", "Curb miles per tank"), "2")
  tab.click("Sweeper 2 works on Friday")
  tab.click("Add a sweeper")
  tab.click("Remove Sweeper 1")
  tab.click("Add a sweeper")
  tab.click("Add a sweeper")
  expect tab.is_disabled("Add a sweeper")
  tab.click("Save")
  wait(1s)
  expect names_in(tab) == ["Sweeper 2", "Sweeper 3", "Sweeper 4", "Sweeper 5"]
  expect saved_town(tab).sweepers.all(it => {
    it.settings == Settings { water_miles: 2.0 }
      and it.days == Day.all.filter(day => day != :friday)
  })

  tab.click("Undo")
  expect saved_town(tab) == long_town()
}

test "a sweeper's name that's blank, or matches another's, is refused" {
  tab = open_with(long_town(sweepers: 2))
  tab.click("Sweeper")
  name = css(".card:nth-child(2) .sweeper-name input")
  tab.type(name, "sweeper  1")
  tab.click("Save")
  expect tab.texts(role(:alert)) == ["There's already a sweeper named Sweeper 1."]
  tab.type(name, "  ")
  tab.click("Save")
  expect tab.texts(role(:alert)) == ["Each sweeper needs a name."]
  expect names_in(tab) == ["Sweeper 1", "Sweeper 2"]

  tab.type(name, " Old Blue ")
  tab.click("Save")
  expect names_in(tab) == ["Sweeper 1", "Old Blue"]
}

test "saving the form doesn't bring back a sweeper that another tab removed" {
  (first, second) = two_open_forms(long_town(sweepers: 3))
  second.click("Remove Sweeper 2")
  second.click("Save")
  first.type(in_row("Sweeper 2", "Curb miles per tank"), "2")
  first.type(in_row("Sweeper 3", "Curb miles per tank"), "3")
  first.click("Save")
  expect saved_town(first).sweepers.map(it => "{it.name}: {it.settings.water_miles}")
    == ["Sweeper 1: 5.0", "Sweeper 3: 3.0"]
}

test "saving the form doesn't change another tab's new sweeper that took a removed one's name" {
  (first, second) = two_open_forms(long_town(sweepers: 2))
  for button in ["Remove Sweeper 2", "Add a sweeper", "Save"] { second.click(button) }
  first.type(in_row("Sweeper 2", "Curb miles per tank"), "2")
  first.click("Save")
  expect saved_town(first).sweepers.map(it => it.settings) == [Settings {}, Settings {}]
}

test "two tabs' changes to one sweeper's name and days are both kept" {
  (first, second) = two_open_forms(long_town(sweepers: 1))
  second.click("Sweeper 1 works on Monday")
  second.type("Name", "Old Blue")
  second.click("Save")
  first.click("Sweeper 1 works on Sunday")
  first.click("Save")
  expect saved_town(first).sweepers.map(it => (it.name, it.days)) == [("Old Blue", Day.all[1..6])]
}

test "two tabs can't leave a town with no sweeper" {
  (first, second) = two_open_forms(long_town(sweepers: 2))
  for button in ["Remove Sweeper 1", "Save"] { second.click(button) }
  for button in ["Remove Sweeper 2", "Save"] { first.click(button) }
  expect first.has_text(role(:alert), "a town needs at least one")
  expect first.value("Name") == "Sweeper 2" and names_in(first) == ["Sweeper 2"]
}

test "two tabs can't leave five sweepers or two of one name, and the form then shows them all" {
  (first, second) = two_open_forms(long_town(sweepers: 3))
  for tab in [second, first] {
    tab.click("Add a sweeper")
    tab.click("Save")
  }

  expect first.has_text(role(:alert), "can have only 4") and first.count(css("dialog .card")) == 5
  for button in ["Remove Sweeper 1", "Save"] { first.click(button) }
  expect first.texts(role(:alert)) == ["There's already a sweeper named Sweeper 4."]
  first.type(css(".card:last-child .sweeper-name input"), "Spare")
  first.click("Save")
  expect names_in(first) == ["Sweeper 2", "Sweeper 3", "Sweeper 4", "Spare"]
}

test "the fleet is changed from the routes on show, even if another tab left them unsaved" {
  tab = open_with(inside_posted())
  tab.store(:unsent, "project", json.encode(Project { town: long_town() }))
  wait(1s)
  expect saved_project(tab).order_on(:monday).lineup.of(1).is_empty()
  for button in ["Sweeper", "Add a sweeper", "Save"] { tab.click(button) }
  expect saved_project(tab).order_on(:monday).is_stale
  expect saved_project(tab).order_on(:monday).lineup.of(1).size == 4
}
