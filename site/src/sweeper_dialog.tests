import test_tabs { BrowserTab, css, open_tab, wait }
import ./town/fixtures { inside_posted, sign }
import ./town/sweeper { Settings }
import ./visits { open_with, saved_town }

with test_tabs

test "every setting is saved, and the route follows" {
  tab = open_with(inside_posted())
  tab.click("Sweeper")
  tab.type("Curb miles per hopper", "9")
  tab.type("Curb miles per tank", "1.5")
  tab.type("Sweeping speed (mph)", "6")
  tab.type("Driving speed (mph)", "30")
  tab.type("Minutes to dump and refill", "20")
  tab.type("Shift from", "9:00 AM")
  tab.click(css("dialog [type=checkbox]"))
  tab.click("Save")
  wait(1s)
  expect saved_town(tab).sweepers[0].settings == Settings {
    sweeping_mph: 6,
    driving_mph: 30,
    hopper_miles: 9.0,
    water_miles: 1.5,
    yard_minutes: 20,
    shift: sign(9, 15).hours,
    can_u_turn: true,
  }

  // That's 20 minutes of sweeping, 20 in the yard, and a block there and back at a minute each.
  expect tab.is_visible("9:00 AM to 9:42 AM")
}

test "a speed of zero isn't saved, and a form that's canceled is forgotten" {
  tab = open_with(inside_posted())
  tab.click("Sweeper")
  tab.type("Driving speed (mph)", "25")
  tab.type("Sweeping speed (mph)", "0")
  tab.click("Save")
  tab.click("Cancel")
  expect tab.is_disabled("Undo")
  tab.click("Sweeper")
  expect tab.value("Driving speed (mph)") == "15"
}

fn two_open_forms() -> (BrowserTab, BrowserTab) {
  (first, second) = (open_with(inside_posted()), open_tab("/"))
  first.click("Sweeper")
  second.click("Sweeper")
  (first, second)
}

test "saving the form keeps what another tab has saved meanwhile" {
  (first, second) = two_open_forms()
  second.type("Curb miles per tank", "3")
  second.click("Save")
  first.type("Minutes to dump and refill", "20")
  first.click("Save")
  expect saved_town(first).sweepers[0].settings
    == Settings { ..inside_posted().sweepers[0].settings, water_miles: 3.0, yard_minutes: 20 }
}

test "a shift that would end before the other tab's start is saved as this form shows it" {
  (first, second) = two_open_forms()
  second.type("Shift from", "1:00 PM")
  second.click("Save")
  first.type("Shift until", "11:00 AM")
  first.click("Save")
  expect saved_town(first).sweepers[0].settings.shift == sign(6, 11).hours
}

table Setting | label: Str                   | first_value: Str | second_value: Str {
  hopper      | "Curb miles per hopper"      | "7.5"            | "8.5"
  tank        | "Curb miles per tank"        | "2.5"            | "3.5"
  sweeping    | "Sweeping speed (mph)"       | "6"              | "7"
  driving     | "Driving speed (mph)"        | "20"             | "25"
  dumping     | "Minutes to dump and refill" | "20"             | "25"
  start       | "Shift from"                 | "7:00 AM"        | "8:00 AM"
  end         | "Shift until"                | "1:00 PM"        | "2:00 PM"
  u_turns     | ""                           | ""               | ""
}

fn change(tab: BrowserTab, setting: Setting, value: Str) {
  if setting == :u_turns {
    tab.click(css("dialog [type=checkbox]"))
  } else {
    tab.type(setting.label, value)
  }
}

test "two forms that are open at once do what they would have done one after the other" {
  set_time_limit(2m)
  mine = each(Setting.all)

  // A second click on the box would take back the first.
  theirs = Setting.all.filter(setting => setting != :u_turns or mine != :u_turns)
  saved = [true, false].map(is_left_open => {
    (first, second) = (open_with(inside_posted()), open_tab("/"))
    if is_left_open { first.click("Sweeper") }
    second.click("Sweeper")
    for setting in theirs { change(second, setting, setting.second_value) }
    second.click("Save")
    second.close()
    if not is_left_open { first.click("Sweeper") }
    change(first, mine, mine.first_value)
    first.click("Save")
    sweeper = saved_town(first).sweepers[0].settings
    first.close()
    sweeper
  })

  expect saved[0] == saved[1]
}
