// Steps that the page tests share.
import json
import test_tabs { BrowserTab, css, open_tab, wait }
import ./plan/project { Project }
import ./town/town { Town }

pub fn open_with(town: Town) -> BrowserTab { open_project(Project { town }) }

pub fn open_project(project: Project) -> BrowserTab { open_save(json.encode(project)) }

// Opens the page in a browser that has this text as its save.
pub fn open_save(text: Str) -> BrowserTab {
  tab = open_tab("/")
  tab.store(:unsent, "project", text)
  tab.reload()
  wait(1s)
  tab
}

pub fn open_file(tab: BrowserTab, project: Project) { choose_file(tab, json.encode(project)) }

// Chooses a file that has this text, under Open.
pub fn choose_file(tab: BrowserTab, text: Str) {
  tab.add_file("town.json", "application/json", text.bytes)
  tab.type(css("[type=file]"), "town.json")
  wait(1s)
}

pub fn saved_town(tab: BrowserTab) -> Town { saved_project(tab).town }

pub fn saved_project(tab: BrowserTab) -> Project {
  text = tab.stored(:unsent, "project") else panic("nothing is saved")
  json.try_decode<Project>(text) else panic("what's saved can't be read")
}

// The values of every figure that's shown. A day's are its curbs, sweeping, brushes up and yard
// trips.
pub fn figures(tab: BrowserTab) -> List<Text> { tab.texts(css(".figures dd")) }

// The first figure that has this label, such as "Brushes up".
pub fn figure(tab: BrowserTab, label: Str) -> Text {
  at = tab.texts(css(".figures dt")).find(label) else panic("no figure is labeled {label}")
  figures(tab)[at]
}

pub fn point_to(tab: BrowserTab, x: Int, y: Int) { tab.point_at(css("#map"), F64(x), F64(y)) }

pub fn click_map(tab: BrowserTab, x: Int, y: Int) {
  point_to(tab, x, y)
  tab.pointer_down()
  tab.pointer_up()
}

pub fn drag_map(tab: BrowserTab, from: (Int, Int), to: (Int, Int)) {
  point_to(tab, from.0, from.1)
  tab.pointer_down()
  point_to(tab, to.0, to.1)
  tab.pointer_up()
}

pub fn tap_map(tab: BrowserTab, x: Int, y: Int) {
  tab.finger_down(css("#map"), F64(x), F64(y))
  tab.finger_up()
}

pub fn enter(tab: BrowserTab, field: Str, text: Str) {
  tab.type(field, text)
  tab.press("enter")
}

// Presses these buttons in the Sweeper form, and waits for the routes.
pub fn save_form(tab: BrowserTab, buttons: [Str]) {
  tab.click(css(".top-bar [aria-label=Sweeper]"))
  for button in buttons { tab.click(button) }
  tab.click("Save")
  wait(1s)
}
