// Steps that the page tests share.
import json
import test_tabs { BrowserTab, css, open_tab, wait }
import ./plan/project { Project }
import ./town/town { Town }

pub fn open_with(town: Town) -> BrowserTab { open_project(Project { town }) }

pub fn open_project(project: Project) -> BrowserTab {
  tab = open_tab("/")
  tab.store(:unsent, "project", json.encode(project))
  tab.reload()
  wait(1s)
  tab
}

// Chooses the project's file under Open.
pub fn open_file(tab: BrowserTab, project: Project) {
  tab.add_file("town.json", "application/json", json.encode(project).bytes)
  tab.type(css("[type=file]"), "town.json")
  wait(1s)
}

pub fn saved_town(tab: BrowserTab) -> Town { saved_project(tab).town }

pub fn saved_project(tab: BrowserTab) -> Project {
  text = tab.stored(:unsent, "project") else panic("nothing is saved")
  json.try_decode<Project>(text) else panic("what's saved can't be read")
}

pub fn point_to(tab: BrowserTab, x: Int, y: Int) { tab.point_at(css("#map"), F64(x), F64(y)) }

pub fn click_map(tab: BrowserTab, x: Int, y: Int) {
  point_to(tab, x, y)
  tab.pointer_down()
  tab.pointer_up()
}

pub fn tap_map(tab: BrowserTab, x: Int, y: Int) {
  tab.finger_down(css("#map"), F64(x), F64(y))
  tab.finger_up()
}

pub fn enter(tab: BrowserTab, field: Str, text: Str) {
  tab.type(field, text)
  tab.press("enter")
}

// Presses these buttons in the Sweeper form, and waits for the routes.
pub fn save_form(tab: BrowserTab, buttons: [Str]) {
  tab.click(css(".top-bar [aria-label=Sweeper]"))
  for button in buttons { tab.click(button) }
  tab.click("Save")
  wait(1s)
}
