import json
import test_tabs { BrowserTab, css, open_tab, role }
import ./plan/project { Project }
import ./town/fixtures { inside_posted }
import ./visits { click_map, enter, open_with }

with test_tabs

fn cut_save() -> Text {
  whole = json.encode(Project { town: inside_posted() })
  whole[..whole.size - 30]
}

fn open_damaged(text: Str) -> BrowserTab {
  tab = open_tab("/")
  tab.store(:unsent, "project", text)
  tab.reload()
  tab
}

test "an unreadable save is offered through edits and reloads, until it's discarded" {
  set_time_limit(3m)
  tab = open_damaged(cut_save())
  expect tab.has_text(role(:alert), "The saved town couldn't be read, so this is the sample.")
  tab.click("Streets")
  click_map(tab, 5010, 430)
  enter(tab, "Street name", "Gravel Ln")
  tab.reload()
  expect tab.has_text(role(:alert), "A town that was saved earlier couldn't be read.")
  tab.click("Download it")
  expect tab.downloads()[0].body == cut_save().bytes

  tab.click("Discard it")
  tab.click("Discard")
  tab.reload()
  tab.click("Streets")
  expect tab.count(css(".unread-save")) == 0 and tab.is_visible("Gravel Ln")
}

test "the offer fits a phone, and isn't printed on the sheets" {
  set_time_limit(2m)
  tab = open_with(inside_posted())
  tab.store(:unsent, "project.unread", cut_save())
  tab.reload()
  tab.resize(390, 800)
  expect tab.is_visible("Download it") and not tab.overflows_horizontally(css("html"))
  tab.set_printing(true)
  expect not tab.is_visible("Download it")
}
