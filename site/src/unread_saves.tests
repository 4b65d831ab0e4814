import json
import random
import test_tabs { BrowserTab, css, open_tab, role }
import ./plan/project { Project }
import ./town/fixtures { inside_posted }
import ./town/scribbles { one_of }
import ./visits { click_map, enter, open_save, open_with, saved_town }

with test_tabs

fn cut_save() -> Text {
  whole = json.encode(Project { town: inside_posted() })
  whole[..whole.size - 30]
}

test "an unreadable save is offered through edits and reloads, until it's discarded" {
  set_time_limit(3m)
  tab = open_save(cut_save())
  expect tab.has_text(role(:alert), "The saved town couldn't be read, so this is the sample.")
  tab.click("Streets")
  click_map(tab, 5010, 430)
  enter(tab, "Street name", "Gravel Ln")
  tab.reload()
  expect tab.has_text(role(:alert), "A town that was saved earlier couldn't be read.")
  tab.click("Download it")
  expect tab.downloads()[0].body == cut_save().bytes

  tab.click("Discard it")
  tab.click("Discard")
  tab.reload()
  tab.click("Streets")
  expect tab.count(css(".unread-save")) == 0 and tab.is_visible("Gravel Ln")
}

test "a save that's spoiled while a town is open can be discarded, and the town stays" {
  tab = open_with(inside_posted())
  tab.store(:unsent, "project", cut_save())
  expect tab.has_text(role(:alert), "A town that was saved earlier couldn't be read.")
  tab.click("Discard it")
  tab.click("Discard")
  tab.reload()
  expect tab.count(css(".unread-save")) == 0 and saved_town(tab) == inside_posted()
}

test "the offer of an unreadable save fits a phone, and isn't printed on the sheets" {
  set_time_limit(2m)
  tab = open_with(inside_posted())
  tab.store(:unsent, "project.unread", cut_save())
  tab.reload()
  tab.resize(390, 800)
  expect tab.is_visible("Download it") and not tab.overflows_horizontally(css("html"))
  tab.set_printing(true)
  expect not tab.is_visible("Download it")
}

type Happening = damage | edit_town | reload | change_tabs | discard | think_again

fn click_in_offer(tab: BrowserTab, number: Int, button: Str) {
  tab.click(css(".unread-save:nth-of-type({number}) button", text: button))
}

// Downloads each save that the tab offers.
fn offered_by(tab: BrowserTab) -> List<Text> {
  List.filled_by(tab.count(css(".unread-save")), i => {
    click_in_offer(tab, i + 1, "Download it")
    tab.downloads().last()?.body.utf8_lossy() else panic("nothing was downloaded")
  })
}

test "whatever happens in two tabs, each offers every unread save that wasn't discarded" {
  set_time_limit(3m)
  var rng = random.new(each(0..4)), kept = List<Text>()
  var tabs = [open_with(inside_posted()), open_tab("/")]
  for step in 0..25 {
    tab = tabs[0]
    match one_of(Happening.all, edit rng) {
      :damage => {
        // Only the page's own saves promise to set the last one aside.
        if tab.stored(:unsent, "project") is some(text) and kept.has(text) { continue }
        kept.push(" \{\"town\": Café {step}\r\n")
        tab.store(:unsent, "project", kept[kept.size - 1])
      }
      :edit_town => {
        tab.click("Streets")
        enter(tab, "Town name", "Town {step}")
      }
      :reload => tab.reload()
      :change_tabs => tabs.reverse()
      :discard | :think_again if kept.is_empty() => {}
      :discard => {
        first = offered_by(tab)[0]
        click_in_offer(tab, 1, "Discard it")
        tab.click("Discard")
        kept.retain(text => text != first)
      }
      :think_again => {
        click_in_offer(tab, 1, "Discard it")
        tab.click("Cancel")
      }
    }

    for each_tab in tabs { expect offered_by(each_tab).sorted() == kept.sorted() }
  }
}
