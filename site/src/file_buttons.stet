// Starting over, and keeping a town in a file.
import browser
import icons { Icon }
import json
import uploads
import widgets/dialog
import widgets/menus
import widgets/toasts
import ./plan/project { Project, Refusal, parse_project }
import ./screens
import ./store
import ./streets/tools
import ./town/town { Town }

// The screens start over when this changes, so that a map isn't left looking at the last town.
pub var towns_opened = 0

pub view FileButtons() {
  <menus.Menu class="ghost" aria-label="New">
    view label() {
      <Icon name={icons.file_plus}/><span class="wide-only">"New"</span>
    }
    <menus.MenuItem on.click={switch_to(Project { town: Town {} })}>"Blank town"</menus.MenuItem>
    <menus.MenuItem on.click={switch_to(store.sample_project)}>"Sample town"</menus.MenuItem>
  </menus.Menu>
  <uploads.FileButton
    class="ghost"
    aria-label="Open"
    accept=".json"
    multiple={false}
    on.files={for file in value { open(file) }}
  >
    <Icon name={icons.folder_open}/><span class="wide-only">"Open"</span>
  </uploads.FileButton>
  <button class="ghost" aria-label="Download" on.click={download()}>
    <Icon name={icons.download}/><span class="wide-only">"Download"</span>
  </button>
}

// Undo doesn't outlast a reload, so this asks before it replaces anything of the person's own.
action switch_to(next: Project) {
  skip if running

  if not store.town.blocks.is_empty() and store.town != store.sample_project.town {
    detail = "This browser keeps one town. Download it first if you'll want it again."
    if not await dialog.confirm(
      "Replace {store.town.name}?",
      detail: detail,
      accept: "Replace",
      is_destructive: true,
    ) {
      return
    }
  }

  store.set_project(next)
  @towns_opened += 1
  is_blank = next.town.blocks.is_empty()
  tools.choose(if is_blank { :draw } else { :select })
  screens.show(if is_blank { :streets } else { :routes })
}

fn download() {
  Files.download(File([json.encode(store.project)], "{store.town.name} sweeping.json"))
}

action open(file: File) {
  restart if running

  text = (await Files.read_text(file)) else return refuse(:not_a_town)
  opened = parse_project(text) catch refusal { return refuse(refusal) }
  switch_to(opened)
}

fn refuse(refusal: Refusal) {
  reason = match refusal {
    :not_a_town => "That isn't a town from this page"
    :stacked(streets) => "That town has one block on top of another on {streets.join(", ")}"
  }

  toasts.show("{reason}, so nothing has changed.", kind: :error)
}
