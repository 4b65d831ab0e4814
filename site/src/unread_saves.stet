// Saves that couldn't be read, which can be downloaded until they're discarded.
import browser
import storage
import widgets/dialog
import ./store { saved_key }

// Each is the text just as it was stored.
var saves = stored_saves()

live other_tabs = storage.watch(saved_key, on.outside_change: look_again())

task follow_store {
  restart on store.is_unreadable

  look_again()
}

fn look_again() { @saves = stored_saves() }

// Before it saves over such text, the slot copies it to "project.unread", "project.unread.2" and so
// on. Until then it's under the slot's own key, which sorts first.
fn unread_keys() -> List<Text> {
  Storage.keys(:unsent).filter(key => {
    key.starts_with("{saved_key}.unread") or (key == saved_key and store.is_unreadable)
  })
}

fn stored_saves() -> List<Text> {
  Set.of(unread_keys().filter_map(key => Storage.get(:unsent, key))).keys()
}

// This goes by the text, since another tab may have moved it while the question was open.
pub fn discard(text: Str) {
  for key in unread_keys() {
    if Storage.get(:unsent, key) != text { continue }
    if key == saved_key { store.replace_unreadable() } else { _ = Storage.set(:unsent, key, none) }
  }

  look_again()
}

action ask_to_discard(text: Text) {
  skip if running

  if await dialog.confirm(
    "Discard the save that couldn't be read?",
    detail: "It can't be brought back. Download it first if you'll want it again.",
    accept: "Discard",
    is_destructive: true,
  ) {
    discard(text)
  }
}

pub view UnreadSaves() {
  for i, text in @saves key i {
    <div class="alert warning unread-save" role="alert">
      <p>
        if i == 0 and store.is_unreadable and store.project == store.sample_project {
          "The saved town couldn't be read, so this is the sample."
        } else {
          "A town that was saved earlier couldn't be read."
        }
      </p>
      <button class="small" on.click={Files.download(File([text], "unreadable save.json"))}>
        "Download it"
      </button>
      <button class="small" on.click={ask_to_discard(text)}>"Discard it"</button>
    </div>
  }
}
