// The project that's open, which is saved in the browser at every change.
import storage
import extra/undo
import ./plan/project { Project, read_project }
import ./town/sample { sample_town }
import ./town/town { Town }

pub const saved_key = "project"
pub const sample_project = Project { town: sample_town() }

var history = undo.History<Project>.new(max_steps: 100)
var was_changed_elsewhere = false

live saved = storage.slot(
  saved_key,
  sample_project,
  from_text: read_project,
  area: :unsent,
  on.outside_change: give_way(),
)

pub live project = @saved.value
pub live town = @project.town
pub live is_unreadable = @saved.is_unreadable
pub live can_undo = @history.can_undo()
pub live can_redo = @history.can_redo()

// Each call is one step for Undo, unless it changes nothing.
pub fn set_project(next: Project) {
  if next == @project { return }
  @history.record(@project)
  @was_changed_elsewhere = false
  @saved.set(next)
}

pub fn change_town(change: fn(edit Town)) {
  var next = copy @project, changed = copy @town
  change(edit changed)
  next.set_town(changed)
  set_project(next)
}

pub fn undo_change() {
  var earlier = copy @project
  if @history.undo(edit earlier) { @saved.set(earlier) }
}

pub fn redo_change() {
  var later = copy @project
  if @history.redo(edit later) { @saved.set(later) }
}

// Saves the orders that the planner found, which isn't a step for Undo. Every tab finds the same
// ones, so this is left to the tab that made the change.
pub fn keep_orders(planned: Project, planned_from: Project) {
  if @project == planned_from
      and planned != planned_from
      and not @was_changed_elsewhere
      and not @is_unreadable {
    @saved.set(planned)
  }
}

// Saves the open project in place of text that can't be read, and keeps no copy of that text.
pub fn replace_unreadable() {
  shown = copy @project
  _ = Storage.set(:unsent, saved_key, none)
  @saved.set(shown)
}

// Undo would erase another tab's work, so that tab's change clears the history.
fn give_way() {
  @history.clear()
  @was_changed_elsewhere = true
}
