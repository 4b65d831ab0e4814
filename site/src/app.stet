// A planner of street sweeping routes for a small town.
import icons { Icon }
import site
import widgets/dialog
import widgets/shortcuts { Command }
import widgets/tabs
import widgets/toasts
import widgets/tooltips
import ./curbs/curbs_screen { CurbsScreen }
import ./file_buttons { FileButtons }
import ./planning
import ./routes/pinning
import ./routes/routes_screen { RoutesScreen }
import ./screens { Screen }
import ./sheets/sheets_screen { SheetsScreen }
import ./store
import ./streets/streets_screen { StreetsScreen }
import ./streets/tools
import ./sweeper_dialog { SweeperButton }
import ./unread_saves { UnreadSaves }

// A save that couldn't be read is discarded only once that's been confirmed.
claim before unread_saves.discard(_) { dialog.confirm returned true }

const config = site.Config { base: "./" }

type Shortcut = undo | redo | cancel

const commands: List<Command<Shortcut>> = [
  Command { id: :undo, label: "Undo", keys: "mod+z" },
  Command { id: :redo, label: "Redo", keys: "mod+shift+z" },
  Command { id: :cancel, label: "Cancel", keys: "escape" },
]

view Page() {
  var listener = shortcuts.Listener()

  fn follow_key(event: KeyEvent) {
    match @listener.press(event, commands) else return {
      :undo => store.undo_change()
      :redo => store.redo_change()
      :cancel => if screens.current == :streets { tools.cancel() } else { pinning.cancel() }
    }
  }

  <div class="app" on.keydown={follow_key(event)}>
    <header class="top-bar">
      <h1><Icon name={icons.brush_cleaning}/>"Sweeping Routes"</h1>
      <tabs.Tabs
        id="screens"
        aria-label="Screens"
        items={Screen.all}
        selected={screens.current}
        on.select={screens.show(value)}
      >
        view label(screen) { {screen.label} }
      </tabs.Tabs>
      <div class="actions">
        <span class="muted" role="status">
          if not planning.is_current { "Planning…" }
        </span>
        <HistoryButtons/>
        <SweeperButton/>
        <FileButtons/>
      </div>
    </header>
    <UnreadSaves/>
    <main class="screen" class.outdated={not planning.is_current and screens.current != :streets}>
      <tabs.Panel id="screens"><CurrentScreen key={file_buttons.towns_opened}/></tabs.Panel>
    </main>
    <dialog.ConfirmDialog/>
    <toasts.ToastList/>
    <tooltips.Tooltips/>
  </div>
}

view CurrentScreen() {
  match (screens.current, planning.week) {
    (:streets, _) => <StreetsScreen/>
    (:routes, some(week)) => <RoutesScreen week={week}/>
    (:curbs, some(week)) => <CurbsScreen week={week}/>
    // A sheet that's out of date mustn't be there to print, even for a moment.
    (:sheets, some(week)) if planning.is_current => <SheetsScreen week={week}/>
    else => <p class="empty">"Planning the week's routes…"</p>
  }
}

view HistoryButtons() {
  <button
    class="ghost icon"
    aria-label="Undo"
    data-tip="Undo"
    disabled={not store.can_undo}
    on.click={store.undo_change()}
  >
    <Icon name={icons.undo_2}/>
  </button>
  <button
    class="ghost icon"
    aria-label="Redo"
    data-tip="Redo"
    disabled={not store.can_redo}
    on.click={store.redo_change()}
  >
    <Icon name={icons.redo_2}/>
  </button>
}
