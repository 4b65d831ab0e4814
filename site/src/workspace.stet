// A map with a panel beside it, or below it on a phone.
import extra/panes { Pane, Panes }

const layout = [Pane { label: "Map", least: 400 }, Pane { label: "Panel", size: 400, least: 340 }]

// style.css switches to its phone layout at the same width.
const narrow_screen = "(max-width: 860px)"

var is_narrow = Window.matches_media(narrow_screen)

task follow_window {
  loop {
    await Window.wait_for(["resize"])
    @is_narrow = Window.matches_media(narrow_screen)
  }
}

pub view Workspace(stage: view(), panel: view()) {
  if @is_narrow {
    <div class="stage">stage()</div>
    <aside class="panel">panel()</aside>
  } else {
    <Panes panes={layout}>
      view pane(index) {
        if index == 0 {
          <div class="stage">stage()</div>
        } else {
          <aside class="panel">panel()</aside>
        }
      }
    </Panes>
  }
}
