// The screen where the town is drawn and its signs are entered.
import ../store
import ../town/signs { Day }
import ../workspace { Workspace }
import ./block_panel { BlockPanel }
import ./corner_panel { CornerPanel }
import ./selecting
import ./streets_map { StreetsMap }
import ./tool_panels { DrawPanel, PaintPanel, ToolPicker }
import ./tools

pub view StreetsScreen() {
  <Workspace>
    view stage() {
      <ToolPicker/>
      <StreetsMap/>
    }
    view panel() {
      match (tools.tool, selecting.selection) {
        (:draw, _) => <DrawPanel/>
        (:paint, _) => <PaintPanel/>
        (:select, :block(id)) => <BlockPanel key={id} id={id}/>
        (:select, :corner(corner)) => <CornerPanel corner={corner}/>
        (:select, :nothing) => <Overview/>
      }
    }
  </Workspace>
}

view Overview() {
  fn rename(name: Str) {
    if not name.is_blank() { store.change_town(town => town.name = name.trim()) }
  }

  <label>"Town name" <input value={store.town.name} on.change={rename(value)}/></label>
  <p class="muted">
    "Click a block to name it, make it one-way or enter its hours. Click a corner to forbid turns or put the yard there."
  </p>
  if store.town.yard is none and not store.town.blocks.is_empty() {
    <p class="alert warning">
      "There's no yard, so nothing can be swept. Click a corner to put it there."
    </p>
  }
  <h2>"Curbs posted"</h2>
  <ul class="day-key">
    for day in Day.all {
      <li class="day-{day.name}">
        <i class="swatch"></i>{day.title}<b>"{store.town.curbs_due(day).size}"</b>
      </li>
    }
    unposted = store.town.curbs().count(curb => store.town.sign_at(curb) is none)
    <li><i class="swatch"></i>"No sign, so not swept"<b>"{unposted}"</b></li>
  </ul>
}
