// The selected block's name, traffic, signs and closure.
import icons { Icon }
import ../store
import ../town/drawing { remove_block }
import ../town/geometry { distance_text }
import ../town/names { block_span }
import ../town/signs { Sign, usual_sign }
import ../town/streets { curb_on, forks, set_closed, set_traffic, street_through }
import ../town/town { Block, BlockId, Lane, Side, Town }
import ./selecting
import ./sign_fields { SignFields }

fn change_selected(change: fn(edit Town, Lane)) {
  lanes = selecting.lanes
  store.change_town(town => {
    for lane in lanes { change(edit town, lane) }
  })
}

fn rename(name: Str) {
  if not name.is_blank() {
    change_selected((town, lane) => town.block(lane.block).street = name.trim())
  }
}

pub view BlockPanel(id: BlockId) {
  block = store.town.blocks.get(id) else return
  is_forked = forks(store.town, selecting.lanes)

  <PanelTitle
    title={block.street}
    detail="{block_span(store.town, id)}, {distance_text(block.line.feet())}"
  />
  <Scope blocks={street_through(store.town, id).size}/>
  if is_forked {
    <p class="muted" role="status">
      "This street forks, so its traffic and signs have to be changed a block at a time."
    </p>
  }
  <div class="field-pair">
    <label>"Street name" <input value={block.street} on.change={rename(value)}/></label>
    <label>
      "Traffic"
      <select
        value={block.traffic}
        disabled={is_forked}
        on.change={change_selected((town, lane) => set_traffic(edit town, lane, value))}
      >
        <option value="two_way">"Two-way"</option>
        <option value="forward_only">"One-way {block.line.heading().name}"</option>
        <option value="backward_only">"One-way {block.line.reversed().heading().name}"</option>
      </select>
    </label>
  </div>
  for side in Side.all {
    <SideSign block={block} side={side} is_locked={is_forked}/>
  }
  <label>
    <input
      type="checkbox"
      checked={block.is_leafy}
      on.change={change_selected((town, lane) => town.block(lane.block).is_leafy = checked)}
    />
    "Leafy, so it fills the hopper three times as fast"
  </label>
  <label>
    <input
      type="checkbox"
      checked={block.is_closed}
      on.change={change_selected((town, lane) => set_closed(edit town, lane.block, checked))}
    />
    "Closed for road works"
  </label>
  <button
    class="danger ghost"
    on.click={change_selected((town, lane) => remove_block(edit town, lane.block))}
  >
    <Icon name={icons.trash_2}/>"Delete {selecting.lanes.size.with_noun("block", "blocks")}"
  </button>
}

pub view PanelTitle(title: Str, detail: Str) {
  <header class="panel-title">
    <hgroup><h2>{title}</h2><p>{detail}</p></hgroup>
    <button class="ghost icon" aria-label="Close" on.click={selecting.select(:nothing)}>
      <Icon name={icons.x}/>
    </button>
  </header>
}

view Scope(blocks: Int) {
  if blocks == 1 { return }
  <div class="segmented" role="group" aria-label="Make changes to">
    <button
      aria-pressed={not selecting.is_whole_street}
      on.click={selecting.set_whole_street(false)}
    >
      "Change this block"
    </button>
    <button aria-pressed={selecting.is_whole_street} on.click={selecting.set_whole_street(true)}>
      "Change all {blocks} blocks"
    </button>
  </div>
}

view SideSign(block: Block, side: Side, is_locked: Bool) {
  fn post(sign: Sign?) {
    change_selected((town, lane) => town.post(curb_on(lane, side), sign))
  }

  name = "{block.compass_side(side).name} side"

  <fieldset class="side-sign" aria-label={name} disabled={is_locked}>
    <header class="panel-title">
      <h3>{name}</h3>
      if block.sign(side) is none {
        <button
          class="small"
          aria-label="Post a sign on the {name}"
          on.click={post(block.sign(:left) else block.sign(:right) else usual_sign)}
        >
          "Post a sign"
        </button>
      } else {
        <button
          class="small ghost"
          aria-label="Remove the sign on the {name}"
          on.click={post(none)}
        >
          "Remove the sign"
        </button>
      }
    </header>
    if block.sign(side) is some(sign) {
      <SignFields sign={sign} name={name} on.change={post(value)}/>
    }
  </fieldset>
}
