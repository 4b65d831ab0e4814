// The controls for picking a sequence, and the list of a day's pins.
import icons { Icon }
import extra/sortable { Sortable }
import ../map/layers { Marker, Stroke }
import ../map/shapes
import ../plan/dispatch { Dispatch }
import ../planning
import ../store
import ../town/fleet { with_id }
import ../town/names { CurbNames }
import ../town/pins { Pin }
import ../town/town { Curb, Town }
import ./pinning
import ./viewing

pub view PinnedCurbs(dispatch: Dispatch) {
  pinned = dispatch.town.pins_on(dispatch.day).flat_map(pin => pin.curbs)

  for i, curb in pinned key i {
    <Stroke class="pinned" along={shapes.curb_line(dispatch.town, curb)}/>
  }
}

pub view PickedCurbs(dispatch: Dispatch) {
  for i, curb in pinning.picked else [] key i {
    if not dispatch.town.blocks.has(curb.block) { continue }
    line = shapes.curb_line(dispatch.town, curb)
    <g class="picked">
      <Stroke class="curb" along={line}/>
      <Marker class="run-number" at={line.point_at(0.4)}>
        <circle r="50"/><text>"{i + 1}"</text>
      </Marker>
    </g>
  }
}

pub view PickingBar() {
  picked = pinning.picked else return

  <div class="picking-bar">
    <p>
      <b>"{picked.size.with_noun("curb", "curbs")} picked. "</b>
      "Click curbs in the order to sweep them, or another pin in the directions."
    </p>
    <button class="primary" disabled={picked.size < 2} on.click={pinning.finish()}>
      "Pin and redo the rest"
    </button>
    <button on.click={pinning.cancel()}>"Cancel"</button>
  </div>
}

pub view PinCount(dispatch: Dispatch) {
  day_pins = dispatch.town.pins_on(dispatch.day)
  broken = dispatch.broken_pins()

  if broken > 0 {
    <span class="badge danger">"{broken} not kept"</span>
  } else if not day_pins.is_empty() {
    <span class="badge">"{day_pins.size}"</span>
  }
}

pub view PinList(dispatch: Dispatch) {
  live day_pins = store.town.pins_on(viewing.day)
  live curb_names = CurbNames(store.town)

  <div class="stack">
    <p class="muted">
      "Pin a sequence that a driver prefers. Its curbs stay together and in order, and the rest of the day is planned around them."
    </p>
    <button
      disabled={pinning.picked is not none or dispatch.sent_out() == 0}
      on.click={pinning.begin()}
    >
      <Icon name={icons.pin}/>"Pick curbs on the map"
    </button>
    for i, pin in @day_pins key i {
      <PinCard
        pin={pin}
        curb_names={@curb_names}
        number={i + 1}
        is_broken={planning.is_current and not dispatch.keeps(pin)}
      />
    }
  </div>
}

data Row { curb: Curb, name: Text }

view PinCard(pin: Pin, curb_names: CurbNames, number: Int, is_broken: Bool) {
  live rows = pin.curbs.map(curb => Row { curb, name: curb_names.of(curb).label() })

  <section class="card stack pin-card">
    <header class="panel-title">
      <input
        aria-label="Name of pin {number}"
        placeholder="Pin {number}: whose is it?"
        value={pin.note}
        on.change={pinning.change_pin(pin, it => it.note = value.trim())}
      />
      <button class="ghost" aria-label="Unpin {number}" on.click={pinning.unpin(pin)}>
        <Icon name={icons.pin_off}/>"Unpin"
      </button>
    </header>
    if store.town.sweepers.size > 1 { <SweeperChoice pin={pin} number={number}/> }
    if is_broken {
      <p class="alert warning">{broken_text(store.town, pin)}</p>
    }
    <Sortable
      items={@rows}
      id={row => row.curb}
      name={row => row.name}
      label="Curbs of pin {number}"
      on.move={pinning.change_pin(pin, it => value.apply(edit it.curbs, curb => curb))}
    >
      view row(row) { <span class="curb-name">{row.name}</span> }
    </Sortable>
  </section>
}

view SweeperChoice(pin: Pin, number: Int) {
  <select
    aria-label="Sweeper for pin {number}"
    value={pin.sweeper}
    on.change={pinning.change_pin(pin, it => it.sweeper = value)}
  >
    <option value="">"Any sweeper"</option>
    for sweeper in store.town.sweepers { <option value="{sweeper.id}">{sweeper.name}</option> }
  </select>
}

fn broken_text(town: Town, pin: Pin) -> Text {
  own = if pin.sweeper is some(id) { with_id(town.sweepers, id) } else { none }
  cause = match own {
    _ if pin.curbs.any(curb => town.block(curb.block).is_closed) =>
      "Some of these are closed for road works"
    some(sweeper) if not sweeper.works_on(pin.day) =>
      "These are for {sweeper.name}, which is off on {pin.day.title}"
    some(sweeper) => "No route was found for {sweeper.name} that sweeps all of these in this order"
    none => "No route was found that sweeps all of these in this order"
  }

  "{cause}, so they're planned separately."
}
