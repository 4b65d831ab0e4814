// The day's directions, as a list beside the map.
import icons { Icon }
import ../plan/directions { Instruction }
import ../plan/route { Route }
import ../town/pins { is_pinned }
import ../town/signs { clock_text }
import ./load_colors { LoadColors }
import ./pinning
import ./viewing

pub view TurnList(route: Route, lines: [Instruction]) {
  live current = if viewing.time is some(now) {
    lines.find_last_where(line => line.start <= now)
  } else {
    none
  }

  colors = LoadColors(route)

  <ol class="turns" aria-label="Directions" on.pointerleave={viewing.highlight(none)}>
    for i, line in lines key i {
      <li
        class="{line.activity.name} load-{colors.of_line(line)}"
        on.pointerenter={viewing.highlight(i)}
      >
        <button
          class="plain turn"
          aria-current={i == @current}
          on.click={viewing.show_time(line.start)}
        >
          <TurnText line={line} number={i + 1}/>
        </button>
        <PinButton route={route} line={line} number={i + 1}/>
      </li>
    }
  </ol>
}

view PinButton(route: Route, line: Instruction, number: Int) {
  curb = line.curbs.first() else return

  if is_pinned(route.town, curb, route.day) {
    <button
      class="ghost icon small is-pinned"
      aria-label="Step {number} is pinned"
      data-tip="Pinned"
      on.click={viewing.show_section(:pins)}
    >
      <Icon name={icons.pin}/>
    </button>
  } else {
    <button
      class="ghost icon small"
      aria-label="Pick step {number}"
      aria-pressed={pinning.is_picked(curb)}
      data-tip={if pinning.picked is none { "Pin from here" } else { "Pin as far as here" }}
      on.click={pinning.toggle_run(line.curbs, swept: route.swept())}
    >
      <Icon name={icons.pin}/>
    </button>
  }
}

pub view TurnText(line: Instruction, number: Int) {
  <span class="ordinal">"{number}"</span>
  <TurnIcon line={line}/>
  <b>{line.title}</b>
  <time>{clock_text(line.start)}</time>
  <small>{line.detail}</small>
}

view TurnIcon(line: Instruction) {
  <Icon
    name={match (line.activity, line.bend) {
      (:waiting, _) => icons.hourglass
      (:in_yard, _) => icons.warehouse
      (_, :straight) => icons.arrow_up
      (_, :left) => icons.corner_up_left
      (_, :right) => icons.corner_up_right
      (_, :back) => icons.undo_2
    }}
  />
}
