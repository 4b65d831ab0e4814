// The day's directions, as a list beside the map.
import icons { Icon }
import ../plan/directions { Instruction }
import ../plan/route { Route }
import ../town/signs { clock_text }
import ./route_layers { load_colors }
import ./viewing

pub view TurnList(route: Route, lines: [Instruction]) {
  live current = if viewing.time is some(now) {
    lines.find_last_where(line => line.start <= now)
  } else {
    none
  }

  loads = route.load_numbers()

  <ol class="turns" aria-label="Directions" on.pointerleave={viewing.highlight(none)}>
    for i, line in lines key i {
      load = (loads.get(line.first_step) else 0) % load_colors
      <li class="{line.activity.name} load-{load}" on.pointerenter={viewing.highlight(i)}>
        <button
          class="plain turn"
          aria-current={i == @current}
          on.click={viewing.show_time(line.start)}
        >
          <span class="ordinal">"{i + 1}"</span>
          <TurnIcon line={line}/>
          <b>{line.title}</b>
          <time>{clock_text(line.start)}</time>
          <small>{line.detail}</small>
        </button>
      </li>
    }
  </ol>
}

pub view TurnIcon(line: Instruction) {
  <Icon
    name={match (line.activity, line.bend) {
      (:waiting, _) => icons.hourglass
      (:in_yard, _) => icons.warehouse
      (_, :straight) => icons.arrow_up
      (_, :left) => icons.corner_up_left
      (_, :right) => icons.corner_up_right
      (_, :back) => icons.undo_2
    }}
  />
}
