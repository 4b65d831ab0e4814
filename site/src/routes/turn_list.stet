// The day's directions, as a list beside the map.
import icons { Icon }
import ../plan/directions { Instruction }
import ../plan/route { Route }
import ../town/signs { clock_text }
import ./route_layers { load_colors }
import ./viewing

pub view TurnList(route: Route, lines: [Instruction]) {
  loads = route.load_numbers()

  <ol class="turns" aria-label="Directions" on.pointerleave={viewing.highlight(none)}>
    for i, line in lines key i {
      load = (loads.get(line.first_step) else 0) % load_colors
      <li class="{line.activity.name} load-{load}" on.pointerenter={viewing.highlight(i)}>
        <div class="turn">
          <span class="ordinal">"{i + 1}"</span>
          <TurnIcon line={line}/>
          <b>{line.title}</b>
          <time>{clock_text(line.start)}</time>
          <small>{line.detail}</small>
        </div>
      </li>
    }
  </ol>
}

pub view TurnIcon(line: Instruction) {
  <Icon
    name={match (line.activity, line.bend) {
      (:waiting, _) => icons.hourglass
      (:in_yard, _) => icons.warehouse
      (_, :straight) => icons.arrow_up
      (_, :left) => icons.corner_up_left
      (_, :right) => icons.corner_up_right
      (_, :back) => icons.undo_2
    }}
  />
}
