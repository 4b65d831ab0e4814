// Choosing among a town's several sweepers, and what each does on the day.
import ../plan/dispatch { Dispatch }
import ./summary { RouteFigures, status_of }
import ./viewing

pub view SweeperPicker(dispatch: Dispatch, chosen: Size?) {
  <div class="picker sweepers" role="group" aria-label="Sweeper to show">
    <button class="plain" aria-pressed={chosen is none} on.click={viewing.show_sweeper(none)}>
      <b>"All sweepers"</b>
    </button>
    for i, route in dispatch.routes key route.sweeper.id {
      <button
        class="plain sweeper-{i}"
        aria-pressed={chosen == i}
        on.click={viewing.show_sweeper(route.sweeper.id)}
      >
        <i class="swatch"></i><b>{route.sweeper.name}</b>
      </button>
    }
  </div>
}

pub view SweeperList(dispatch: Dispatch) {
  <ul class="sweeper-list" aria-label="Sweepers">
    for i, route in dispatch.routes key route.sweeper.id {
      <li class="sweeper-{i}">
        <button
          class="plain"
          aria-label="Show {route.sweeper.name}, {status_of(route)}"
          on.click={viewing.show_sweeper(route.sweeper.id)}
        >
          <i class="swatch"></i><b>{route.sweeper.name}</b><small>{status_of(route)}</small>
        </button>
        if route.goes_out() { <RouteFigures route={route}/> }
      </li>
    }
  </ul>
}
