// The selected corner's turns, and the yard.
import icons { Icon }
import ../store
import ../town/geometry { Point }
import ../town/names { approach_name, street_names, turn_name }
import ../town/town { Lane, Turn }
import ./block_panel { PanelTitle }

pub view CornerPanel(corner: Point) {
  live turns = store.town.turns_at(corner)

  streets = street_names(store.town, store.town.blocks_at(corner))
  is_yard = store.town.yard == corner
  is_by_road_works = store.town.blocks_at(corner).any(id => store.town.block(id).is_closed)

  <PanelTitle title={streets.join(" & ")} detail="Drag the corner to move it."/>
  <button disabled={is_yard} on.click={store.change_town(town => town.yard = corner)}>
    <Icon name={icons.warehouse}/>
    if is_yard { "The yard is here" } else { "Put the yard here" }
  </button>
  <h3>"Forbidden turns"</h3>
  if @turns.is_empty() {
    cause = if is_by_road_works { "Road works leave" } else { "One-way traffic leaves" }
    <p class="muted">"{cause} no turn to make here."</p>
  }
  for from in Set.of(@turns.map(turn => turn.from)).keys() key from {
    <Approach from={from} turns={@turns.filter(turn => turn.from == from)}/>
  }
}

view Approach(from: Lane, turns: [Turn]) {
  coming = approach_name(store.town, from)

  <fieldset class="approach">
    <legend>"Going {coming}"</legend>
    for turn in turns.sorted_by(it => Int(store.town.bend_of(it))) key turn {
      rule = "No {turn_name(store.town, turn)}"
      <label>
        <input
          type="checkbox"
          aria-label="{rule}, going {coming}"
          checked={store.town.forbidden_turns.has(turn)}
          on.change={set_forbidden(turn, checked)}
        />
        {rule}
      </label>
    }
  </fieldset>
}

fn set_forbidden(turn: Turn, is_forbidden: Bool) {
  store.change_town(town => {
    town.forbidden_turns.retain(other => other != turn)
    if is_forbidden { town.forbidden_turns.push(turn) }
  })
}
