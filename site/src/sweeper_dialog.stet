// The form for the town's sweepers: their names, days, speeds, capacities and shifts.
import icons { Icon }
import unicode
import widgets/dialog
import ./day_toggles { DayToggles }
import ./hours_fields { HoursFields }
import ./planning
import ./store
import ./town/fleet { Fault, Fleet, fault_in, most_sweepers, next_sweeper, with_changes }
import ./town/sweeper { Settings, Sweeper }

// Ids are drawn at random, so that a new sweeper is never taken for one that another tab has added
// or removed.
const id_count = 1_000_000_000_000

pub view SweeperButton() {
  var is_open = false

  <button class="ghost" aria-label="Sweeper" on.click={@is_open = true}>
    <Icon name={icons.truck}/><span class="wide-only">"Sweeper"</span>
  </button>
  if @is_open {
    <dialog.Dialog class="fleet" aria-label="The sweepers" on.close={@is_open = false}>
      <FleetForm on.close={@is_open = false}/>
    </dialog.Dialog>
  }
}

view FleetForm(on.close) {
  // Another tab may save while the form is open, so only what differs from this is saved.
  var opened_with: List<Sweeper> = store.town.sweepers
  var draft: List<Sweeper> = store.town.sweepers
  var fault: Fault? = none

  fn add() {
    id = Random.below(id_count)
    @draft.push(next_sweeper(@draft, id))
    Window.focus("name-of-{id}")
  }

  fn save() {
    for edit sweeper in @draft { sweeper.name = unicode.trim(sweeper.name) }
    merged = with_changes(store.town.sweepers, @opened_with, @draft)
    @fault = fault_in(merged)
    if @fault is none {
      planning.change_fleet(Fleet.of(merged) else panic("its size has been checked"))
      return on.close()
    }

    // The clash may be with another tab's changes, so the form now shows those too.
    @opened_with = store.town.sweepers
    @draft = if merged.is_empty() { store.town.sweepers } else { merged }
  }

  <form on.submit={save()}>
    <h2>"The sweepers"</h2>
    <div class="sweeper-cards">
      for i, sweeper in @draft {
        <SweeperFields
          sweeper={edit @draft[i]}
          can_remove={@draft.size > 1}
          on.remove={@draft.retain(other => other.id != sweeper.id)}
        />
      }
    </div>
    if @fault is some(fault) {
      <p class="alert danger" role="alert">{fault_text(fault)}</p>
    }
    <footer>
      <button type="button" class="add" disabled={@draft.size >= most_sweepers} on.click={add()}>
        <Icon name={icons.plus}/>"Add a sweeper"
      </button>
      <button type="button" on.click={on.close()}>"Cancel"</button>
      <button class="primary">"Save"</button>
    </footer>
  </form>
}

fn fault_text(fault: Fault) -> Text {
  match fault {
    :no_sweeper => "Another tab has removed the other sweepers, and a town needs at least one."
    :too_many => "Another tab has added sweepers too, and a town can have only {most_sweepers}."
    :blank_name => "Each sweeper needs a name."
    :same_name(name) => "There's already a sweeper named {name}."
    :same_id => "A new sweeper clashes with another tab's. Cancel, and add it again."
  }
}

view SweeperFields(edit sweeper: Sweeper, can_remove: Bool, on.remove) {
  <fieldset class="card stack">
    <legend class="sr-only">{@sweeper.name}</legend>
    <div class="sweeper-name">
      <label>"Name" <input id="name-of-{@sweeper.id}" required value={edit @sweeper.name}/></label>
      if can_remove {
        <button
          type="button"
          class="ghost"
          aria-label="Remove {@sweeper.name}"
          on.click={on.remove()}
        >
          <Icon name={icons.trash_2}/>"Remove"
        </button>
      }
    </div>
    <fieldset>
      <legend>"Days it works"</legend>
      <DayToggles
        days={@sweeper.days}
        name="{@sweeper.name} works"
        on.change={@sweeper.days = value}
      />
    </fieldset>
    <SettingsFields settings={edit @sweeper.settings}/>
  </fieldset>
}

view SettingsFields(edit settings: Settings) {
  <div class="field-pair">
    <label>
      "Curb miles per hopper"
      <input required inputmode="decimal" value={edit @settings.hopper_miles}/>
    </label>
    <label>
      "Curb miles per tank" <input required inputmode="decimal" value={edit @settings.water_miles}/>
    </label>
    <label>
      "Sweeping speed (mph)"
      <input required inputmode="numeric" value={edit @settings.sweeping_mph}/>
    </label>
    <label>
      "Driving speed (mph)" <input required inputmode="numeric" value={edit @settings.driving_mph}/>
    </label>
  </div>
  <label>
    "Minutes to dump and refill"
    <input required inputmode="numeric" value={edit @settings.yard_minutes}/>
  </label>
  <fieldset>
    <legend>"Shift"</legend>
    <HoursFields hours={@settings.shift} name="Shift" on.change={@settings.shift = value}/>
  </fieldset>
  <label>
    <input type="checkbox" checked={edit @settings.can_u_turn}/>
    "It can make a U-turn at any corner, and not just at a dead end"
  </label>
}
