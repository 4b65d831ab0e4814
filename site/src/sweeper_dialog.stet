// The form for the sweeper's speeds, capacities and shift.
import icons { Icon }
import widgets/dialog
import ./hours_fields { HoursFields }
import ./store

pub view SweeperButton() {
  var is_open = false

  <button class="ghost" aria-label="Sweeper" on.click={@is_open = true}>
    <Icon name={icons.truck}/><span class="wide-only">"Sweeper"</span>
  </button>
  if @is_open {
    <dialog.Dialog aria-label="The sweeper" on.close={@is_open = false}>
      <SweeperForm on.close={@is_open = false}/>
    </dialog.Dialog>
  }
}

view SweeperForm(on.close) {
  // Another tab may save while the form is open, so only what differs from this is saved.
  var opened_with = store.town.sweepers[0].settings
  var draft = store.town.sweepers[0].settings

  fn save() {
    store.change_town(
      town => town.sweepers[0].settings =
        town.sweepers[0].settings.with_changes(@opened_with, @draft)
    )
    on.close()
  }

  <form on.submit={save()}>
    <h2>"The sweeper"</h2>
    <div class="field-pair">
      <label>
        "Curb miles per hopper"
        <input required inputmode="decimal" value={edit @draft.hopper_miles}/>
      </label>
      <label>
        "Curb miles per tank" <input required inputmode="decimal" value={edit @draft.water_miles}/>
      </label>
      <label>
        "Sweeping speed (mph)"
        <input required inputmode="numeric" value={edit @draft.sweeping_mph}/>
      </label>
      <label>
        "Driving speed (mph)" <input required inputmode="numeric" value={edit @draft.driving_mph}/>
      </label>
    </div>
    <label>
      "Minutes to dump and refill"
      <input required inputmode="numeric" value={edit @draft.yard_minutes}/>
    </label>
    <fieldset>
      <legend>"Shift"</legend>
      <HoursFields hours={@draft.shift} name="Shift" on.change={@draft.shift = value}/>
    </fieldset>
    <label>
      <input type="checkbox" checked={edit @draft.can_u_turn}/>
      "It can make a U-turn at any corner, and not just at a dead end"
    </label>
    <footer>
      <button type="button" on.click={on.close()}>"Cancel"</button>
      <button class="primary">"Save"</button>
    </footer>
  </form>
}
