// The buttons that choose a tool, and the panels of those that have settings.
import icons { Icon }
import ./sign_fields { SignFields }
import ./tools { Tool }

pub view ToolPicker() {
  <div class="picker" role="group" aria-label="Tool">
    for tool in Tool.all {
      <button class="plain" aria-pressed={tool == tools.tool} on.click={tools.choose(tool)}>
        match tool {
          :select => <Icon name={icons.mouse_pointer_2}/>
          :draw => <Icon name={icons.pencil_line}/>
          :paint => <Icon name={icons.circle_parking_off}/>
        }
        <b>{tool.label}</b>
      </button>
    }
  </div>
}

pub view DrawPanel() {
  <h2>"Draw a street"</h2>
  <p class="muted">
    "Click where it starts, and then at each bend. It gets a corner wherever it crosses another street, so a long one takes only two clicks."
  </p>
  <label>
    "Name of the new street"
    <input
      placeholder="Leave blank to name it later"
      value={tools.street_name}
      on.input={tools.set_street_name(value)}
    />
  </label>
  <button class="primary" disabled={tools.anchor is none} on.click={tools.cancel()}>
    "Finish this street"
  </button>
  <p class="muted">
    "Escape or a second click on the last corner finishes it too. The grid's squares are 500 ft across."
  </p>
}

pub view PaintPanel() {
  <h2>"Post signs on many curbs"</h2>
  <p class="muted">
    "Set up the sign, and then click or drag along the side of each street that has it."
  </p>
  <div class="segmented" role="group" aria-label="Painting">
    <button aria-pressed={not tools.is_erasing} on.click={tools.set_erasing(false)}>
      "Put this sign up"
    </button>
    <button aria-pressed={tools.is_erasing} on.click={tools.set_erasing(true)}>
      "Take signs down"
    </button>
  </div>
  if not tools.is_erasing {
    <SignFields sign={tools.brush} name="Sign" on.change={tools.set_brush(value)}/>
  }
}
