// The two ends of a span of hours. They're picked from lists, so that they're never half typed.
import ./town/signs { Hours, clock_text, minutes_per_day }

const step_minutes = 15

pub view HoursFields(hours: Hours, name: Str, on.change: Hours) {
  // A start that's moved past the end takes the end along with it.
  fn set_from(from: Int) {
    later = min(from + hours.until - hours.from, minutes_per_day)
    on.change(Hours { from, until: if from < hours.until { hours.until } else { later } })
  }

  <div class="hours-fields">
    <TimeSelect
      label="{name} from"
      minute={hours.from}
      first={0}
      last={minutes_per_day - 1}
      on.change={set_from(value)}
    />
    "to"
    <TimeSelect
      label="{name} until"
      minute={hours.until}
      first={hours.from + 1}
      last={minutes_per_day}
      on.change={on.change(Hours { ..hours, until: value })}
    />
  </div>
}

view TimeSelect(label: Str, minute: Int, first: Int, last: Int, on.change: Int) {
  live choices = List
    .filled_by(last - first + 1, i => first + i)
    .filter(it => it % step_minutes == 0 or it == minute)

  <select aria-label={label} value={minute} on.change={on.change(value)}>
    for choice in @choices {
      <option value="{choice}">{clock_text(choice * 60)}</option>
    }
  </select>
}
