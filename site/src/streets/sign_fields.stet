// The days and hours of a sign.
import widgets/toasts
import ../hours_fields { HoursFields }
import ../sign_plate { SignPlate }
import ../town/signs { Day, Sign }

pub view SignFields(sign: Sign, name: Str, on.change: Sign) {
  fn toggle(toggled: Day) {
    days = Day.all.filter(day => sign.days.has(day) != (day == toggled))
    if days.is_empty() {
      return toasts.show("A sign needs a day. Pick the new one first.")
    }

    on.change(Sign { ..sign, days })
  }

  <div class="sign-fields">
    <div class="day-toggles">
      for day in Day.all {
        <button
          class="small day-{day.name}"
          aria-label="{name} on {day.title}"
          aria-pressed={sign.days.has(day)}
          on.click={toggle(day)}
        >
          {day.short}
        </button>
      }
    </div>
    <HoursFields
      hours={sign.hours}
      name={name}
      on.change={on.change(Sign { ..sign, hours: value })}
    />
    <SignPlate sign={sign}/>
  </div>
}
