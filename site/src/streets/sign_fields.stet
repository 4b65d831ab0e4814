// The days and hours of a sign.
import widgets/toasts
import ../day_toggles { DayToggles }
import ../hours_fields { HoursFields }
import ../sign_plate { SignPlate }
import ../town/signs { Day, Sign }

pub view SignFields(sign: Sign, name: Str, on.change: Sign) {
  fn set_days(days: List<Day>) {
    if days.is_empty() {
      return toasts.show("A sign needs a day. Pick the new one first.")
    }

    on.change(Sign { ..sign, days })
  }

  <div class="sign-fields">
    <DayToggles days={sign.days} name={name} on.change={set_days(value)}/>
    <HoursFields
      hours={sign.hours}
      name={name}
      on.change={on.change(Sign { ..sign, hours: value })}
    />
    <SignPlate sign={sign}/>
  </div>
}
