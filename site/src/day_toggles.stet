// A button for each day of the week, which turns that day on or off.
import ./town/signs { Day }

// Each button is labeled "`name` on Monday", and so on.
pub view DayToggles(days: [Day], name: Str, on.change: List<Day>) {
  <div class="day-toggles">
    for day in Day.all {
      <button
        type="button"
        class="small day-{day.name}"
        aria-label="{name} on {day.title}"
        aria-pressed={days.has(day)}
        on.click={on.change(Day.all.filter(each => days.has(each) != (each == day)))}
      >
        {day.short}
      </button>
    }
  </div>
}
