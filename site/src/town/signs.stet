// Days, times of day, and the no-parking signs that are made of them.

pub table Day | short: Str | title: Str {
  monday      | "Mon"      | "Monday"
  tuesday     | "Tue"      | "Tuesday"
  wednesday   | "Wed"      | "Wednesday"
  thursday    | "Thu"      | "Thursday"
  friday      | "Fri"      | "Friday"
  saturday    | "Sat"      | "Saturday"
  sunday      | "Sun"      | "Sunday"
}

pub const minutes_per_day = 24 * 60

// Signs count in minutes since midnight. Routes count in seconds since midnight.
pub type Minute = Int where 0 <= it <= minutes_per_day

pub data Hours { from: Minute, until: Minute } where from < until
pub data Sign { days: List<Day>, hours: Hours } where not days.is_empty()

// What a new sign says until it's changed.
pub const usual_sign = Sign { days: [:monday], hours: Hours { from: 8 * 60, until: 10 * 60 } }

pub fn Hours.first_second(self) -> Int { @from * 60 }
pub fn Hours.last_second(self) -> Int { @until * 60 }

fn half_of_day(minute: Int) -> Str {
  if minute % minutes_per_day < 12 * 60 { "AM" } else { "PM" }
}

fn dial_text(minute: Int) -> Text { "{(minute / 60 + 11) % 12 + 1}:{(minute % 60).zero_pad(2)}" }

// A time of day such as "9:05 AM".
pub fn clock_text(second: Int) -> Text { "{dial_text(second / 60)} {half_of_day(second / 60)}" }

// Hours as a sign gives them, such as "8–9:30 AM" or "11 AM–1 PM".
pub fn Hours.label(self) -> Text {
  is_one_half = half_of_day(@from) == half_of_day(@until) and @until < minutes_per_day
  first_half = if is_one_half { "" } else { " {half_of_day(@from)}" }
  "{dial_text(@from)}{first_half}–{dial_text(@until)} {half_of_day(@until)}".replace(":00", "")
}

pub fn Sign.label(self) -> Text { "{@days.map(day => day.short).join(", ")} {@hours.label()}" }
