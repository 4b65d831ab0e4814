// A truck: how fast it goes, how much it holds, and when it works.
import ./geometry { feet_per_mile }
import ./signs { Day, Hours }

pub type Speed = Int where 1 <= it <= 60, "Enter a speed from 1 to 60."
pub type YardMinutes = Int where 1 <= it <= 240, "Enter from 1 to 240 minutes."
pub type Miles = Decimal(1) where 0.1 <= it <= 999.0, "Enter from 0.1 to 999 miles."

pub type SweeperId = Int

// Pins and saved orders go by the `id`, which outlasts a new name or place in the list.
pub data Sweeper {
  key id: SweeperId = 1,
  name: Text = "Sweeper 1",
  days: List<Day> = Day.all,
  settings: Settings = Settings {},
}

pub fn Sweeper.works_on(self, day: Day) -> Bool { @days.has(day) }

// `hopper_miles` and `water_miles` are how much ordinary curb one hopper and one tank will do.
pub data Settings {
  sweeping_mph: Speed = 4,
  driving_mph: Speed = 15,
  hopper_miles: Miles = 6.0,
  water_miles: Miles = 5.0,
  yard_minutes: YardMinutes = 15,
  shift: Hours = Hours { from: 6 * 60, until: 15 * 60 },
  // Without this, it turns round only at a dead end or in the yard.
  can_u_turn: Bool = false,
}

// This sweeper, with just what was changed between `before` and `after`. Each day counts by itself.
pub fn Sweeper.with_changes(self, before: Sweeper, after: Sweeper) -> Sweeper {
  claim result.id == @id

  Sweeper {
    id: @id,
    name: latest(@name, before.name, after.name),
    days: Day.all.filter(day => latest(@works_on(day), before.works_on(day), after.works_on(day))),
    settings: @settings.with_changes(before.settings, after.settings),
  }
}

// These settings, with just those that were changed between `before` and `after`. If the shift
// would then end before it starts, they get the whole of `after`'s.
fn Settings.with_changes(self, before: Settings, after: Settings) -> Settings {
  from = latest(@shift.from, before.shift.from, after.shift.from)
  until = latest(@shift.until, before.shift.until, after.shift.until)
  Settings {
    sweeping_mph: latest(@sweeping_mph, before.sweeping_mph, after.sweeping_mph),
    driving_mph: latest(@driving_mph, before.driving_mph, after.driving_mph),
    hopper_miles: latest(@hopper_miles, before.hopper_miles, after.hopper_miles),
    water_miles: latest(@water_miles, before.water_miles, after.water_miles),
    yard_minutes: latest(@yard_minutes, before.yard_minutes, after.yard_minutes),
    shift: if from < until { Hours { from, until } } else { after.shift },
    can_u_turn: latest(@can_u_turn, before.can_u_turn, after.can_u_turn),
  }
}

fn latest<T: Equal + Copy>(now: T, before: T, after: T) -> T {
  if after == before { now } else { after }
}

// How much of the hopper and of the tank has been used, in feet of ordinary curb.
pub data Load { debris: Int = 0, water: Int = 0 }

pub fn Load.plus(self, other: Load) -> Load {
  Load { debris: @debris + other.debris, water: @water + other.water }
}

pub fn Load.fits(self, limit: Load) -> Bool { @debris <= limit.debris and @water <= limit.water }

fn feet_in(miles: Miles) -> Int { miles.units * (feet_per_mile / 10) }

pub fn Settings.capacity(self) -> Load {
  Load { debris: feet_in(@hopper_miles), water: feet_in(@water_miles) }
}

pub fn Settings.hopper_percent(self, load: Load) -> Int { load.debris * 100 / @capacity().debris }

pub fn Settings.water_percent(self, load: Load) -> Int {
  100 - load.water * 100 / @capacity().water
}

// The time to cover a distance, rounded up to a whole second.
pub fn seconds_for(feet: Int, mph: Speed) -> Int {
  claim (result - 1) * mph * 5280 < feet * 3600 <= result * mph * 5280

  (feet * 3600).ceil_div(mph * feet_per_mile)
}

expect seconds_for(5280, 4) == 15 * 60 and seconds_for(1, 60) == 1
expect Settings { hopper_miles: 0.5 }.capacity() == Load { debris: 2640, water: 26_400 }
