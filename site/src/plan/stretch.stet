// Summaries of pieces of a route. Joining two takes the same time however long they are, which is
// what lets the search try a curb in every position.
import ../town/signs { Hours }
import ../town/sweeper { Load }
import ./network { Leg, Place }

// Work that has to be reached by `latest_start`. It takes `duration`, plus any wait for posted
// hours, which is why it can't be over before `earliest_end`.
pub data Timing { duration: Int, latest_start: Int, earliest_end: Int }

spec fn Timing.end_if_reached_at(self, time: Int) -> Int { max(time + @duration, @earliest_end) }

// Returns none if the work is longer than the hours.
pub fn Timing.within(hours: Hours, duration: Int) -> Timing? {
  earliest_end = hours.first_second() + duration
  if earliest_end > hours.last_second() { return none }
  Timing { duration, latest_start: hours.last_second() - duration, earliest_end }
}

fn Timing.then(self, drive: Int, next: Timing) -> Timing? {
  // Whenever the sweeper arrives, the summary says just what doing the two in turn would.
  claim every time: Int {
    arrival = @end_if_reached_at(time) + drive
    is_in_time = time <= @latest_start and arrival <= next.latest_start
    if result is some(both) {
      is_in_time == (time <= both.latest_start)
        and both.end_if_reached_at(time) == next.end_if_reached_at(arrival)
    } else {
      not is_in_time
    }
  }

  if @earliest_end + drive > next.latest_start { return none }
  Timing {
    duration: @duration + drive + next.duration,
    latest_start: min(@latest_start, next.latest_start - drive - @duration),
    earliest_end: max(@earliest_end + drive + next.duration, next.earliest_end),
  }
}

// `cost` is the feet driven with the brushes up, plus a charge for turns and yard stops.
// `first_load` is what's swept before the first stop in the yard, and `last_load` what's swept
// after the last. With no such stop, they're the same.
pub data Stretch {
  first: Place,
  last: Place,
  timing: Timing,
  cost: Int = 0,
  has_yard_stop: Bool = false,
  first_load: Load = Load {},
  last_load: Load = Load {},
}

// Returns none if the sweeper would be late, or the hopper or the water wouldn't last.
pub fn Stretch.then(self, leg: Leg, next: Stretch, capacity: Load) -> Stretch? {
  load = @last_load.plus(next.first_load)
  if not load.fits(capacity) { return none }

  Stretch {
    first: @first,
    last: next.last,
    timing: try @timing.then(leg.seconds, next.timing),
    cost: @cost + leg.cost() + next.cost,
    has_yard_stop: @has_yard_stop or next.has_yard_stop,
    first_load: if @has_yard_stop { @first_load } else { load },
    last_load: if next.has_yard_stop { next.last_load } else { load },
  }
}
