// Which route is being looked at, and how far it has been played.
import ../plan/week { DayPlan }
import ../store
import ../town/signs { Day }
import ../town/sweeper { SweeperId }
import ./itinerary { Itinerary, itinerary_at }

// Seconds of the route that play in each real one. Stops go by ten times as fast.
const playing_speed = 150.0

pub table Section | label: Str {
  directions      | "Directions"
  pins            | "Pins"
  advice          | "Costly signs"
}

pub var day = Day.monday
pub var section = Section.directions

// This is none while the whole fleet is shown.
pub var sweeper: SweeperId? = none

// The line of the directions that the pointer is on.
pub var highlighted: Size? = none

// This is none while the map shows the whole route.
pub var time: Int? = none

pub fn highlight(line: Size?) { @highlighted = line }
pub fn show_section(next: Section) { @section = next }
pub fn show_day(next: Day) { @day = next }
pub fn show_sweeper(next: SweeperId?) { @sweeper = next }

pub fn show_time(next: Int?) {
  play.stop()
  @time = next
}

// Which of the day's routes is shown by itself. A town's only sweeper needn't be chosen.
pub fn chosen_in(plan: DayPlan, id: SweeperId?) -> Itinerary? {
  routes = plan.dispatch.routes
  itinerary_at(plan, try routes.find_where(route => routes.size == 1 or route.sweeper.id == id))
}

// `moving` has the start and the end of each step.
pub action play(moving: List<(Int, Int)>) {
  restart if running

  (some((start, _)), some((_, end))) = (moving.first(), moving.last()) else return
  var clock = F64(if @time is some(now) and now < end { now } else { start })
  var last_frame = await Window.next_frame()
  while clock < F64(end) {
    second = clock.to_int_clamped()
    @time = second
    frame = await Window.next_frame()
    is_moving = moving.any(((from, until)) => from <= second < until)

    // A hidden tab gets no frames, so the gap between two is limited.
    clock += min(frame - last_frame, 100.0) / 1000.0 * playing_speed
      * if is_moving { 1.0 } else { 10.0 }
    last_frame = frame
  }

  @time = none
}

task rewind {
  restart on @day, @sweeper, store.project

  show_time(none)
  @highlighted = none
}
