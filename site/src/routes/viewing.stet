// Which route is being looked at.
import ../town/signs { Day }

pub var day = Day.monday

// The line of the directions that the pointer is on.
pub var highlighted: Size? = none

pub fn highlight(line: Size?) { @highlighted = line }

pub fn show_day(next: Day) { @day = next }
