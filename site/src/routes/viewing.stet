// Which route is being looked at.
import ../town/signs { Day }

pub var day = Day.monday

pub fn show_day(next: Day) { @day = next }
