// What becomes of each curb over the week.
import fields
import ../plan/week { Week }
import ../town/names { CurbNames }
import ../town/signs { Day, Hours, clock_text }
import ../town/spelling { name_key }
import ../town/town { BlockId, Curb, Town }

pub table Outcome | label: Str {
  swept           | "Swept"
  missed          | "Missed"
  no_sign         | "No sign"
}

// The times are here as seconds too, and the street as its key, so that the table sorts by those
// and not by their text.
pub data Entry {
  id: Text,
  block: BlockId,
  street: Text,
  street_key: Text,
  side: Text,
  span: Text,
  outcome: Outcome = :no_sign,
  day: Day?,
  opens: Int?,
  hours: Text,
  sweeper: Text = "",
  start: Int? = none,
  note: Text = "",
}

pub Entry is fields.Fields

// A curb has an entry for each day on its sign, or just one if it has no sign.
pub fn entries_of(planned: Week) -> List<Entry> {
  town = planned.project.town
  curb_names = CurbNames(town)
  var entries = List<Entry>()
  for plan in planned.days {
    day = plan.dispatch.day
    for route in plan.dispatch.routes {
      for step in route.steps {
        entries.push(Entry {
          ..entry_for(town, curb_names, step.swept else continue, day),
          outcome: :swept,
          sweeper: route.sweeper.name,
          start: step.start,
          note: clock_text(step.start),
        })
      }
    }

    for miss in plan.misses {
      entry = entry_for(town, curb_names, miss.curb, day)
      entries.push(Entry { ..entry, outcome: :missed, note: miss.reason.explanation(day) })
    }
  }

  entries + town.curbs()
    .filter(curb => town.sign_at(curb) is none)
    .map(curb => entry_for(town, curb_names, curb, none))
}

fn entry_for(town: Town, curb_names: CurbNames, curb: Curb, day: Day?) -> Entry {
  name = curb_names.of(curb)
  hours: Hours? = if day is some(due) { town.hours_at(curb, due) } else { none }
  Entry {
    id: "{curb.block} {curb.side.name} {day?.name else ""}",
    block: curb.block,
    street: name.street,
    street_key: name_key(name.street),
    side: name.side,
    span: name.span,
    day,
    opens: hours?.first_second(),
    hours: hours?.label() else "",
  }
}
