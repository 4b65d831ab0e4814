// Every curb of the week in one table, for when someone calls to ask about theirs.
import icons { Icon }
import extra/data_table { DataTable, FilterOption, actions_column, column }
import ../plan/week { Week }
import ../screens
import ../streets/selecting
import ../streets/tools
import ../town/geometry { miles_text }
import ../town/signs { Day }
import ./ledger { Entry, Outcome, entries_of }

pub view CurbsScreen(week: Week) {
  live columns = [
    column("day", "Day", options: Day.all.map(it => FilterOption {
      value: it.name,
      label: it.title,
    })),
    column("street_key", "Street", also_shows: ["street"]),
    column("side", "Side"),
    column("span", "Block", searchable: false),
    column("opens", "Posted", searchable: false),
    column("outcome", "Outcome", options: Outcome.all.map(it => FilterOption {
      value: it.name,
      label: it.label,
    })),
    column("sweeper", "Sweeper", filter: true),
    column("start", "When", cell_class: "wrap", searchable: false),
    actions_column("Edit"),
  ].filter(it => it.field != "sweeper" or week.project.town.sweepers.size > 1)
  live table = data_table.table(entries_of(week), entry => entry.id, @columns)

  <div class="ledger stack">
    <header class="row">
      <h2>"{week.project.town.name}'s week"</h2>
      <WeekFigures week={week}/>
    </header>
    <DataTable table={@table} label="Curbs" empty="There are no streets yet.">
      view cell(entry, field) {
        match field {
          "day" => "{entry.day?.title else ""}"
          "street_key" => "{entry.street}"
          "opens" => "{entry.hours}"
          "outcome" => <OutcomeBadge outcome={entry.outcome}/>
          "start" => "{entry.note}"
          "actions" => <EditButton entry={entry}/>
          else => "{@table.cell_text(entry, field)}"
        }
      }
    </DataTable>
  </div>
}

view WeekFigures(week: Week) {
  <dl class="figures">
    <div><dt>"Curbs swept"</dt><dd>"{week.days.sum(plan => plan.dispatch.swept().size)}"</dd></div>
    <div><dt>"Missed"</dt><dd>"{week.days.sum(plan => plan.misses.size)}"</dd></div>
    <div>
      <dt>"Sweeping"</dt><dd>{miles_text(week.days.sum(plan => plan.dispatch.sweeping_feet()))}</dd>
    </div>
    <div>
      <dt>"Brushes up"</dt>
      <dd>{miles_text(week.days.sum(plan => plan.dispatch.brushes_up_feet()))}</dd>
    </div>
  </dl>
}

view OutcomeBadge(outcome: Outcome) {
  <span class="badge" class.success={outcome == :swept} class.danger={outcome == :missed}>
    {outcome.label}
  </span>
}

view EditButton(entry: Entry) {
  fn open_block() {
    tools.choose(:select)
    selecting.select(:block(entry.block))
    screens.show(:streets)
  }

  <button
    class="ghost icon small"
    aria-label="Edit this block"
    data-tip="Edit this block"
    on.click={open_block()}
  >
    <Icon name={icons.pencil}/>
  </button>
}
