// The flights that she has flown, with their totals. Nothing imagined is shown here.
import fields
import icons { Icon }
import locale
import time
import extra/data_table { DataTable }
import widgets/toasts
import ../rules/calendar { date_of }
import ../rules/flight { Launch, Role }
import ../rules/logbook { Entry, Totals }
import ../state/clock
import ../state/saved
import ./dates
import ./flight_form { correct }
import ./transfer { Transfer }
import ./words

pub view LogbookScreen() {
  <dl class="stats card totals">
    <Total name="All flights" totals={saved.book.totals(clock.today)}/>
    for role in Role.all {
      <Total name={role.label} totals={saved.book.totals(clock.today, role: role)}/>
    }
    for launch in Launch.all {
      totals = saved.book.totals(clock.today, launch: launch)
      if totals.launches > 0 { <Total name={launch.label} totals={totals}/> }
    }
  </dl>
  <section class="card" aria-label="Logged flights"><FlightTable/></section>
  <Transfer/>
}

view Total(name: Str, totals: Totals) {
  <div>
    <dt>{name}</dt>
    <dd>{words.duration(totals.minutes)}</dd>
    <dd>{words.launches(totals.launches)}</dd>
  </div>
}

// The table sorts, searches and filters by these fields.
data Row { id: Int, date: time.Date, minutes: Int, launch: Text, role: Text, note: Text }
Row is fields.Fields

fn row_for(entry: Entry) -> Row {
  flight = entry.flight
  Row {
    id: entry.id,
    date: date_of(flight.day),
    minutes: flight.minutes,
    launch: flight.launch.label,
    role: flight.role.label,
    note: entry.note,
  }
}

view FlightTable() {
  live columns = [
    data_table.column("date", "Date"),
    data_table.column("minutes", "Length"),
    data_table.column("launch", "Launch", filter: true),
    data_table.column("role", "Role", filter: true),
    data_table.column("note", "Note", cell_class: "wrap"),
    data_table.actions_column("Change", width: 96),
  ]
  live rows = saved.book.logged.reversed().map(row_for)
  live entries = Map.of(saved.book.logged, entry => (entry.id, entry))
  live table = data_table.table(@rows, row => "{row.id}", @columns, default_sort: "-date")

  <DataTable
    table={@table}
    label="Flights"
    empty="No flights yet. Log your recent ones to see when each privilege lapses."
  >
    view cell(row, field) {
      entry = @entries.get(row.id) else return
      match field {
        "date" => "{locale.date(row.date)}"
        "minutes" => "{words.duration(row.minutes)}"
        "note" => <Note entry={entry}/>
        "actions" => <Actions entry={entry}/>
        else => "{@table.cell_text(row, field)}"
      }
    }
  </DataTable>
}

view Note(entry: Entry) {
  <span class="note">
    if entry.is_sample { <span class="badge">"Sample"</span> }
    if entry.flight.day > clock.today {
      <span class="badge warning">"Not counted until its day"</span>
    }
    {entry.note}
  </span>
}

view Actions(entry: Entry) {
  live name =
    "the flight of {words.duration(entry.flight.minutes)} on {dates.short(entry.flight.day)}"

  <div class="row-buttons">
    <button class="ghost icon small" aria-label="Correct {@name}" on.click={correct(entry)}>
      <Icon name={icons.pencil}/>
    </button>
    <button class="ghost icon small" aria-label="Delete {@name}" on.click={delete(entry)}>
      <Icon name={icons.trash_2}/>
    </button>
  </div>
}

action delete(entry: Entry) {
  overlap if running

  saved.strike_out(entry.id)
  if await toasts.show_with_button(
    "Deleted the flight on {dates.short(entry.flight.day)}.",
    "Undo",
  ) {
    saved.restore(entry)
  }
}
