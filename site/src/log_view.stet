// The record of the night, newest first.
import fields
import extra/data_table

import ./log { Entry, was_taken_back }
import ./log_wording { detail_text, event_text }
import ./state
import ./times { clock_text }
import ./wording { card_name }

data Line {
  place: Int,
  time: Text,
  event: Text,
  change: Text,
  detail: Text,
  is_override: Bool,
  is_taken_back: Bool,
}

Line is fields.Fields

fn lines_of(log: [Entry]) -> List<Line> {
  var lines = List<Line>()
  for place, entry in reverse log {
    lines.push(Line {
      place,
      time: clock_text(entry.at),
      event: event_text(entry.event),
      change: if entry.change_id is some(id) { card_name(id, entry.title) } else { "" },
      detail: detail_text(entry.event, log),
      is_override: entry.override() is not none,
      is_taken_back: was_taken_back(log, place),
    })
  }

  lines
}

pub view LogView() {
  // Sorting by "time" would put 00:30 before 23:00, and the log's own order is the true one.
  live columns = [
    data_table.column("time", "Time", sortable: false),
    data_table.column("event", "Event", sortable: false),
    data_table.column("change", "Change", sortable: false),
    data_table.column("detail", "Detail", sortable: false, cell_class: "log-detail"),
  ]
  live lines = lines_of(state.night.log)
  live table = data_table.table(@lines, line => "{line.place}", @columns)

  <section id="log" class="log">
    <header>
      <h2>"The log"</h2>
      <data_table.Search table={@table} label="Search the log"/>
    </header>
    <data_table.Table table={@table} label="The log" empty="Nothing has happened yet.">
      view cell(line, field) {
        <span class.override={line.is_override} class.taken-back={line.is_taken_back}>
          {@table.cell_text(line, field)}
        </span>
      }
    </data_table.Table>
    <data_table.Footer table={@table}/>
  </section>
}
