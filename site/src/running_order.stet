// The order for starting what's on the list. It's below the board, and is printed last.
import fields
import extra/data_table

import ./change { Change, Minute }
import ./forecast { Slot }
import ./list_view { Fit }
import ./list_wording { off_list_text }
import ./names { NightAsOf }
import ./state
import ./times { clock_text, passed_mark }
import ./wording { card_name }

data Line { id: Int, change: Text, soonest: Text, latest: Text }

Line is fields.Fields

fn line_for(slot: Slot, now: Minute) -> Line {
  Line {
    id: slot.change.id,
    change: name_of(slot.change),
    soonest: clock_text(slot.soonest),
    latest: clock_text(slot.latest) + passed_mark(slot.latest, now),
  }
}

fn name_of(change: Change) -> Text {
  card_name(change.id, change.card.title) + if change.must_go { " (must go tonight)" } else { "" }
}

pub view RunningOrder() {
  <section id="running-order" class="running-order">
    <h2>"The running order"</h2>
    <p class="paper-lead">
      <NightAsOf/>
      " These are changes to start, and are no part of the retreat."
    </p>
    <Fit/>
    if not state.forecast.slots.is_empty() { <Listed/> }
    if not state.left_off.is_empty() {
      <ul class="left-off">
        for off in state.left_off key off.change.id {
          <li>"{name_of(off.change)}. " <span class="muted">{off_list_text(off)}</span></li>
        }
      </ul>
    }
  </section>
}

view Listed() {
  live columns = [
    data_table.column("change", "Change", sortable: false, cell_class: "order-change"),
    data_table.column("soonest", "Soonest start", sortable: false),
    data_table.column("latest", "For the whole list, by", sortable: false),
  ]
  live lines = state.forecast.running_order().map(slot => line_for(slot, state.now))

  // It's all on one page, so that all of it is printed.
  live query = data_table.Query { page_size: @lines.size }
  live table = data_table.table(@lines, line => "{line.id}", @columns, query: @query)

  <data_table.Table table={@table} label="The running order"/>
}
