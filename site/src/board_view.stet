// The four columns of cards.
import extra/sortable

import ./card_dialog { write_new_card }
import ./card_view { CardView }
import ./columns { Column, column_of }
import ./moves
import ./state

pub view BoardView() {
  live lists =
    Column.all.map(column => state.standings.filter(it => column_of(it.change.stage) == column))
  live board = sortable.board(
    @lists,
    it => it.change.id,
    it => it.change.card.title,
    on.move: moves.drop_card(value),
  )

  <div class="board">
    for at, column in Column.all key column {
      <section id="column-{column.name}" class="lane {column.name}">
        <h2 class="eyebrow">"{column.label} " <span>"{@lists[at].size}"</span></h2>
        <sortable.Column board={@board} index={at} label={column.label} class="cards">
          view row(standing) { <CardView standing={standing}/> }
        </sortable.Column>
        if column is :waiting and state.night.changes.is_empty() {
          <p class="hint"><button on.click={write_new_card()}>"Add the first change"</button></p>
        } else if @lists[at].is_empty() {
          <p class="hint">{column.when_empty}</p>
        }
      </section>
    }
  </div>
}
