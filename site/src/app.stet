import widgets/tooltips

import ./board_view { BoardView }
import ./state

view Page() {
  <main class="page">
    <h1>{state.night.name}</h1>
    <BoardView/>
    <tooltips.Tooltips/>
  </main>
}
