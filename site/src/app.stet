import widgets/toasts
import widgets/tooltips

import ./board_view { BoardView }
import ./moves
import ./override_dialog { OverrideDialog }
import ./state

view Page() {
  <main class="page">
    <h1>{state.night.name}</h1>
    <BoardView/>
    if moves.overriding is some(id) { <OverrideDialog id={id} key={id}/> }
    <toasts.ToastList/>
    <tooltips.Tooltips/>
  </main>
}
