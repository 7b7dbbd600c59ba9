import widgets/toasts
import widgets/tooltips

import ./board_view { BoardView }
import ./headline { Headline }
import ./moves
import ./override_dialog { OverrideDialog }
import ./top_bar { TopBar }

view Page() {
  <main class="page">
    <TopBar/>
    <section class="sky" aria-label="The night">
      <Headline/>
    </section>
    <BoardView/>
    if moves.overriding is some(id) { <OverrideDialog id={id} key={id}/> }
    <toasts.ToastList/>
    <tooltips.Tooltips/>
  </main>
}
