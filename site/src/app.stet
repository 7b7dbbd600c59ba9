import widgets/dialog
import widgets/toasts
import widgets/tooltips

import ./board_view { BoardView }
import ./card_dialog { CardDialog }
import ./headline { Headline }
import ./log_view { LogView }
import ./moves
import ./override_dialog { OverrideDialog }
import ./retreat_sheet { RetreatSheet }
import ./timeline { Timeline }
import ./top_bar { TopBar }

view Page() {
  <main class="page">
    <TopBar/>
    <section class="sky" aria-label="The night">
      <Headline/>
      <Timeline/>
    </section>
    <div class="floor">
      <BoardView/>
      <RetreatSheet/>
    </div>
    <LogView/>
    if moves.overriding is some(id) { <OverrideDialog id={id} key={id}/> }
    <CardDialog/>
    <dialog.ConfirmDialog/>
    <toasts.ToastList/>
    <tooltips.Tooltips/>
  </main>
}
