import widgets/dialog
import widgets/toasts
import widgets/tooltips

import ./board_view { BoardView }
import ./card_dialog { CardDialog }
import ./headline { Headline }
import ./log_view { LogView }
import ./moves
import ./override_dialog { OverrideDialog }
import ./retreat_sheet { RetreatSheet }
import ./state
import ./timeline { Timeline }
import ./top_bar { TopBar }

view Page() {
  <main class="page">
    <TopBar/>
    if state.is_unreadable {
      <p class="alert danger" role="alert">
        "The night that was saved in this browser can't be read, so this is the example."
      </p>
    }
    <section class="sky" aria-label="The night">
      <Headline/>
      <Timeline/>
    </section>
    <div class="floor">
      <BoardView/>
      <RetreatSheet/>
    </div>
    <LogView/>
    if moves.overriding is some(id) { <OverrideDialog id={id} key={id}/> }
    <CardDialog/>
    <dialog.ConfirmDialog/>
    <toasts.ToastList/>
    <tooltips.Tooltips/>
  </main>
}
