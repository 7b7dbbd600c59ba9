import widgets/dialog
import widgets/toasts
import widgets/tooltips

import ./board_view { BoardView }
import ./card_dialog { CardDialog }
import ./headline { Headline }
import ./help
import ./log_view { LogView }
import ./moves
import ./night_menu { begin_new_night }
import ./override_dialog { OverrideDialog }
import ./retreat_sheet { RetreatSheet }
import ./state
import ./timeline { Timeline }
import ./top_bar { TopBar }

view Page() {
  <main class="page" on.keydown={help.hear_key(event)}>
    <TopBar/>
    <Banner/>
    <section class="sky" aria-label="The night">
      <Headline/>
      <Timeline/>
    </section>
    <div class="floor">
      <BoardView/>
      <RetreatSheet/>
    </div>
    <LogView/>
    if moves.overriding is some(id) { <OverrideDialog id={id} key={id}/> }
    <CardDialog/>
    <help.HelpSheet/>
    <dialog.ConfirmDialog/>
    <toasts.ToastList/>
    <tooltips.Tooltips/>
  </main>
}

view Banner() {
  if state.is_unreadable {
    <p class="alert danger" role="alert">
      "The night that was saved in this browser can't be read, so this is the example."
    </p>
  } else if state.session.is_example {
    <p class="welcome">
      "This is an example. Start a change or move the clock, and watch the deadlines follow. Then "
      <button class="link" on.click={begin_new_night()}>"begin your own night"</button>
      "."
    </p>
  }
}
