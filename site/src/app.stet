import widgets/dialog
import widgets/toasts
import widgets/tooltips

import ./board_view { BoardView }
import ./card_dialog { CardDialog }
import ./example
import ./headline { Headline }
import ./help
import ./keyboard
import ./list_view { ListView }
import ./log_view { LogView }
import ./moves
import ./night
import ./night_file { save_unreadable }
import ./night_menu { begin_new_night }
import ./override_dialog { OverrideDialog }
import ./press
import ./retreat_sheet { RetreatSheet }
import ./running_order { RunningOrder }
import ./session
import ./state
import ./timeline { Timeline }
import ./times
import ./top_bar { TopBar }

// No handler can go round the rules. Only these few functions write to the browser's storage.
// Moving the clock saves only the time, since a night that it saved could be out of date.
claim never uses Storage.set except [
  state.change_night,
  state.take_back,
  state.reorder,
  state.save_reading,
  state.replace_session,
  state.save_missing_plans,
]

// A command is given the time that the device's clock has just shown.
claim before session.Session.obey(_, _, wall, _) { times.wall_minute returned wall }

// The whole night is only replaced by one that hasn't begun, by the example, or from a file.
claim never uses state.replace_session except [
  state.begin_night,
  state.load_example,
  state.open_saved,
]

claim before state.load_example() { dialog.confirm returned true }

claim before state.open_saved(text) {
  any Files.read_text(_) returned read { read == text }
}

claim never uses night.Night.of except [example.example_session]

view Page() {
  // allow(a11y): its click only ends a press that began on a button.
  <main
    class="page"
    on.keydown={keyboard.hear_key(event)}
    on.keyup={press.hear_key_up(event)}
    on.click={press.hear_click(event)}
  >
    <TopBar/>
    <Banner/>
    <section class="sky" aria-label="The night">
      <Headline/>
      <ListView/>
      <Timeline/>
    </section>
    <div class="floor">
      // A drag ends with its night.
      <BoardView key={state.night_id}/>
      <RetreatSheet/>
    </div>
    <RunningOrder/>
    <LogView/>
    if moves.overriding is some(id) { <OverrideDialog id={id} key={id}/> }
    <CardDialog/>
    <help.HelpSheet/>
    <dialog.ConfirmDialog/>
    <toasts.ToastList/>
    <tooltips.Tooltips/>
  </main>
}

view Banner() {
  if state.is_unreadable {
    <p class="alert danger unreadable" role="alert">
      <span>"The night that was saved in this browser can't be read, so this is the example."</span>
      <button class="small" on.click={save_unreadable()}>"Save its text to a file"</button>
    </p>
  } else if state.session.is_example {
    <p class="welcome">
      "This is an example. Start a change or move the clock, and watch the deadlines follow. Then "
      <button class="link" on.click={begin_new_night()}>"begin your own night"</button>
      "."
    </p>
    if state.has_unreadable {
      <p class="welcome">
        "A night that was saved in this browser can't be read. "
        <button class="link" on.click={save_unreadable()}>"Save its text to a file"</button>
        "."
      </p>
    }
  }
}
