// Asks who takes responsibility for a start that the rules would refuse.
import locale
import unicode
import widgets/dialog

import ./build_order { ids_below }
import ./change { Change, Words }
import ./log { Override }
import ./moves
import ./outlook { Outlook }
import ./standing { outlook_of }
import ./state
import ./times { clock_text, span_text }

pub view OverrideDialog(id: Int) {
  var by = ""
  var reason = ""

  live override = signed(@by, @reason)

  <dialog.AlertDialog aria-label="Override" on.close={moves.cancel_override()}>
    <form on.submit={if @override is some(override) { moves.start_anyway(id, override) }}>
      <Risks id={id}/>
      <label>"Approved by" <input value={edit @by} autofocus/></label>
      <label>"Reason" <textarea value={edit @reason}></textarea></label>
      <small class="muted">"Both go in the log, and on the printed retreat."</small>
      <footer>
        <button type="button" on.click={moves.cancel_override()}>"Don't start"</button>
        <button class="danger" disabled={@override is none}>"Record and start"</button>
      </footer>
    </form>
  </dialog.AlertDialog>
}

fn signed(by: Str, reason: Str) -> Override? {
  Override { by: try Words.of(unicode.trim(by)), reason: try Words.of(unicode.trim(reason)) }
}

// These follow the clock, so what she signs for is what's on the screen.
view Risks(id: Int) {
  at = state.night.changes.find_where(change => change.id == id) else return
  change = state.night.changes[at]
  outlook = outlook_of(state.night, at, state.now)

  <h2>"Start “{change.card.title}” anyway?"</h2>
  if change.is_irreversible() { <NoWayBack change={change}/> }
  if outlook.retreat_ends() > state.night.opening { <TooLate outlook={outlook}/> }
}

view NoWayBack(change: Change) {
  below = ids_below(state.night.changes, change.id)
  held = state.night.changes.filter(base => below.has(base.id)).map(base => "“{base.card.title}”")

  <p class="alert warning">
    "This change is irreversible."
    if not held.is_empty() {
      " Once it starts, {locale.list(held)} can't be undone either."
    }
  </p>
}

view TooLate(outlook: Outlook) {
  late_by = outlook.retreat_ends() - state.night.opening

  <p class="alert danger">"Its retreat would end {span_text(late_by)} after opening."</p>
  <dl class="sum">
    <div><dt>"Everything running is checked by"</dt><dd>{clock_text(outlook.checked_at)}</dd></div>
    <div><dt>"Undoing it all then takes"</dt><dd>{span_text(outlook.retreat_length)}</dd></div>
    <div><dt>"So the retreat ends at"</dt><dd>{clock_text(outlook.retreat_ends())}</dd></div>
    <div><dt>"The bank opens at"</dt><dd>{clock_text(state.night.opening)}</dd></div>
  </dl>
}
