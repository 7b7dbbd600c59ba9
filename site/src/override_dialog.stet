// Asks who takes responsibility for a start or an edit that the rules would refuse.
import locale
import unicode
import widgets/dialog

import ./build_order { ids_below }
import ./change { Change, Words }
import ./log { Override }
import ./moves
import ./names { CardName }
import ./outlook { Outlook }
import ./scope { leaving_with }
import ./standing { outlook_of }
import ./state
import ./times { clock_text, span_text }

pub view OverrideDialog(id: Int) {
  // The night in which it was asked for.
  var night_id = state.night_id

  <Signature
    accept="Record and start"
    decline="Don't start"
    on.sign={moves.start_anyway(@night_id, id, value)}
    on.close={moves.cancel_override()}
  >
    <Risks id={id}/>
  </Signature>
}

// For marking a change that's in place irreversible. The list follows other tabs' moves, so what
// she signs for is what's on the screen.
pub view MarkingDialog(id: Int, title: Str, problem: Str, on.sign: Override, on.close) {
  live leaving = leaving_with(state.night.changes, id)

  <Signature
    accept="Record and save"
    decline="Cancel"
    on.sign={on.sign(value)}
    on.close={on.close()}
  >
    <h2>"Mark “{title}” irreversible?"</h2>
    if @leaving.is_empty() {
      <p class="alert warning">
        "This needs an override, though nothing more will leave the retreat."
      </p>
    } else {
      <p class="alert warning">"This needs an override, since these will leave the retreat:"</p>
      <ul class="leaving">
        for other in @leaving {
          change = state.night.find(other) else continue
          <li><CardName id={other} title={change.card.title}/></li>
        }
      </ul>
    }
    if not problem.is_empty() { <p class="alert danger" role="alert">{problem}</p> }
  </Signature>
}

view Signature(accept: Str, decline: Str, children: view(), on.sign: Override, on.close) {
  var by = ""
  var reason = ""

  live override = signed(@by, @reason)

  <dialog.AlertDialog aria-label="Override" on.close={on.close()}>
    <form on.submit={if @override is some(override) { on.sign(override) }}>
      children()
      <label>"Approved by" <input value={edit @by} autofocus/></label>
      <label>"Reason" <textarea value={edit @reason}></textarea></label>
      <small class="muted">"Both go in the log, and on the printed retreat."</small>
      <footer>
        <button type="button" on.click={on.close()}>{decline}</button>
        <button class="danger" disabled={@override is none}>{accept}</button>
      </footer>
    </form>
  </dialog.AlertDialog>
}

fn signed(by: Str, reason: Str) -> Override? {
  Override { by: try Words.of(unicode.trim(by)), reason: try Words.of(unicode.trim(reason)) }
}

// These follow the clock, so what she signs for is what's on the screen.
view Risks(id: Int) {
  at = state.night.changes.find_where(change => change.id == id) else return
  change = state.night.changes[at]
  outlook = outlook_of(state.night, at, state.now)

  <h2>"Start “{change.card.title}” anyway?"</h2>
  if change.is_irreversible() { <NoWayBack change={change}/> }
  if outlook.retreat_ends() > state.night.opening { <TooLate outlook={outlook}/> }
}

view NoWayBack(change: Change) {
  below = ids_below(state.night.changes, change.id)
  held = state.night.changes.filter(base => below.has(base.id)).map(base => "“{base.card.title}”")

  <p class="alert warning">
    "This change is irreversible."
    if not held.is_empty() {
      " Once it starts, {locale.list(held)} can't be undone either."
    }
  </p>
}

view TooLate(outlook: Outlook) {
  late_by = outlook.retreat_ends() - state.night.opening

  <p class="alert danger">"Its retreat would end {span_text(late_by)} after opening."</p>
  <dl class="sum">
    <div><dt>"Everything running is checked by"</dt><dd>{clock_text(outlook.checked_at)}</dd></div>
    <div><dt>"Undoing it all then takes"</dt><dd>{span_text(outlook.retreat_length)}</dd></div>
    <div><dt>"So the retreat ends at"</dt><dd>{clock_text(outlook.retreat_ends())}</dd></div>
    <div><dt>"The bank opens at"</dt><dd>{clock_text(state.night.opening)}</dd></div>
  </dl>
}
