// The forms for beginning a night, and for changing its name or its opening time.
import unicode
import widgets/dialog

import ./change { Minute, Words }
import ./command { Settings, settings_of }
import ./refusal_wording { refusal_text }
import ./session { Timekeeping }
import ./state
import ./times { minute_of, moment_of, next_dawn, wall_minute }
import ./wording { replacing_warning }

// How long before opening a rehearsal is first offered to begin.
const usual_night = 420

pub view SettingsDialog(on.close) {
  var seen = settings_of(state.night)
  var name: Text = @seen.name
  var opening: Moment? = moment_of(@seen.opening)
  var problem = ""

  fn submit() {
    (some(new_name), some(new_opening)) = (
      Words.of(unicode.trim(@name)),
      minute_in(@opening),
    ) else {
      @problem = "Give it a name and an opening time."
      return
    }

    wanted = Settings { name: new_name, opening: new_opening }
    state.change_night(:set_name_and_opening(@seen, wanted)) catch refusal {
      @problem = refusal_text(refusal)
      return
    }

    on.close()
  }

  <dialog.AlertDialog aria-label="Name and opening" on.close={on.close()}>
    <form on.submit={submit()}>
      <h2>"Name and opening"</h2>
      <label>"Name" <input value={edit @name}/></label>
      <label>"The bank opens" <input type="datetime-local" value={edit @opening}/></label>
      <small class="muted">"A new opening time moves every deadline, and goes in the log."</small>
      if not @problem.is_empty() { <p class="alert danger" role="alert">{@problem}</p> }
      <footer>
        <button type="button" on.click={on.close()}>"Cancel"</button>
        <button class="primary">"Save"</button>
      </footer>
    </form>
  </dialog.AlertDialog>
}

type Kind = rehearsal | real

pub view NewNightDialog(on.close) {
  var name: Text = if state.session.is_example { "Change night" } else { state.night.name }
  var opening: Moment? = moment_of(suggested_opening())
  var begins: Moment? = moment_of(suggested_opening() - usual_night)
  var kind = Kind.real
  var keeps_cards = not state.session.is_example
  var problem = ""

  fn submit() {
    now = if @kind is :real { some(wall_minute()) } else { minute_in(@begins) }
    (some(new_name), some(opens), some(start)) = (
      Words.of(unicode.trim(@name)),
      minute_in(@opening),
      now,
    ) else {
      @problem = "Give it a name, and fill in the times."
      return
    }

    if opens <= start {
      @problem = "The bank has to open after the night begins."
      return
    }

    clock: Timekeeping = if @kind is :real { :real } else { :rehearsal(start) }
    state.begin_night(new_name, opens, clock, @keeps_cards)
    on.close()
  }

  <dialog.AlertDialog aria-label="New night" on.close={on.close()}>
    <form on.submit={submit()}>
      <h2>"Begin a new night"</h2>
      <label>"Name" <input value={edit @name}/></label>
      <label>"The bank opens" <input type="datetime-local" value={edit @opening}/></label>
      <fieldset>
        <legend>"Clock"</legend>
        <label>
          <input type="radio" name="kind" checked={@kind is :real} on.change={@kind = :real}/>
          "The real time"
        </label>
        <label>
          <input
            type="radio"
            name="kind"
            checked={@kind is :rehearsal}
            on.change={@kind = :rehearsal}
          />
          "A rehearsal, where you move the clock"
        </label>
      </fieldset>
      if @kind is :rehearsal {
        <label>"The rehearsal begins" <input type="datetime-local" value={edit @begins}/></label>
      }
      <label>
        <input type="checkbox" checked={edit @keeps_cards}/>
        "Keep the cards, and put them all in Waiting"
      </label>
      <p class="alert warning">{replacing_warning}</p>
      if not @problem.is_empty() { <p class="alert danger" role="alert">{@problem}</p> }
      <footer>
        <button type="button" on.click={on.close()}>"Cancel"</button>
        <button class="primary">"Begin the night"</button>
      </footer>
    </form>
  </dialog.AlertDialog>
}

// The opening that has been rehearsed, unless that has passed.
fn suggested_opening() -> Minute {
  now = wall_minute()
  if state.night.opening > now { state.night.opening } else { next_dawn(now) }
}

fn minute_in(field: Moment?) -> Minute? { minute_of(try field) }
