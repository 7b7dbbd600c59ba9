// What can be done to the night as a whole.
import icons { Icon }
import widgets/dialog
import widgets/menus

import ./night_dialogs { NewNightDialog, SettingsDialog }
import ./night_file { OpenDialog, save_copy, save_unreadable }
import ./state
import ./wording { replacing_warning }

type Form = new_night | settings | open

var form: Form? = none

pub fn begin_new_night() { @form = :new_night }

pub view NightMenu() {
  <menus.Menu class="ghost" aria-label="Night">
    view label() {
      <span class="wide-only">"Night"</span><Icon name={icons.ellipsis_vertical}/>
    }
    <menus.MenuItem on.click={begin_new_night()}>"Begin a new night…"</menus.MenuItem>
    <menus.MenuItem on.click={@form = :settings}>"Name and opening…"</menus.MenuItem>
    <menus.MenuItem on.click={save_copy()}>"Save a copy"</menus.MenuItem>
    if state.has_unreadable {
      <menus.MenuItem on.click={save_unreadable()}>"Save each unreadable night"</menus.MenuItem>
    }
    <menus.MenuItem on.click={@form = :open}>"Open a saved night…"</menus.MenuItem>
    <menus.MenuItem on.click={load_example()}>"Load the example"</menus.MenuItem>
  </menus.Menu>
  match @form {
    some(:new_night) => <NewNightDialog on.close={@form = none}/>
    some(:settings) => <SettingsDialog on.close={@form = none}/>
    some(:open) => <OpenDialog on.close={@form = none}/>
    none => {}
  }
}

action load_example() {
  skip if running

  is_sure = await dialog.confirm(
    "Load the example?",
    detail: replacing_warning,
    accept: "Replace",
    is_destructive: true,
  )
  if is_sure { state.load_example() }
}
