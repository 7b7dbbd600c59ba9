// A night as a file, to keep as a record or to hand to the next shift.
import browser
import json
import uploads
import widgets/dialog

import ./state
import ./wording { replacing_warning }

// Whoever opens it gives it an id of its own.
pub fn save_copy() {
  Files.download(File([json.encode(state.session.with_id(""))], "{state.night.name}.json"))
}

pub fn save_unreadable() {
  for at, text in state.unreadable_nights() {
    Files.download(File([text], "Unreadable night {at + 1}.json"))
  }
}

pub view OpenDialog(on.close) {
  var problem = ""

  action open(file: File) {
    restart if running

    if await Files.read_text(file) is some(text) and state.open_saved(text) {
      await on.close()
    } else {
      @problem = "That file isn't a night that this board can read. Nothing has been changed."
    }
  }

  <dialog.Dialog aria-label="Open a saved night" on.close={on.close()}>
    <div class="stack">
      <h2>"Open a saved night"</h2>
      <p class="alert warning">{replacing_warning}</p>
      <uploads.DropZone class="empty" on.files={if value.first() is some(file) { open(file) }}>
        <p>"Drop its file here, or"</p>
        <uploads.FileButton
          accept=".json"
          multiple={false}
          on.files={if value.first() is some(file) { open(file) }}
        >
          "Choose a file"
        </uploads.FileButton>
      </uploads.DropZone>
      if not @problem.is_empty() { <p class="alert danger" role="alert">{@problem}</p> }
      <div class="row"><button class="end" on.click={on.close()}>"Cancel"</button></div>
    </div>
  </dialog.Dialog>
}
