// The sheet that explains the board's figures.
import widgets/dialog
import widgets/shortcuts

import ./keyboard

var is_open = false

pub fn open_help() { @is_open = true }

pub view HelpSheet() {
  if not @is_open { return }

  <dialog.Sheet side={:right} aria-label="How the board works" on.close={@is_open = false}>
    <div class="stack">
      <header>
        <h2>"How the board works"</h2>
        <button on.click={@is_open = false}>"Close"</button>
      </header>
      <p>
        "Move a card with its buttons, or drag it. Point at one, or tab to it, to see what "
        "backing it out would undo. The night is kept in this browser, and isn't sent anywhere."
      </p>
      <Terms/>
      <shortcuts.Sheet commands={keyboard.commands}/>
    </div>
  </dialog.Sheet>
}

view Terms() {
  <dl class="terms">
    <Term word="The retreat">
      "Undoing everything that has been started, each change before anything it was built on, "
      "shared among the engineers. Running work is dropped, and takes its whole time to undo. "
      "The clock alone never changes who undoes what."
    </Term>
    <Term word="Last safe moment">
      "The last minute at which the retreat can be called and still end by opening."
    </Term>
    <Term word="Decide by">
      "The last minute to decide against a change. Backing it out begins with whatever was built "
      "on it, and each deadline leaves room for all the others."
    </Term>
    <Term word="Start by">
      "The last minute to start a change and still have time to make it, check it and undo "
      "everything."
    </Term>
    <Term word="Tonight's list">
      "Every waiting card that isn't deferred, and whose bases are verified, running or on the "
      "list. It fits if its finish, when it would all have been checked, is no later than its "
      "cut-off, which is the last safe moment with all of it in place."
    </Term>
    <Term word="For the whole list, by">
      "The last minute to start a change so that it, and all that's listed on top of it, is "
      "checked by the cut-off."
    </Term>
    <Term word="Ready">
      "On the list, with all its bases verified. One press starts all that's ready, apart from any "
      "change that would need an override, and one Take back returns them to Waiting."
    </Term>
    <Term word="Deferred">
      "Off the list, with all that's built on it. It can't start until it's restored."
    </Term>
    <Term word="Must go tonight">
      "Set by a card's flag. While it's on the list, the board never proposes to defer it or its "
      "bases, and they have the first turns if the ready cards can't all start."
    </Term>
    <Term word="Override">
      "A name and a reason, which go in the log. A change needs one if its retreat would run past "
      "opening, counting from when all that's running has been checked."
    </Term>
    <Term word="Irreversible">
      "Such a change always needs an override, either to start or to be marked after it has. Once "
      "it's in place, neither it nor anything under it can be undone."
    </Term>
  </dl>
}

view Term(word: Str, children: view()) {
  <div><dt>{word}</dt><dd>children()</dd></div>
}
