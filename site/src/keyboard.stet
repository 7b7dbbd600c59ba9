// The keyboard's shortcuts.
import widgets/shortcuts

import ./card_dialog { write_new_card }
import ./help { open_help }
import ./moves

pub type Shortcut = add | take_back | help

pub const commands = [
  shortcuts.Command { id: Shortcut.add, label: "Add a change", keys: "n" },
  shortcuts.Command { id: Shortcut.take_back, label: "Take back a slip", keys: "mod+z" },
  shortcuts.Command { id: Shortcut.help, label: "How the board works", keys: "?" },
]

var listener = shortcuts.Listener()

pub fn hear_key(key: KeyEvent) {
  match @listener.press(key, commands) else return {
    :add => write_new_card()
    // There's no redo, so a key that's held mustn't run back through the night.
    :take_back => if not key.repeat { moves.take_back() }
    :help => open_help()
  }
}
