// The keys for Undo and Redo. The page takes them even in a text field, since the browser's own
// undo has one list for all the fields, and would change one that she isn't in.
import widgets/shortcuts { Command }
import ./state/history
import ./state/typing

type Step = back | forward

const commands: List<Command<Step>> = [
  Command { id: Step.back, label: "Undo", keys: "mod+z" },
  Command { id: Step.forward, label: "Redo", keys: "mod+shift+z" },
]

// A text field usually has a second key for Redo.
const field_commands = commands + [Command { id: Step.forward, label: "Redo", keys: "mod+y" }]

var listener = shortcuts.Listener()

// A keydown never leaves a dialog, so one that has text fields has to call this too.
pub fn hear(key: KeyEvent) {
  offered = if key.in_text_field { field_commands } else { commands }

  // The listener would otherwise leave a text field these keys.
  step = @listener.press(KeyEvent { ..key, in_text_field: false }, offered) else return
  match step {
    :back => if typing.draft is none { history.undo() } else { typing.drop_draft() }
    :forward => if typing.draft is none { history.redo() }
  }
}
