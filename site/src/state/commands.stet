// What the web page does with a key that's pressed anywhere on it.
import widgets/shortcuts { Command }
import ../rules/keys { Key }
import ./document
import ./pointer
import ./selection
import ./trial
import ./workspace

pub type Action =
  | undo
  | redo
  | select_all
  | deselect
  | duplicate
  | group
  | remove
  | try_keys
  | describe
  | help

pub const commands: List<Command<Action>> = [
  Command { id: :try_keys, label: "Try the keys", keys: "t" },
  Command { id: :describe, label: "Go to the selected control's details", keys: "e" },
  Command { id: :select_all, label: "Select every control", keys: "mod+a" },
  Command { id: :deselect, label: "Deselect", keys: "escape" },
  Command { id: :duplicate, label: "Duplicate", keys: "mod+d" },
  Command { id: :group, label: "Make a group", keys: "mod+g" },
  Command { id: :remove, label: "Delete", keys: "delete" },
  Command { id: :undo, label: "Undo", keys: "mod+z" },
  Command { id: :redo, label: "Redo", keys: "mod+shift+z" },
  Command { id: :help, label: "Show this help", keys: "?" },
]

// The key that a Mac calls Delete is Backspace.
const backspace = Command { id: Action.remove, label: "Delete", keys: "backspace" }

var listener = shortcuts.Listener()
pub var shows_help = false

pub fn close_help() { @shows_help = false }

pub fn hear(event: KeyEvent) {
  if trial.is_on { return hear_in_trial(event) }
  if pointer.drag is not none { return hear_in_drag(event) }
  if @listener.press(event, commands + [backspace]) is some(command) { run(command) }
}

fn hear_in_trial(event: KeyEvent) {
  if event.key == "Escape" { return trial.end() }
  if event.ctrl or event.alt or event.meta { return }
  trial.press(Key.from_browser(event.key, event.shift) else return)
  event.prevent_default()
}

// No command may change the design from under a drag.
fn hear_in_drag(event: KeyEvent) {
  if event.key == "Escape" { pointer.cancel() }
}

pub fn run(command: Action) {
  match command {
    :try_keys => trial.begin()
    :select_all => selection.select(workspace.on_show.controls.map(control => control.id))
    :deselect => selection.clear()
    :duplicate => selection.duplicate()
    :group => selection.make_group()
    :remove => selection.remove()
    :describe => Window.focus("label")
    :help => @shows_help = true
    :undo => document.undo()
    :redo => document.redo()
  }
}
