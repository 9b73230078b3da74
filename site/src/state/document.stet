// The design that's saved in the browser, and its history.
import storage
import extra/undo
import ../rules/design { Design }
import ../rules/examples
import ../rules/saved

var history = undo.History<Design>.new(200)

// What the latest change was to, if more of the same belongs in that step.
var burst: Text? = none

// Another tab's work mustn't be erased by an Undo here.
live slot = storage.slot(
  "design",
  examples.backup_settings(),
  from_text: saved.read,
  on.outside_change: forget_history(),
)

pub live design = @slot.value
pub live is_unreadable = @slot.is_unreadable
pub live can_undo = @history.can_undo()
pub live can_redo = @history.can_redo()

// Changes in a row with the same `part`, such as the letters of a name, are undone together.
pub fn change<R: Owned>(make_change: fn(edit Design) -> R, part: Str? = none) -> R {
  var changed = copy @design
  outcome = make_change(edit changed)
  if changed != @design {
    if part is none or part != @burst { @history.record(@design) }
    @burst = part
    @slot.set(changed)
  }

  outcome
}

pub fn undo() {
  var earlier = copy @design
  if @history.undo(edit earlier) { @slot.set(earlier) }
  @burst = none
}

pub fn redo() {
  var later = copy @design
  if @history.redo(edit later) { @slot.set(later) }
  @burst = none
}

fn forget_history() {
  @history.clear()
  @burst = none
}
