// The design that's saved in the browser, and its history.
import storage
import extra/undo
import ../rules/design { Design }
import ../rules/edits
import ../rules/examples
import ../rules/saved

var history = undo.History<Design>.new(200)

// What the latest change was to, if more of the same belongs in that step.
var burst: Text? = none

// Another tab's work mustn't be erased by an Undo here.
live slot = storage.slot(
  "design",
  examples.backup_settings(),
  from_text: saved.read,
  to_text: saved.write,
  on.outside_change: forget_history(),
)

pub live design = @slot.value
pub live is_unreadable = @slot.is_unreadable
pub live can_undo = @history.can_undo()
pub live can_redo = @history.can_redo()

// Changes in a row with the same `part`, such as the letters of a name, are undone together.
pub fn change<R: Owned>(make_change: fn(edit Design) -> R, part: Str? = none) -> R {
  catch_up()
  var changed = copy @design
  outcome = edits.make(edit changed, make_change)
  if changed != @design {
    if part is none or part != @burst { @history.record(@design) }
    @burst = part
    save(changed)
  }

  outcome
}

// Goes by what's saved now. `agreed` is the design that the person has agreed to lose, if any.
pub fn may_replace(agreed: Design?) -> Bool {
  catch_up()
  @design.controls.is_empty() or @design == examples.backup_settings() or @design == agreed
}

// Puts another panel in this one's place.
pub fn replace_with(opened: Design) {
  change(design => if saved.is_sound(opened) { design = opened })
}

pub fn undo() {
  catch_up()
  var earlier = copy @design
  if @history.undo(edit earlier) { save(earlier) }
  @burst = none
}

pub fn redo() {
  catch_up()
  var later = copy @design
  if @history.redo(edit later) { save(later) }
  @burst = none
}

// A tab that was frozen, or kept for the Back button, hasn't heard what the others have saved.
fn catch_up() { @slot.read_again() }

// The next visit would lose a design that can't be read back, so that's never written.
fn save(changed: Design) {
  require saved.is_sound(changed)

  @slot.set(changed)
}

fn forget_history() {
  @history.clear()
  @burst = none
}
