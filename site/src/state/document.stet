// The design that's saved in the browser, and its history.
import storage
import extra/undo
import ../rules/design { Design }
import ../rules/edits
import ../rules/examples
import ../rules/saved
import ./selection
import ./unread
import ./workspace

// `panel` goes up each time that New or Open puts another panel in place.
data Version { design: Design, panel: Int }

var history = undo.History<Version>.new(200)
var panel = 0

// What the latest change was to, if more of the same belongs in that step.
var burst: Text? = none

// Another tab's work mustn't be erased by an Undo here.
live slot = storage.slot(
  "design",
  examples.backup_settings(),
  from_text: saved.read,
  to_text: saved.write,
  on.outside_change: follow_other_tab(),
)

// The slot doesn't say what it held before another tab's save.
var last_known = copy @slot.value

pub live design = @slot.value
pub live is_unreadable = @slot.is_unreadable
pub live can_undo = @history.can_undo()
pub live can_redo = @history.can_redo()

// Changes in a row with the same `part`, such as the letters of a name, are undone together.
pub fn change<R: Owned>(make_change: fn(edit Design) -> R, part: Str? = none) -> R {
  catch_up()
  var changed = copy @design
  outcome = edits.make(edit changed, make_change)
  if changed != @design {
    if part is none or part != @burst { @history.record(version()) }
    @burst = part
    save(changed)
  }

  outcome
}

// Goes by what's saved now. `agreed` is the design that the person has agreed to lose, if any.
pub fn may_replace(agreed: Design?) -> Bool {
  catch_up()
  @design.controls.is_empty() or @design == examples.backup_settings() or @design == agreed
}

// Puts another panel in this one's place.
pub fn replace_with(opened: Design) {
  change(design => if saved.is_sound(opened) { design = opened })
  @panel += 1
}

// Discards a save that couldn't be read. If that's the latest, what's on show takes its place,
// since it may have edits that there was no room for.
pub fn dismiss(text: Str) {
  catch_up()
  (shown, was_unreadable) = (copy @design, copy @is_unreadable)
  unread.discard(text)
  if was_unreadable { save(shown) }
}

pub fn undo() {
  catch_up()
  var earlier = version()
  if @history.undo(edit earlier) { restore(earlier) }
  @burst = none
}

pub fn redo() {
  catch_up()
  var later = version()
  if @history.redo(edit later) { restore(later) }
  @burst = none
}

fn version() -> Version { Version { design: @design, panel: @panel } }

fn restore(other: Version) {
  if other.panel == @panel {
    selection.follow_step(@design, other.design)
  } else {
    selection.select([])
  }

  @panel = other.panel
  save(other.design)
  workspace.follow_selection()
}

// A tab that was frozen, or kept for the Back button, hasn't heard what the others have saved.
fn catch_up() {
  @slot.read_again()
  if @is_unreadable { unread.look_again() }
}

// The next visit would lose a design that can't be read back, so that's never written.
fn save(changed: Design) {
  require saved.is_sound(changed)

  @slot.set(changed)
  @last_known = changed
}

fn follow_other_tab() {
  @history.clear()
  @burst = none
  selection.keep_namesakes(@last_known, @design)
  @last_known = @design
}
