// The controls that are selected, and what can be done to them.
import ../rules/design { Id, Kind }
import ../rules/edits
import ../rules/keys { Key }
import ../rules/mode_edits { Setting }
import ../rules/placing { grid }
import ./document
import ./workspace

var picked: List<Id> = []

// A control that has gone, or that isn't in front in this mode, drops out.
pub live controls = workspace.design.controls.filter(
  control => @picked.has(control.id) and control.popup == workspace.mode.popup
)

pub live ids = @controls.map(control => control.id)

// The position of the selected control, if there's just one.
pub live only: Size? = if @ids is [id] { workspace.design.position_of(id) } else { none }

pub fn select(chosen: [Id]) { @picked = chosen }

// The page's own focus goes back to the mockup, since the details that had it are about to go.
pub fn clear() {
  if @ids.first() is some(id) { Window.focus("control-{id}") }
  @picked = []
}

pub fn toggle(id: Id) {
  @picked = if @ids.has(id) { @ids.filter(other => other != id) } else { @ids + [id] }
}

pub fn add(kind: Kind) {
  @picked = [document.change(design => edits.add_control(edit design, kind, workspace.mode.popup))]
}

pub fn duplicate() {
  @picked = document.change(design => edits.duplicate(edit design, @ids))
}

pub fn remove() {
  document.change(design => edits.remove_controls(edit design, @ids))
  @picked = []
  Window.focus("board")
}

pub fn make_group() {
  document.change(design => edits.make_group(edit design, @ids))
}

pub fn set_group(group: Id?) {
  document.change(design => edits.set_group(edit design, @ids, group))
}

pub fn apply_setting(setting: Setting) {
  document.change(design => mode_edits.set_controls(edit design, workspace.mode.id, @ids, setting))
}

// Moves the selection by one square of the grid, or else stretches it by that much.
pub fn nudge(arrow: Key, stretches: Bool = false) {
  (across, down) = match arrow {
    :left => (-grid, 0)
    :right => (grid, 0)
    :up => (0, -grid)
    else => (0, grid)
  }

  document.change(
    design => {
      if stretches {
        for id in @ids { placing.stretch(edit design, id, across, down) }
      } else {
        placing.move(edit design, @ids, across, down)
      }
    },
    part: "nudge {@ids.map(id => "{id}").join(" ")}",
  )
}
