// The controls that are selected, and what can be done to them.
import ../rules/design { Id, Kind }
import ../rules/edits
import ../rules/mode_edits { Setting }
import ./document
import ./workspace

var picked: List<Id> = []

// A control that has gone, or that isn't in front in this mode, drops out.
pub live controls = workspace.design.controls.filter(
  control => @picked.has(control.id) and control.popup == workspace.mode.popup
)

pub live ids = @controls.map(control => control.id)

// The position of the selected control, if there's just one.
pub live only: Size? = if @ids is [id] { workspace.design.position_of(id) } else { none }

pub fn select(chosen: [Id]) { @picked = chosen }

pub fn toggle(id: Id) {
  @picked = if @ids.has(id) { @ids.filter(other => other != id) } else { @ids + [id] }
}

pub fn add(kind: Kind) {
  @picked = [document.change(design => edits.add_control(edit design, kind, workspace.mode.popup))]
}

pub fn duplicate() {
  @picked = document.change(design => edits.duplicate(edit design, @ids))
}

pub fn remove() {
  document.change(design => edits.remove_controls(edit design, @ids))
  @picked = []
  Window.focus("board")
}

pub fn apply_setting(setting: Setting) {
  workspace.change_mode(mode => mode_edits.apply_setting(edit mode, @ids, setting))
}
