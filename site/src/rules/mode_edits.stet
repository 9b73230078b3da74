// Changes to a design's modes and popups.
import ./bounds { Bounds }
import ./design { Control, Design, Id, Kind, Mode, Popup }
import ./edits { numbered }
import ./placing { snapped }
import ./soundness { is_well_formed, suits }

// What a mode says of a control, whether or not a popup covers it.
pub table Setting | label: Str {
  enabled         | "Enabled"
  disabled        | "Disabled"
  hidden          | "Hidden"
}

pub fn setting_of(mode: Mode, id: Id) -> Setting {
  if mode.hidden.has(id) { :hidden } else if mode.disabled.has(id) { :disabled } else { :enabled }
}

pub fn apply_setting(edit mode: Mode, ids: [Id], setting: Setting) {
  for id in ids {
    if setting_of(mode, id) == setting { continue }
    mode.disabled.retain(other => other != id)
    mode.hidden.retain(other => other != id)
    match setting {
      :enabled => {}
      :disabled => mode.disabled.push(id)
      :hidden => mode.hidden.push(id)
    }
  }
}

// A new mode begins as a copy of another.
pub fn add_mode(edit design: Design, like: Mode) -> Id {
  claim if is_well_formed(old design) and suits(like, old design) { is_well_formed(design) }

  id = design.unused_id()
  name = numbered("Mode", design.modes.map(mode => mode.name))
  design.modes.push(Mode { ..like, id, name })
  id
}

// The last mode stays, since there would be nothing to show without it.
pub fn remove_mode(edit design: Design, id: Id) {
  claim if is_well_formed(old design) { is_well_formed(design) }

  if design.modes.size > 1 { design.modes.retain(mode => mode.id != id) }
}

// Adds a popup with two buttons, and returns the id of a new mode in which it's open.
pub fn add_popup(edit design: Design, over: Mode) -> Id {
  claim if is_well_formed(old design) and suits(over, old design) { is_well_formed(design) }

  popup = design.unused_id()
  name = numbered("Popup", design.popups.map(other => other.name))
  design.popups.push(Popup { id: popup, name })

  (middle, y) = (snapped(design.width / 2), snapped(design.height / 2))
  (width, height) = (Kind.button.width, Kind.button.height)
  for (label, x) in [("Cancel", middle - width - 16), ("OK", middle + 16)] {
    invariant if is_well_formed(old design) { is_well_formed(design) and design.has_popup(popup) }
    invariant if suits(over, old design) { suits(over, design) }
    invariant design.width == old design.width and design.height == old design.height

    bounds = Bounds { x, y, width, height }
    id = design.unused_id()
    design.controls.push(Control { id, kind: :button, label, bounds, popup })
  }

  id = design.unused_id()
  design.modes.push(Mode { ..over, id, name: "{name} open", popup, start: none })
  id
}

// These are never checked, so the page warns of them.
pub fn unopened_popups(design: Design) -> List<Popup> {
  design.popups.filter(popup => not design.modes.any(mode => mode.popup == popup.id))
}
