// Changes to a design's modes and popups.
import ./bounds { Bounds }
import ./design { Control, Design, Id, Kind, Mode, Popup }
import ./edits { numbered }
import ./placing { snapped }
import ./soundness { is_well_formed, suits }

// What a mode says of a control, whether or not a popup covers it.
pub table Setting | label: Str {
  enabled         | "Enabled"
  disabled        | "Disabled"
  hidden          | "Hidden"
}

pub fn setting_of(mode: Mode, id: Id) -> Setting {
  if mode.hidden.has(id) { :hidden } else if mode.disabled.has(id) { :disabled } else { :enabled }
}

pub fn apply_setting(edit mode: Mode, ids: [Id], setting: Setting) {
  claim mode == Mode { ..old mode, disabled: mode.disabled, hidden: mode.hidden }
  claim every id in mode.disabled { ids.has(id) or (old mode).disabled.has(id) }
  claim every id in mode.hidden { ids.has(id) or (old mode).hidden.has(id) }

  for id in ids {
    if setting_of(mode, id) == setting { continue }
    mode.disabled.retain(other => other != id)
    mode.hidden.retain(other => other != id)
    match setting {
      :enabled => {}
      :disabled => mode.disabled.push(id)
      :hidden => mode.hidden.push(id)
    }
  }
}

// Enables, disables or hides controls in one of a design's modes.
pub fn set_controls(edit design: Design, mode: Id, ids: [Id], setting: Setting) {
  claim if is_well_formed(old design) { is_well_formed(design) }

  known = ids.filter(id => design.control(id) is not none)
  if edit design.mode(mode) is some(own) { apply_setting(edit own, known, setting) }
}

// With no `start`, or one that has gone, the mode starts at its first control.
pub fn set_start(edit design: Design, mode: Id, start: Id?) {
  claim if is_well_formed(old design) { is_well_formed(design) }

  known = design.controls.first_where(control => control.id == start)?.id
  if edit design.mode(mode) is some(own) { own.start = known }
}

// The old start is forgotten, since it can't have the focus any more.
pub fn open_popup(edit design: Design, mode: Id, popup: Id?) {
  claim if is_well_formed(old design) { is_well_formed(design) }

  known = design.popup(popup)?.id
  if edit design.mode(mode) is some(own) { (own.popup, own.start) = (known, none) }
}

// The first mode stands in for one that has gone.
fn mode_or_first(design: Design, id: Id) -> Mode {
  claim if is_well_formed(design) { suits(result, design) }

  design.mode(id) else design.modes[0]
}

// A new mode begins as a copy of another.
pub fn add_mode(edit design: Design, like: Id) -> Id {
  claim if is_well_formed(old design) { is_well_formed(design) }

  id = design.unused_id()
  name = numbered("Mode", design.modes.map(mode => mode.name))
  design.modes.push(Mode { ..mode_or_first(design, like), id, name })
  id
}

// The last mode stays, since there would be nothing to show without it.
pub fn remove_mode(edit design: Design, id: Id) {
  claim if is_well_formed(old design) { is_well_formed(design) }

  if design.modes.size > 1 { design.modes.retain(mode => mode.id != id) }
}

// Adds a popup with two buttons, and returns the id of a new mode in which it's open.
pub fn add_popup(edit design: Design, over: Id) -> Id {
  claim if is_well_formed(old design) { is_well_formed(design) }

  popup = design.unused_id()
  name = numbered("Popup", design.popups.map(other => other.name))
  design.popups.push(Popup { id: popup, name })

  (middle, y) = (snapped(design.width / 2), snapped(design.height / 2))
  (width, height) = (Kind.button.width, Kind.button.height)
  for (label, x) in [("Cancel", middle - width - 16), ("OK", middle + 16)] {
    invariant if is_well_formed(old design) { is_well_formed(design) and design.has_popup(popup) }

    bounds = Bounds { x, y, width, height }
    id = design.unused_id()
    design.controls.push(Control { id, kind: :button, label, bounds, popup })
  }

  id = design.unused_id()
  design.modes.push(Mode {
    ..mode_or_first(design, over),
    id,
    name: "{name} open",
    popup,
    start: none,
  })

  id
}
