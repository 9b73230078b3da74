// Changes to a design's controls, groups and wires.
import ./design { Control, Design, Group, Id, Kind, Wire }
import ./keys { Key }
import ./placing
import ./soundness { has_unique_ids, is_well_formed, names_only_what_exists, suits }

// Every change that the page makes goes through here. The claim is proved for each function that's
// passed, so a new edit can't be released until it's known to keep the design readable.
pub fn make<R: Owned>(edit design: Design, change: fn(edit Design) -> R) -> R {
  claim if is_well_formed(old design) { is_well_formed(design) }

  change(edit design)
}

// It goes on the panel itself if the popup has gone.
pub fn add_control(edit design: Design, kind: Kind, popup: Id?) -> Id {
  claim if is_well_formed(old design) { is_well_formed(design) }

  id = design.unused_id()
  label = numbered(kind.label, design.controls.map(control => control.label))
  bounds = placing.free_place(design, popup, kind.width, kind.height)
  design.controls.push(Control { id, kind, label, bounds, popup: design.popup(popup)?.id })
  id
}

// The first of "Button 1", "Button 2" and so on that isn't taken.
pub fn numbered(noun: Str, taken: [Text]) -> Text {
  var number = 1
  while taken.has("{noun} {number}") { number += 1 }
  "{noun} {number}"
}

// The copies go below the originals, in the same groups and with the same states in each mode.
pub fn duplicate(edit design: Design, ids: [Id]) -> List<Id> {
  claim if is_well_formed(old design) { is_well_formed(design) }

  var copies = List<Id>()
  for original in design.controls.filter(control => ids.has(control.id)) {
    id = design.unused_id()
    label = numbered(original.kind.label, design.controls.map(control => control.label))
    design.controls.push(Control { ..original, id, label })
    copies.push(id)
    for edit mode in design.modes {
      if mode.disabled.has(original.id) { mode.disabled.push(id) }
      if mode.hidden.has(original.id) { mode.hidden.push(id) }
    }
  }

  height = placing.bounds_of(design, copies)?.height else 0
  placing.move(edit design, copies, 0, height + 2 * placing.grid)
  copies
}

// A wire that led to one of them goes back to being guessed.
pub fn remove_controls(edit design: Design, ids: [Id]) {
  claim if is_well_formed(old design) { is_well_formed(design) }

  design.controls.retain(control => not ids.has(control.id))
  design.wires.retain(wire => not ids.has(wire.from) and not ids.has(wire.to))
  design.intended.retain(wire => not ids.has(wire.from) and not ids.has(wire.to))
  spec before = design
  for done, edit mode in design.modes {
    invariant if is_well_formed(old design) {
      every at in 0..done { suits(design.modes[at], before) }
    }

    mode.disabled.retain(id => not ids.has(id))
    mode.hidden.retain(id => not ids.has(id))
    if mode.start is some(start) and ids.has(start) { mode.start = none }
  }

  prove if is_well_formed(old design) { has_unique_ids(design) }
  prove if is_well_formed(old design) { names_only_what_exists(design) }
  drop_empty_frames(edit design)
}

// A new group of nothing but radios, or nothing but page tabs, is one Tab stop.
pub fn make_group(edit design: Design, ids: [Id]) {
  claim if is_well_formed(old design) { is_well_formed(design) }

  kinds = design.controls.filter(control => ids.has(control.id)).map(control => control.kind)
  if kinds.is_empty() { return }
  is_one_stop = kinds.all(kind => kind == :radio) or kinds.all(kind => kind == :tab)
  id = design.unused_id()
  name = numbered("Group", design.groups.map(group => group.name))
  design.groups.push(Group { id, name, is_one_stop })
  set_group(edit design, ids, id)
}

pub fn set_group(edit design: Design, ids: [Id], group: Id?) {
  claim if is_well_formed(old design) { is_well_formed(design) }

  if group is not none and design.group(group) is none { return }
  for edit control in design.controls {
    if ids.has(control.id) { control.group = group }
  }

  drop_empty_frames(edit design)
}

// With no `to`, the wire goes back to being guessed.
pub fn set_wire(edit design: Design, from: Id, key: Key, to: Id?) {
  claim differ_in_one_wire(old design, design, from, key)
  claim if (old design).has_control(from) and (old design).has_control(to else from) {
    design.hand_wire(from, key) == to
  }

  claim if is_well_formed(old design) { is_well_formed(design) }

  if design.hand_wire(from, key) == to { return }

  // Another tab may have deleted a control while its wire was being dragged.
  if design.control(from) is none or design.control(to else from) is none { return }
  design.wires.retain(wire => wire.from != from or wire.key != key)
  if to is some(target) { design.wires.push(Wire { from, key, to: target }) }
}

// Stops a jump from being reported.
pub fn mark_intended(edit design: Design, jump: Wire) {
  claim if is_well_formed(old design) { is_well_formed(design) }

  if design.control(jump.from) is none or design.control(jump.to) is none { return }
  design.intended.push(jump)
}

// Nothing differs but the wire for this key from this control.
pub spec fn differ_in_one_wire(was: Design, now: Design, from: Id, key: Key) -> Bool {
  now == Design { ..was, wires: now.wires }
    and now.wires.filter(wire => wire.from != from or wire.key != key)
      == was.wires.filter(wire => wire.from != from or wire.key != key)
}

// A group or a popup goes with its last control.
fn drop_empty_frames(edit design: Design) {
  claim if is_well_formed(old design) { is_well_formed(design) }

  design.groups.retain(group => design.controls.any(control => control.group == group.id))
  design.popups.retain(popup => design.controls.any(control => control.popup == popup.id))
  for edit mode in design.modes {
    if not design.popups.any(popup => popup.id == mode.popup) { mode.popup = none }
  }
}
