// Adding, copying and deleting controls, and changing their kinds. To move one, see placing.stet.
import ./design { Control, Design, Id, Kind }
import ./edits { drop_empty_frames, numbered }
import ./mark_edits
import ./placing
import ./soundness {
  has_sound_marks, has_sound_pages, has_unique_ids, is_well_formed, names_only_what_exists, suits,
}

// It goes on the panel itself if the popup has gone, and is shared if the page has.
pub fn add_control(edit design: Design, kind: Kind, popup: Id?, page: Id? = none) -> Id {
  claim if is_well_formed(old design) { is_well_formed(design) }

  id = design.unused_id()
  label = numbered(kind.label, design.controls.map(control => control.label))
  home = if popup is none and page is some(tab) and design.has_page(tab) { page } else { none }
  bounds = placing.free_place(design.on_page(home), popup, kind.width, kind.height)
  design.controls.push(Control {
    id,
    kind,
    label,
    bounds,
    popup: design.popup(popup)?.id,
    page: home,
  })

  id
}

// The copies go below the originals, in the same groups, on the same pages and with the same states
// in each mode.
pub fn duplicate(edit design: Design, ids: [Id]) -> List<Id> {
  claim if is_well_formed(old design) { is_well_formed(design) }

  var copies = List<Id>()
  for original in design.controls.filter(control => ids.has(control.id)) {
    invariant if is_well_formed(old design) { is_well_formed(design) }
    invariant every control in (old design).controls { design.controls.has(control) }

    id = design.unused_id()
    label = numbered(original.kind.label, design.controls.map(control => control.label))
    design.controls.push(Control { ..original, id, label })
    copies.push(id)
    prove if is_well_formed(old design) { has_unique_ids(design) }
    prove if is_well_formed(old design) { names_only_what_exists(design) }
    prove if is_well_formed(old design) { has_sound_pages(design) and has_sound_marks(design) }

    for edit mode in design.modes {
      if mode.disabled.has(original.id) { mode.disabled.push(id) }
      if mode.hidden.has(original.id) { mode.hidden.push(id) }
    }
  }

  height = placing.bounds_of(design, copies)?.height else 0
  placing.move(edit design, copies, 0, height + 2 * placing.grid)
  copies
}

// A tab takes its page's controls with it. A wire that led to one of them goes back to being
// guessed.
pub fn remove_controls(edit design: Design, picked: [Id]) {
  claim if is_well_formed(old design) { is_well_formed(design) }

  ids = design.controls
    .filter(control => picked.has(control.id) or (control.page is some(page) and picked.has(page)))
    .map(control => control.id)

  mark_edits.unchoose(edit design, ids)
  spec unmarked = design
  design.controls.retain(control => not ids.has(control.id))
  design.wires.retain(wire => not ids.has(wire.from) and not ids.has(wire.to))
  design.intended.retain(wire => not ids.has(wire.from) and not ids.has(wire.to))
  spec before = design
  for done, edit mode in design.modes {
    invariant if is_well_formed(old design) {
      every at in 0..done { suits(design.modes[at], before) }
    }

    mode.disabled.retain(id => not ids.has(id))
    mode.hidden.retain(id => not ids.has(id))
    if mode.start is some(start) and ids.has(start) { mode.start = none }
  }

  prove if is_well_formed(old design) { has_unique_ids(design) }
  prove if is_well_formed(old design) { names_only_what_exists(design) }
  proof pages_outlast_removal(unmarked, design, ids)
  drop_empty_frames(edit design)
}

// The pages stay sound if no tab goes without its page's controls.
proof fn pages_outlast_removal(was: Design, now: Design, ids: [Id]) {
  require now.controls == was.controls.filter(control => not ids.has(control.id))
  require now.groups == was.groups and now.strip == was.strip
  require every wire in now.wires { was.wires.has(wire) }
  require if is_well_formed(was) {
    every control in was.controls {
      if control.page is some(page) and ids.has(page) { ids.has(control.id) }
    }
  }

  claim if is_well_formed(was) {
    has_sound_pages(now) and every wire in now.wires { not now.joins_two_pages(wire) }
  }

  if not is_well_formed(was) { return }

  prove every page: Id {
    if was.has_page(page) and not ids.has(page) { now.has_page(page) }
  }

  prove every control in was.controls { was.page_of(control.id) == control.page }
}

// A tab of the strip stays a tab.
pub fn set_kind(edit design: Design, id: Id, kind: Kind) {
  claim if is_well_formed(old design) { is_well_formed(design) }

  if design.has_page(id) { return }
  if edit design.control(id) is some(control) { control.kind = kind }
}
