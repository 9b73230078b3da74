// Changes to a design's strip, and to which page each control is on.
import ./bounds { Bounds }
import ./design { Control, Design, Group, Id, Kind, Wire }
import ./edits { numbered }
import ./hand_wires { Slot }
import ./mark_edits
import ./placing
import ./soundness { is_on_panel, is_well_formed, names_only_what_exists }

// Adds a tab to the strip, which is made if need be, and returns the tab's id.
pub fn add_page(edit design: Design) -> Id {
  claim if is_well_formed(old design) { is_well_formed(design) }

  if design.strip is none {
    strip = design.unused_id()
    design.groups.push(Group { id: strip, name: "Pages", is_one_stop: true })
    design.strip = strip
  }

  id = design.unused_id()
  label = numbered("Page", design.controls.map(control => control.label))
  bounds = place_for_tab(design)
  design.controls.push(Control { id, kind: :tab, label, bounds, group: design.strip })
  id
}

// Beside the last tab if there's room, or else below it, so that the arrows are guessed to reach
// it.
fn place_for_tab(design: Design) -> Bounds {
  claim if is_well_formed(design) { is_on_panel(result, design.width, design.height) }

  (width, height) = (Kind.tab.width, Kind.tab.height)
  tabs = design.controls.filter(control => design.is_in_strip(control)).map(tab => tab.bounds)
  if tabs.max_by(tab => (tab.y, tab.x)) is some(last) and bounds.around(tabs) is some(all) {
    beside = Bounds { x: last.right() + placing.grid, y: last.y, width, height }
    below = Bounds { x: all.x, y: all.bottom() + placing.grid, width, height }
    if has_room(design, beside) { return beside }
    if has_room(design, below) { return below }
  }

  placing.free_place(design, none, width, height)
}

fn has_room(design: Design, place: Bounds) -> Bool {
  0 <= place.x <= design.width - place.width
    and 0 <= place.y <= design.height - place.height
    and not design.controls.any(control => control.popup is none and control.bounds.overlaps(place))
}

pub fn suits_strip(control: Control) -> Bool { control.kind == :tab and control.popup is none }

pub fn can_be_strip(design: Design, group: Group) -> Bool {
  design.strip is none
    and group.is_one_stop
    and design.controls.all(control => control.group != group.id or suits_strip(control))
}

pub fn make_strip(edit design: Design, id: Id) {
  claim if is_well_formed(old design) { is_well_formed(design) }

  if design.groups.any(group => group.id == id and can_be_strip(design, group)) {
    mark_edits.unchoose(edit design, design.members_of(id))
    design.strip = id
  }
}

// Each page tab among them becomes shared, and gets a page.
pub fn join_strip(edit design: Design, ids: [Id]) {
  claim if is_well_formed(old design) { is_well_formed(design) }

  strip = design.strip else return
  tabs = design.controls
    .filter(control => ids.has(control.id) and suits_strip(control))
    .map(tab => tab.id)
  move_to_page(edit design, tabs, none)
  mark_edits.unchoose(edit design, tabs)
  for edit control in design.controls {
    if tabs.has(control.id) and suits_strip(control) and control.page is none {
      control.group = strip
    }
  }

  drop_wires_between_pages(edit design)
  edits.drop_empty_frames(edit design)
}

// The strip's tabs are always shared, and a popup belongs to no page.
pub fn can_move(design: Design, control: Control) -> Bool {
  control.popup is none and not design.is_in_strip(control)
}

// With no `page`, they're shared.
pub fn move_to_page(edit design: Design, ids: [Id], page: Id?) {
  claim if is_well_formed(old design) { is_well_formed(design) }

  if page is some(tab) and not design.has_page(tab) { return }
  before = copy design
  for edit control in design.controls {
    if ids.has(control.id) and can_move(before, control) { control.page = page }
  }

  drop_wires_between_pages(edit design)
  design.wires = design.wires.filter(wire => not is_crowded_out(before, design, page, wire))
}

// Any such move that was marked as intended is forgotten too.
fn drop_wires_between_pages(edit design: Design) {
  claim design == Design { ..old design, wires: design.wires, intended: design.intended }
  claim if names_only_what_exists(old design) { names_only_what_exists(design) }
  claim every wire in design.wires { not design.joins_two_pages(wire) }

  design.intended = design.intended.filter(wire => not design.joins_two_pages(wire))
  design.wires = design.wires.filter(wire => not design.joins_two_pages(wire))
}

// If a move would give a key two wires on one page, the one that already held there stays.
fn is_crowded_out(before: Design, after: Design, page: Id?, wire: Wire) -> Bool {
  held = hand_wires.target_on(before, page, wire.from, wire.key) else return false
  held != wire.to and Slot.of(after, Wire { ..wire, to: held }) == Slot.of(after, wire)
}
