// Reads a design from the browser's storage or from a file, either of which may hold anything.
import json
import ./bounds { Bounds }
import ./design { Design, Id }
import ./placing { narrowest_panel, shortest_panel, smallest_control, tallest_panel, widest_panel }
import ./soundness {
  has_sound_marks, has_sound_pages, has_unique_ids, is_well_formed, names_only_what_exists,
}

pub fn read(text: Str) -> Design? {
  claim if result is some(design) { is_well_formed(design) }

  var design = try json.try_decode<Design>(text)

  // An older save may have a wire from a tab into another tab's page, and opens without it.
  design.wires =
    design.wires.filter(wire => not (design.has_page(wire.from) and design.joins_two_pages(wire)))
  if is_sound(design) { design } else { none }
}

pub fn write(design: Design) -> Text { json.encode(design) }

// A design comes back just as it was, from the browser's storage or from a downloaded file.
pub proof fn reads_back(design: Design) {
  require is_well_formed(design)
  claim read(write(design)) == design
  claim read(json.pretty(write(design))) == design
}

// Every design that the edits can make is sound.
pub fn is_sound(design: Design) -> Bool {
  claim result == is_well_formed(design)

  repeats_no_id(design)
    and not design.modes.is_empty()
    and narrowest_panel <= design.width <= widest_panel
    and shortest_panel <= design.height <= tallest_panel
    and design.controls.all(control => fits(control.bounds, design))
    and has_no_loose_ends(design)
    and has_proper_pages(design)
    and has_proper_marks(design)
    and (design.strip is none or not design.wires.any(wire => design.joins_two_pages(wire)))
}

fn has_proper_pages(design: Design) -> Bool {
  claim result == has_sound_pages(design)

  tabs = design.controls.filter(control => design.is_in_strip(control))
  (design.strip is none
      or design.groups.any(group => group.id == design.strip and group.is_one_stop))
    and tabs.all(tab => tab.kind == :tab and tab.popup is none and tab.page is none)
    and design.controls.all(
      control => control.page is none
        or (control.popup is none and tabs.any(tab => tab.id == control.page))
    )
}

fn has_proper_marks(design: Design) -> Bool {
  claim result == has_sound_marks(design)

  design.groups.all(
    group => group.chosen is not some(id)
      or (group.is_one_stop and design.strip != group.id and design.members_of(group.id).has(id))
  )
}

fn repeats_no_id(design: Design) -> Bool {
  claim result == has_unique_ids(design)

  ids = design.ids()
  Set.of(ids).size == ids.size
}

fn fits(place: Bounds, design: Design) -> Bool {
  smallest_control <= place.width <= design.width
    and 0 <= place.x <= design.width - place.width
    and smallest_control <= place.height <= design.height
    and 0 <= place.y <= design.height - place.height
}

fn has_no_loose_ends(design: Design) -> Bool {
  claim result == names_only_what_exists(design)

  controls = Set.of(design.controls.map(control => control.id))
  design.wires.all(wire => controls.has(wire.from) and controls.has(wire.to))
    and design.intended.all(wire => controls.has(wire.from) and controls.has(wire.to))
    and design.modes.all(mode => mode.disabled.all(id => controls.has(id)))
    and design.modes.all(mode => mode.hidden.all(id => controls.has(id)))
    and design.modes.all(mode => mode.start is not some(id) or controls.has(id))
    and design.controls.all(
      control => control.group is none or design.group(control.group) is not none
    )
    and design.controls.all(
      control => control.popup is none or design.popup(control.popup) is not none
    )
    and design.modes.all(mode => mode.popup is none or design.popup(mode.popup) is not none)
}
