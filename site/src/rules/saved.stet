// Reads a design from the browser's storage or from a file, either of which may hold anything.
import json
import ./bounds { Bounds }
import ./design { Design, Id }
import ./placing { narrowest_panel, shortest_panel, smallest_control, tallest_panel, widest_panel }

pub fn read(text: Str) -> Design? {
  design = try json.try_decode<Design>(text)
  if is_sound(design) { design } else { none }
}

pub fn write(design: Design) -> Text { json.encode(design) }

// Every design that the page can make is sound.
pub fn is_sound(design: Design) -> Bool {
  ids = design.ids()
  Set.of(ids).size == ids.size
    and not design.modes.is_empty()
    and narrowest_panel <= design.width <= widest_panel
    and shortest_panel <= design.height <= tallest_panel
    and design.controls.all(control => fits(control.bounds, design))
    and has_no_loose_ends(design)
}

fn fits(place: Bounds, design: Design) -> Bool {
  smallest_control <= place.width <= design.width
    and 0 <= place.x <= design.width - place.width
    and smallest_control <= place.height <= design.height
    and 0 <= place.y <= design.height - place.height
}

fn has_no_loose_ends(design: Design) -> Bool {
  controls = Set.of(design.controls.map(control => control.id))
  mentioned_controls(design).all(id => controls.has(id))
    and design.controls.all(
      control => control.group is none or design.group(control.group) is not none
    )
    and design.controls.all(
      control => control.popup is none or design.popup(control.popup) is not none
    )
    and design.modes.all(mode => mode.popup is none or design.popup(mode.popup) is not none)
}

fn mentioned_controls(design: Design) -> List<Id> {
  (design.wires + design.intended).flat_map(wire => [wire.from, wire.to])
    + design.modes.flat_map(mode => mode.disabled + mode.hidden)
    + design.modes.filter_map(mode => mode.start)
}
