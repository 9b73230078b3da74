// Changes to where things are. None of them lets a control leave the panel.
import ./bounds { Bounds, Point }
import ./design { Design, Id }
import ./frames
import ./soundness { is_on_panel, is_well_formed }

pub const grid = 8
pub const smallest_control = 24

pub const narrowest_panel = 400
pub const widest_panel = 1200
pub const shortest_panel = 240
pub const tallest_panel = 960

pub fn snapped(distance: Int) -> Int { (distance + grid / 2).floor_div(grid) * grid }

// The controls move as one, and all stop when the first of them meets an edge.
pub fn move(edit design: Design, ids: [Id], across: Int, down: Int) {
  claim if is_well_formed(old design) { is_well_formed(design) }

  all = bounds_of(design, ids) else return
  for edit control in design.controls {
    if not ids.has(control.id) { continue }
    control.bounds.x += across.clamp(-all.x, design.width - all.right())
    control.bounds.y += down.clamp(-all.y, design.height - all.bottom())
  }
}

pub fn stretch(edit design: Design, id: Id, across: Int, down: Int) {
  claim if is_well_formed(old design) { is_well_formed(design) }

  (width, height) = (design.width, design.height)
  if edit design.control(id) is some(control) {
    edit place = control.bounds
    place.width = (place.width + across).clamp(smallest_control, width - place.x)
    place.height = (place.height + down).clamp(smallest_control, height - place.y)
  }
}

// The panel doesn't shrink past its controls.
pub fn resize_panel(edit design: Design, width: Int, height: Int) {
  claim if is_well_formed(old design) { is_well_formed(design) }

  all = bounds.around(design.controls.map(control => control.bounds))
  design.width = width.clamp(max(all?.right() else 0, narrowest_panel), widest_panel)
  design.height = height.clamp(max(all?.bottom() else 0, shortest_panel), tallest_panel)
}

pub fn bounds_of(design: Design, ids: [Id]) -> Bounds? {
  bounds.around(
    design.controls.filter(control => ids.has(control.id)).map(control => control.bounds)
  )
}

// The first place with room for a new control, going down each column from the top left corner of
// the panel or the popup. If there's none, it goes in the middle.
pub fn free_place(design: Design, popup: Id?, width: Int, height: Int) -> Bounds {
  claim if (every control in design.controls {
    is_on_panel(control.bounds, design.width, design.height)
  })
      and 24 <= width <= design.width
      and 24 <= height <= design.height {
    is_on_panel(result, design.width, design.height)
  }

  neighbors =
    design.controls.filter(control => control.popup == popup).map(control => control.bounds)
  taken = neighbors + design.groups.filter_map(group => frames.group_frame(design, group.id, popup))
  first = if popup is not none and bounds.around(neighbors) is some(all) {
    all.corner()
  } else {
    Point { x: 40, y: 40 }
  }

  for x in first.x..=design.width - width - 2 * grid by grid {
    for y in first.y..=design.height - height - 2 * grid by grid {
      place = Bounds { x, y, width, height }
      if not taken.any(other => other.padded(3 * grid).overlaps(place)) { return place }
    }
  }

  Bounds {
    x: (design.width - width) / 2 / grid * grid,
    y: (design.height - height) / 2 / grid * grid,
    width,
    height,
  }
}
