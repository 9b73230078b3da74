// A group or a popup has no place of its own. Its frame is drawn round its controls.
import ./bounds { Bounds }
import ./design { Design, Id }

pub const title_height = 36

pub fn group_frame(design: Design, group: Id, popup: Id?) -> Bounds? {
  members = design.controls.filter(control => control.group == group and control.popup == popup)
  (try bounds.around(members.map(control => control.bounds))).padded(16, heading: 16)
}

pub fn popup_frame(design: Design, popup: Id) -> Bounds? {
  inside = design.controls.filter(control => control.popup == popup).map(control => control.bounds)
  groups = design.groups.filter_map(group => group_frame(design, group.id, popup))
  (try bounds.around(inside + groups)).padded(24, heading: title_height)
}

pub fn panel_frame(design: Design) -> Bounds {
  Bounds { x: 0, y: 0, width: design.width, height: design.height }.padded(0, heading: title_height)
}
