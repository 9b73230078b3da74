// Changes to a design's groups, and to which group each control is in.
import ./design { Design, Group, Id }
import ./edits { drop_empty_frames, numbered }
import ./mark_edits
import ./soundness { is_well_formed }

// A new group of nothing but radios, or nothing but page tabs, is one Tab stop.
pub fn make_group(edit design: Design, ids: [Id]) {
  claim if is_well_formed(old design) { is_well_formed(design) }

  kinds = design.controls
    .filter(control => ids.has(control.id) and not design.is_in_strip(control))
    .map(control => control.kind)
  if kinds.is_empty() { return }
  is_one_stop = kinds.all(kind => kind == :radio) or kinds.all(kind => kind == :tab)
  id = design.unused_id()
  name = numbered("Group", design.groups.map(group => group.name))
  design.groups.push(Group { id, name, is_one_stop })
  set_group(edit design, ids, id)
}

// No tab leaves the strip, since its page would be lost. To join it, see `page_edits`.
pub fn set_group(edit design: Design, ids: [Id], group: Id?) {
  claim if is_well_formed(old design) { is_well_formed(design) }

  strip = copy design.strip
  if group is not none and (design.group(group) is none or group == strip) { return }
  staying = design.group(group)?.chosen
  mark_edits.unchoose(edit design, ids.filter(id => id != staying))
  for edit control in design.controls {
    if ids.has(control.id) and (strip is none or control.group != strip) { control.group = group }
  }

  drop_empty_frames(edit design)
}

// The strip stays one Tab stop.
pub fn set_one_stop(edit design: Design, id: Id, is_one_stop: Bool) {
  claim if is_well_formed(old design) { is_well_formed(design) }

  if design.strip == id { return }
  if edit design.group(id) is some(group) {
    group.is_one_stop = is_one_stop
    if not is_one_stop { group.chosen = none }
  }
}
