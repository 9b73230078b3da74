// What a person sees of one page of the panel, or of one popup. The reading order, the guesses and
// the jumps are worked out from this alone, so a control that's left out of it can have no say in
// them.
import ./bounds { Bounds }
import ./design { Control, Design, Group, Id, Kind }

pub data Sight { id: Id, kind: Kind, bounds: Bounds, group: Id? }

// It has an item for each of the design's controls, which is none if that control is left out.
pub type Scene = List<Sight?>

pub fn scene_of(design: Design, popup: Id?, page: Id?, without: [Id]) -> Scene {
  claim result.size == design.controls.size
  claim every at, control in design.controls {
    if control.popup == popup and control.is_on(page) and not without.has(control.id) {
      result[at] == sight_of(control)
    } else {
      result[at] is none
    }
  }

  design.controls.map(
    control => if control.popup == popup and control.is_on(page) and not without.has(control.id) {
      some(sight_of(control))
    } else {
      none
    }
  )
}

fn sight_of(control: Control) -> Sight {
  Sight { id: control.id, kind: control.kind, bounds: control.bounds, group: control.group }
}

// A group without its mark, which has no say in the reading order or in the arrows.
pub data GroupSight { id: Id, is_one_stop: Bool }

pub fn groups_of(design: Design) -> List<GroupSight> {
  design.groups.map(group => GroupSight { id: group.id, is_one_stop: group.is_one_stop })
}

// Nothing differs but what's chosen.
pub spec fn differ_only_in_marks(a: Design, b: Design) -> Bool {
  b == Design { ..a, groups: b.groups }
    and a.groups.size == b.groups.size
    and every at, group in a.groups {
      b.groups[at] == Group { ..group, chosen: b.groups[at].chosen }
    }
}

pub fn sight_at(scene: Scene, at: Size) -> read Sight {
  scene[at] else panic("only a control that's on show is looked at")
}

// The controls with these ids may have any place, size, kind, group, page or popup. The rest are
// the same.
pub spec fn differ_only_in(a: Design, b: Design, ids: [Id]) -> Bool {
  a.controls.size == b.controls.size and every at, control in a.controls {
    b.controls[at].id == control.id and (ids.has(control.id) or b.controls[at] == control)
  }
}

pub proof fn same_scene(a: Design, b: Design, popup: Id?, page: Id?, without: [Id]) {
  require differ_only_in(a, b, without)
  claim identical(scene_of(a, popup, page, without), scene_of(b, popup, page, without))
}
