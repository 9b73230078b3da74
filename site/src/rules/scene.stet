// What a person sees of the panel or of one popup. The reading order and the jumps are worked out
// from this alone, so a control that's left out of it can have no say in them.
import ./bounds { Bounds }
import ./design { Design, Id }

pub data Sight { id: Id, bounds: Bounds, group: Id? }

// It has an item for each of the design's controls, which is none if that control is left out.
pub type Scene = List<Sight?>

pub fn scene_of(design: Design, popup: Id?, without: [Id]) -> Scene {
  claim result.size == design.controls.size
  claim every at, control in design.controls {
    if control.popup == popup and not without.has(control.id) {
      result[at] == Sight { id: control.id, bounds: control.bounds, group: control.group }
    } else {
      result[at] is none
    }
  }

  design.controls.map(control => if control.popup == popup and not without.has(control.id) {
    some(Sight { id: control.id, bounds: control.bounds, group: control.group })
  } else {
    none
  })
}

// The controls with these ids may have any place, size, kind, group or popup. The rest are the
// same.
pub spec fn differ_only_in(a: Design, b: Design, ids: [Id]) -> Bool {
  a.controls.size == b.controls.size and every at, control in a.controls {
    b.controls[at].id == control.id and (ids.has(control.id) or b.controls[at] == control)
  }
}

pub proof fn same_scene(a: Design, b: Design, popup: Id?, without: [Id]) {
  require differ_only_in(a, b, without)
  claim identical(scene_of(a, popup, without), scene_of(b, popup, without))
}
