// What all changes to a design share. The changes themselves are in the other files named *_edits,
// and in hand_wires.stet and placing.stet.
import ./design { Design }
import ./soundness { is_well_formed }

// Every change to a design goes through here. The claim is proved for each function that's
// passed, so a new edit can't be released until it's known to keep the design readable.
pub fn make<R: Owned>(edit design: Design, change: fn(edit Design) -> R) -> R {
  claim if is_well_formed(old design) { is_well_formed(design) }

  change(edit design)
}

// The first of "Button 1", "Button 2" and so on that isn't taken.
pub fn numbered(noun: Str, taken: [Text]) -> Text {
  var number = 1
  while taken.has("{noun} {number}") { number += 1 }
  "{noun} {number}"
}

// A group, the strip or a popup goes with its last control.
pub fn drop_empty_frames(edit design: Design) {
  claim if is_well_formed(old design) { is_well_formed(design) }

  design.groups.retain(group => design.controls.any(control => control.group == group.id))
  if design.group(design.strip) is none { design.strip = none }
  design.popups.retain(popup => design.controls.any(control => control.popup == popup.id))
  for edit mode in design.modes {
    if not design.popups.any(popup => popup.id == mode.popup) { mode.popup = none }
  }
}
