// Suggests one wire to change for a finding. Likely changes come from fix_proposals.stet, and
// none is offered until it has passed the checks in fix_checks.stet.
import ./design { Design, Wire }
import ./findings { Checkup, Finding, check, check_every_mode }
import ./fix_checks { does_no_harm, frees, is_mended, spares_every_mode }
import ./fix_proposals
import ./hand_wires { Slot, differ_only_in_slot }
import ./keys { Key }
import ./report { Report }
import ./wiring { Wiring }

pub type Fix = set(Wire) | remove(Slot)

pub fn Fix.key(self) -> Key {
  match self {
    :set(wire) => wire.key
    :remove(slot) => slot.key
  }
}

pub fn Fix.apply(self, edit design: Design) {
  claim match self {
    :set(wire) => differ_only_in_slot(old design, design, Slot.of(old design, wire))
    :remove(slot) => differ_only_in_slot(old design, design, slot)
  }

  match self {
    :set(wire) => hand_wires.set(edit design, wire.from, wire.key, wire.to)
    :remove(slot) => hand_wires.remove(edit design, slot)
  }
}

// The design as it would be with the fix.
pub fn Fix.applied_to(self, design: Design) -> Design {
  var changed = copy design
  @apply(edit changed)
  changed
}

// The first proposal that mends the finding, and that makes no mode worse.
pub fn suggest(design: Design, checkup: Checkup, finding: Finding) -> Fix? {
  claim if result is some(fix) and fix.applied_to(design) returns changed {
    every mode in design.modes {
      if Report.of(design, Wiring.of(design), mode) returns was
          and Report.of(changed, Wiring.of(changed), mode) returns now {
        does_no_harm(was, now)
      }
    }
  }

  claim if result is some(fix)
      and fix.applied_to(design) returns changed
      and Report.of(changed, Wiring.of(changed), checkup.mode) returns now {
    frees(finding, now)
  }

  wiring = Wiring.of(design)
  before = check_every_mode(design, wiring)
  for fix in fix_proposals.likeliest(design, wiring, checkup, finding) {
    changed = fix.applied_to(design)
    rewired = Wiring.of(changed)
    if not is_mended(finding, check(changed, rewired, checkup.mode)) { continue }
    if spares_every_mode(before, changed, rewired) { return fix }
  }

  none
}
