// Suggests one wire to change for a finding. Likely changes are proposed, and each is judged by
// checking every mode again.
import ./design { Design, Id }
import ./edits
import ./findings { Checkup, Finding, check, check_every_mode }
import ./keys { Key }
import ./reading_order { flatten }
import ./report { Report }
import ./tabbing { tab_landings }
import ./wiring { Wiring }

// Each one that's tried costs a check of the design.
const most_tries = 16

// With no `to`, the wire goes back to its guess.
pub data Fix { from: Size, key: Key, to: Size? }

pub fn Fix.apply(self, edit design: Design) {
  claim any into: Id? {
    edits.differ_in_one_wire(old design, design, (old design).controls[@from].id, @key, into)
  }

  to = @to.map(at => design.controls[at].id)
  from = design.controls[@from].id
  edits.set_wire(edit design, from, @key, to)
}

// The design as it would be with the fix.
pub fn Fix.applied_to(self, design: Design) -> Design {
  var changed = copy design
  @apply(edit changed)
  changed
}

// The first proposal that mends the finding, and that makes no mode worse.
pub fn suggest(design: Design, checkup: Checkup, finding: Finding) -> Fix? {
  // In every mode, the focus can still get to each control that it could, and back from it.
  claim if result is some(fix) and fix.applied_to(design) returns changed {
    every mode in design.modes {
      if Report.of(design, Wiring.of(design), mode) returns was
          and Report.of(changed, Wiring.of(changed), mode) returns now {
        serves_no_fewer(was, now)
      }
    }
  }

  // In no mode can the focus get stuck anywhere that it couldn't before.
  claim if result is some(fix) and fix.applied_to(design) returns changed {
    every mode in design.modes {
      if Report.of(design, Wiring.of(design), mode) returns was
          and Report.of(changed, Wiring.of(changed), mode) returns now {
        strands_no_more(was, now)
      }
    }
  }

  // In no mode does Tab come to skip a control that was usable and not skipped.
  claim if result is some(fix) and fix.applied_to(design) returns changed {
    every mode in design.modes {
      if Report.of(design, Wiring.of(design), mode) returns was
          and Report.of(changed, Wiring.of(changed), mode) returns now {
        skips_no_more(was, now)
      }
    }
  }

  // It frees a trap's entry, or one of the controls that were cut off or skipped.
  claim if result is some(fix)
      and fix.applied_to(design) returns changed
      and Report.of(changed, Wiring.of(changed), checkup.mode) returns now {
    frees(finding, now)
  }

  wiring = Wiring.of(design)
  before = check_every_mode(design, wiring)
  fixes = proposals(design, wiring, checkup, finding)
  for fix in fixes[..min(fixes.size, most_tries)] {
    changed = fix.applied_to(design)
    rewired = Wiring.of(changed)
    if not is_mended(finding, check(changed, rewired, checkup.mode)) { continue }
    if spares_every_mode(before, changed, rewired) { return fix }
  }

  none
}

pub spec fn serves_no_fewer(was: Report, now: Report) -> Bool {
  every at in 0..was.map.size() {
    if was.serves(at) { now.serves(at) }
  }
}

pub spec fn strands_no_more(was: Report, now: Report) -> Bool {
  every at in 0..was.map.size() {
    if now.strands(at) { was.strands(at) }
  }
}

pub spec fn skips_no_more(was: Report, now: Report) -> Bool {
  every at in 0..was.map.size() {
    if was.serves(at) and not was.skips(none, at) { not now.skips(none, at) }
  }
}

pub spec fn frees(finding: Finding, now: Report) -> Bool {
  match finding {
    :trap(trap) => now.serves(trap.entry)
    :unreachable(controls) => any at in controls { now.serves(at) }
    :skipped(controls, _) => any at in controls { now.serves(at) and now.tabs_to(none, at) }
    :jump(_) => true
  }
}

fn is_usable(checkup: Checkup, at: Size) -> Bool {
  claim result == checkup.report.serves(at)

  checkup.report.routes[at] is not none and not checkup.report.is_stuck(at)
}

fn is_mended(finding: Finding, now: Checkup) -> Bool {
  claim if result { frees(finding, now.report) }

  match finding {
    :trap(trap) => is_usable(now, trap.entry)
    :unreachable(controls) => controls.any(at => is_usable(now, at))
    :skipped(controls, _) => {
      still_skipped = now.report.skipped()
      controls.any(at => is_usable(now, at) and not still_skipped.has(at))
    }
    :jump(jump) => not now.findings.any(
      other => other is :jump(again) and (again.from, again.key) == (jump.from, jump.key)
    )
  }
}

fn spares_every_mode(before: [Checkup], changed: Design, rewired: Wiring) -> Bool {
  claim if result {
    every was in before {
      if Report.of(changed, rewired, was.mode) returns now {
        serves_no_fewer(was.report, now)
          and strands_no_more(was.report, now)
          and skips_no_more(was.report, now)
      }
    }
  }

  for was in before {
    if not is_no_worse(was, check(changed, rewired, was.mode)) { return false }
  }

  true
}

// Controls that are freed may bring their own jumps to light, which isn't held against a fix.
fn is_no_worse(was: Checkup, now: Checkup) -> Bool {
  claim if result { serves_no_fewer(was.report, now.report) }
  claim if result { strands_no_more(was.report, now.report) }
  claim if result { skips_no_more(was.report, now.report) }

  for at in 0..was.report.routes.size {
    if is_usable(was, at) and not is_usable(now, at) { return false }
    if now.report.is_stuck(at) and not was.report.is_stuck(at) { return false }
  }

  skipped = was.report.skipped()
  if now.report.skipped().any(at => is_usable(was, at) and not skipped.has(at)) { return false }

  // The skipped controls have been judged one by one, since a shorter list is no new problem.
  now.findings
    .filter(finding => finding is not :skipped(_, _))
    .all(
      finding => was.findings.has(finding)
        or not finding.controls(now.report).all(at => is_usable(was, at))
    )
}

// Undoing a wire comes first, since that leaves the design simpler, and then making a new one.
fn proposals(design: Design, wiring: Wiring, checkup: Checkup, finding: Finding) -> List<Fix> {
  involved = finding.controls(checkup.report)
  undoings = design.wires.filter_map(wire => Fix {
    from: try design.position_of(wire.from),
    key: wire.key,
    to: none,
  })

  order = flatten(wiring.on(none).shown_stops(design, checkup.mode))
  if finding is :skipped(_, _) {
    return tab_proposals(wiring, checkup.report, order, involved, undoings)
  }

  suspects = undoings
    .filter(fix => is_suspect(wiring, checkup, involved, fix))
    .sorted_by(fix => (not involved.has(fix.from), Int(fix.key)))
  suspects[..min(suspects.size, most_tries / 2)] + new_wires(order, checkup, finding)
}

// A wire matters if it leaves the controls involved, if its guess would lead to them, or if the
// focus may be passing along it on its way to somewhere else.
fn is_suspect(wiring: Wiring, checkup: Checkup, involved: [Size], fix: Fix) -> Bool {
  involved.has(fix.from)
    or involved.has(wiring.on(none).guesses[fix.from][Int(fix.key)])
    or not checkup.report.map.can_focus[fix.from]
}

// These join a control to its usable neighbors in the reading order of what the mode shows.
fn new_wires(order: [Size], checkup: Checkup, finding: Finding) -> List<Fix> {
  var fixes = List<Fix>()
  for at in order.filter(at => finding.controls(checkup.report).has(at)) {
    for key in [Key.tab, :shift_tab] {
      if finding is :unreachable(_) {
        fixes.push(Fix {
          from: neighbor(order, checkup, at, key.opposite()) else continue,
          key,
          to: at,
        })
      } else {
        fixes.push(Fix { from: at, key, to: neighbor(order, checkup, at, key) else continue })
      }
    }
  }

  fixes
}

fn neighbor(order: [Size], checkup: Checkup, at: Size, key: Key) -> Size? {
  place = try order.find(at)
  onward = order[place + 1..] + order[..place]
  usable = onward.filter(other => is_usable(checkup, other))
  try if key == :tab { usable.first() } else { usable.last() }
}

// Only a Tab wire that Tab really follows can help. A new one leads to a skipped control from the
// last one before it that Tab lands on, and the shortest steps come first.
fn tab_proposals(
  wiring: Wiring,
  report: Report,
  order: [Size],
  skipped: [Size],
  undoings: [Fix],
) -> List<Fix> {
  landed = tab_landings(report.map, report.start else return [])
  suspects = undoings.filter(fix => {
    guess = wiring.on(none).guesses[fix.from][Int(Key.tab)]
    is_followed = landed[fix.from] or not report.map.can_focus[fix.from]
    fix.key == :tab and is_followed and not landed[guess]
  })

  var steps = List<(Int, Fix)>()
  for place, at in order {
    if not skipped.has(at) { continue }
    earlier = (order[place + 1..] + order[..place]).reversed()
    distance = earlier.find_where(other => landed[other]) else continue
    steps.push((distance, Fix { from: earlier[distance], key: :tab, to: at }))
  }

  suspects[..min(suspects.size, most_tries / 2)]
    + steps.sorted_by(step => step.0).map(step => step.1)
}
