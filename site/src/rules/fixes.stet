// Suggests one wire to change for a finding. Likely changes are proposed, and each is judged by
// checking every page of every mode again.
import ./design { Design, Id, Wire }
import ./findings { Checkup, Finding, check, check_every_mode }
import ./hand_wires { Slot, differ_only_in_slot }
import ./jumps { Jump }
import ./keys { Key }
import ./reading_order { flatten }
import ./report { Report }
import ./wiring { PageWiring, Wiring }

// Each one that's tried costs a check of the design.
const most_tries = 16

pub type Fix = set(Wire) | remove(Slot)

pub fn Fix.key(self) -> Key {
  match self {
    :set(wire) => wire.key
    :remove(slot) => slot.key
  }
}

pub fn Fix.apply(self, edit design: Design) {
  claim match self {
    :set(wire) => differ_only_in_slot(old design, design, Slot.of(old design, wire))
    :remove(slot) => differ_only_in_slot(old design, design, slot)
  }

  match self {
    :set(wire) => hand_wires.set(edit design, wire.from, wire.key, wire.to)
    :remove(slot) => hand_wires.remove(edit design, slot)
  }
}

// The design as it would be with the fix.
pub fn Fix.applied_to(self, design: Design) -> Design {
  var changed = copy design
  @apply(edit changed)
  changed
}

// The first proposal that mends the finding, and that makes no mode worse.
pub fn suggest(design: Design, checkup: Checkup, finding: Finding) -> Fix? {
  // In every mode, the focus can still get to each control on each page that it could, and back.
  claim if result is some(fix) and fix.applied_to(design) returns changed {
    every mode in design.modes {
      if Report.of(design, Wiring.of(design), mode) returns was
          and Report.of(changed, Wiring.of(changed), mode) returns now {
        serves_no_fewer(was, now)
      }
    }
  }

  // In no mode can the focus get stuck anywhere that it couldn't before.
  claim if result is some(fix) and fix.applied_to(design) returns changed {
    every mode in design.modes {
      if Report.of(design, Wiring.of(design), mode) returns was
          and Report.of(changed, Wiring.of(changed), mode) returns now {
        strands_no_more(was, now)
      }
    }
  }

  // On no page of any mode does Tab come to skip a control that was usable and not skipped.
  claim if result is some(fix) and fix.applied_to(design) returns changed {
    every mode in design.modes {
      if Report.of(design, Wiring.of(design), mode) returns was
          and Report.of(changed, Wiring.of(changed), mode) returns now {
        skips_no_more(was, now)
      }
    }
  }

  // It frees a trap's entry, or one of the controls that were cut off or skipped.
  claim if result is some(fix)
      and fix.applied_to(design) returns changed
      and Report.of(changed, Wiring.of(changed), checkup.mode) returns now {
    frees(finding, now)
  }

  wiring = Wiring.of(design)
  before = check_every_mode(design, wiring)
  fixes = proposals(design, wiring, checkup, finding).filter(fix => not turns_pages(design, fix))
  for fix in fixes[..min(fixes.size, most_tries)] {
    changed = fix.applied_to(design)
    rewired = Wiring.of(changed)
    if not is_mended(finding, check(changed, rewired, checkup.mode)) { continue }
    if spares_every_mode(before, changed, rewired) { return fix }
  }

  none
}

pub spec fn serves_no_fewer(was: Report, now: Report) -> Bool {
  was.states == now.states and every state in 0..was.map.size() {
    if was.serves(state) { now.serves(state) }
  }
}

pub spec fn strands_no_more(was: Report, now: Report) -> Bool {
  was.states == now.states and every state in 0..was.map.size() {
    if now.strands(state) { was.strands(state) }
  }
}

pub spec fn skips_no_more(was: Report, now: Report) -> Bool {
  every focus in now.states.all {
    if was.serves_on_some_page(focus.at) and not was.skips(focus.page, focus.at) {
      not now.skips(focus.page, focus.at)
    }
  }
}

pub spec fn frees(finding: Finding, now: Report) -> Bool {
  match finding {
    :trap(trap) => now.serves(trap.entry)
    :unreachable(controls) => any at in controls { now.serves_on_some_page(at) }
    :skipped(controls, page) => any at in controls {
      now.tabs_to(page, at) and now.states.landing(page, at) is some(state) and now.serves(state)
    }
    :jump(_) => true
  }
}

fn is_usable(report: Report, state: Size) -> Bool {
  claim result == report.serves(state)

  report.routes[state] is not none and not report.is_stuck(state)
}

fn is_usable_on(report: Report, page: Id?, at: Size) -> Bool {
  report.states.landing(page, at) is some(state) and is_usable(report, state)
}

fn is_usable_somewhere(report: Report, at: Size) -> Bool {
  claim result == report.serves_on_some_page(at)

  report.states.of_control[at].any(state => is_usable(report, state))
}

fn is_mended(finding: Finding, now: Checkup) -> Bool {
  claim if result { frees(finding, now.report) }

  match finding {
    :trap(trap) => is_usable(now.report, trap.entry)
    :unreachable(controls) => controls.any(at => is_usable_somewhere(now.report, at))
    :skipped(controls, page) => {
      still_skipped = now.report.skipped(page: page)
      now.report.entrance(page) is not none
        and controls.any(
          at => now.report.states.find(page, at) is not none
            and is_usable_on(now.report, page, at)
            and not still_skipped.has(at)
        )
    }
    :jump(jump) => not now.findings.any(
      other => other is :jump(again)
        and (again.from, again.key) == (jump.from, jump.key)
        and again.pages.any(page => jump.pages.has(page))
    )
  }
}

fn spares_every_mode(before: [Checkup], changed: Design, rewired: Wiring) -> Bool {
  claim if result {
    every was in before {
      if Report.of(changed, rewired, was.mode) returns now {
        serves_no_fewer(was.report, now)
          and strands_no_more(was.report, now)
          and skips_no_more(was.report, now)
      }
    }
  }

  for was in before {
    if not is_no_worse(was, check(changed, rewired, was.mode)) { return false }
  }

  true
}

fn is_no_worse(was: Checkup, now: Checkup) -> Bool {
  require was.report.states == now.report.states
  claim if result { serves_no_fewer(was.report, now.report) }
  claim if result { strands_no_more(was.report, now.report) }
  claim if result { skips_no_more(was.report, now.report) }

  for state in 0..was.report.routes.size {
    if is_usable(was.report, state) and not is_usable(now.report, state) { return false }
    if now.report.is_stuck(state) and not was.report.is_stuck(state) { return false }
  }

  not now.report.pages.any(page => skips_more(was.report, now.report, page))
    and not now.findings.any(finding => finding is :jump(jump) and is_new_jump(was, jump))
}

// The skipped controls are judged one by one, since a shorter list is no new problem.
fn skips_more(was: Report, now: Report, page: Id?) -> Bool {
  claim result == any at: Size {
    now.skips(page, at) and was.serves_on_some_page(at) and not was.skips(page, at)
  }

  skipped = was.skipped(page: page)
  now.skipped(page: page).any(at => is_usable_somewhere(was, at) and not skipped.has(at))
}

// Controls that are freed may bring their own jumps to light, which isn't held against a fix.
fn is_new_jump(was: Checkup, jump: Jump) -> Bool {
  jump.pages.any(
    page => is_usable_on(was.report, page, jump.from)
      and is_usable_on(was.report, page, jump.to)
      and not was.has_jump(page, jump.from, jump.key, jump.to)
  )
}

// Undoing a wire comes first, since that leaves the design simpler, and then making a new one.
fn proposals(design: Design, wiring: Wiring, checkup: Checkup, finding: Finding) -> List<Fix> {
  report = checkup.report
  involved = finding.controls(report)
  if finding is :skipped(_, page) {
    return tab_proposals(design, wiring, checkup, page, involved)
  }

  pages = finding.pages(design, report)
  suspects = filled_slots(design)
    .filter(
      slot => pages.any(
        page => slot.holds_on(design, page)
          and is_suspect(design, wiring.on(page), report, involved, slot)
      )
    )
    .sorted_by(slot => (not involved.has(design.position(slot.from)), Int(slot.key)))
  removals(suspects) + pages.flat_map(
    page => new_wires(design, order_on(design, wiring, checkup, page), report, page, finding)
  )
}

// A shared control's wire to one tab would hold on the other pages too, and lead off them.
fn turns_pages(design: Design, fix: Fix) -> Bool {
  fix is :set(wire) and design.page_of(wire.from) is none and design.has_page(wire.to)
}

fn filled_slots(design: Design) -> List<Slot> { design.wires.map(wire => Slot.of(design, wire)) }

// Half of the tries are left for new wires.
fn removals(suspects: [Slot]) -> List<Fix> {
  suspects[..min(suspects.size, most_tries / 2)].map(slot => Fix.remove(slot))
}

fn wire_between(design: Design, from: Size, key: Key, to: Size) -> Fix {
  :set(Wire { from: design.controls[from].id, key, to: design.controls[to].id })
}

// The reading order of what the mode shows of a page. The other pages' tabs are left out, so that
// no new wire turns the page.
fn order_on(design: Design, wiring: Wiring, checkup: Checkup, page: Id?) -> List<Size> {
  flatten(wiring.shown_stops(design, checkup.mode, page))
    .filter(at => not checkup.report.states.leaves(page, at))
}

// A wire matters if it leaves the controls involved, if the key would lead to them without it, or
// if the focus may be passing along it on its way to somewhere else.
fn is_suspect(
  design: Design,
  wiring: PageWiring,
  report: Report,
  involved: [Size],
  slot: Slot,
) -> Bool {
  from = design.position(slot.from)
  involved.has(from)
    or involved.has(slot.fallback(design, wiring.guesses).to)
    or not report.can_focus(from)
}

// These join a control to its usable neighbors in `order`.
fn new_wires(
  design: Design,
  order: [Size],
  report: Report,
  page: Id?,
  finding: Finding,
) -> List<Fix> {
  involved = finding.controls(report)
  var fixes = List<Fix>()
  for at in order.filter(at => involved.has(at)) {
    for key in [Key.tab, :shift_tab] {
      if finding is :unreachable(_) {
        from = neighbor(order, report, page, at, key.opposite()) else continue
        fixes.push(wire_between(design, from, key, at))
      } else {
        to = neighbor(order, report, page, at, key) else continue
        fixes.push(wire_between(design, at, key, to))
      }
    }
  }

  fixes
}

fn neighbor(order: [Size], report: Report, page: Id?, at: Size, key: Key) -> Size? {
  place = try order.find(at)
  onward = order[place + 1..] + order[..place]
  usable = onward.filter(other => is_usable_on(report, page, other))
  try if key == :tab { usable.first() } else { usable.last() }
}

// Only a Tab wire that Tab really follows can help. A new one leads to a skipped control from the
// last one before it that Tab lands on, and the shortest steps come first.
fn tab_proposals(
  design: Design,
  wiring: Wiring,
  checkup: Checkup,
  page: Id?,
  skipped: [Size],
) -> List<Fix> {
  landed = checkup.report.tab_landings_on(page)
  suspects = filled_slots(design).filter(slot => {
    if slot.key != :tab or not slot.holds_on(design, page) { return false }
    from = design.position(slot.from)
    is_followed = landed[from] or not checkup.report.can_focus(from)
    is_followed and not landed[slot.fallback(design, wiring.on(page).guesses).to]
  })

  order = order_on(design, wiring, checkup, page)
  var steps = List<(Int, Fix)>()
  for place, at in order {
    if not skipped.has(at) { continue }
    earlier = (order[place + 1..] + order[..place]).reversed()
    distance = earlier.find_where(other => landed[other]) else continue
    steps.push((distance, wire_between(design, earlier[distance], :tab, at)))
  }

  removals(suspects) + steps.sorted_by(step => step.0).map(step => step.1)
}
